stations pit lab
piles north
06:00 pit load north 40000 8000
07:00 pit ship north 40000
54:00 lab assay pit#1 14000
55:00 lab assay pit#1 140000
