stations pit lab
piles north
06:00 pit load north 40000 8000
# lab sheet
09:00 lab assay pit#1 14000
