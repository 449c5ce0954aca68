stations pit lab
piles north south
06:00 pit load north 40000 8000
54:00 lab assay pit#1 14000
05:00 pit load south 40000 9000