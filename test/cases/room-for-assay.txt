stations pit lab
piles north
06:00 pit load north 4000 800
07:00 pit ship north 10000
08:00 lab assay pit#1 14000
08:30 lab show
09:00 pit correct pit#1 load north 40000 8000
