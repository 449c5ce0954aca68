stations pit lab port
piles north south blend
06:00 pit load north 40000 8000
07:00 port ship north 10000
09:00 port assay pit#1 12000
09:00 lab assay pit#1 10000
10:00 pit void pit#1
11:00 lab assay pit#1 13000
11:00 lab assay pit#1 14000
11:30 lab show
12:00 pit correct pit#1 load north 50000 9000
