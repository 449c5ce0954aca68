stations pit port
piles north
06:00 pit load north 40000 8000
08:00 port ship north 30000
09:00 port ship north 30000
10:00 pit crash
10:10 pit load north 20000 7000 weighed 07:00
10:20 pit assay pit#1 14000
10:30 pit correct pit#2 load north 30000 6000
11:00 pit restart
