stations pit lab
piles north
06:00 pit load north 1000 200
06:30 pit crash
07:00 pit load north 1000 100
07:10 pit correct pit#1 load north 1000 250
07:20 lab correct pit#2 load north 1000 350
07:30 lab ship north 500
07:40 lab show
08:00 pit restart
