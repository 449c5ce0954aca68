stations pit lab
piles north # one pile
06:00 pit load north 40000 8000
07:00 pit load north 10000 1000
08:00 pit ship north 20000
09:00 lab void pit#2# keyed twice
10:00 lab assay pit#1 12000
