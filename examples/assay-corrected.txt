stations pit lab port
piles north south blend
06:00 pit load north 400000 11200
06:10 pit load north 40000 11200
08:00 port ship north 20000
08:30 lab disconnect
09:00 pit correct pit#1 load north 40000 11200
10:00 lab assay pit#1 12800
11:00 lab reconnect
12:00 pit correct pit#1 load south 42000 11000
13:00 pit correct pit#1 load south 42000 9000
