stations pit lab port
piles north south blend
05:00 pit disconnect
06:00 pit load north 30000 6000
06:30 port load north 10000 2000
07:00 port ship north 20000
08:00 lab crash
09:00 lab assay pit#1 9001
10:00 lab restart
10:30 port show
11:00 pit reconnect
