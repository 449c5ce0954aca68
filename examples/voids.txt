stations pit port
piles north south
06:00 pit load north 1000 200
06:01 pit load north 1000 200
06:30 pit load south 1000 400
07:00 port ship north 1500
07:10 port ship south 600
07:20 port ship south 600
08:00 port void pit#2
08:10 pit void port#2
08:20 port correct port#1 ship north 1200
