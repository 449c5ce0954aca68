stations pit port
piles north south
06:00 pit load north 40000 8000
06:10 pit load south 20000 4000
07:00 port ship north 10000
08:00 port correct port#1 ship south 10000
