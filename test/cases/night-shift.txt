stations port pit
piles north south
23:50 pit load north 40000 8000
23:50 port ship north 10000
24:10 port ship north 10000
23:55 pit load south 20000 6000
00:10 port ship south 5000
