stations pit
piles north south
06:00 pit load north 1000 200
06:10 pit load north 1000 200
06:20 pit load south 1000 100
06:30 pit load north 1000 200
07:00 pit ship south 500
08:00 pit ship north 1000
09:00 pit load north 1000 600 weighed 06:40
