stations pit port
piles north south blend
06:00 pit load north 40000 8000
06:10 pit load south 60000 15000
07:00 pit load north 400000 14000
07:30 pit transfer north blend 60000
08:00 port ship blend 50000
08:10 port ship south 20000
09:00 pit correct pit#3 load north 40000 14000  # one zero too many
09:30 pit load north 20000 4500
