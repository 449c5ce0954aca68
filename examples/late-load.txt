# The pit's radio fails, so the mill and the port don't hear of a rich load until after it has
# been blended and shipped. Nothing late ever reaches the south pile.
stations pit mill port
piles north south blend

06:00 pit load north 40000 8000
06:10 pit load south 60000 15000
06:30 pit disconnect
07:00 pit load north 40000 14000
07:30 mill transfer north blend 60000
08:00 port ship blend 50000
08:10 port ship south 20000
08:15 port show
08:20 mill crash
08:30 mill load blend 10000 3000
08:45 port ship blend 15000
09:00 pit reconnect
09:30 mill restart
10:00 port ship south 45000
