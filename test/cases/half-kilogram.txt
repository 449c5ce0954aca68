stations pit
piles north blend
06:00 pit load north 1000 250
07:00 pit transfer north blend 2
08:00 pit ship blend 1
09:00 pit ship north 1
