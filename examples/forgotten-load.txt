stations pit port
piles north

06:00 pit load north 40000 8000
08:00 port ship north 20000
09:00 pit load north 40000 16000 weighed 07:00
