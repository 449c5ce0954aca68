stations pit lab port
piles north south blend
06:00 pit load north 40000 8000
06:30 pit load south 20000 6000
07:00 pit transfer north blend 30000
07:30 pit transfer south blend 10000
08:00 port ship blend 50000
08:30 port ship south 5000
54:00 lab assay pit#1 14000 # the lab's sheet
55:00 lab assay pit#2 6000
