stations pit lab
piles north south east
06:00 pit load north 1000 300
06:10 pit load south 1000 100
06:20 pit transfer north east 500
07:00 pit ship south 600
07:30 lab disconnect
08:00 lab correct pit#3 transfer north east 900
08:10 pit void pit#3
08:20 pit correct pit#3 transfer north south 500
08:30 lab correct pit#2 load south 1000 150
08:30 pit void pit#2
09:00 lab reconnect
