06:00:00 [pit] pit#1 load onto north: 40,000 kg at 20.00%
06:10:00 [pit] pit#2 load onto south: 60,000 kg at 25.00%
06:30:00 [pit] is disconnected
07:00:00 [pit] pit#3 load onto north: 40,000 kg at 35.00%
07:30:00 [mill] mill#1 transfer from north to blend: 40,000 kg at 20.00% (SHORT by 20,000 kg)
08:00:00 [port] port#1 shipment from blend: 40,000 kg at 20.00% (SHORT by 10,000 kg)
08:10:00 [port] port#2 shipment from south: 20,000 kg at 25.00%
08:15:00 [port] sees nothing in north
08:15:00 [port] sees 40,000 kg at 25.00% in south
08:15:00 [port] sees nothing in blend
08:20:00 [mill] crashes
08:30:00 [mill] is down, so a load onto blend waits on paper
08:45:00 [port] port#3 shipment from blend: nothing (SHORT by 15,000 kg)
09:00:00 [pit] is reconnected
09:04:34 [port] gets 1 late record, rewinds north, blend and replays 4 of 6 records
09:04:34 [port] revises port#1 from 40,000 kg at 20.00% (SHORT by 10,000 kg) to 50,000 kg at 27.50%, +5,750 kg phosphate
09:04:34 [port] revises port#3 from nothing (SHORT by 15,000 kg) to 10,000 kg at 27.50% (SHORT by 5,000 kg), +2,750 kg phosphate
09:30:00 [mill] restarts from its snapshot, and replays 1 of 5 records
09:30:00 [mill] mill#2 load onto blend: 10,000 kg at 30.00%
09:30:08 [port] gets 1 late record, rewinds blend and replays 3 of 7 records
09:30:08 [port] revises port#3 from 10,000 kg at 27.50% (SHORT by 5,000 kg) to 15,000 kg at 28.75%, +1,563 kg phosphate
09:30:16 [pit] gets 1 late record, rewinds blend and replays 3 of 7 records
09:31:12 [mill] gets 1 late record, rewinds north, blend and replays 4 of 6 records
09:31:12 [mill] revises mill#1 from 40,000 kg at 20.00% (SHORT by 20,000 kg) to 60,000 kg at 27.50%, +8,500 kg phosphate
10:00:00 [port] port#4 shipment from south: 40,000 kg at 25.00% (SHORT by 5,000 kg)

Piles
pile   rock kg  phosphate kg   grade
north   20,000         5,500  27.50%
south        0             0     n/a
blend    5,000         1,437  28.74%

Revised shipments
ticket  weighed   movement                      rock kg     phosphate kg             grade  revisions
port#1  08:00:00  shipment from blend  40,000 -> 50,000  8,000 -> 13,750  20.00% -> 27.50%          1
port#3  08:45:00  shipment from blend       0 -> 15,000       0 -> 4,313     n/a -> 28.75%          2

Removals still larger than their pile
ticket  weighed   movement             on the scale kg  short by kg
port#4  10:00:00  shipment from south           45,000        5,000

History replayed
station  late records  rewinds  crashes  records replayed  if from the start
pit                 1        1        0                 3                  7
mill                1        1        1                 5                 11
port                2        2        0                 7                 13

Messages: 36 sent, 1 repeated, 11 lost

Balance
ore       rock kg  phosphate kg   grade
loaded    150,000        40,000  26.67%
shipped   125,000        33,063  26.45%
in piles   25,000         6,937  27.75%

Every station matches a replay of 9 records from the start.
