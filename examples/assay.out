06:00:00 [pit] pit#1 load onto north: 40,000 kg at 20.00%
06:30:00 [pit] pit#2 load onto south: 20,000 kg at 30.00%
07:00:00 [pit] pit#3 transfer from north to blend: 30,000 kg at 20.00%
07:30:00 [pit] pit#4 transfer from south to blend: 10,000 kg at 30.00%
08:00:00 [port] port#1 shipment from blend: 40,000 kg at 22.50% (SHORT by 10,000 kg)
08:30:00 [port] port#2 shipment from south: 5,000 kg at 30.00%
54:00:00 [lab] assays pit#1 at 14000
54:00:00 [lab] gets 1 late record, rewinds north, blend and replays 3 of 6 records
54:00:00 [pit] gets 1 late record, rewinds north, blend and replays 3 of 6 records
54:00:00 [pit] revises pit#1 from 40,000 kg at 20.00% to 40,000 kg at 35.00%, +6,000 kg phosphate
54:00:00 [pit] revises pit#3 from 30,000 kg at 20.00% to 30,000 kg at 35.00%, +4,500 kg phosphate
54:00:00 [port] gets 1 late record, rewinds north, blend and replays 3 of 6 records
54:00:00 [port] revises port#1 from 40,000 kg at 22.50% (SHORT by 10,000 kg) to 40,000 kg at 33.75% (SHORT by 10,000 kg), +4,500 kg phosphate
55:00:00 [lab] assays pit#2 at 6000

Piles
pile   rock kg  phosphate kg   grade
north   10,000         3,500  35.00%
south    5,000         1,500  30.00%
blend        0             0     n/a

Revised shipments
ticket  weighed   movement             rock kg     phosphate kg             grade  revisions
port#1  08:00:00  shipment from blend   40,000  9,000 -> 13,500  22.50% -> 33.75%          1

Amended tickets
ticket  weighed   first keyed            now                     amendments
pit#1   06:00:00  load north 40000 8000  load north 40000 14000           1
pit#2   06:30:00  load south 20000 6000  load south 20000 6000            1

Removals still larger than their pile
ticket  weighed   movement             on the scale kg  short by kg
port#1  08:00:00  shipment from blend           50,000       10,000

History replayed
station  late records  rewinds  crashes  records replayed  if from the start
pit                 1        1        0                 3                  6
lab                 1        1        0                 3                  6
port                1        1        0                 3                  6

Messages: 16 sent, 0 repeated, 0 lost

Balance
ore       rock kg  phosphate kg   grade
loaded     60,000        20,000  33.33%
shipped    45,000        15,000  33.33%
in piles   15,000         5,000  33.33%

Every station matches a replay of 6 records from the start.
