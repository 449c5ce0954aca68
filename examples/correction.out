06:00:00 [pit] pit#1 load onto north: 40,000 kg at 20.00%
06:10:00 [pit] pit#2 load onto south: 60,000 kg at 25.00%
07:00:00 [pit] pit#3 load onto north: 400,000 kg at 3.50%
07:30:00 [pit] pit#4 transfer from north to blend: 60,000 kg at 5.00%
08:00:00 [port] port#1 shipment from blend: 50,000 kg at 5.00%
08:10:00 [port] port#2 shipment from south: 20,000 kg at 25.00%
09:00:00 [pit] corrects pit#3 to load north 40000 14000
09:00:00 [pit] gets 1 late record, rewinds north, blend and replays 3 of 6 records
09:00:00 [pit] revises pit#3 from 400,000 kg at 3.50% to 40,000 kg at 35.00%, +0 kg phosphate
09:00:00 [pit] revises pit#4 from 60,000 kg at 5.00% to 60,000 kg at 27.50%, +13,500 kg phosphate
09:00:00 [port] gets 1 late record, rewinds north, blend and replays 3 of 6 records
09:00:00 [port] revises port#1 from 50,000 kg at 5.00% to 50,000 kg at 27.50%, +11,250 kg phosphate
09:30:00 [pit] pit#5 load onto north: 20,000 kg at 22.50%

Piles
pile   rock kg  phosphate kg   grade
north   40,000        10,000  25.00%
south   40,000        10,000  25.00%
blend   10,000         2,750  27.50%

Revised shipments
ticket  weighed   movement             rock kg     phosphate kg            grade  revisions
port#1  08:00:00  shipment from blend   50,000  2,500 -> 13,750  5.00% -> 27.50%          1

Amended tickets
ticket  weighed   first keyed              now                     amendments
pit#3   07:00:00  load north 400000 14000  load north 40000 14000           1

Removals still larger than their pile: none

History replayed
station  late records  rewinds  crashes  records replayed  if from the start
pit                 1        1        0                 3                  6
port                1        1        0                 3                  6

Messages: 8 sent, 0 repeated, 0 lost

Balance
ore       rock kg  phosphate kg   grade
loaded    160,000        41,500  25.94%
shipped    70,000        18,750  26.79%
in piles   90,000        22,750  25.28%

Every station matches a replay of 7 records from the start.
