06:00:00 [pit] pit#1 load onto north: 1,000 kg at 20.00%
06:10:00 [pit] pit#2 load onto north: 1,000 kg at 20.00%
06:20:00 [pit] pit#3 load onto south: 1,000 kg at 10.00%
06:30:00 [pit] pit#4 load onto north: 1,000 kg at 20.00%
07:00:00 [pit] pit#5 shipment from south: 500 kg at 10.00%
08:00:00 [pit] pit#6 shipment from north: 1,000 kg at 20.00%
09:00:00 [pit] pit#7 load onto north: 1,000 kg at 60.00%
09:00:00 [pit] gets 1 late record, rewinds north and replays 1 of 6 records
09:00:00 [pit] revises pit#6 from 1,000 kg at 20.00% to 1,000 kg at 30.00%, +100 kg phosphate

Piles
pile   rock kg  phosphate kg   grade
north    3,000           900  30.00%
south      500            50  10.00%

Revised shipments
ticket  weighed   movement             rock kg  phosphate kg             grade  revisions
pit#6   08:00:00  shipment from north    1,000    200 -> 300  20.00% -> 30.00%          1

Removals still larger than their pile: none

History replayed
station  late records  rewinds  crashes  records replayed  if from the start
pit                 1        1        0                 1                  6

Messages: 0 sent, 0 repeated, 0 lost

Balance
ore       rock kg  phosphate kg   grade
loaded      5,000         1,300  26.00%
shipped     1,500           350  23.33%
in piles    3,500           950  27.14%

Every station matches a replay of 7 records from the start.
