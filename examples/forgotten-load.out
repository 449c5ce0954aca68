06:00:00 [pit] pit#1 load onto north: 40,000 kg at 20.00%
08:00:00 [port] port#1 shipment from north: 20,000 kg at 20.00%
09:00:00 [pit] pit#2 load onto north: 40,000 kg at 40.00%
09:00:00 [pit] gets 1 late record, rewinds north and replays 2 of 2 records
09:01:37 [port] gets 1 late record, rewinds north and replays 2 of 2 records
09:01:37 [port] revises port#1 from 20,000 kg at 20.00% to 20,000 kg at 30.00%, +2,000 kg phosphate

Piles
pile   rock kg  phosphate kg   grade
north   60,000        18,000  30.00%

Revised shipments
ticket  weighed   movement             rock kg    phosphate kg             grade  revisions
port#1  08:00:00  shipment from north   20,000  4,000 -> 6,000  20.00% -> 30.00%          1

Removals still larger than their pile: none

History replayed
station  late records  rewinds  crashes  records replayed  if from the start
pit                 1        1        0                 2                  2
port                1        1        0                 2                  2

Messages: 6 sent, 0 repeated, 1 lost

Balance
ore       rock kg  phosphate kg   grade
loaded     80,000        24,000  30.00%
shipped    20,000         6,000  30.00%
in piles   60,000        18,000  30.00%

Every station matches a replay of 3 records from the start.
