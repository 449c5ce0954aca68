05:00:00 [pit] pit#1 load onto south: 40,000 kg at 22.50%
06:00:00 [pit] pit#2 load onto north: 40,000 kg at 20.00%
54:00:00 [lab] assays pit#1 at 14000
54:00:00 [lab] gets 1 late record, rewinds south and replays 0 of 2 records
54:00:00 [pit] gets 1 late record, rewinds south and replays 0 of 2 records
54:00:00 [pit] revises pit#1 from 40,000 kg at 22.50% to 40,000 kg at 35.00%, +5,000 kg phosphate

Piles
pile   rock kg  phosphate kg   grade
north   40,000         8,000  20.00%
south   40,000        14,000  35.00%

Revised shipments: none

Amended tickets
ticket  weighed   first keyed            now                     amendments
pit#1   05:00:00  load south 40000 9000  load south 40000 14000           1

Removals still larger than their pile: none

History replayed
station  late records  rewinds  crashes  records replayed  if from the start
pit                 1        1        0                 0                  2
lab                 1        1        0                 0                  2

Messages: 3 sent, 0 repeated, 0 lost

Balance
ore       rock kg  phosphate kg   grade
loaded     80,000        22,000  27.50%
shipped         0             0     n/a
in piles   80,000        22,000  27.50%

Every station matches a replay of 2 records from the start.
