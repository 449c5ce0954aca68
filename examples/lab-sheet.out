06:00:00 [pit] pit#1 load onto north: 40,000 kg at 20.00%
09:00:00 [lab] assays pit#1 at 14000
09:00:00 [lab] gets 1 late record, rewinds north and replays 0 of 1 record
09:00:00 [pit] gets 1 late record, rewinds north and replays 0 of 1 record
09:00:00 [pit] revises pit#1 from 40,000 kg at 20.00% to 40,000 kg at 35.00%, +6,000 kg phosphate

Piles
pile   rock kg  phosphate kg   grade
north   40,000        14,000  35.00%

Revised shipments: none

Amended tickets
ticket  weighed   first keyed            now                     amendments
pit#1   06:00:00  load north 40000 8000  load north 40000 14000           1

Removals still larger than their pile: none

History replayed
station  late records  rewinds  crashes  records replayed  if from the start
pit                 1        1        0                 0                  1
lab                 1        1        0                 0                  1

Messages: 2 sent, 0 repeated, 0 lost

Balance
ore       rock kg  phosphate kg   grade
loaded     40,000        14,000  35.00%
shipped         0             0     n/a
in piles   40,000        14,000  35.00%

Every station matches a replay of 1 record from the start.
