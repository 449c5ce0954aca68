06:00:00 [pit] pit#1 load onto north: 40,000 kg at 20.00%
07:00:00 [pit] pit#2 load onto north: 10,000 kg at 10.00%
08:00:00 [pit] pit#3 shipment from north: 20,000 kg at 18.00%
09:00:00 [lab] voids pit#2
09:00:00 [lab] gets 1 late record, rewinds north and replays 2 of 3 records
09:00:00 [pit] gets 1 late record, rewinds north and replays 2 of 3 records
09:00:00 [pit] revises pit#2 from 10,000 kg at 10.00% to void, -1,000 kg phosphate
09:00:00 [pit] revises pit#3 from 20,000 kg at 18.00% to 20,000 kg at 20.00%, +400 kg phosphate
10:00:00 [lab] assays pit#1 at 12000
10:00:00 [lab] gets 1 late record, rewinds north and replays 1 of 3 records
10:00:00 [pit] gets 1 late record, rewinds north and replays 1 of 3 records
10:00:00 [pit] revises pit#1 from 40,000 kg at 20.00% to 40,000 kg at 30.00%, +4,000 kg phosphate
10:00:00 [pit] revises pit#3 from 20,000 kg at 20.00% to 20,000 kg at 30.00%, +2,000 kg phosphate

Piles
pile   rock kg  phosphate kg   grade
north   20,000         6,000  30.00%

Revised shipments
ticket  weighed   movement             rock kg    phosphate kg             grade  revisions
pit#3   08:00:00  shipment from north   20,000  3,600 -> 6,000  18.00% -> 30.00%          2

Amended tickets
ticket  weighed   first keyed            now                     amendments
pit#1   06:00:00  load north 40000 8000  load north 40000 12000           1
pit#2   07:00:00  load north 10000 1000  void                             1

Removals still larger than their pile: none

History replayed
station  late records  rewinds  crashes  records replayed  if from the start
pit                 2        2        0                 3                  6
lab                 2        2        0                 3                  6

Messages: 5 sent, 0 repeated, 0 lost

Balance
ore       rock kg  phosphate kg   grade
loaded     40,000        12,000  30.00%
shipped    20,000         6,000  30.00%
in piles   20,000         6,000  30.00%

Every station matches a replay of 3 records from the start.
