06:00:00 [pit] pit#1 load onto north: 4,000 kg at 20.00%
07:00:00 [pit] pit#2 shipment from north: 4,000 kg at 20.00% (SHORT by 6,000 kg)
08:00:00 [lab] assays pit#1 at 14000
08:30:00 [lab] sees nothing in north
09:00:00 [pit] corrects pit#1 to load north 40000 8000
09:00:00 [pit] gets 1 late record, rewinds north and replays 1 of 2 records
09:00:00 [pit] revises pit#1 from 4,000 kg at 20.00% to 40,000 kg at 35.00%, +13,200 kg phosphate
09:00:00 [pit] revises pit#2 from 4,000 kg at 20.00% (SHORT by 6,000 kg) to 10,000 kg at 35.00%, +2,700 kg phosphate
09:00:00 [lab] gets 1 late record, rewinds north and replays 1 of 2 records

Piles
pile   rock kg  phosphate kg   grade
north   30,000        10,500  35.00%

Revised shipments
ticket  weighed   movement                     rock kg  phosphate kg             grade  revisions
pit#2   07:00:00  shipment from north  4,000 -> 10,000  800 -> 3,500  20.00% -> 35.00%          1

Amended tickets
ticket  weighed   first keyed          now                     amendments
pit#1   06:00:00  load north 4000 800  load north 40000 14000           2

Removals still larger than their pile: none

History replayed
station  late records  rewinds  crashes  records replayed  if from the start
pit                 1        1        0                 1                  2
lab                 1        1        0                 1                  2

Messages: 4 sent, 0 repeated, 0 lost

Balance
ore       rock kg  phosphate kg   grade
loaded     40,000        14,000  35.00%
shipped    10,000         3,500  35.00%
in piles   30,000        10,500  35.00%

Every station matches a replay of 2 records from the start.
