06:00:00 [pit] pit#1 load onto north: 40,000 kg at 20.00%
07:00:00 [port] port#1 shipment from north: 10,000 kg at 20.00%
09:00:00 [port] assays pit#1 at 12000
09:00:00 [port] gets 1 late record, rewinds north and replays 1 of 2 records
09:00:00 [port] revises port#1 from 10,000 kg at 20.00% to 10,000 kg at 30.00%, +1,000 kg phosphate
09:00:00 [pit] gets 1 late record, rewinds north and replays 1 of 2 records
09:00:00 [pit] revises pit#1 from 40,000 kg at 20.00% to 40,000 kg at 30.00%, +4,000 kg phosphate
09:00:00 [lab] gets 1 late record, rewinds north and replays 1 of 2 records
09:00:00 [lab] assays pit#1 at 10000
10:00:00 [pit] voids pit#1
10:00:00 [pit] gets 1 late record, rewinds north and replays 1 of 2 records
10:00:00 [pit] revises pit#1 from 40,000 kg at 30.00% to void, -12,000 kg phosphate
10:00:00 [lab] gets 1 late record, rewinds north and replays 1 of 2 records
10:00:00 [port] gets 1 late record, rewinds north and replays 1 of 2 records
10:00:00 [port] revises port#1 from 10,000 kg at 30.00% to nothing (SHORT by 10,000 kg), -3,000 kg phosphate
11:00:00 [lab] assays pit#1 at 13000
11:00:00 [lab] assays pit#1 at 14000
11:30:00 [lab] sees nothing in north
11:30:00 [lab] sees nothing in south
11:30:00 [lab] sees nothing in blend
12:00:00 [pit] corrects pit#1 to load north 50000 9000
12:00:00 [pit] gets 1 late record, rewinds north and replays 1 of 2 records
12:00:00 [pit] revises pit#1 from void to 50,000 kg at 28.00%, +14,000 kg phosphate
12:00:00 [lab] gets 1 late record, rewinds north and replays 1 of 2 records
12:00:00 [port] gets 1 late record, rewinds north and replays 1 of 2 records
12:00:00 [port] revises port#1 from nothing (SHORT by 10,000 kg) to 10,000 kg at 28.00%, +2,800 kg phosphate

Piles
pile   rock kg  phosphate kg   grade
north   40,000        11,200  28.00%
south        0             0     n/a
blend        0             0     n/a

Revised shipments
ticket  weighed   movement             rock kg    phosphate kg             grade  revisions
port#1  07:00:00  shipment from north   10,000  2,000 -> 2,800  20.00% -> 28.00%          3

Amended tickets
ticket  weighed   first keyed            now                     amendments
pit#1   06:00:00  load north 40000 8000  load north 50000 14000           6

Removals still larger than their pile: none

History replayed
station  late records  rewinds  crashes  records replayed  if from the start
pit                 3        3        0                 3                  6
lab                 3        3        0                 3                  6
port                3        3        0                 3                  6

Messages: 16 sent, 0 repeated, 0 lost

Balance
ore       rock kg  phosphate kg   grade
loaded     50,000        14,000  28.00%
shipped    10,000         2,800  28.00%
in piles   40,000        11,200  28.00%

Every station matches a replay of 2 records from the start.
