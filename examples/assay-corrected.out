06:00:00 [pit] pit#1 load onto north: 400,000 kg at 2.80%
06:10:00 [pit] pit#2 load onto north: 40,000 kg at 28.00%
08:00:00 [port] port#1 shipment from north: 20,000 kg at 5.09%
08:30:00 [lab] is disconnected
09:00:00 [pit] corrects pit#1 to load north 40000 11200
09:00:00 [pit] gets 1 late record, rewinds north and replays 2 of 3 records
09:00:00 [pit] revises pit#1 from 400,000 kg at 2.80% to 40,000 kg at 28.00%, +0 kg phosphate
09:00:00 [port] gets 1 late record, rewinds north and replays 2 of 3 records
09:00:00 [port] revises port#1 from 20,000 kg at 5.09% to 20,000 kg at 28.00%, +4,582 kg phosphate
10:00:00 [lab] assays pit#1 at 12800
10:00:00 [lab] gets 1 late record, rewinds north and replays 2 of 3 records
11:00:00 [lab] is reconnected
11:01:00 [pit] gets 1 late record, rewinds north and replays 2 of 3 records
11:01:00 [pit] revises pit#1 from 40,000 kg at 28.00% to 40,000 kg at 32.00%, +1,600 kg phosphate
11:01:00 [lab] gets 1 late record, rewinds north and replays 2 of 3 records
11:02:00 [port] gets 1 late record, rewinds north and replays 2 of 3 records
11:02:00 [port] revises port#1 from 20,000 kg at 28.00% to 20,000 kg at 30.00%, +400 kg phosphate
12:00:00 [pit] corrects pit#1 to load south 42000 11000
12:00:00 [pit] gets 1 late record, rewinds north, south and replays 2 of 3 records
12:00:00 [pit] revises pit#1 from 40,000 kg at 32.00% to 42,000 kg at 30.48%, +0 kg phosphate
12:00:00 [lab] gets 1 late record, rewinds north, south and replays 2 of 3 records
12:00:00 [port] gets 1 late record, rewinds north, south and replays 2 of 3 records
12:00:00 [port] revises port#1 from 20,000 kg at 30.00% to 20,000 kg at 28.00%, -400 kg phosphate
13:00:00 [pit] corrects pit#1 to load south 42000 9000

Piles
pile   rock kg  phosphate kg   grade
north   20,000         5,600  28.00%
south   42,000        12,800  30.48%
blend        0             0     n/a

Revised shipments
ticket  weighed   movement             rock kg    phosphate kg            grade  revisions
port#1  08:00:00  shipment from north   20,000  1,018 -> 5,600  5.09% -> 28.00%          3

Amended tickets
ticket  weighed   first keyed              now                     amendments
pit#1   06:00:00  load north 400000 11200  load south 42000 12800           4

Removals still larger than their pile: none

History replayed
station  late records  rewinds  crashes  records replayed  if from the start
pit                 3        3        0                 6                  9
lab                 3        3        0                 6                  9
port                3        3        0                 6                  9

Messages: 23 sent, 0 repeated, 3 lost

Balance
ore       rock kg  phosphate kg   grade
loaded     82,000        24,000  29.27%
shipped    20,000         5,600  28.00%
in piles   62,000        18,400  29.68%

Every station matches a replay of 3 records from the start.
