06:00:00 [pit] pit#1 load onto north: 40,000 kg at 20.00%
08:00:00 [port] port#1 shipment from north: 30,000 kg at 20.00%
09:00:00 [port] port#2 shipment from north: 10,000 kg at 20.00% (SHORT by 20,000 kg)
10:00:00 [pit] crashes
10:10:00 [pit] is down, so a load onto north waits on paper
10:20:00 [pit] is down, so an assay of pit#1 waits on paper
10:30:00 [pit] is down, so a correction of pit#2 waits on paper
11:00:00 [pit] restarts from its snapshot, and replays 3 of 3 records
11:00:00 [pit] pit#2 load onto north: 20,000 kg at 35.00%
11:00:00 [pit] gets 1 late record, rewinds north and replays 3 of 3 records
11:00:00 [pit] assays pit#1 at 14000
11:00:00 [pit] gets 1 late record, rewinds north and replays 3 of 4 records
11:00:00 [pit] revises pit#1 from 40,000 kg at 20.00% to 40,000 kg at 35.00%, +6,000 kg phosphate
11:00:00 [pit] corrects pit#2 to load north 30000 6000
11:00:00 [pit] gets 1 late record, rewinds north and replays 3 of 4 records
11:00:00 [pit] revises pit#2 from 20,000 kg at 35.00% to 30,000 kg at 20.00%, -1,000 kg phosphate
11:00:00 [port] gets 1 late record, rewinds north and replays 3 of 3 records
11:00:00 [port] revises port#1 from 30,000 kg at 20.00% to 30,000 kg at 25.00%, +1,500 kg phosphate
11:00:00 [port] revises port#2 from 10,000 kg at 20.00% (SHORT by 20,000 kg) to 30,000 kg at 25.00%, +5,500 kg phosphate
11:00:00 [port] gets 1 late record, rewinds north and replays 3 of 4 records
11:00:00 [port] revises port#1 from 30,000 kg at 25.00% to 30,000 kg at 35.00%, +3,000 kg phosphate
11:00:00 [port] revises port#2 from 30,000 kg at 25.00% to 30,000 kg at 35.00%, +3,000 kg phosphate
11:00:00 [port] gets 1 late record, rewinds north and replays 3 of 4 records
11:00:00 [port] revises port#1 from 30,000 kg at 35.00% to 30,000 kg at 28.57%, -1,929 kg phosphate
11:00:00 [port] revises port#2 from 30,000 kg at 35.00% to 30,000 kg at 28.57%, -1,928 kg phosphate

Piles
pile   rock kg  phosphate kg   grade
north   10,000         2,857  28.57%

Revised shipments
ticket  weighed   movement                      rock kg    phosphate kg             grade  revisions
port#1  08:00:00  shipment from north            30,000  6,000 -> 8,571  20.00% -> 28.57%          3
port#2  09:00:00  shipment from north  10,000 -> 30,000  2,000 -> 8,572  20.00% -> 28.57%          3

Amended tickets
ticket  weighed   first keyed            now                     amendments
pit#1   06:00:00  load north 40000 8000  load north 40000 14000           1
pit#2   07:00:00  load north 20000 7000  load north 30000 6000            1

Removals still larger than their pile: none

History replayed
station  late records  rewinds  crashes  records replayed  if from the start
pit                 3        3        1                12                 14
port                3        3        0                 9                 11

Messages: 6 sent, 0 repeated, 0 lost

Balance
ore       rock kg  phosphate kg   grade
loaded     70,000        20,000  28.57%
shipped    60,000        17,143  28.57%
in piles   10,000         2,857  28.57%

Every station matches a replay of 4 records from the start.
