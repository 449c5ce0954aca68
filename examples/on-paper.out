06:00:00 [pit] pit#1 load onto north: 1,000 kg at 20.00%
06:30:00 [pit] crashes
07:00:00 [pit] is down, so a load onto north waits on paper
07:10:00 [pit] is down, so a correction of pit#1 waits on paper
07:20:00 [lab] corrects pit#2 to load north 1000 350
07:30:00 [lab] lab#1 shipment from north: 500 kg at 20.00%
07:40:00 [lab] sees 500 kg at 20.00% in north
08:00:00 [pit] restarts from its snapshot, and replays 1 of 1 record
08:00:00 [pit] pit#2 load onto north: 1,000 kg at 10.00%
08:00:00 [pit] corrects pit#1 to load north 1000 250
08:00:00 [pit] gets 1 late record, rewinds north and replays 1 of 2 records
08:00:00 [pit] revises pit#1 from 1,000 kg at 20.00% to 1,000 kg at 25.00%, +50 kg phosphate
08:00:00 [lab] gets 1 late record, rewinds north and replays 2 of 2 records
08:00:00 [lab] revises lab#1 from 500 kg at 20.00% to 500 kg at 27.60%, +38 kg phosphate
08:00:00 [lab] gets 1 late record, rewinds north and replays 2 of 3 records
08:00:00 [lab] revises lab#1 from 500 kg at 27.60% to 500 kg at 30.00%, +12 kg phosphate
08:01:00 [pit] gets 1 late record, rewinds north and replays 1 of 2 records
08:01:00 [pit] revises pit#2 from 1,000 kg at 10.00% to 1,000 kg at 35.00%, +250 kg phosphate

Piles
pile   rock kg  phosphate kg   grade
north    1,500           450  30.00%

Revised shipments
ticket  weighed   movement             rock kg  phosphate kg             grade  revisions
lab#1   07:30:00  shipment from north      500    100 -> 150  20.00% -> 30.00%          2

Amended tickets
ticket  weighed   first keyed          now                  amendments
pit#1   06:00:00  load north 1000 200  load north 1000 250           1
pit#2   07:00:00  load north 1000 100  load north 1000 350           1

Removals still larger than their pile: none

History replayed
station  late records  rewinds  crashes  records replayed  if from the start
pit                 2        2        1                 3                  5
lab                 2        2        0                 4                  5

Messages: 8 sent, 0 repeated, 0 lost

Balance
ore       rock kg  phosphate kg   grade
loaded      2,000           600  30.00%
shipped       500           150  30.00%
in piles    1,500           450  30.00%

Every station matches a replay of 3 records from the start.
