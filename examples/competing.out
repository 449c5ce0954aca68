06:00:00 [pit] pit#1 load onto north: 1,000 kg at 30.00%
06:10:00 [pit] pit#2 load onto south: 1,000 kg at 10.00%
06:20:00 [pit] pit#3 transfer from north to east: 500 kg at 30.00%
07:00:00 [pit] pit#4 shipment from south: 600 kg at 10.00%
07:30:00 [lab] is disconnected
08:00:00 [lab] corrects pit#3 to transfer north east 900
08:00:00 [lab] gets 1 late record, rewinds north, east and replays 1 of 4 records
08:10:00 [pit] voids pit#3
08:10:00 [pit] gets 1 late record, rewinds north, east and replays 1 of 4 records
08:10:00 [pit] revises pit#3 from 500 kg at 30.00% to void, -150 kg phosphate
08:20:00 [pit] corrects pit#3 to transfer north south 500
08:20:00 [pit] gets 1 late record, rewinds north, south and replays 3 of 4 records
08:20:00 [pit] revises pit#3 from void to 500 kg at 30.00%, +150 kg phosphate
08:20:00 [pit] revises pit#4 from 600 kg at 10.00% to 600 kg at 16.67%, +40 kg phosphate
08:30:00 [lab] corrects pit#2 to load south 1000 150
08:30:00 [lab] gets 1 late record, rewinds south and replays 1 of 4 records
08:30:00 [pit] voids pit#2
08:30:00 [pit] gets 1 late record, rewinds south and replays 2 of 4 records
08:30:00 [pit] revises pit#2 from 1,000 kg at 10.00% to void, -100 kg phosphate
08:30:00 [pit] revises pit#4 from 600 kg at 16.67% to 500 kg at 30.00% (SHORT by 100 kg), +50 kg phosphate
09:00:00 [lab] is reconnected
09:01:00 [pit] gets 1 late record, rewinds south and replays 2 of 4 records
09:01:00 [pit] revises pit#2 from void to 1,000 kg at 15.00%, +150 kg phosphate
09:01:00 [pit] revises pit#4 from 500 kg at 30.00% (SHORT by 100 kg) to 600 kg at 20.00%, -30 kg phosphate
09:01:00 [lab] gets 1 late record, rewinds north, east, south and replays 3 of 4 records

Piles
pile   rock kg  phosphate kg   grade
north      500           150  30.00%
south      900           180  20.00%
east         0             0     n/a

Revised shipments
ticket  weighed   movement             rock kg  phosphate kg             grade  revisions
pit#4   07:00:00  shipment from south      600     60 -> 120  10.00% -> 20.00%          3

Amended tickets
ticket  weighed   first keyed              now                       amendments
pit#2   06:10:00  load south 1000 100      load south 1000 150                2
pit#3   06:20:00  transfer north east 500  transfer north south 500           3

Removals still larger than their pile: none

History replayed
station  late records  rewinds  crashes  records replayed  if from the start
pit                 4        4        0                 8                 16
lab                 3        3        0                 5                 12

Messages: 13 sent, 0 repeated, 5 lost

Balance
ore       rock kg  phosphate kg   grade
loaded      2,000           450  22.50%
shipped       600           120  20.00%
in piles    1,400           330  23.57%

Every station matches a replay of 4 records from the start.
