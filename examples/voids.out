06:00:00 [pit] pit#1 load onto north: 1,000 kg at 20.00%
06:01:00 [pit] pit#2 load onto north: 1,000 kg at 20.00%
06:30:00 [pit] pit#3 load onto south: 1,000 kg at 40.00%
07:00:00 [port] port#1 shipment from north: 1,500 kg at 20.00%
07:10:00 [port] port#2 shipment from south: 600 kg at 40.00%
07:20:00 [port] port#3 shipment from south: 400 kg at 40.00% (SHORT by 200 kg)
08:00:00 [port] voids pit#2
08:00:00 [port] gets 1 late record, rewinds north and replays 2 of 6 records
08:00:00 [port] revises port#1 from 1,500 kg at 20.00% to 1,000 kg at 20.00% (SHORT by 500 kg), -100 kg phosphate
08:00:00 [pit] gets 1 late record, rewinds north and replays 2 of 6 records
08:00:00 [pit] revises pit#2 from 1,000 kg at 20.00% to void, -200 kg phosphate
08:10:00 [pit] voids port#2
08:10:00 [pit] gets 1 late record, rewinds south and replays 2 of 6 records
08:10:00 [port] gets 1 late record, rewinds south and replays 2 of 6 records
08:10:00 [port] revises port#2 from 600 kg at 40.00% to void, -240 kg phosphate
08:10:00 [port] revises port#3 from 400 kg at 40.00% (SHORT by 200 kg) to 600 kg at 40.00%, +80 kg phosphate
08:20:00 [port] corrects port#1 to ship north 1200
08:20:00 [port] gets 1 late record, rewinds north and replays 1 of 6 records
08:20:00 [port] revises port#1 from 1,000 kg at 20.00% (SHORT by 500 kg) to 1,000 kg at 20.00% (SHORT by 200 kg), +0 kg phosphate
08:20:00 [pit] gets 1 late record, rewinds north and replays 1 of 6 records

Piles
pile   rock kg  phosphate kg   grade
north        0             0     n/a
south      400           160  40.00%

Revised shipments
ticket  weighed   movement                    rock kg  phosphate kg          grade  revisions
port#1  07:00:00  shipment from north  1,500 -> 1,000    300 -> 200         20.00%          2
port#2  07:10:00  void                       600 -> 0      240 -> 0  40.00% -> n/a          1
port#3  07:20:00  shipment from south      400 -> 600    160 -> 240         40.00%          1

Amended tickets
ticket  weighed   first keyed          now              amendments
pit#2   06:01:00  load north 1000 200  void                      1
port#1  07:00:00  ship north 1500      ship north 1200           1
port#2  07:10:00  ship south 600       void                      1

Removals still larger than their pile
ticket  weighed   movement             on the scale kg  short by kg
port#1  07:00:00  shipment from north            1,200          200

History replayed
station  late records  rewinds  crashes  records replayed  if from the start
pit                 3        3        0                 5                 18
port                3        3        0                 5                 18

Messages: 9 sent, 0 repeated, 0 lost

Balance
ore       rock kg  phosphate kg   grade
loaded      2,000           600  30.00%
shipped     1,600           440  27.50%
in piles      400           160  40.00%

Every station matches a replay of 6 records from the start.
