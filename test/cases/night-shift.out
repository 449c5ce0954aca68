00:10:00 [port] port#1 shipment from south: nothing (SHORT by 5,000 kg)
23:50:00 [pit] pit#1 load onto north: 40,000 kg at 20.00%
23:50:00 [port] port#2 shipment from north: nothing (SHORT by 10,000 kg)
23:50:00 [port] gets 1 late record, rewinds north and replays 1 of 2 records
23:50:00 [pit] gets 1 late record, rewinds north and replays 1 of 2 records
23:55:00 [pit] pit#2 load onto south: 20,000 kg at 30.00%
24:10:00 [port] port#3 shipment from north: 10,000 kg at 20.00%

Piles
pile   rock kg  phosphate kg   grade
north   30,000         6,000  20.00%
south   20,000         6,000  30.00%

Revised shipments: none

Removals still larger than their pile
ticket  weighed   movement             on the scale kg  short by kg
port#1  00:10:00  shipment from south            5,000        5,000
port#2  23:50:00  shipment from north           10,000       10,000

History replayed
station  late records  rewinds  crashes  records replayed  if from the start
port                1        1        0                 1                  2
pit                 1        1        0                 1                  2

Messages: 5 sent, 0 repeated, 0 lost

Balance
ore       rock kg  phosphate kg   grade
loaded     60,000        14,000  23.33%
shipped    10,000         2,000  20.00%
in piles   50,000        12,000  24.00%

Every station matches a replay of 5 records from the start.
