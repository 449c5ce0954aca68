06:00:00 [pit] pit#1 load onto north: 40,000 kg at 20.00%
06:10:00 [pit] pit#2 load onto south: 20,000 kg at 20.00%
07:00:00 [port] port#1 shipment from north: 10,000 kg at 20.00%
08:00:00 [port] corrects port#1 to ship south 10000
08:00:00 [port] gets 1 late record, rewinds north, south and replays 2 of 3 records
08:00:00 [pit] gets 1 late record, rewinds north, south and replays 2 of 3 records

Piles
pile   rock kg  phosphate kg   grade
north   40,000         8,000  20.00%
south   10,000         2,000  20.00%

Revised shipments: none

Amended tickets
ticket  weighed   first keyed       now               amendments
port#1  07:00:00  ship north 10000  ship south 10000           1

Removals still larger than their pile: none

History replayed
station  late records  rewinds  crashes  records replayed  if from the start
pit                 1        1        0                 2                  3
port                1        1        0                 2                  3

Messages: 4 sent, 0 repeated, 0 lost

Balance
ore       rock kg  phosphate kg   grade
loaded     60,000        12,000  20.00%
shipped    10,000         2,000  20.00%
in piles   50,000        10,000  20.00%

Every station matches a replay of 3 records from the start.
