06:00:00 [pit] pit#1 load onto north: 40,000 kg at 20.00%
07:00:00 [pit] pit#2 load onto north: 40,000 kg at 40.00%
08:00:00 [port] port#1 shipment from north: 20,000 kg at 30.00%

Piles
pile   rock kg  phosphate kg   grade
north   60,000        18,000  30.00%

Revised shipments: none

Removals still larger than their pile: none

History replayed
station  late records  rewinds  crashes  records replayed  if from the start
pit                 0        0        0                 0                  0
port                0        0        0                 0                  0

Messages: 3 sent, 0 repeated, 0 lost

Balance
ore       rock kg  phosphate kg   grade
loaded     80,000        24,000  30.00%
shipped    20,000         6,000  30.00%
in piles   60,000        18,000  30.00%

Every station matches a replay of 3 records from the start.
