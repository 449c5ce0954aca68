Piles
pile   rock kg  phosphate kg   grade
north      997           249  24.97%
blend        1             0   0.00%

Revised shipments: none

Removals still larger than their pile: none

History replayed
station  late records  rewinds  crashes  records replayed  if from the start
pit                 0        0        0                 0                  0

Messages: 0 sent, 0 repeated, 0 lost

Balance
ore       rock kg  phosphate kg   grade
loaded      1,000           250  25.00%
shipped         2             1  50.00%
in piles      998           249  24.95%

Every station matches a replay of 4 records from the start.
