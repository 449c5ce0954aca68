08:02:00 [pit] is disconnected
08:04:00 [pit] crashes
08:06:00 [pit] is down, and has nothing to show
08:07:00 [port] sees nothing in north
08:07:00 [pit] is reconnected
08:07:00 [pit] restarts from its snapshot, and replays 0 of 0 records

Piles
pile   rock kg  phosphate kg  grade
north        0             0    n/a

Revised shipments: none

Removals still larger than their pile: none

History replayed
station  late records  rewinds  crashes  records replayed  if from the start
pit                 0        0        1                 0                  0
port                0        0        0                 0                  0

Messages: 0 sent, 0 repeated, 0 lost

Balance
ore       rock kg  phosphate kg  grade
loaded          0             0    n/a
shipped         0             0    n/a
in piles        0             0    n/a

Every station matches a replay of 0 records from the start.
