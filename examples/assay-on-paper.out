05:00:00 [pit] is disconnected
06:00:00 [pit] pit#1 load onto north: 30,000 kg at 20.00%
06:30:00 [port] port#1 load onto north: 10,000 kg at 20.00%
07:00:00 [port] port#2 shipment from north: 10,000 kg at 20.00% (SHORT by 10,000 kg)
08:00:00 [lab] crashes
09:00:00 [lab] is down, so an assay of pit#1 waits on paper
10:00:00 [lab] restarts from its snapshot, and replays 2 of 2 records
10:00:00 [lab] assays pit#1 at 9001
10:30:00 [port] sees nothing in north
10:30:00 [port] sees nothing in south
10:30:00 [port] sees nothing in blend
11:00:00 [pit] is reconnected
11:01:00 [pit] gets 1 late record, rewinds north and replays 0 of 1 record
11:01:00 [pit] revises pit#1 from 30,000 kg at 20.00% to 30,000 kg at 30.00%, +3,001 kg phosphate
11:01:00 [port] gets 1 late record, rewinds north and replays 2 of 2 records
11:01:00 [port] revises port#2 from 10,000 kg at 20.00% (SHORT by 10,000 kg) to 20,000 kg at 27.51%, +3,501 kg phosphate
11:02:00 [lab] gets 1 late record, rewinds north and replays 2 of 2 records

Piles
pile   rock kg  phosphate kg   grade
north   20,000         5,500  27.50%
south        0             0     n/a
blend        0             0     n/a

Revised shipments
ticket  weighed   movement                      rock kg    phosphate kg             grade  revisions
port#2  07:00:00  shipment from north  10,000 -> 20,000  2,000 -> 5,501  20.00% -> 27.51%          1

Amended tickets
ticket  weighed   first keyed            now                    amendments
pit#1   06:00:00  load north 30000 6000  load north 30000 9001           1

Removals still larger than their pile: none

History replayed
station  late records  rewinds  crashes  records replayed  if from the start
pit                 1        1        0                 0                  1
lab                 1        1        1                 4                  4
port                1        1        0                 2                  2

Messages: 17 sent, 0 repeated, 5 lost

Balance
ore       rock kg  phosphate kg   grade
loaded     40,000        11,001  27.50%
shipped    20,000         5,501  27.51%
in piles   20,000         5,500  27.50%

Every station matches a replay of 3 records from the start.
