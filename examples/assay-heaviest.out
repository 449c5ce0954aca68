06:00:00 [pit] pit#1 load onto north: 9,223,372,036,854,775,807 kg at 0.00%
07:00:00 [pit] assays pit#1 at 9223372036854775807
07:00:00 [pit] gets 1 late record, rewinds north and replays 0 of 1 record
07:00:00 [pit] revises pit#1 from 9,223,372,036,854,775,807 kg at 0.00% to 9,223,372,036,854,775,807 kg at 100.00%, +9,223,372,036,854,775,807 kg phosphate
08:00:00 [pit] assays pit#1 at 0
08:00:00 [pit] gets 1 late record, rewinds north and replays 0 of 1 record
08:00:00 [pit] revises pit#1 from 9,223,372,036,854,775,807 kg at 100.00% to 9,223,372,036,854,775,807 kg at 0.00%, -9,223,372,036,854,775,807 kg phosphate

Piles
pile                     rock kg  phosphate kg  grade
north  9,223,372,036,854,775,807             0  0.00%

Revised shipments: none

Amended tickets
ticket  weighed   first keyed                       now                               amendments
pit#1   06:00:00  load north 9223372036854775807 0  load north 9223372036854775807 0           2

Removals still larger than their pile: none

History replayed
station  late records  rewinds  crashes  records replayed  if from the start
pit                 2        2        0                 0                  2

Messages: 0 sent, 0 repeated, 0 lost

Balance
ore                         rock kg  phosphate kg  grade
loaded    9,223,372,036,854,775,807             0  0.00%
shipped                           0             0    n/a
in piles  9,223,372,036,854,775,807             0  0.00%

Every station matches a replay of 1 record from the start.
