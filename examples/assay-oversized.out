06:00:00 [pit] pit#1 load onto north: 40,000 kg at 20.00%
07:00:00 [pit] pit#2 shipment from north: 40,000 kg at 20.00%
54:00:00 [lab] assays pit#1 at 14000
54:00:00 [lab] gets 1 late record, rewinds north and replays 1 of 2 records
54:00:00 [pit] gets 1 late record, rewinds north and replays 1 of 2 records
54:00:00 [pit] revises pit#1 from 40,000 kg at 20.00% to 40,000 kg at 35.00%, +6,000 kg phosphate
54:00:00 [pit] revises pit#2 from 40,000 kg at 20.00% to 40,000 kg at 35.00%, +6,000 kg phosphate
55:00:00 [lab] assays pit#1 at 140000
55:00:00 [lab] gets 1 late record, rewinds north and replays 1 of 2 records
55:00:00 [pit] gets 1 late record, rewinds north and replays 1 of 2 records
55:00:00 [pit] revises pit#1 from 40,000 kg at 35.00% to 40,000 kg at 20.00%, -6,000 kg phosphate
55:00:00 [pit] revises pit#2 from 40,000 kg at 35.00% to 40,000 kg at 20.00%, -6,000 kg phosphate

Piles
pile   rock kg  phosphate kg  grade
north        0             0    n/a

Revised shipments
ticket  weighed   movement             rock kg  phosphate kg   grade  revisions
pit#2   07:00:00  shipment from north   40,000         8,000  20.00%          2

Amended tickets
ticket  weighed   first keyed            now                    amendments
pit#1   06:00:00  load north 40000 8000  load north 40000 8000           2

Assays larger than their load, and not counted
ticket  weighed   movement         rock kg  assay kg
pit#1   06:00:00  load onto north   40,000   140,000

Removals still larger than their pile: none

History replayed
station  late records  rewinds  crashes  records replayed  if from the start
pit                 2        2        0                 2                  4
lab                 2        2        0                 2                  4

Messages: 4 sent, 0 repeated, 0 lost

Balance
ore       rock kg  phosphate kg   grade
loaded     40,000         8,000  20.00%
shipped    40,000         8,000  20.00%
in piles        0             0     n/a

Every station matches a replay of 2 records from the start.
