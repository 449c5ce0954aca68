06:07:16 [scale2] scale2#1 load onto raw1: 45,127 kg at 33.05%
06:11:27 [scale3] scale3#1 load onto raw1: 39,592 kg at 21.36%
06:14:32 [scale2] scale2#2 transfer from raw1 to blend1: 45,127 kg at 33.05% (SHORT by 10,335 kg)
06:16:52 [scale2] gets 1 late record, rewinds raw1, blend1 and replays 2 of 2 records
06:16:52 [scale2] revises scale2#2 from 45,127 kg at 33.05% (SHORT by 10,335 kg) to 55,462 kg at 27.59%, +385 kg phosphate
06:23:45 [scale1] scale1#1 load onto raw1: 31,102 kg at 28.65%
06:31:26 [scale1] gets 1 late record, rewinds raw1, blend1 and replays 3 of 3 records
06:32:27 [scale3] scale3#2 shipment from blend1: 44,001 kg at 27.59%
06:35:46 [scale2] scale2#3 transfer from raw1 to blend1: nothing (SHORT by 21,335 kg)
06:35:46 [scale2] gets 1 late record, rewinds raw1, blend1 and replays 4 of 4 records
06:36:15 [scale1] gets 1 late record, rewinds raw1, blend1 and replays 4 of 4 records
06:41:27 [scale2] scale2#4 load onto raw1: 48,643 kg at 27.28%
06:43:30 [scale3] gets 1 late record, rewinds raw1, blend1 and replays 4 of 4 records
06:46:32 [scale1] scale1#2 load onto raw1: 21,779 kg at 24.60%
06:47:57 [scale2] scale2#5 transfer from raw1 to blend1: 55,912 kg at 27.39%
06:49:39 [scale3] corrects scale1#2 to load blend1 30096 4665
06:49:52 [scale1] gets 1 late record, rewinds raw1 and replays 6 of 7 records
06:50:56 [scale1] gets 1 late record, rewinds raw1, blend1 and replays 7 of 8 records
06:50:56 [scale1] revises scale1#2 from 21,779 kg at 24.60% to 30,096 kg at 15.50%, -692 kg phosphate
06:51:05 [scale1] scale1#3 shipment from blend1: 32,705 kg at 18.84%
06:57:19 [scale1] gets 1 late record, rewinds raw1, blend1 and replays 9 of 9 records
06:57:19 [scale1] revises scale1#3 from 32,705 kg at 18.84% to 32,705 kg at 23.95%, +1,673 kg phosphate
07:01:02 [scale3] scale3#3 load onto raw1: 36,868 kg at 27.72%
07:02:45 [scale3] gets 2 late records, rewinds raw1, blend1 and replays 6 of 6 records
07:09:00 [scale2] scale2#6 transfer from raw1 to blend1: nothing (SHORT by 59,052 kg)
07:09:00 [scale2] gets 1 late record, rewinds raw1, blend1 and replays 7 of 7 records
07:14:02 [scale1] gets 1 late record, rewinds raw1, blend1 and replays 10 of 10 records
07:15:02 [scale3] gets 1 late record, rewinds raw1, blend1 and replays 8 of 8 records
07:34:51 [scale2] gets 3 late records, rewinds raw1, blend1 and replays 9 of 9 records
07:34:51 [scale2] revises scale2#5 from 55,912 kg at 27.39% to 55,912 kg at 27.75%, +201 kg phosphate
08:07:27 [scale1] voids scale2#6
08:07:27 [scale1] gets 1 late record, rewinds raw1, blend1 and replays 11 of 12 records
08:11:48 [scale3] gets 3 late records, rewinds raw1, blend1 and replays 9 of 9 records
08:12:45 [scale3] gets 1 late record, rewinds raw1, blend1 and replays 11 of 12 records
08:13:06 [scale2] gets 1 late record, rewinds raw1, blend1 and replays 11 of 12 records
08:13:06 [scale2] revises scale2#6 from nothing (SHORT by 59,052 kg) to void, +0 kg phosphate
09:06:16 [scale2] corrects scale2#6 to transfer raw1 blend1 45517
09:06:16 [scale2] gets 1 late record, rewinds raw1, blend1 and replays 11 of 12 records
09:06:16 [scale2] revises scale2#6 from void to nothing (SHORT by 45,517 kg), +0 kg phosphate
09:10:01 [scale3] gets 1 late record, rewinds raw1, blend1 and replays 11 of 12 records
09:19:48 [scale1] voids scale1#2
09:19:48 [scale1] gets 1 late record, rewinds blend1 and replays 5 of 12 records
09:19:48 [scale1] revises scale1#2 from 30,096 kg at 15.50% to void, -4,665 kg phosphate
09:19:48 [scale1] revises scale1#3 from 32,705 kg at 23.95% to 32,705 kg at 27.73%, +1,235 kg phosphate
09:22:55 [scale2] gets 1 late record, rewinds blend1 and replays 6 of 12 records
09:25:32 [scale3] gets 1 late record, rewinds blend1 and replays 6 of 12 records
09:52:04 [scale1] gets 1 late record, rewinds raw1, blend1 and replays 10 of 12 records

Piles
pile    rock kg  phosphate kg   grade
raw1     89,958        24,952  27.74%
blend1   34,668         9,612  27.73%

Revised shipments
ticket    weighed   movement              rock kg    phosphate kg             grade  revisions
scale1#3  06:51:05  shipment from blend1   32,705  6,160 -> 9,068  18.84% -> 27.73%          2

Amended tickets
ticket    weighed   first keyed                 now                         amendments
scale2#6  05:24:18  transfer raw1 blend1 59052  transfer raw1 blend1 45517           2
scale1#2  06:46:32  load raw1 21779 5357        void                                 2

Removals still larger than their pile
ticket    weighed   movement                      on the scale kg  short by kg
scale2#3  05:23:21  transfer from raw1 to blend1           21,335       21,335
scale2#6  05:24:18  transfer from raw1 to blend1           45,517       45,517

History replayed
station  late records  rewinds  crashes  records replayed  if from the start
scale1              9        9        0                65                 77
scale2              9        7        0                50                 58
scale3             10        7        0                55                 63

Messages: 74 sent, 22 repeated, 20 lost

Balance
ore       rock kg  phosphate kg   grade
loaded    201,332        55,771  27.70%
shipped    76,706        21,207  27.65%
in piles  124,626        34,564  27.73%

Every station matches a replay of 12 records from the start.
