stations pit
piles north
06:00 pit load north 9223372036854775807 0
07:00 pit assay pit#1 9223372036854775807
08:00 pit assay pit#1 0
