stations pit port
piles north
08:00 pit reconnect
08:01 pit restart
08:02 pit disconnect
08:03 pit disconnect
08:04 pit crash
08:05 pit crash
08:06 pit show
08:07 port show
