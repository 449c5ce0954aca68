#!/bin/sh
# Tries the built program, $PROGRAM, on a real file.
set -eu

cat > scenario <<END
stations pit port
piles north
08:00 port ship north 400
09:00 pit load north 1000 300 weighed 07:00
END

"$PROGRAM" run scenario > out
grep -qF 'revises port#1 from nothing (SHORT by 400 kg) to 400 kg at 30.00%' out

code=0
"$PROGRAM" run missing 2> err || code=$?
[ "$code" = 2 ]
grep -qF 'no such file or folder' err
