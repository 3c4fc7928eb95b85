#!/bin/sh
# Tests the output and exit codes of the built program, $PROGRAM. It runs in an empty folder.
set -eu

printf 'unit,time,inside_c,room_c,compressor,door\nA,2026-03-01 10:00,4,25,on,closed\n' > log.csv
"$PROGRAM" log.csv > out
grep -qF 'A  no recorded outage' out

code=0
"$PROGRAM" missing.csv 2> err || code=$?
[ "$code" = 2 ]
grep -qF 'no such file or folder' err
