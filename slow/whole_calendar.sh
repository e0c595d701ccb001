#!/bin/sh
# Runs the built program, $PROGRAM, on the longest log there can be, in an empty folder.
# It needs about 3 GB of memory and 1.3 GB of disk.
set -eu

printf '0000-01-01T00:00,open\n9999-12-31T23:59,open\n' > log.csv
"$PROGRAM" index log.csv --fill closed -o log.bwi
"$PROGRAM" query log.bwi 521775w | grep -E '5259492000 +2 +2$'
"$PROGRAM" check log.bwi --limit 1m/521775w | grep 'the shortest failing length is 521775w$'
rm log.csv log.bwi
