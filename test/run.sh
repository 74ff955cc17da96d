#!/bin/sh
# Runs the built program, $PROGRAM, in an empty folder.
set -eu

printf 'time_s,power_mw\n0,100\n1,200\n2,0\n' > meter.csv
"$PROGRAM" --meter meter.csv | grep -qF '300,000 µJ'
