#!/bin/sh
# Runs the built program, $PROGRAM, in an empty folder.
set -eu

printf 'time_s,power_mw\n0,100\n1,200\n2,0\n' > meter.csv
printf 'component,state,power_mw\n' > profile.csv
printf 'time_s,component,state\n0,marker,on\n1,marker,off\n' > log.csv
"$PROGRAM" --profile profile.csv --log log.csv --meter meter.csv | grep -qF '300,000 µJ'
