#!/bin/sh
# Runs the built program, $PROGRAM, on sixteen hours with a marker every 20 s. Gaps hide one in 29,
# and the meter's clock gains 200 ppm. Every shift by 20 s fits nearly as well as the true time.
set -eu

printf 'component,state,power_mw\ncpu,idle,30\nradio,idle,0\nradio,active,700\n' > profile.csv
awk 'BEGIN {
  print "time_s,component,state\n0,cpu,idle" > "log.csv"
  print "time_s,power_mw" > "meter.csv"
  for (k = 0; k <= 580000; k++) {
    t = k / 10
    if (k % 200 == 40) { marker = 1; print t ",marker,on" > "log.csv" }
    if (k % 200 == 60) { marker = 0; print t ",marker,off" > "log.csv" }
    if (k % 1200 == 100) { radio = 1; print t ",radio,active" > "log.csv" }
    if (k % 1200 == 170) { radio = 0; print t ",radio,idle" > "log.csv" }
    is_lost = int(k / 200) % 29 == 7 && k % 200 >= 30 && k % 200 < 70
    if (!is_lost) printf "%.5f,%d\n", t * 1.0002, 30 + 2000 * marker + 700 * radio > "meter.csv"
  }

  print "58000,cpu,idle" > "log.csv"
}'

"$PROGRAM" --profile profile.csv --log log.csv --meter meter.csv > report

for line in 'Found 2800 of 2900 markers' 'runs from 0\.000 to' 'radio active .* 700\.0 +700\.0 .* ok'; do
  grep -qE -- "$line" report || { echo "expected a line like '$line' in:"; head -40 report; exit 1; }
done
