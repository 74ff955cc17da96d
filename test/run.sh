#!/bin/sh
# Runs the built program, $PROGRAM, in an empty folder.
set -eu

printf 'component,state,power_mw\ncpu,idle,50\n' > profile.csv
printf 'time_s,component,state\n0,marker,on\n3,marker,off\n10,marker,on\n16,marker,off\n' > log.csv
{
  echo time_s,power_mw
  for second in $(seq 100 125); do
    case $second in 10[3-5] | 11[3-8]) echo "$second,1080" ;; *) echo "$second,80" ;; esac
  done
} > meter.csv

"$PROGRAM" --profile profile.csv --log log.csv --meter meter.csv > report
grep -qF 'baseline draws 80.0 mW, not 50.0' report

# The example's report is kept beside it.
example=$(dirname "$0")/../example
"$PROGRAM" --profile "$example/profile.csv" --log "$example/log.csv" --meter "$example/meter.csv" > report
diff "$example/report.txt" report

# A report that can't be written isn't a success.
if [ -w /dev/full ]; then
  status=0
  "$PROGRAM" --profile profile.csv --log log.csv --meter meter.csv > /dev/full 2> errors || status=$?
  [ "$status" = 3 ] || { echo "expected exit code 3, not $status"; exit 1; }
  grep -qF 'the report is incomplete' errors
fi

# Nor is a profile, or its list of what wasn't corrected.
print_profile() {
  "$PROGRAM" --profile profile.csv --log log.csv --meter meter.csv --print-profile && echo 0 > status ||
    echo $? > status
}

expect_status() {
  [ "$(cat status)" = "$1" ] || { echo "expected exit code $1, not $(cat status)"; exit 1; }
}

print_profile > printed 2> errors
expect_status 0
diff profile.csv printed
grep -q '^not corrected: baseline draws 80.0 mW, not 50.0' errors

if [ -w /dev/full ]; then
  print_profile > /dev/full 2> errors
  expect_status 3
  grep -qF 'the profile is incomplete' errors
  print_profile > printed 2> /dev/full
  expect_status 3
fi

# This pipe's only reader is closed before the program starts.
mkfifo pipe
exec 3<> pipe 4> pipe 3<&-
print_profile >&4 2> errors
expect_status 3
