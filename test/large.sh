#!/bin/sh
# Runs the built program, $PROGRAM, on a long run: an hour at 1 kHz, with some 30,000 state changes.
# The meter's clock gains 80 ppm, the radio has a tail, and there are a hidden drain and a gap.
set -eu

cat > profile.csv <<'END'
component,state,power_mw
screen,off,0
screen,on,300
radio,idle,10
radio,active,700
cpu,idle,20
cpu,busy,900
END

# Some awks seed themselves from the clock, so the seed is given. Set SEED to try another run.
awk -v length_ms="${LENGTH_MS:-3600000}" -v seed="${SEED:-37}" '
  function change(component, state) {
    printf "%.3f,%s,%s\n", 1800000000 + t / 1000, component, state > "log.csv"
  }

  BEGIN {
    srand(seed)
    print "time_s,component,state" > "log.csv"
    print "time_s,power_mw" > "meter.csv"
    tail_end = -1
    for (t = 0; t <= length_ms; t++) {
      if (t == 1000 || t == length_ms - 5000) { marker = 1; change("marker", "on") }
      if (t == 2700 || t == length_ms - 2000) { marker = 0; change("marker", "off") }
      if (t % 47003 == 0) { screen = !screen; change("screen", screen ? "on" : "off") }
      if (t % 31013 == 9000) { radio = 1; change("radio", "active") }
      if (t % 31013 == 11000) { radio = 0; tail_end = t + 6000; change("radio", "idle") }
      if (t >= next_cpu) {
        cpu = !cpu
        next_cpu = t + 40 + int(rand() * 160)
        change("cpu", cpu ? "busy" : "idle")
      }

      power = 30 + 2500 * marker + 420 * screen + 690 * radio + 610 * cpu + 250 * (t < tail_end)
      if (t >= 600000 && t < 900000) power += 150
      if (t < 1200000 || t >= 1500000) {
        printf "%.6f,%.2f\n", t * 0.00100008, power + 10 * (rand() - 0.5) > "meter.csv"
      }
    }
  }'

"$PROGRAM" --profile profile.csv --log log.csv --meter meter.csv > report

expect_line() {
  grep -qE -- "$1" report || { echo "expected a line like '$1' in:"; cat report; exit 1; }
}

expect_line 'screen on .* 300\.0 +420\.0 .* too low'
expect_line 'radio active .* 700\.0 +700\.0 .* ok'
expect_line 'cpu busy .* 900\.0 +630\.0 .* too high'
expect_line 'radio active +radio idle .* 0\.0 to 6\.0 +250\.0'
expect_line '^ +1800000(599\.9|600\.0).* to 1800000(899\.9|900\.0).* 150\.0 '
expect_line 'runs 80\.0 ppm fast'
expect_line 'Gap from 1200\.095 to 1500\.120'

# Its corrected profile, given back, leaves only the tail wrong.
"$PROGRAM" --profile profile.csv --log log.csv --meter meter.csv --print-profile > corrected.csv 2> errors
sed 's/,300$/,420/; s/,900$/,630/' profile.csv | diff - corrected.csv
"$PROGRAM" --profile corrected.csv --log log.csv --meter meter.csv > report
sed -n '2,/^$/s/^  /not corrected: /p' report | diff - errors
expect_line 'radio active lingers for 6\.0 s'

# The same run, with a wake lock that sticks after 400 s and is never released.
awk -F, 'NR > 1 && $1 >= 400 { printf "%s,%.2f\n", $1, $2 + 80; next } 1' meter.csv > locked.csv
"$PROGRAM" --profile profile.csv --log log.csv --meter locked.csv > report

expect_line 'baseline .* 30\.0 +30\.0 .* ok'
expect_line 'screen on .* 300\.0 +420\.0 .* too low'
expect_line 'radio active +radio idle .* 0\.0 to 6\.0 +250\.0'
expect_line ' 1500\.1[0-9]* to 3600\.[0-9]* .* 80\.0 '

# The same again, with a screen and a processor that stray by up to 100 mW from second to second.
awk -F, '
  FNR == 1 { if (NR > 1) print; next }
  NR == FNR { times[++count] = $1 - 1800000000; names[count] = $2; states[count] = $3; next }
  {
    time = $1 / 1.00008
    while (done < count && times[done + 1] <= time + 0.0005) { done++; now[names[done]] = states[done] }
    swing = (int(time) % 5 - 2) * 50
    printf "%s,%.2f\n", $1, $2 + swing * ((now["screen"] == "on") - (now["cpu"] == "busy"))
  }' log.csv locked.csv > varying.csv
"$PROGRAM" --profile profile.csv --log log.csv --meter varying.csv --varies screen=30,cpu=25 > report

expect_line 'baseline .* 30\.0 +30\.0 .* ok'
expect_line 'screen on .* 300\.0 +4(19|20)\.[0-9] .* too low'
expect_line 'cpu busy .* 900\.0 +6(29|30)\.[0-9] .* too high'
expect_line 'radio active +radio idle .* 0\.0 to 6\.0 +250\.0'
expect_line ' 1500\.[0-9]* to 3600\.[0-9]* .* (79|80)\.[0-9] '
