#!/bin/sh
# Runs the built program, $PROGRAM, on a phone whose processors have many speeds, each of which
# draws a little more or less from one use to the next. That has to take seconds, and not minutes.
set -eu

# Takes the number of processors, the speeds of each, the mean time at one speed in hundredths of a
# second, and the length of the run in seconds.
check() {
  awk -v cpus="$1" -v speeds="$2" -v dwell="$3" -v end="$(($4 * 100))" '
    function change(component, state) {
      printf "%.2f,%s,%s\n", t / 100, component, state > "log.csv"
    }

    BEGIN {
      srand(37)
      print "component,state,power_mw\nradio,idle,0\nradio,active,700" > "profile.csv"
      for (cpu = 0; cpu < cpus; cpu++) {
        for (speed = 0; speed <= speeds; speed++) {
          printf "cpu%d,speed%d,%d\n", cpu, speed, 30 * speed > "profile.csv"
        }
      }

      print "time_s,component,state" > "log.csv"
      print "time_s,power_mw" > "meter.csv"
      for (t = 0; t <= end; t++) {
        if (t == 100 || t == end - 500) { marker = 1; change("marker", "on") }
        if (t == 270 || t == end - 200) { marker = 0; change("marker", "off") }
        if (t % 3101 == 900) { radio = 1; change("radio", "active") }
        if (t % 3101 == 1100) { radio = 0; tail_end = t + 500; change("radio", "idle") }
        power = 5000 * marker + 700 * radio + 250 * (t < tail_end) + 10 * (rand() - 0.5)
        for (cpu = 0; cpu < cpus; cpu++) {
          if (t >= next_change[cpu]) {
            speed = rand() < 0.5 ? 0 : 1 + int(rand() * speeds)
            draws[cpu] = 30 * speed * (0.8 + 0.4 * rand())
            next_change[cpu] = t + dwell * (0.2 + 1.6 * rand())
            change("cpu" cpu, "speed" speed)
          }

          power += draws[cpu]
        }

        printf "%.2f,%.2f\n", t / 100, power > "meter.csv"
      }
    }'

  shape="$*"
  find_tail
}

# Takes any further options.
find_tail() {
  timeout 60 "$PROGRAM" --profile profile.csv --log log.csv --meter meter.csv "$@" > report ||
    { echo "no report within a minute for: $shape $*"; exit 1; }
  grep -qE 'radio active +radio idle .* 0\.0 to 5\.0 +2[45][0-9]\.' report ||
    { echo "the radio's tail is missing for: $shape $*"; cat report; exit 1; }
}

check 3 15 100 3600

# Once the user says that the processors vary, none of that is listed as drain.
find_tail --varies cpu0=25,cpu1=25,cpu2=25
[ "$(grep -A1 '^Unexplained drain' report | tail -1)" = '  None found.' ] || { cat report; exit 1; }

check 5 12 100 1800
