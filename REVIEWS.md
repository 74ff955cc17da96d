# Reviews
Bugs 1, 2, 4 and 6 have been fixed, and a first row within a second now counts from the log's start. Bugs 3, 5 and 7 remain, and the owner has settled the other questions as built.

## 2027-01-09, at ba57363
Three bugs were seen. They're below, and then the known gaps that are for the owner to decide.

Tried, with no fault found:
- 4,000 drawn runs with tails, drains, gaps, groups, zero and huge estimates, and extreme options. None panicked or had periods that overlap, and `--print-profile` passed over no wrong estimate.
- Overlapping locks, fading tails, tails that end in gaps, a clock that steps, evenly spaced markers, a wild reading, and a meter that's coarse, changes its rate or loses every fifth reading.
- Files that are cut short, doubled or not UTF-8, or have a BOM or CRLF. Odd names through `--print-profile` and back, and a full disk.
- A day at 10 samples a second (12 s), 100 components, 255 speeds, and 2,900 markers.

### Bugs
Bugs 1 and 2 use this script, as `python3 gen.py TAIL_MW SEED`. Once a minute, the radio is active for 4 s and then the processor is busy for 3 s. The radio's tail lasts 6 s. The true costs are those in example/profile.csv.

```python
import random, sys
tail, R = int(sys.argv[1]), random.Random(int(sys.argv[2]))
log, meter, was = ["time_s,component,state"], ["time_s,power_mw"], {}
for k in range(3001):
    t = k / 10
    u = t % 60 if t < 270 else 0
    m, r, c = 2 <= t < 3 or 5 <= t < 7 or 290 <= t < 293, 30 <= u < 34, 34 <= u < 37
    now = {"marker": "on" if m else "off", "radio": "active" if r else "idle", "cpu": "busy" if c else "idle"}
    log += [f"{t},{x},{s}" for x, s in now.items() if was.get(x) != s or k == 3000]
    was = now
    meter.append(f"{t},{30 + 2000 * m + 690 * r + 880 * c + tail * (34 <= u < 40) + R.gauss(0, 2):.1f}")
open("log.csv", "w").write("\n".join(log) + "\n")
open("meter.csv", "w").write("\n".join(meter) + "\n")
```

**1. A tail gets the next activity's right estimate called wrong.**
- Input: `python3 gen.py 250 4`, with example/profile.csv.
- Right answer: `radio active lingers for 6.0 s`, and `cpu busy` is `ok` at 900. Rule 8 in NOTES.md says that a tail never gets a right estimate called wrong, and none of README.md's limits fits. The uses are a minute apart, the tail is far above the noise, and it ends 3 s from any change.
- What it did: `cpu busy` is `too low`, at 1150.3 ± 0.7 mW, and "lingers for 3.0 s". The radio has no tail. `--print-profile` writes that cost. The recording fits both accounts, but the report picks the one that contradicts the estimate, and gives no sign of the other. Noise alone decides: 9 of seeds 1 to 20 are wrong, and the rest are right.
- With a 5 s tail, the processor was also blamed when it ran from 2 to 4 s after each of the radio's uses. And it was when four of its five uses filled the tail, though the fifth showed 900 mW. That use was listed as drawing less.

**2. An active state with an estimate of 0 is never corrected, and a tail is made up in its place.**
- Input: `python3 gen.py 0 1`, which has no tail, and example/profile.csv with `radio,active,0`, as for a figure that nobody has filled in yet.
- Right answer: `radio active draws 700.0 mW, not 0.0`, and no tail. The extra power starts and stops with each logged use. With an estimate of 1, that is the report.
- What it did: the only wrong estimate is `radio idle lingers for 4.0 s`, at 689.9 ± 28020.4 mW. `radio active` has no row, and `--print-profile` keeps its 0. Without the noise, the right estimates for `radio idle` and the baseline are called wrong too. NOTES.md lets a state that's estimated at zero stay the resting one, but nothing allows a tail where no power lingers.
- With `screen,on,0` listed before `screen,off,0` and a 400 mW screen, Wrong estimates is "None found", and each logged use is listed as unexplained drain.

**3. Half an hour of a busy phone takes four and a half minutes without `--varies`.**
- Input: `python3 slow.py 12 1800` (below), run with `--marker-rise 5000`. That's 12 components with 15 speeds each, whose uses stray by up to 30%. It has 18,001 samples and about 4,200 changes.
- Right answer: a report in seconds. With every component at 40 in `--varies`, the same files take 0.4 s. A first run on a real phone is likely to be without that option.
- What it did: 268 s, with no output until then. `slow.py 10 3600` took about 150 s, and `slow.py 8 3600` about 30 s. The report has 13 tails that aren't there, of 1.5 to 7.6 s, where README.md expects a few of about a second.

```python
import random, sys
N, T = int(sys.argv[1]), int(sys.argv[2])
R = random.Random(1)
power = [2.0 * N] * (10 * T + 1)
rows = [(0, "marker", "off"), (T, "marker", "off")]
def use(c, s, a, b, mw):
    rows.extend([(a / 10, c, s), (b / 10, c, "off")])
    for k in range(a, b): power[k] += mw
for a, b in (20, 30), (50, 70), (10 * T - 60, 10 * T - 30): use("marker", "on", a, b, 9000)
profile = "component,state,power_mw\n"
for c in range(N):
    profile += f"c{c},off,2\n" + "".join(f"c{c},s{s},{50 + 30 * s}\n" for s in range(15))
    b = 100
    while b < 10 * T - 400:
        a = b + R.randint(1, 100); b = a + R.randint(1, 100); s = R.randrange(15)
        use(f"c{c}", f"s{s}", a, b, (48 + 30 * s) * R.uniform(0.7, 1.3))
open("profile.csv", "w").write(profile)
open("log.csv", "w").write("time_s,component,state\n" + "".join("%s,%s,%s\n" % r for r in sorted(rows)))
open("meter.csv", "w").write("time_s,power_mw\n" + "".join(f"{k / 10},{p + R.gauss(0, 2):.1f}\n" for k, p in enumerate(power)))
```

### For the owner to decide
These follow README.md or NOTES.md, but each could hurt a user. Each was tried, and exits with 0.

- **Should `--print-profile` warn of a doubtful alignment?** In a two-hour run with 900 ppm of drift and markers only at the start, the report calls a right 900 mW estimate 20 mW, and warns that the log may be misaligned. `--print-profile` writes `cpu,busy,20`, with nothing on standard error.
- **Should clear markers be enough when the power follows nothing else in the log?** With a recording of another run that has the same markers, and its activity 9 s later, two right estimates are replaced by their resting ones. There's no warning on the alignment.
- **Should a state that works in pulses cost its mean?** A GPS that draws 450 mW for a fifth of every 2 s has a right estimate of 90. It's called too high and printed as 0, even with `--varies gps=100`. The pulses are listed as drain, which `--print-profile` doesn't show.
- **Should a cost that includes a doubted resting estimate be printed?** With the radio's estimates swapped (idle 700 and active 10), the profile gets idle 700 and active 1390, where the truth is 10 and 700. Only the baseline's line is `not corrected`.
- **Should a cost that may include a drain have a narrow margin?** A state is used once, and draws 1200 mW against an estimate of 900. A 300 mW lock starts with it. Its corrected cost is 1499.2 ± 1.1.
- **Should a long lock be the baseline?** One of 200 mW that's held for the last 290 s of 300 gives `baseline draws 230.0 mW, not 30.0`.

## 2027-01-09, a second look, at dc0a865
Four more bugs were seen. The code is as it was for the review above, so its three still stand.

Tried, with no fault found:
- 3,000 drawn phones with several states to a component, wrong estimates, tails, locks, gaps, drift or `--varies`, each compared with its true costs. Six costs were well outside their margins, all in varying rows, and two of those got a right estimate called wrong. In nine runs, a tail's length was off by over a second. Such rare misses weren't counted as bugs.
- Tails that start late, rise, pulse or differ in length, and tails after a marker, a group or a use too brief to measure. Inrush, mains hum, a meter that saturates, and jittered sample times.
- Ten minutes at 5,000 samples a second, 400 components, eight fast processors, and eight hours with 2,900 drains or with `--varies`. None took over 4 s.

### Bugs
Each uses this script, as `python3 runs.py NAME X`, and then the three files that it writes, with no other options. Each wrong answer exits with 0.

```python
import random, sys
name, x, R = sys.argv[1], int(sys.argv[2]), random.Random(1)
P = {"marker": {"off": 0, "on": 2000}, "radio": {"idle": 10, "connected": 300, "active": 700}, "gps": {"off": 0, "on": 60}}
def pulses(*spans): return [("marker", "on", a, b) for a, b in spans]
def times(end): return [t + R.randrange(20) for t in range(15, end - 40, 60)]
T, runs, gaps, extra = 300, 1, [], lambda t: 0
uses = pulses((2, 3), (5, 7), (290, 293))
if name == "beat":  # a marker each minute, and x of them lost in gaps
    T, gaps = 7200, [(1084, 1088), (1204, 1208)][:x]
    uses = pulses(*[(t, t + 2) for t in range(5, T, 60)])
if name == "twice":  # the log is the second run's, and the first drew 200 mW more for the radio
    runs, gaps = 2, [(589, 591)][:x]
    extra = lambda t: 200 * (t < T and now["radio"] == "active")
if name == "offset":  # every reading is x mW low
    T, uses, extra = 3600, pulses((2, 3), (5, 7), (3590, 3593)), lambda t: -x
if name == "step": T, uses = 600, pulses((2, 3), (5, 7), (590, 593))
starts = times(T)
uses += [("radio", "active", t, t + 4) for t in starts] + [("gps", "on", t, t + 15) for t in times(T)]
if name == "step":  # x is the estimate for radio active
    uses += [("radio", "connected", t + 4, t + R.randint(12, 14)) for t in starts]
    extra = lambda t: 250 * any(a + 4 <= t < a + 11 for a in starts)
log, meter, was = ["time_s,component,state"], ["time_s,power_mw"], {}
for k in range(10 * T * runs):
    t = k / 10
    now = {c: next(iter(P[c])) for c in P} | {c: s for c, s, a, b in uses if a <= t % T < b}
    if t < T: log += [f"{t},{c},{s}" for c, s in now.items() if was.get(c) != s or k == 10 * T - 1]
    was, mw = now, sum(P[c][s] for c, s in now.items()) + extra(t) + R.gauss(0, 2)
    if not any(a <= t < b for a, b in gaps): meter.append(f"{t},{mw:.1f}")
if name == "step": P["radio"]["active"] = x
profile = ["component,state,power_mw"] + [f"{c},{s},{P[c][s]}" for c in ("radio", "gps") for s in P[c]]
for file, rows in ("profile", profile), ("log", log), ("meter", meter): open(file + ".csv", "w").write("\n".join(rows) + "\n")
```

**4. With over 64 markers, two short gaps get the log aligned a minute off.**
- Input: `python3 runs.py beat 2`. That's two hours with a marker each minute, two gaps of 4 s, and every estimate right.
- Right answer: the log starts at 0 s and nothing is wrong, or else a refusal (rules 2 and 5). README.md advises uneven markers, but with no gap the report is right, and with one it's refused. Of the 120 markers, 118 fit at 0 s, and 117 fit a minute off.
- What it did: "Found 63 of 64 markers, to within 0.000 s", with no warning, and the log starts at -60 s. `radio active` is 10.0 ± 0.1 mW against a true 700, `gps on` is 0.0 against 60, and about 150 drains are listed. `--print-profile` writes both costs, with nothing on standard error.
- With 20 gaps of 10 s at random, 6 of 30 such runs were misaligned with no warning. With 60 markers, none of 90 was.

**5. A gap over one marker gets another run in the same recording measured.**
- Input: `python3 runs.py twice 1`. The meter was left on for two runs of one script, and the log is the second's. A gap of 2 s hides the second run's last marker. The radio drew 200 mW more in the first run.
- Right answer: a refusal, since the markers fit in two ways (rule 5). Each run has every marker that the meter could have seen. Without the gap, it's refused. With the first run cut out of the file, it's aligned on two markers, and nothing is wrong.
- What it did: it measured the first run, with "Found 3 of 3 markers" and no warning. `radio active` is `too low`, at 899.9 ± 0.6 mW, and `--print-profile` writes that.

**6. One state's wrong estimate hides its tail, and gets the next state's right estimate called wrong.**
- Input: `python3 runs.py step 300`. The radio goes from active (700 mW) to connected (300 mW) for 8 to 10 s, and then to idle. A tail of 250 mW follows each step down from active, for 7 s. The profile wrongly has 300 for active too.
- Right answer: `radio active` is too low and lingers for 7.0 s, and `radio connected` is `ok` (rule 8). With an estimate of 301, that is the report. README.md has a limit for a tail in a state that the run has nowhere else, but it's for bursts. These uses are about a minute apart, and each shows 300 mW after the tail.
- What it did: no tail, and `radio connected` is `too low`, at 550.1 ± 0.3 mW. Its time at the true cost is listed as drawing less. `--print-profile` writes 550.1, with nothing on standard error.
- The tail was missed and `radio connected` blamed in 100 of 100 drawn runs, and in none with 301. An estimate of 200 does the same. In a five-minute run, the tail is listed as drains, and the row is `unsure`.

**7. A meter that reads a little below zero at rest gets a right estimate called wrong.**
- Input: `python3 runs.py offset 25`. Every reading is 25 mW low, as from a badly zeroed meter, so the resting phone reads -15 mW. NOTES.md allows negative readings.
- Right answer: `gps on` isn't called wrong. README.md says that a state's cost is what it was measured to add, and the power steps by 60 mW at each of its 60 uses. With `offset 10`, only the baseline is wrong. A refusal or `unsure` would do too.
- What it did: `gps on` is `too high`, at 46.0 ± 5.8 mW, and `--print-profile` writes 46. The baseline is called 0.0 mW, and nothing says that the readings were below that.

### For the owner to decide
These follow README.md or NOTES.md, but each could hurt a user. Each was tried, and exits with 0.

- **Should a use that the meter never saw break up a group?** A GPS (60 mW) and a compass (100 mW) run together, and the compass is logged 0.4 s late. They share a row, which is `ok`. Add one use of the compass alone, wholly inside a gap, and both are called wrong, at 159.8 ± 0.7 and 0.2 ± 0.7 mW.
- **Should the time before a component's first row be fitted?** Wi-Fi is idle throughout, at its right estimate of 80 mW, but its first row comes 0.5 s into the log. It's taken to be off until then. That half second gets it called too high, at 0.0 ± 3.8 mW, and the baseline too low.
- **Should Unexplained drain say "None found" for time that it couldn't search?** A processor changes state about every 50 ms, on a meter with 10 samples a second. A 300 mW lock of 100 s isn't listed. The only signs are the states that weren't measured, and that the costs rest on 35.5 s of 300.
- **Should a dip be the baseline?** With a dip of 25 mW for 10 to 100 s of ten minutes, a right baseline was called wrong in 220 of 500 drawn runs.
