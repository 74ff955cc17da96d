# Reviews

## 2027-01-09, at ba57363
Three bugs were seen. They're below, and then the known gaps that are for the owner to decide.

Tried, with no fault found:
- 4,000 drawn runs with tails, drains, gaps, groups, zero and huge estimates, and extreme options. None panicked or had periods that overlap, and `--print-profile` passed over no wrong estimate.
- Overlapping locks, fading tails, tails that end in gaps, a clock that steps, evenly spaced markers, a wild reading, and a meter that's coarse, changes its rate or loses every fifth reading.
- Files that are cut short, doubled or not UTF-8, or have a BOM or CRLF. Odd names through `--print-profile` and back, and a full disk.
- A day at 10 samples a second (12 s), 100 components, 255 speeds, and 2,900 markers.

### Bugs
Bugs 1 and 2 use this script, as `python3 gen.py TAIL_MW SEED`. Once a minute, the radio is active for 4 s and then the processor is busy for 3 s. The radio's tail lasts 6 s. The true costs are those in example/profile.csv.

```python
import random, sys
tail, R = int(sys.argv[1]), random.Random(int(sys.argv[2]))
log, meter, was = ["time_s,component,state"], ["time_s,power_mw"], {}
for k in range(3001):
    t = k / 10
    u = t % 60 if t < 270 else 0
    m, r, c = 2 <= t < 3 or 5 <= t < 7 or 290 <= t < 293, 30 <= u < 34, 34 <= u < 37
    now = {"marker": "on" if m else "off", "radio": "active" if r else "idle", "cpu": "busy" if c else "idle"}
    log += [f"{t},{x},{s}" for x, s in now.items() if was.get(x) != s or k == 3000]
    was = now
    meter.append(f"{t},{30 + 2000 * m + 690 * r + 880 * c + tail * (34 <= u < 40) + R.gauss(0, 2):.1f}")
open("log.csv", "w").write("\n".join(log) + "\n")
open("meter.csv", "w").write("\n".join(meter) + "\n")
```

**1. A tail gets the next activity's right estimate called wrong.**
- Input: `python3 gen.py 250 4`, with example/profile.csv.
- Right answer: `radio active lingers for 6.0 s`, and `cpu busy` is `ok` at 900. Rule 8 in NOTES.md says that a tail never gets a right estimate called wrong, and none of README.md's limits fits. The uses are a minute apart, the tail is far above the noise, and it ends 3 s from any change.
- What it did: `cpu busy` is `too low`, at 1150.3 ± 0.7 mW, and "lingers for 3.0 s". The radio has no tail. `--print-profile` writes that cost. The recording fits both accounts, but the report picks the one that contradicts the estimate, and gives no sign of the other. Noise alone decides: 9 of seeds 1 to 20 are wrong, and the rest are right.
- With a 5 s tail, the processor was also blamed when it ran from 2 to 4 s after each of the radio's uses. And it was when four of its five uses filled the tail, though the fifth showed 900 mW. That use was listed as drawing less.

**2. An active state with an estimate of 0 is never corrected, and a tail is made up in its place.**
- Input: `python3 gen.py 0 1`, which has no tail, and example/profile.csv with `radio,active,0`, as for a figure that nobody has filled in yet.
- Right answer: `radio active draws 700.0 mW, not 0.0`, and no tail. The extra power starts and stops with each logged use. With an estimate of 1, that is the report.
- What it did: the only wrong estimate is `radio idle lingers for 4.0 s`, at 689.9 ± 28020.4 mW. `radio active` has no row, and `--print-profile` keeps its 0. Without the noise, the right estimates for `radio idle` and the baseline are called wrong too. NOTES.md lets a state that's estimated at zero stay the resting one, but nothing allows a tail where no power lingers.
- With `screen,on,0` listed before `screen,off,0` and a 400 mW screen, Wrong estimates is "None found", and each logged use is listed as unexplained drain.

**3. Half an hour of a busy phone takes four and a half minutes without `--varies`.**
- Input: `python3 slow.py 12 1800` (below), run with `--marker-rise 5000`. That's 12 components with 15 speeds each, whose uses stray by up to 30%. It has 18,001 samples and about 4,200 changes.
- Right answer: a report in seconds. With every component at 40 in `--varies`, the same files take 0.4 s. A first run on a real phone is likely to be without that option.
- What it did: 268 s, with no output until then. `slow.py 10 3600` took about 150 s, and `slow.py 8 3600` about 30 s. The report has 13 tails that aren't there, of 1.5 to 7.6 s, where README.md expects a few of about a second.

```python
import random, sys
N, T = int(sys.argv[1]), int(sys.argv[2])
R = random.Random(1)
power = [2.0 * N] * (10 * T + 1)
rows = [(0, "marker", "off"), (T, "marker", "off")]
def use(c, s, a, b, mw):
    rows.extend([(a / 10, c, s), (b / 10, c, "off")])
    for k in range(a, b): power[k] += mw
for a, b in (20, 30), (50, 70), (10 * T - 60, 10 * T - 30): use("marker", "on", a, b, 9000)
profile = "component,state,power_mw\n"
for c in range(N):
    profile += f"c{c},off,2\n" + "".join(f"c{c},s{s},{50 + 30 * s}\n" for s in range(15))
    b = 100
    while b < 10 * T - 400:
        a = b + R.randint(1, 100); b = a + R.randint(1, 100); s = R.randrange(15)
        use(f"c{c}", f"s{s}", a, b, (48 + 30 * s) * R.uniform(0.7, 1.3))
open("profile.csv", "w").write(profile)
open("log.csv", "w").write("time_s,component,state\n" + "".join("%s,%s,%s\n" % r for r in sorted(rows)))
open("meter.csv", "w").write("time_s,power_mw\n" + "".join(f"{k / 10},{p + R.gauss(0, 2):.1f}\n" for k, p in enumerate(power)))
```

### For the owner to decide
These follow README.md or NOTES.md, but each could hurt a user. Each was tried, and exits with 0.

- **Should `--print-profile` warn of a doubtful alignment?** In a two-hour run with 900 ppm of drift and markers only at the start, the report calls a right 900 mW estimate 20 mW, and warns that the log may be misaligned. `--print-profile` writes `cpu,busy,20`, with nothing on standard error.
- **Should clear markers be enough when the power follows nothing else in the log?** With a recording of another run that has the same markers, and its activity 9 s later, two right estimates are replaced by their resting ones. There's no warning on the alignment.
- **Should a state that works in pulses cost its mean?** A GPS that draws 450 mW for a fifth of every 2 s has a right estimate of 90. It's called too high and printed as 0, even with `--varies gps=100`. The pulses are listed as drain, which `--print-profile` doesn't show.
- **Should a cost that includes a doubted resting estimate be printed?** With the radio's estimates swapped (idle 700 and active 10), the profile gets idle 700 and active 1390, where the truth is 10 and 700. Only the baseline's line is `not corrected`.
- **Should a cost that may include a drain have a narrow margin?** A state is used once, and draws 1200 mW against an estimate of 900. A 300 mW lock starts with it. Its corrected cost is 1499.2 ± 1.1.
- **Should a long lock be the baseline?** One of 200 mW that's held for the last 290 s of 300 gives `baseline draws 230.0 mW, not 30.0`.
