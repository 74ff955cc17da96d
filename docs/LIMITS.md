# Limits and known bugs
This page says where meterfit can go wrong, and what to do about it. Most of what's here can make the report blame a right estimate. The terms are those of [RULES.md](RULES.md).

## On any run
- **A resting state's estimate is wrong,** and the component's other states are off by as much. A wrong resting estimate of zero can still get a state blamed. So can one that the baseline doesn't show, because another cancels it or the baseline isn't called wrong.
- **States draw more or less from one use to the next.** On a phone with many states, a few then seem to linger by chance, for about a second and a little over `--min-drain`. Name those components in `--varies`, or raise that option, and doubt a tail whose ± is `?` or about as large as its power. Rarely, a real tail is listed as drain on such a phone.
- **The power follows the log later than `--settle`.** At 0.8 s late, a 700 mW radio got 10.2 ± 0.5. `--settle 1s` put that right.
- **The resting power wanders by nearly `--min-drain`.** With 15 mW of wander, a 30 mW baseline got 18.6.

## Aligning the clocks
- **Another run's recording, with the same markers, is aligned with no warning.** Right estimates can then be called wrong, so check that the log and the recording are of the same run.
- With thousands of markers, aligning can take minutes if a third of them are lost or the recording is another run's.

## Finding the resting state
An active state whose estimate is its component's lowest stays the resting one if the meter can't show another to be cheaper. The real rest's right estimate, or the baseline's, can then be called wrong. That's so:
- if it adds less than `--min-drain` beyond its margin
- if it only occurs together with another component's active state. That state then shares a row with the baseline
- if its uses are a burst, and its tail draws about as much as it adds, or more
- sometimes, if its tail draws more than it adds and fills most of the rest's time, or if a lock does.

## States that occur together
- **A use of one state alone breaks up its group, even if a gap hides that use.** The states then get separate costs, and right estimates can be called wrong.

## Finding a steady drain
- When the whole phone's power moves between two levels that its states don't account for, the lower is the true one, so long as it fills at least a tenth of the log's measured time and is seen with the phone at rest. Otherwise the drain may be taken for the baseline, and the healthy time listed as drawing less.
- A drain that fills the whole log is the baseline.
- A drain that starts and stops with a state is that state's cost. One that starts at one logged change and stops at another isn't steady unless the phone is measured at rest with it and without it. If it isn't steady, it may be blamed on the states that it covers, unless it's a burst's tie.
- Locks that fill a state's pauses give the same recording as one lock that also covers its uses, at a lower cost. A use with no lock on either side settles that, and otherwise the estimate does, if it's within `--min-drain` of either cost. Failing that, the account with fewer locks is reported, or the higher cost if they have as many, and the cost may be off by the lock's power.
- Two locks that end equally long after the same state's uses may be taken for its tail.
- A drain may be missed, and then counts in the costs, if it's hardly above the noise, if the meter takes only a few samples between logged changes, if both of its edges are within a sample of markers' edges, or if both are within about half a second of rarely used states' changes.
- An edge that falls on a logged change, or in a gap with one, can't be told from that change. If the state is used only once or twice, the phone's estimate settles it. Where that estimate is wrong, the corrected cost may be off by the drain's power, and neither its margin nor its verdict shows that. Only a burst's tie gives `unsure`.
- A state's tail may be taken for a steady drain that covers the state, if the state is used only once, or if its estimate is wrong and the tail's end is seen only once, in a pause. That lowers the state's cost.

## A tail between two active states
- Its end has to be seen at least twice, a few samples before the component's next change. Otherwise it's taken for the second state's cost, and that state's right estimate can be called wrong, unless the run has the state elsewhere or it's a burst's tie.
- If the profile doesn't have the second state as the cheaper, the meter has to show that. The tail may be missed if the two draw about the same, or if a drain or a rarely used state hides which is less.

## Bursts
- The estimate is believed. One that's wrong by about the extra power passes as `ok`, and a lock is then reported as a tail, or a tail as a drain.
- A drain that starts within about half a second or a sample after the first use does may be taken to come with it, and so may one that starts within a sample before. The longest pause is compared to within 0.2 s or a sample, and more loosely in noise.
- The phone has to be measured without the extra power, before the burst or after it. A pause that's too short to measure is taken to have that power.
- A tail may still be taken for drain, and a right estimate blamed:
  - if it's hardly above the noise, or the meter takes only a few samples in each use
  - if another drain, another burst or a rarely used state starts or stops within about a second of the burst's first use or the tail's end
  - if it fades smoothly, or the state is slow to reach its power
  - if it runs in a state that isn't the resting one, and that the run has nowhere else
  - for a state that's used only once, even among others in a burst.
- There are no ties for a marker, a mean, or a group that has the baseline.

## Work during a tail
- The estimate is believed. One that's wrong by about the tail's power passes as `ok`, and the tail then goes to the wrong state.
- The work has to be in at least half of the tails, and in two, and those have to hold at least half of its uses. Otherwise the usual search tells the two apart, with no tie.
- A tail that ends within about two samples or 0.2 s of the work's end isn't seen to outlast it. If it's seen before the work starts, it's only taken to run through the work if the estimate or a use outside it says so. If the work starts with it, and has no use outside it, the tail is taken for the work's cost, and a right estimate can be called wrong. So it can if the tail lasts only a few samples.
- If a tail fades just as the work ends, neither cost is the true one. The work is then `unsure`, unless its estimate is near one of them.
- A tail may be taken for drain, and a right estimate blamed, if it's weak, or rarely used states fill much of it.
- There are no ties for a marker, a mean, or a group that has the baseline.

## States that vary
- **A state that works in short pulses has them listed as drain, even with `--varies`.** They're left out of its cost, so its right estimate can be called too high.
- **A drain that's within the allowance, and is seen on neither side of the varying time, counts in the costs.** So does a tail that's never seen outside the allowance or while nothing varies. Either can get a right estimate called wrong. Leave the phone at rest between uses.
- The allowance is around the mean that the run measured, which may be off the usual one. So give a percentage with room to spare. If it's too small, the peaks are listed as drain and left out of the cost, which can then be called too high.
- Where varying rows overlap, the meter can't say whose variation is whose, so their means are estimates. The time that varies least counts most.
- A tail whose end is always hidden may be given a wrong length, or be listed as drains.
- A steady row's time without variation counts however short it is. A weak drain or tail that fills that time is taken for its cost.
- The parts of one long use count as separate measurements, so a state that stays high or low for a whole long use gets too narrow a margin.

## Known bugs
- **A busy phone can take minutes without `--varies`.** Half an hour of 12 components with 15 speeds each took four and a half minutes, and got tails that weren't there. With those components in `--varies`, it takes under a second.
- **A recording of two runs may have the wrong one measured.** If they have the same markers, and a gap hides one of the logged run's, the other run fits more of them. There's no warning, and right estimates can be called wrong. Keep one run to a recording.
- **A meter that reads below zero at rest lowers the other costs.** The baseline is held at zero. With the phone at rest reading -15 mW, a right 60 mW got 46.0 ± 5.8 and `too high`. Zero the meter first.
- **With `--varies`, a run can stop with a panic and exit code 101.** That happened in 6 of 6,000 generated runs, each while a burst's tail was tried around a steady drain. The fit's equations are then so nearly singular that solving them overflows. The files in [crash/](crash/) show it, with `--varies screen=40`.
