# The rules
This page says how meterfit reads its files, and what each part of the report means. [README.md](../README.md) says how to run it, and [LIMITS.md](LIMITS.md) says where these rules can go wrong.

## The log and the recording
**First rows.** A component's first row counts from the log's start, if it comes at most a second after that. Until a later first row, the component is taken to be in its cheapest state in the profile, and the marker is off until its first. That may be an active state whose estimate is 0. If the component was really in another state, right estimates can be called wrong, so log every component as the run starts.

**Markers.** Have the phone switch on a large load, such as its torch, and log that as the component `marker`, `on` and then `off`. It needs at least two pulses, each several samples long and adding at least 500 mW (`--marker-rise`). Space them unevenly, and put some at each end of the run, so that the clocks' drift can be measured. If other activity makes pulses that could pass for the markers, the power also has to follow the log's other changes, or there's no report. A larger load with a higher `--marker-rise` avoids that.

The fit with the most markers is taken, and every marker counts, however many there are. If two fits have as many, there's no report. So evenly spaced markers are refused if the meter misses the first or the last.

**Gaps.** A blank or `NaN` power starts a gap, in either case and with or without a sign, as in `-nan`. So does a step between rows of more than 1.5 times the usual one (`--max-step`).

## The report
- **Costs.** The baseline is the whole phone at rest. Another state's corrected cost is what it was measured to add, plus the phone's estimate for its component's resting state. States that the run can't tell apart share a row, and so do states that occur together (see below). The ± is three standard errors. An estimate is `too low` or `too high` if it's off by over 10% (`--tolerance`) even after allowing for that margin, `ok` if it's surely closer, and otherwise `unsure`.
- **A component's resting state** is its cheapest by the profile, or the first of those that tie. A state that the meter shows to be cheaper by `--min-drain` replaces it, even if the estimate is zero.
- **A wrong baseline** may be the fault of any resting state whose estimate isn't zero, as far as that leaves its cost nonnegative. A row that takes such an estimate as right is only called wrong if it would be however much of the baseline's error is added to its cost. Otherwise it's `unsure`, with the same figures, and a line at the very end of Costs says that it may be right.
- **Lingering power** follows most of the times that a component steps down from one state to another, and at least two of them, unless it's a burst's (see below). A step goes down if it's into the resting state, or into one that's cheaper by the profile or by the meter. A tail that fades is shown in stages. It's cut short by the component's next change.
- **Unexplained drain** is a period at least 20 mW (`--min-drain`) above the fitted costs. Periods that far below them are listed too. Neither is counted in any cost, and their energy stays in the remainder.
- **A steady drain,** such as a stuck wake lock, keeps its power across the logged changes in its time. It starts or stops with no logged change, or else the phone is measured at rest both with it and without it, as when a lock is held from screen off to screen on. Tails and a burst's tie come first. It's one period, whichever states it covers, unless a gap of a second or more splits it. A state that's switched during it costs what it adds on top, and gets its margin and verdict as usual.
- **Energy** is in whole microjoules. Each state's share is what it adds to the baseline. The remainder is the meter's total less all the shares, and may be negative.

## States that occur together
Two states, neither of them resting, occur together if their uses pair off one for one, and in every pair:
- the starts are at most half a second apart in the log, and so are the ends
- the overlap is over half of each use.

States that are linked through others share the row. Time when only some of them are logged is left out of the fit, the row's time and the time of their tail. What they draw then stays in the remainder, and is never listed as a drain or a tail by itself.

## A burst of uses
If a state is used again before its tail has ended, the recording is just what a lock taken with the first use would give. It's a **tie** when extra power comes with a state's or group's first use, stays through every pause between its uses, and either outlasts the final use by at least the longest pause or lasts until the log ends. The state then has two possible costs: one with a tail, and a lower one on top of a steady drain.
- If the estimate is within `--tolerance` or `--min-drain` of either, the nearer is reported, with its tail or its drain. If they're equally near, the tail wins. A tail that the log's end cuts short gets the longest length seen.
- Otherwise the drain is reported, and the row gets `?` and `unsure`. A line at the end of the Costs section gives the other cost. To find out which is true, use the state again after a pause that's longer than the tail.

States of one component that take turns in a burst, or step into each other, share its tie. Any of their estimates may settle it, unless another points the other way.

There's no tie if the state is used only once, if the power stays through a pause that's longer than it outlasts the final use, or if it starts before the first use. That power is drain.

## Work during a tail
If another component always works at the same time in a tail, the recording fits two accounts. The earlier state lingers through the work, or the work costs that much more and has the rest of the tail itself.
- The meter settles it if one account leaves fewer periods unexplained. A use of either state without the other does that, and so does work that differs in length.
- Otherwise the work's estimate chooses between its two costs, as it does in a burst's tie. If they're equally near, the earlier state has the tail.
- If it's near neither, the earlier state's tail is reported, and the work gets `?` and `unsure`. A line at the end of the Costs section gives its other cost. To find out which is true, use it once outside the tail.

## States that vary with their work
A real screen, radio or processor draws more or less from second to second, and a recording can't tell that from drain. So say what varies, each by a whole percentage from 1 to 100:

    --varies screen=30,cpu=25

A malformed item, `marker`, or a component that's repeated or isn't in the profile exits with 2.

- **The allowance.** A row varies if it has a state of a named component. What it adds may stray from its mean by that percentage, either way. A group or a mean takes its states' largest percentage. Resting states, and rows with the baseline, never vary. The allowance at any moment is the sum over the active rows.
- **What's listed.** A drain or a dip has to be `--min-drain` outside the allowance, and its mW and energy are still measured from the fitted costs. A tail has to be as far outside, or be seen while nothing varies. Other power counts in the costs.
- **Costs.** A varying row's cost is its mean over time. Each use that's fitted is one measurement, but a use of a minute or more is cut into equal parts, one for each whole half minute. The ± is three standard errors of those measurements, allowing for whatever else varies then. With fewer than four, the row gets `?` and `unsure`. A steady row that's only measured while another varies gets its margin in the same way. Any other row is measured from its time without variation.
- **A steady drain** that the allowance could hide runs through a stretch of varying time if it's seen on both sides. If it's seen on one side, it's listed only as far as it's seen, and the stretch is left out of the fit but stays in the rows' time.
- **Varying power,** a section after Costs, gives each varying row's number of measurements, its lowest and highest one, and its allowance. Lines below that name the rows that need more measurements, and the components that have no varying row.

## The corrected profile
The output of `--print-profile` has a line for each state of the given profile, in the same order, and none for the marker. Other columns are dropped. A state that the report would call `too low` or `too high` gets its corrected cost, to 0.1 mW. Every other state keeps its exact estimate, with all of its digits. Powers are plain decimals with no trailing zeros after the point, and a name is quoted only where CSV needs it.

A profile has no place for a tail, the baseline, a group's or a mean's shared cost, or a cost over 10^9 mW. So resting states, and the states in those rows, keep their estimates. Each line of Wrong estimates that isn't put right goes to standard error, in the report's order, and the exit code is still 0:

    not corrected: radio active lingers for 5.0 s: the phone counts 4.998 J too little.

The other options apply as they do to the report, and a run that gets no report fails in the same way. The rest of the report isn't shown, including its drains and any warning on the alignment.

A correction can change which of a component's states is the cheapest. A later run starts the component in that state, unless it has a row in the log's first second.
