# Notes

## Rules that must always hold
1. The attributed energy and the signed remainder add up exactly to the meter's total, in whole microjoules.
2. A gap in the recording is never read as zero power. It adds no time and no energy to any figure, and moves no cost.
3. No corrected cost is negative.
4. States that occur together, as docs/RULES.md defines it, are reported as a group, and never given separate costs.
5. The clocks are never aligned by a guess. If the markers don't fit the recording, fit it in two ways with as many markers, or only fit what may be other activity, there's no report. Taking the fit with more markers is no guess, even if a gap hides one of the other's.
6. Drain that no logged activity explains is reported as that, and isn't blamed on the states that happened to be active. Within the limits in docs/LIMITS.md:
   - a steady drain, even a lock from one logged change to another, moves no corrected cost by more than the noise does
   - no steady drain, no tail and no other state's wrong estimate gets a right estimate called wrong, however closely the uses follow each other.
7. No state is called wrong where the baseline's error could explain it, as docs/RULES.md describes.
8. Power that stays within the allowance of `--varies` is never, by itself, listed as a drain, a dip or a tail.
9. A printed profile can be given back as `--profile`, with the same states. An estimate that wasn't called wrong comes back exactly as it was, and nothing under Wrong estimates is passed over in silence.

## Other rules
These are the ones that SPEC.md, README.md and its pages in docs/ don't give.

### The files
- A time may be up to 10^10 s either side of zero, and a power up to 10^9 mW. A meter's reading may be negative.
- The log starts at its first row, even if that's the marker's. A state that isn't in the profile is an error.
- The sample before a missing row, and the last sample, cover no time.
- The meter's total is the whole recording. Energy from before or after the log is part of the remainder, and has its own line there.

### Alignment
- The clocks differ by an offset and one steady drift. A drift that the markers can't tell from zero is taken as zero.
- At least two markers must be found, and more than the meter should have seen and didn't. So must more than one for every 64 in the log, or part of 64. Of more than 128, a fit may be missed, and the run refused, if gaps hide nearly all of two evenly spread sets of up to 64.
- A gap of up to 25 ms hides no marker. A longer one hides a marker whose edge falls in it.
- The marker is taken to be one load. So a match whose pulses differ in height by over three times gives way to a match of as many markers whose pulses don't.
- A match is refused if the odds that it's other activity are over 1 in 20. They start from how common such pulses are. Each logged change of at least a fifth of `--marker-rise` lowers them if the power follows it, and raises them if it doesn't.

### Costs and verdicts
- The fit leaves out the time within `--settle` of a state change, or within the alignment's error if that's more. So states that are logged that close together share a row, even if their uses don't pair off. A state that's never active for longer than that isn't measured, and its energy stays in the remainder.
- The time that "the costs rest on" leaves out every unexplained period, steady or not.
- Only a state that the meter saw can be a resting one, and the marker's is always `off`. Of states that draw about the same, the profile's cheapest is taken. If the meter can be read as showing either of two to be the cheaper, as when locks fill the pauses, the profile's rest only gives way to an account with fewer tails and unexplained periods.
- An estimate that's off by 1 mW or less is never called wrong.
- A state gets no verdict but `unsure` if over half of its time is unexplained. Time in a steady drain doesn't count against the baseline, or against a state that's switched during that drain.
- A cost that the run can't tell from a tail's has no margin, even if there's no noise.
- A group or a mean may take the whole of the baseline's error, or if that's negative, as much as the resting estimates in its cost. A row that's `ok` or `unsure` anyway gets no line about that error.
- When the baseline shares its rows with other states, each such row that's called wrong gives an error of the baseline, though the error may be the other state's.

### Groups
- A marker's pulse can occur together with a state.
- The time when only some of a group's states are logged still counts for the baseline, for other rows and for a drain that goes on across it. It doesn't for a mean that has those states.
- A group's tail is timed from the end of whichever of its states fits best. A tail names all of its group's states, and any other activity that always ends with it.
- States that are tied together in over 32 combinations, and in more than there are states, get one mean cost.

### Tails
- A tail must be at least `--min-drain` and last about 0.2 s or two samples, whichever is longer. It need only stand clear of the noise, and not of how much states vary from use to use.
- Power that lingers only once is unexplained drain, and so may be a fainter stage that only follows a burst's final use.
- A step is measured to go down if the power is lower after it by any amount, once any tail has ended. A step out of the resting state has no tail.

### Ties
- In a burst's tie, or that of work in a tail, the two costs are rounded to 0.1 mW, with halves going up, and then compared with the row's whole estimate.
- A burst's pause only counts as far as the meter measured it. A lock that's released at a logged change can be a burst's tie.
- If a burst's extra power is seen to end in a pause, there's no tie. It's a tail if it ends at the same lag twice, or if the estimate says so by the rule for ties. Otherwise it's drain, and the row is judged as usual. So it is for a burst whose first state begins no later use.
- If the estimate of work in a tail is equally near its two costs, the tail is the earlier state's.
- A tail that's seen until the work starts, and never after it, is no tie. The work's estimate may choose the lower cost, but if it's near neither, the work gets the higher cost and its usual verdict.
- States that start with the work in a tail, or follow each other through it, share its tie as a burst's states do. The line for one that would draw less if the work had the tail doesn't say "and linger".
- If the power after the work falls in stages, the work may have the first of them as its own tail, on top of the earlier state's. The estimate chooses among all of those costs, and the line for an unsettled tie gives the highest.
- A drain that starts or stops with a rarely used state spoils some of that state's steps. When up to two of them disagree with its estimate, and at least as many agree to within `--min-drain`, those that agree are believed. The same goes for states that are switched up to ten times and step into each other.
- A state with a wrong estimate and a lock in every pause may get a cost that's too low by the lock's power, and its row isn't marked.

### Drains
- A drain must hold at least a second's worth of `--min-drain`, and stand clear of the noise. Its start and end may be off by about 0.1 s or a sample, and by more where it's close to the noise, or the noise is close to `--min-drain`.
- Any drain is split at a gap of a second or more. A dip below the fitted costs splits a drain, and a drain splits a dip, so no time is in two periods. Other drain on top of a steady one is reported in the same period, at their mean power.
- Where states change too fast to be fitted for a second or ten samples, whichever is longer, a period is split if the meter clearly measured under half of its power there. Nor does that time count toward a level that the meter clearly didn't measure there. A state that wasn't measured is taken at its estimate for this.
- A steady drain must last half a second, and its edges must stand clear of the noise, including noise that wanders over seconds. An end of the log isn't a logged change. An edge within about 0.1 s or a sample of a logged change counts as part of it, unless the drain spans ten more such changes.
- One use of a state that draws less than its others doesn't end a steady drain. But if the drain begins or ends with a lock from one logged change to another, a use that's within half of `--min-drain` of its bare cost does.
- A drain whose power keeps changing isn't steady, unless one level fills a quarter of its time. If it isn't, and it fills most of a state's time, it may be taken for that state's cost, and the rest of the time is then listed as drawing less.
- The lower of two levels is in fact taken as true from a twelfth of the log's measured time, since its edges may be mistimed. If no level qualifies, the true one is the lowest that fills a third.

### With `--varies`
- The option may be given more than once, and its lists are joined.
- The report gives a mean row's allowance as its percentage of the row's mean. While its states are fitted to add more than that mean, the percentage is taken of what they add.
- A use's length is the logged one, on the phone's clock. A gap doesn't end a use or a stretch of varying time. A use or a part with no fitted time is no measurement.
- A steady row's cost and margin come from its time without variation alone, if that's enough to tell it from the other rows. The rule on half of its time being unexplained then only counts that time too.
- A tail that's only measured while something varies gets its margin as a steady row then does, with a measurement for each time that it's drawn.
- A drain's second's worth of `--min-drain`, and what has to stand clear of the noise, only count what's outside the allowance. Variation within the allowance isn't noise.
- The allowance could hide a steady drain that's under the allowance plus `--min-drain`. It could hide one of up to twice the allowance plus `--min-drain` if the power beside the drain's edge fits both with it and without it, or the mean power there is halfway to that. Only the time whose allowance is that wide is left out of the fit. That time isn't in what "the costs rest on", and doesn't count as unexplained.
- A drain that's carried through varying time has to be seen for half a second. An edge that the allowance could hide isn't taken to be at a logged change.
- A drain that's seen on both sides of a varying use runs through it, with one exception. If the verdict would then be `too high`, the drain lasts from one use to another, and the estimate fits the cost with locks in the pauses alone, those locks are reported. The uses beside them are then left out of the fit.
- The power of a drain that runs through varying time is its mean excess over the fitted costs, which includes what the varying states did then. If that's under `--min-drain`, it's the mean excess where the drain is seen.
- Power that the allowance could hide in a burst's first use is taken to come with that use, so it can be a tie.

### With `--print-profile`
- An exact estimate is the file's figure, and not the whole microwatts that the analysis rounds it to. One under about 10^-323 mW, which is too small to tell from zero, is printed as 0.
- Names are printed as they were read, without the spaces around them. Control characters are kept in the profile, and replaced in a `not corrected` line as they are in the report.
- The `not corrected` lines come after the profile, and only if it was written. If either can't be written, even to a closed pipe, the exit code is 3.
