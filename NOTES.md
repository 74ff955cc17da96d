# Notes

## Open questions
SPEC.md is a brief, so these were decided without the owner.

- **What do the files look like?** No format is given. The program reads three CSV files: the phone's table of estimates, its log of state changes, and the meter's samples. It reads no vendor's format.
- **What does a state cost when its component is never off?** A meter sees only the sum of all components, so it can't divide the power of a resting phone among them. The resting states are reported as one group, the baseline. Every other state's corrected cost is what it was measured to add, plus the phone's own estimate for its component's resting state.
- **Is "the meter's total" the whole recording?** Yes. Energy that was recorded before or after the log is part of the remainder, and has its own line there.

## Rules that must always hold
1. The attributed energy and the signed remainder add up exactly to the meter's total, in whole microjoules.
2. A gap in the recording is never read as zero power. It adds no time and no energy to any figure, and moves no cost.
3. No corrected cost is negative.
4. States that always occur together are reported as a group, and never given separate costs.
5. The clocks are never aligned by a guess. If the markers don't fit the recording, or fit it in two ways, there's no report.
6. Drain that no logged activity explains is reported as that, and isn't blamed on the states that happened to be active.
