# Where things are

## The program
src/main.stet reads the files and prints. src/analysis.stet runs these steps, in order:

| Step | Modules in src/ |
|-|-|
| Align the clocks | align, edges, clocks, confirmation |
| Cut the recording into slices | slices |
| Find the costs, tails and drains | solver (see below) |
| Judge each estimate | findings |
| Account for the energy | ledger |

The files are read by sheet, profile, phone_log and meter, and `--varies` by varies. The output is worded by report and corrections.

The solver is in layers, each of which builds on those below it:

| Layer | Modules in src/ |
|-|-|
| Choose the resting states, and run the passes | solver, rests |
| Finish the account that won | work_ties, followers, varying_costs, measurements |
| Make accounts, and take the simplest | accounts, burst_ties, leftovers, tail_search |
| Make one fit | problem, solution, ties |
| Search what a fit leaves over | tails, endings, bursts, steady, levels, steps, unexplained, unsliced, hiding, robust |
| Say what there is to fit, and fit it | model, groups, pairing, independence, allowance, fit, least_squares |

Times are whole microseconds and powers are whole microwatts. A `Span` of time and a `SliceRange` of slices both leave out their ends.

## The tests
- A module's own tests are at its end, or beside it in a .tests file.
- src/tests/ has the tests of the whole program, in a file for each subject. drawn.tests there tries the same subjects on phones that are drawn at random.
- Nearly all of them use `Bench` in src/bench.tests, a simulated phone whose true costs are known.
- src/tests/support/ has the phones that several subjects share, `Run`, which analyzes a bench and reads the results, and the helpers that run the command.
- A test of the report shows the lines that it's about. The whole report is in src/tests/reports/, and is compared too.
- The scripts in test/ run the built program, mostly on large inputs.
