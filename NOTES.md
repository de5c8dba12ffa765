# Notes

## Rules that must always hold
1. A sampled value is counted in the one bin whose ranges hold it, or in none. No two bins of a signal overlap.
2. A cross bin's count is the number of samples whose signals all fell into its bins.
3. A run with a sample that hits an illegal bin never passes, and its report names that sample's time and values.
4. Ignored and illegal bins, and cross bins that contain one, never count toward the hit or total figures of coverage.
5. A project's totals are the sum of its accepted runs' counts. A run is added once if it ends as accepted, and otherwise not at all, whatever crashes and however often it's abandoned or sent again.
6. A runner's key can upload to its own project and do nothing else. Nobody outside a project sees or changes it.
7. VHDL's `L` is 0 and its `H` is 1, in either case, for clocks and for each bit of a value. A trace gives the same status, report and counts whichever of them it has.
8. Each of a group's edges is counted exactly once, as sampled, skipped or undecided, and only the sampled ones affect its bins, its cross bins and the run's verdict.
9. A bin's `cross` comes from the same runs as the rest of its reply. Its `hit` is never more than its `total`, or than the bin's own `hits`.
10. A signal's value never comes from a declaration that, as the trace itself shows, is only part of it. Where a name is declared with several ranges or single bits, in whatever order, its signal is the declaration that includes all the others' bits. If none does, the name is missing. That goes for clocks and conditions too.
11. Reading a trace takes bounded memory, however long its values are.
12. A run's status, report and counts don't depend on how busy the server is.

## Other rules
### Finding a signal in a trace
- A signal's name is its scopes and its own name, joined by dots, without a bit range such as `[7:0]`. `data[3]` is a signal of its own, and is never `data`.
- `clk [0]`, an escaped `\b` and `b [1:0][3:0]` aren't found by their plain names. They're `clk[0]`, `\b` and `b[1:0]`.
- A declaration with no range includes every bit, so plain `b` wins over any `b` that has a range, even under another code. A range or an index that isn't written in numbers, such as `[N-1:0]`, is included only by a declaration with no range and by its own repeats.
- `$scope module $end` opens a scope that adds nothing to its signals' names, at any depth, and its `$upscope` closes it alone. Any other `$scope` with fewer than two words is malformed.
- A clock that's an `event`, or a signal that's a `real`, isn't listed as missing. Yet the first gives no samples, and the second is in no bin.
- `missing_signals` has each name once: the clock, the group's signals, and then those of `all_of` and `any_of`.

### Sampling
- Values are unsigned. `U`, `W`, `X`, `Z` and `-`, in either case, are unknown bits. A value with an unknown bit, one of 2^64 or more, a real and a string are in no bin, and a report shows them as null.
- A rising edge is a clock going from 0 to 1 between one time and the next, and a falling edge is the reverse. A change from or to an unknown level is no edge, and nor is a glitch within one time.
- A trace that's cut inside its last code can make an edge that never happened, as when `1!!` is cut to `1!` and `!` is the clock.

### Conditions
- A condition looks at its signal's values from just before the group's last `for_edges` edges, including this one and those that weren't sampled. It's false if the trace has had fewer edges, or one of those values is a number outside all its ranges. Otherwise it's unknown if a report would show one of them as null, and true if not. A signal that the trace lacks is null throughout.
- `for_edges` counts across `$dumpoff`, so the edges before a gap count toward one after it.
- An edge is skipped if a condition in `all_of` is false, or `any_of` has conditions and they're all false. It's sampled if all of `all_of` are true, and `any_of` is empty or has one that's true. Any other edge is undecided.
- A condition may name any signal, and its ranges may overlap. It adds nothing to the cross or to the group's 16 signals.
- `sample_when` and its lists may be left out, but a null gets 400. A group that was defined without `sample_when` is shown without it.
- `skipped` and `undecided` add up over accepted runs as `samples` does. They're 0 in reports and totals that were saved before there were conditions.

### Groups
- Illegal wins over ignored. So an illegal combination fails the run even while another of the group's signals is in an ignored bin.
- No cross rule fires while one of the group's signals is in no bin. That sample matches no cross bin, so only a signal's own illegal bin can fail it. To watch two signals whatever a third does, give them a group of their own.
- An ignored or illegal bin's `cross` is 0 of 0. A sample in which another signal was in no bin adds to a bin's `hits`, and not to its `cross`. In a group with one signal, each bin is in one cross bin.
- A wrong definition's 400 names its field. But a NUL in the name of a group, or of its clock, signals, bins or rules, gets a 400 that names none.
- A group that replaces a retired one may have the same name, and starts from zero. A retired group's totals can still be read.
- A run is sampled for the groups that were in use when its upload ended.

### Runs
- A trace is malformed if it has a control character, a change to a code that no `$var` declares, two codes for the whole of a signal that a group or its conditions name, or a keyword after its header that IEEE 1364 doesn't have. Declared codes are remembered in fixed memory, so with a million signals about one stray code in 80 goes unnoticed.
- An illegal sample in any group fails the whole run, even if the trace is malformed further on: it's sampled as if it ended just before the damage.
- A run's name is unique in its project, for good. Sending the same name and trace again gives the same run, and another trace under that name gets 409.
- Every status but `queued` and `abandoned` is final. Sending an abandoned run again queues it again, under the same id, with a fresh 20 tries. It's then like any run whose upload ended at that moment: it has that upload's time and night, and is sampled for the groups that are then in use. The reply is the usual 202 with the id alone. Runs are listed by id, so it keeps its place in the list.
- A trace is deleted once it's evaluated or its run is abandoned, or three hours after an upload that made no run began. Runs, their counts and the totals are never deleted.

### People and keys
- A project's members all have the same rights, and its last member can't leave. A disabled member counts, so the last who can log in may leave if a disabled one remains.
- Any engineer can start a project. The admin sees only the projects that they're in.
- Groups and runs are numbered across the whole service, so a gap in a project's ids tells how many the others added in between. It doesn't tell which project, or anything in them.
- A key can't read even its own run's result. It ends when its maker leaves the project, changes their password or is disabled, and an upload that's under way then makes no run.

### Limits
- A definition has up to 64 KiB, 16 signals, 16 conditions, 256 cross rules and 100,000 cross bins. `for_edges` is from 1 to 1,000,000. A project has up to 500 groups in use, with 1,000,000 cross bins in all.
- A run's name has 1 to 500 bytes.
- A trace may have 1 GiB, and its upload may take two hours. One try at evaluating it gets an hour of CPU time. The code of a signal that a group or its conditions name may have 1,000 bytes.
- A vector's value may be as long as the trace's limit allows. Any other word may have 1 MiB, even in a comment, and a longer one makes the trace malformed.
- Each core of a server evaluates up to four runs at once, and no more than three of one project's. So one project's long traces always leave room for another's runs, but two projects' may not, and then a third's wait for one of those to end.
- There's no quota on traces or runs, so one runner's key can fill the database that all projects share.
