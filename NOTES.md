# Notes

## Rules that must always hold
1. A sampled value is counted in the one bin whose ranges hold it, or in none. No two bins of a signal overlap.
2. A cross bin's count is the number of samples whose signals all fell into its bins.
3. A run with a sample that hits an illegal bin never passes, and its report names that sample's time and values.
4. Ignored and illegal bins, and cross bins that contain one, never count toward the hit or total figures of coverage.
5. A project's totals are the sum of its accepted runs' counts. No run is lost or counted twice, whatever crashes or is sent again, and a failed run adds nothing.
6. A runner's key can upload to its own project and do nothing else. Nobody outside a project sees or changes it.
7. A trace gives the same status, report and counts as it would with each `L` in its values written as 0, and each `H` as 1.
8. However often a run is abandoned and sent again, and whatever crashes, it's added to the totals once if it ends as accepted, and otherwise not at all.
9. Each of a group's edges is counted exactly once, as sampled, skipped or undecided, and only the sampled ones affect its bins, its cross bins and the run's verdict.
10. A bin's `cross` comes from the same runs as the rest of its reply.
11. The `hit` of a bin's `cross` is never more than its `total`, or than the bin's own `hits`.
12. A signal's value never comes from a declaration that, as the trace itself shows, is only part of it.
13. Reading a trace takes bounded memory, however long its values are.
14. A run's status, report and counts don't depend on how busy the server is.

## Other rules
### Sampling
- Traces are VCD (IEEE 1364). One that stops between two changes is accepted, since VCD has no end mark.
- A trace that lacks a group's signal is accepted too. A missing signal is in no bin, a missing clock gives no samples, and the run's report lists both under `missing_signals`. So a misspelled name shows there and as empty bins, and fails no run.
- VHDL's `L` is 0 and its `H` is 1, for clocks and for each bit of a value. `U`, `W`, `X`, `Z` and `-` are unknown. A letter may be in either case.
- A rising edge is a clock going from 0 to 1 between one time and the next, and a falling edge is the reverse. A change from or to an unknown level is no edge. Nor is one between `1` and `H` or between `0` and `L`, or a glitch within one time.
- A sample has the values from just before its edge, so it doesn't see a change at the same time.
- A signal's name is its scopes and its own name, joined by dots, without a bit range such as `[7:0]`. A vector that's dumped a bit at a time isn't put back together: `data[3]` is a signal of its own, and is never `data`.
- Where a name is declared with several ranges or single bits, its signal is the declaration that includes all the others' bits, in whatever order they come. If none does, the name is missing. That goes for clocks and conditions too.
- A declaration with no range includes every bit, so it wins over any that has a range, even under another code. A range or an index that isn't written in numbers, such as `[N-1:0]`, is included only by that and by its own repeats.
- `$scope module $end` opens a scope that adds nothing to its signals' names, at any depth, and its `$upscope` closes it alone. Any other `$scope` with fewer than two words is malformed.
- Values are unsigned. One with an unknown bit, one of 2^64 or more, a real and a string are in no bin, and a report shows them as null.

### Conditions
- A condition looks at its signal's values from just before the group's last `for_edges` edges, including this one and those that weren't sampled. It's false if the trace has had fewer edges, or one of those values is a number outside all its ranges. Otherwise it's unknown if a report would show one of them as null, and true if not.
- An edge is skipped if a condition in `all_of` is false, or `any_of` has conditions and they're all false. It's sampled if all of `all_of` are true, and `any_of` is empty or has one that's true. Any other edge is undecided.
- A condition may name any signal, and its ranges may overlap. It adds nothing to the cross or to the group's 16 signals, and changes no `total`.
- A condition's signal that the trace lacks is unknown throughout, though the condition is still false until there have been `for_edges` edges. `missing_signals` has each name once: the clock, the group's signals, and then those of `all_of` and `any_of`.
- `sample_when` and its lists may be left out, but a null gets 400. A group that was defined without `sample_when` is shown without it.
- `skipped` and `undecided` add up over accepted runs as `samples` does. They're 0 in reports and totals that were saved before there were conditions.

### Groups
- A range includes both its ends. No two of a signal's ranges may overlap, even in one bin.
- A group has one cross, of all its signals. A cross rule covers every bin of a signal that it doesn't name.
- Illegal wins over ignored. So an illegal combination fails the run even while another of the group's signals is in an ignored bin.
- No cross rule fires while one of the group's signals is in no bin. That sample matches no cross bin, so only a signal's own illegal bin can fail it. To watch two signals whatever a third does, give them a group of their own.
- Ignored bins still show their hits. A group's `hit` and `total` add up its signals' bins and its cross bins.
- A bin's `cross` counts the cross bins that contain it and are neither ignored nor illegal, so an ignored or illegal bin has 0/0. A sample in which another signal was in no bin adds to the bin's `hits`, and not to its `cross`. In a group with one signal, each bin is in one cross bin.
- A group can't be changed. Retire it and define another, which may have the same name and starts from zero. A retired group's totals can still be read.
- A run is sampled for the groups that were in use when its upload ended.

### Runs
- A run is `queued`, and then `accepted`, `failed`, `unreadable` (its trace is malformed) or `abandoned` (the server failed 20 times to evaluate it). All but `abandoned` are final.
- Sending an abandoned run again queues it again, under the same id, with a fresh 20 tries. It's then like any run whose upload ended at that moment: it has that upload's time and night, and is sampled for the groups that are then in use. The reply is the usual 202 with the id alone. Runs are listed by id, so it keeps its place in the list.
- A trace is malformed if it has a control character, a change to a code that no `$var` declares, two codes for the whole of a signal that a group or its conditions name, or a keyword after its header that IEEE 1364 doesn't have. Declared codes are remembered in fixed memory, so with a million signals about one stray code in 80 goes unnoticed.
- An illegal sample in any group fails the whole run, even if the trace is malformed further on: it's sampled as if it ended just before the damage. Times in a report are in units of its `timescale`.
- A run's name is unique in its project, for good. Sending the same name and trace again gives the same run, and another trace under that name gets 409.
- A run belongs to the night in which its upload ended. A night is 24 hours long, and goes by the UTC date on which it starts.
- Tonight's totals are the running totals at the end of tonight.
- A trace is deleted once it's evaluated or its run is abandoned, or three hours after an upload that made no run began. Runs, their counts and the totals are never deleted.

### People and keys
- A project's members all have the same rights, and its last member can't leave. Any engineer can start a project. The admin sees only the projects that they're in, and can't enter another, even one whose members are all disabled.
- Groups and runs are numbered across the whole service, so a gap in a project's ids tells how many the others added in between. It doesn't tell which project, or anything in them.
- A key can't read anything, even its own run's result. It ends when its maker leaves the project, changes their password or is disabled, and an upload that's under way then makes no run.

### Limits
- A definition has up to 64 KiB, 16 signals, 16 conditions, 256 cross rules and 100,000 cross bins. `for_edges` is from 1 to 1,000,000. A project has up to 500 groups in use, with 1,000,000 cross bins in all.
- A trace may have 1 GiB, and its upload may take two hours. One try at evaluating it gets an hour of CPU time. The code of a signal that a group or its conditions name may have 1,000 bytes.
- A vector's value may be as long as the trace's limit allows. Any other word may have 1 MiB, even in a comment, and a longer one makes the trace malformed.
- Each core of a server evaluates up to four runs at once, and no more than three of one project's. So one project's long traces always leave room for another's runs, but two projects' may not, and then a third's wait for one of those to end.
- There's no quota on traces or runs, so one runner's key can fill the database that all projects share.
