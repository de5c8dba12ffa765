# Reviews

## 2027-01-07, at ff10517
I ran the built server on Postgres, and found four bugs. Counts, verdicts, totals and access were otherwise right in all of these:
- 600 drawn runs for 60 drawn groups, against a model written from SPEC.md and NOTES.md, including conditions, each bin's `cross`, `run=`, retired groups and pages of empty bins. Each run was sent twice, by 16 runners, and the server was stopped or killed four times.
- Runs that are added to earlier nights, and a group's comparison of those nights. Four traces of 300 MiB, through cut database connections, a stop, a kill and a retired group. 250 runs for a project of a million cross bins, on three copies of the server.
- A stranger, a key, and an admin who isn't a member, on a project's routes. Another project's ids under one's own path. A key whose maker leaves and rejoins during an upload.
- Odd definitions, names, dates and ids. Traces that are empty, doubled, nested, gzipped or cut short, or have CRLF, `$dumpoff`, or comments that look like changes.

No real simulator's output was tried, so I can't say which simulators write the declarations in bugs 1 and 2. IEEE 1364's grammar allows them.

### Bugs, worst first
Bugs 1 and 2 use the group in example/alu.json, and this trace, with DECLARATIONS and VALUES filled in:

    $scope module top $end $var wire 1 ! clk $end
    DECLARATIONS
    $upscope $end $enddefinitions $end
    #0 0! VALUES #5 1!

**1. A slice of a vector is sampled as the whole vector, with no warning.** An illegal run passes, and a legal one fails.
- Input, in which `op` is 3 (`reserved`, illegal) and `b` is 1:

      DECLARATIONS  $var wire 1 p op [1:1] $end $var wire 1 q op [0] $end $var wire 8 a b [7:0] $end
      VALUES        1p 1q b1 a

  The run is `accepted` with one sample, and `missing_signals` is empty.
- Input, in which `op` is 1 and `b` is 1, which is legal:

      DECLARATIONS  $var wire 2 p op [1:0] $end $var wire 7 a b [7:1] $end $var wire 1 b b [0] $end
      VALUES        b1 p b0 a 1b

  The run is `failed` for `div_by_zero`, and its report says that `top.b` was 0. With the values `b1 p b1100100 a 0b`, where `b` is 200, it's `accepted` and `large` gets no hit.
- Right answer: the first fails and the second is accepted, by rules 1 and 3 in NOTES.md. Or else the signal is listed as missing, as it is when a vector is dumped a bit at a time. NOTES.md does drop a bit range from a name, but the trace itself shows that the slice isn't all of the signal, and a report mustn't give a value that the signal never had.

**2. A vector that's dumped in two slices makes a well-formed trace `unreadable`.**
- Input, in which `op` is 1 and `b` is 0, which is illegal:

      DECLARATIONS  $var wire 2 p op [1:0] $end $var wire 4 a b [7:4] $end $var wire 4 b b [3:0] $end
      VALUES        b1 p b0 a b0 b

- Right answer: `failed`, or else `accepted` with `top.b` missing. NOTES.md keeps `unreadable` for a malformed trace, and nothing that it calls malformed is here.
- What it did: `unreadable`, with "a sampled signal's name is used for two signals". That's final, and the trace isn't sampled for any of the project's groups.

**3. Groups that aren't in a trace make it take minutes, where seconds would do.**
- Input: a project has one group of four signals on `clk`, and 499 more of four signals each, for other blocks (`blk1.clk`, `blk1.s0` and so on). A trace of 986 MiB has 32 million cycles of `clk`, and declares nothing of the other blocks. That's a block's own test in a whole chip's project, within every limit.
- Right answer: about the 13 s that the same trace takes when the project has only the first group, since the others have no edge to sample.
- What it did: 240 s. A trace of 87 MiB took 1.1 s with one group, 6 s with 100 groups that have a condition each, and 81 s with 500 that have 16 signals and 16 conditions each.

**4. Minor: a NUL in a definition's name gets a 400 that names no field.**
- Input: example/alu.json with `"clock": "a\u0000"`. The group's, a signal's, a bin's and a rule's name do the same.
- Right answer: a 400 with `"field": "clock"`. README.md says that a wrong definition's 400 names its field, and it does for a NUL in a condition's signal.
- What it did: 400, with only `{"error": "a value is invalid"}`.

### For the owner to decide
README.md or NOTES.md allows each of these, and each could hurt a user.
- **A run that was never checked is `accepted`.** With its top scope named `TOP` and not `top`, a trace that divides by zero passed with no samples. Only its own report's `missing_signals` says so. The list of runs doesn't, and coverage counts it among its `runs`. Should such a run have a status of its own?
- **Some ways to declare a signal make it missing,** and then its illegal values pass: a vector dumped a bit at a time, `clk [0]`, an escaped `\b`, and a packed array such as `b [1:0][3:0]`, which loses only its last range. Should those be found by their plain names?
- **An unknown value fails no run.** A `div` with `b` as `x` passed, and no figure in its report shows that a sample was in no bin.
- **A trace that's cut inside its last change can fail a good run.** Where `!` is the clock and `!!` is another signal, cutting `1!!` to `1!` made an edge that never happened, and the run failed for good. A `$comment` that had lost its `$end` hid an illegal sample, as README.md warns. Should a trace have to end in white space?
- **The last member who can log in may leave,** if a disabled one remains. Nobody can then reach the project. The list of members doesn't show who's disabled.
- **The limits allow a run that can't be evaluated in its hour of CPU time.** 500 groups, each with 16 signals and 16 conditions, took 76 s for 200,000 edges. At that rate the hour ends near 9 million edges, or 300 MiB, and the run would be tried 20 times before it's abandoned. I didn't wait for that.
- **Revoking a key waits behind runs that are being added.** With a backlog in a project of a million cross bins, it took 22 to 29 s on three copies of the server. Defining a group took 8 s on one.
- NOTES.md's open question stands: a bin's `cross` leaves out ignored and illegal cross bins, as SPEC.md asks, though its ticket's words would count them.

## 2027-01-07, at 9200995
I looked where the review above didn't, again with the built server on Postgres, and found two bugs. Both come from using the service while it evaluates traces. Neither lost or miscounted a run. The code hasn't changed since that review, so its four bugs still stand.

These were right:
- An upload that trickled for 38 minutes, across the real start of a night and a new group. 1,500 uploads open at once, and one over the size limit.
- A second copy of the server that was frozen while it evaluated, and woken after the first had finished its runs. Each of the 24 runs counted once.
- Forms with parts in another order, repeated, encoded or cut short, or with the boundary in the trace. Odd run names, and definitions with repeated or misspelled fields. Values and times of 2^64 - 1.
- Writes repeated under an `Idempotency-Key`, also after their sender had left the project. 3,000 calls with a dead key before a good one. Pages of projects with the longest names.
- On an idle server, the comparison of projects with a million cross bins, or with 16 signals and 256 rules in each group, took 1.5 s at most.

### Bugs, worst first
Both use one copy of the server on 4 cores, and projects like this one, which is within every limit:
- It has 500 groups on the clock `clk`. Each has the signals `s0` to `s3`, with a bin for each value from 0 to 3: `group(name, [4] * 4)` in test/harness.py.
- Its traces have a change to all four signals in each cycle of `clk`. 300,000 cycles are 13 MiB, and take 47 s to evaluate.

**1. Tonight's totals can't be compared with last night's while runs are being evaluated.**
- Input: upload 36 traces of 300,000 cycles, and call `GET /projects/:project/comparison`.
- Right answer: the comparison, which takes 0.4 s on an idle server. SPEC.md has engineers compare tonight's totals in a service that evaluates thousands of runs each night.
- What it did: 504, "the request took too long", after 30 s. That was every call for the first three minutes, and three of the later ones.
- It reaches projects that have no runs waiting. While another project's 12 runs were evaluated, one of 100 groups took 8 to 10 s in place of 0.07 s, and one of 250 took 17 to 26 s in place of 0.16 s. If the busy project has only 100 groups, the comparison of 500 takes about 7 s.

**2. A project's runs stop being added while another project's long traces are evaluated.**
- Input: two such projects. The first uploads 12 traces of 600,000 cycles. Three seconds later, the second uploads 24 traces of 10 cycles.
- Right answer: the 24 runs are accepted in about a minute, or at least keep being accepted. They take 18 s alone, and had a quarter of the places for jobs.
- What it did: it accepted two, and then none for over four minutes, until the first project's runs ended. The last was accepted after 410 s. The log kept saying "a result is waiting to be saved: it can't be done now". Each call to revoke one of the second project's keys took 20 s or more meanwhile. I tried it twice, and it stalled both times.
- Bug 1's single project logged the same. There, six evaluations were also canceled "since its lease couldn't be renewed", though nothing had crashed, and one run needed a fourth try. I saw none reach its 20.

### For the owner to decide
README.md or NOTES.md allows each of these, and each could hurt a user.
- **An illegal combination passes if an unrelated signal is outside its bins.** I added `top.a` to example/alu.json, with one bin for 0 to 15. A `div` by zero failed its run when `a` was 1, and was `accepted` when `a` was 100, though the rule doesn't name `a`. So adding a signal to a group can switch its rules off. Should a rule fire whenever the signals that it names match?
- **A clock or a signal of the wrong kind passes without even a `missing_signals` entry.** With `clk` declared as an `event`, a `div` by zero was `accepted` with no samples. With `b` as a `real` of 0, it was `accepted` with one.
- **No bin can catch a value of 2^64 or more.** With a 128-bit `b`, and an illegal bin from 256 to 2^64 - 1, the value 2^64 - 1 failed its run and 2^64 was `accepted`.
- **`for_edges` counts across `$dumpoff`.** With `for_edges` as 3, the first edge after `$dumpon` was sampled and failed its run, on the strength of two edges from before the gap. A reset may have ended just before it. Should the count start again?
- **One very wide signal makes a well-formed trace `unreadable`,** even if no group names it. A vector of 2^20 bits (128 KiB), dumped in full, did that, and so hid an illegal sample. One bit fewer was read. README.md says that a word has a limit, but NOTES.md's limits don't give it.
- **A trace can't be sampled again under its name, and the runner isn't told.** After I retired a group and defined its replacement, the same name and trace got the usual 202, and the new group had no runs. Should the reply say that it's a repeat?
