# Reviews

## 2027-01-07, at ff10517
I ran the built server on Postgres, and found four bugs. Counts, verdicts, totals and access were otherwise right in all of these:
- 600 drawn runs for 60 drawn groups, against a model written from SPEC.md and NOTES.md, including conditions, each bin's `cross`, `run=`, retired groups and pages of empty bins. Each run was sent twice, by 16 runners, and the server was stopped or killed four times.
- Runs that are added to earlier nights, and a group's comparison of those nights. Four traces of 300 MiB, through cut database connections, a stop, a kill and a retired group. 250 runs for a project of a million cross bins, on three copies of the server.
- A stranger, a key, and an admin who isn't a member, on a project's routes. Another project's ids under one's own path. A key whose maker leaves and rejoins during an upload.
- Odd definitions, names, dates and ids. Traces that are empty, doubled, nested, gzipped or cut short, or have CRLF, `$dumpoff`, or comments that look like changes.

No real simulator's output was tried, so I can't say which simulators write the declarations in bugs 1 and 2. IEEE 1364's grammar allows them.

### Bugs, worst first
Bugs 1 and 2 use the group in example/alu.json, and this trace, with DECLARATIONS and VALUES filled in:

    $scope module top $end $var wire 1 ! clk $end
    DECLARATIONS
    $upscope $end $enddefinitions $end
    #0 0! VALUES #5 1!

**1. A slice of a vector is sampled as the whole vector, with no warning.** An illegal run passes, and a legal one fails.
- Input, in which `op` is 3 (`reserved`, illegal) and `b` is 1:

      DECLARATIONS  $var wire 1 p op [1:1] $end $var wire 1 q op [0] $end $var wire 8 a b [7:0] $end
      VALUES        1p 1q b1 a

  The run is `accepted` with one sample, and `missing_signals` is empty.
- Input, in which `op` is 1 and `b` is 1, which is legal:

      DECLARATIONS  $var wire 2 p op [1:0] $end $var wire 7 a b [7:1] $end $var wire 1 b b [0] $end
      VALUES        b1 p b0 a 1b

  The run is `failed` for `div_by_zero`, and its report says that `top.b` was 0. With the values `b1 p b1100100 a 0b`, where `b` is 200, it's `accepted` and `large` gets no hit.
- Right answer: the first fails and the second is accepted, by rules 1 and 3 in NOTES.md. Or else the signal is listed as missing, as it is when a vector is dumped a bit at a time. NOTES.md does drop a bit range from a name, but the trace itself shows that the slice isn't all of the signal, and a report mustn't give a value that the signal never had.

**2. A vector that's dumped in two slices makes a well-formed trace `unreadable`.**
- Input, in which `op` is 1 and `b` is 0, which is illegal:

      DECLARATIONS  $var wire 2 p op [1:0] $end $var wire 4 a b [7:4] $end $var wire 4 b b [3:0] $end
      VALUES        b1 p b0 a b0 b

- Right answer: `failed`, or else `accepted` with `top.b` missing. NOTES.md keeps `unreadable` for a malformed trace, and nothing that it calls malformed is here.
- What it did: `unreadable`, with "a sampled signal's name is used for two signals". That's final, and the trace isn't sampled for any of the project's groups.

**3. Groups that aren't in a trace make it take minutes, where seconds would do.**
- Input: a project has one group of four signals on `clk`, and 499 more of four signals each, for other blocks (`blk1.clk`, `blk1.s0` and so on). A trace of 986 MiB has 32 million cycles of `clk`, and declares nothing of the other blocks. That's a block's own test in a whole chip's project, within every limit.
- Right answer: about the 13 s that the same trace takes when the project has only the first group, since the others have no edge to sample.
- What it did: 240 s. A trace of 87 MiB took 1.1 s with one group, 6 s with 100 groups that have a condition each, and 81 s with 500 that have 16 signals and 16 conditions each.

**4. Minor: a NUL in a definition's name gets a 400 that names no field.**
- Input: example/alu.json with `"clock": "a\u0000"`. The group's, a signal's, a bin's and a rule's name do the same.
- Right answer: a 400 with `"field": "clock"`. README.md says that a wrong definition's 400 names its field, and it does for a NUL in a condition's signal.
- What it did: 400, with only `{"error": "a value is invalid"}`.

### For the owner to decide
README.md or NOTES.md allows each of these, and each could hurt a user.
- **A run that was never checked is `accepted`.** With its top scope named `TOP` and not `top`, a trace that divides by zero passed with no samples. Only its own report's `missing_signals` says so. The list of runs doesn't, and coverage counts it among its `runs`. Should such a run have a status of its own?
- **Some ways to declare a signal make it missing,** and then its illegal values pass: a vector dumped a bit at a time, `clk [0]`, an escaped `\b`, and a packed array such as `b [1:0][3:0]`, which loses only its last range. Should those be found by their plain names?
- **An unknown value fails no run.** A `div` with `b` as `x` passed, and no figure in its report shows that a sample was in no bin.
- **A trace that's cut inside its last change can fail a good run.** Where `!` is the clock and `!!` is another signal, cutting `1!!` to `1!` made an edge that never happened, and the run failed for good. A `$comment` that had lost its `$end` hid an illegal sample, as README.md warns. Should a trace have to end in white space?
- **The last member who can log in may leave,** if a disabled one remains. Nobody can then reach the project. The list of members doesn't show who's disabled.
- **The limits allow a run that can't be evaluated in its hour of CPU time.** 500 groups, each with 16 signals and 16 conditions, took 76 s for 200,000 edges. At that rate the hour ends near 9 million edges, or 300 MiB, and the run would be tried 20 times before it's abandoned. I didn't wait for that.
- **Revoking a key waits behind runs that are being added.** With a backlog in a project of a million cross bins, it took 22 to 29 s on three copies of the server. Defining a group took 8 s on one.
- NOTES.md's open question stands: a bin's `cross` leaves out ignored and illegal cross bins, as SPEC.md asks, though its ticket's words would count them.
