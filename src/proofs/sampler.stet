part of sampler

// Once the changes have ended, a signal keeps its value.
proof fn value_lasts(changes: [Change], signal: Text, time: Int, later: Int) {
  require time <= later and every change in changes { change.time < time }
  claim value_before(changes, signal, later) == value_before(changes, signal, time)

  if changes.size > 0 {
    value_lasts(changes[..changes.size - 1], signal, time, later)
  }
}

proof fn no_change_no_edge(
  samples: [Sample],
  changes: [Change],
  group: Group,
  end: Int,
  later: Int,
) {
  require end <= later and every change in changes { change.time < end }
  require are_samples(samples, changes, group, end)
  claim are_samples(samples, changes, group, later)

  prove every time: u64 {
    if time >= end { not is_edge(changes, group, time) }
  } by {
    value_lasts(changes, group.clock, time, time + 1)
  }
}

// A change doesn't alter the samples that came before its time.
proof fn past_is_fixed(samples: [Sample], changes: [Change], group: Group, change: Change) {
  require are_samples(samples, changes, group, change.time)
  claim are_samples(samples, changes + [change], group, change.time)

  prove every time: u64 {
    if time < change.time {
      is_edge(changes + [change], group, time) == is_edge(changes, group, time)
        and values_before(changes + [change], group, time) == values_before(changes, group, time)
    }
  }
}
