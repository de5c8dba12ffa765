part of sampler

// Once the changes have ended, there are no more edges.
proof fn no_change_no_edge(
  samples: [Sample],
  changes: [Change],
  group: Group,
  end: Int,
  later: Int,
) {
  require end <= later and every change in changes { change.time < end }
  require are_samples(samples, changes, group, end)
  claim are_samples(samples, changes, group, later)
}

// A change doesn't alter the samples that came before its time.
proof fn past_is_fixed(samples: [Sample], changes: [Change], group: Group, change: Change) {
  require are_samples(samples, changes, group, change.time)
  claim are_samples(samples, changes + [change], group, change.time)
}
