part of samples

// Once the changes have ended, there are no more edges.
pub proof fn no_change_no_edge(tally: Tally, changes: [Change], end: Int, later: Int) {
  require end <= later and every change in changes { change.time < end }
  require is_tally_of(tally, changes, end)
  claim is_tally_of(tally, changes, later)

  no_change_no_count(changes, tally.group, end, later)
}

pub proof fn no_change_no_count(changes: [Change], group: Group, end: Int, later: Int) {
  require end <= later and every change in changes { change.time < end }
  claim every signal: Text {
    values_at_edges(changes, group, signal, later) == values_at_edges(changes, group, signal, end)
  }

  claim every decision: Decision {
    count_of(changes, group, decision, later) == count_of(changes, group, decision, end)
  }

  decreases later - end

  if later > end {
    no_change_no_count(changes, group, end, later - 1)
    prove not is_edge(changes, group, later - 1)
  }
}

// A change doesn't alter the samples and counts that came before its time.
pub proof fn past_is_fixed(tally: Tally, changes: [Change], change: Change) {
  require is_tally_of(tally, changes, change.time)
  claim is_tally_of(tally, changes + [change], change.time)

  past_decisions_are_fixed(changes, tally.group, change, change.time)
}

proof fn past_decisions_are_fixed(changes: [Change], group: Group, change: Change, end: Int) {
  require end <= change.time
  claim every time in 0..end {
    decision_at(changes + [change], group, time) == decision_at(changes, group, time)
  }

  claim every decision: Decision {
    count_of(changes + [change], group, decision, end) == count_of(changes, group, decision, end)
  }

  if end > 0 {
    past_decisions_are_fixed(changes, group, change, end - 1)
    past_values_are_fixed(changes, group, change, end)
  }
}

pub proof fn past_values_are_fixed(changes: [Change], group: Group, change: Change, end: Int) {
  require end <= change.time
  claim every signal: Text {
    values_at_edges(changes + [change], group, signal, end)
      == values_at_edges(changes, group, signal, end)
  }

  if end > 0 { past_values_are_fixed(changes, group, change, end - 1) }
}
