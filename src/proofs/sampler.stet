part of sampler

// A group whose clock has no edge doesn't have to be visited.
proof fn no_edge_no_change(tally: Tally, gate: Gate, wires: Wires) {
  require is_sampled(tally, gate, wires, false)
    and not is_edge(wires.changes, tally.group, wires.time)
  claim is_sampled(tally, gate, wires, true)
}
