part of sampler

// A group whose clock has no edge doesn't have to be visited.
proof fn no_edge_no_change(monitor: Monitor, wires: Wires) {
  require is_at(monitor, wires, is_done: false)
    and not is_edge(wires.changes, monitor.tally.group, wires.time)
  claim is_at(monitor, wires, is_done: true)
}
