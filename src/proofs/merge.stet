part of merge

proof fn later_rows_follow(
  earlier: [Nightly],
  so_far: Total?,
  own: Nightly,
  later: [Nightly],
  added: [Nightly],
  counts: Counts,
) {
  require ends_with(earlier, so_far, own.night) and is_sum(own.total, so_far, counts)
  require added.size == later.size and every at, row in later {
    own.night < row.night
      and added[at].night == row.night
      and is_sum(added[at].total, row.total, counts)
  }

  claim is_added(earlier + later, earlier + [own] + added, own.night, counts)

  if later.size > 0 {
    later_rows_follow(
      earlier,
      so_far,
      own,
      later[..later.size - 1],
      added[..later.size - 1],
      counts,
    )
  }
}
