// How much of a group some counts cover.
import json { Json }
import ./cover { Group }
import ./cross { picks_of }
import ./merge
import ./signals { Kind }
import ./tally { Counts, Sample, Tally, is_in_bin, is_in_cross_bin }

part proofs/coverage

pub data Figures is Json { hit: Int, total: Int }

// `overall` adds up each signal's bins and the cross bins.
pub data Coverage { signals: List<Figures>, cross: Figures, overall: Figures }

pub spec fn are_figures_of(figures: Figures, kinds: [Kind], hits: [Int]) -> Bool {
  figures.total == kinds.count(kind => kind is :counted)
    and figures.hit
      == range_list(0, kinds.size).count(at => kinds[at] is :counted and (hits.get(at) else 0) > 0)
}

pub fn measure(group: Group, counts: Counts) -> Coverage {
  require counts.fits(group)
  claim are_figures_of(result.cross, group.cross_kinds, counts.cross_bins)
  claim result.signals.size == group.signals.size and every at, signal in group.signals {
    are_figures_of(result.signals[at], signal.bins.map(bin => bin.kind), counts.bins[at])
  }

  claim result.overall.hit == result.cross.hit + result.signals.sum(each => each.hit)
  claim result.overall.total == result.cross.total + result.signals.sum(each => each.total)

  var signals = List<Figures>()
  for at, signal in group.signals {
    signals.push(figures_of(signal.bins.map(bin => bin.kind), counts.bins[at]))
  }

  of_cross = figures_of(group.cross_kinds, counts.cross_bins)
  overall = Figures {
    hit: of_cross.hit + signals.sum(each => each.hit),
    total: of_cross.total + signals.sum(each => each.total),
  }

  Coverage { signals, cross: of_cross, overall }
}

fn figures_of(kinds: [Kind], hits: [Int]) -> Figures {
  require hits.size == kinds.size
  claim are_figures_of(result, kinds, hits)
  claim 0 <= result.hit <= result.total

  var hit = 0, total = 0
  for at, kind in kinds {
    if kind is not :counted { continue }
    total += 1
    if hits[at] > 0 { hit += 1 }
  }

  Figures { hit, total }
}

// Whether the cross bin with this number counts, and contains this bin of the signal at `at`.
spec fn counts_for(group: Group, number: Int, at: Int, bin: Int) -> Bool {
  group.cross_kinds.get(number) is some(:counted)
    and picks_of(group.signals, number).get(at) == some(bin)
}

// These two count among the cross bins below `end`.
spec fn total_for(group: Group, at: Int, bin: Int, end: Int) -> Int {
  range_list(0, end).count(number => counts_for(group, number, at, bin))
}

spec fn hit_for(group: Group, hits: [Int], at: Int, bin: Int, end: Int) -> Int {
  range_list(0, end)
    .count(number => counts_for(group, number, at, bin) and (hits.get(number) else 0) > 0)
}

pub spec fn is_cross_of(figures: Figures, group: Group, counts: Counts, at: Int, bin: Int) -> Bool {
  figures.total == total_for(group, at, bin, group.cross_kinds.size)
    and figures.hit == hit_for(group, counts.cross_bins, at, bin, group.cross_kinds.size)
}

// For each bin of each signal, returns the figures of the cross bins that contain it. As in every
// other figure, those that are ignored or illegal are left out.
pub fn cross_by_bin(group: Group, counts: Counts) -> List<List<Figures>> {
  require counts.fits(group)
  claim result.size == group.signals.size and every at, signal in group.signals {
    result[at].size == signal.bins.size
      and every bin, shown in result[at] { is_cross_of(shown, group, counts, at, bin) }
  }

  claim every bins in result {
    every shown in bins { 0 <= shown.hit <= shown.total }
  }

  claim if is_within_own_hits(group, counts) {
    every at, bins in result {
      every bin, shown in bins { shown.hit <= counts.bins[at][bin] }
    }
  }

  var figures =
    group.signals.map(signal => List.filled(signal.bins.size, Figures { hit: 0, total: 0 }))
  for number, kind in group.cross_kinds {
    invariant figures.size == group.signals.size and every at, signal in group.signals {
      figures[at].size == signal.bins.size and every bin, shown in figures[at] {
        shown.total == total_for(group, at, bin, number)
          and shown.hit == hit_for(group, counts.cross_bins, at, bin, number)
          and 0 <= shown.hit <= shown.total
      }
    }

    if kind is not :counted { continue }
    add_cross_bin(edit figures, cross.picks(group.signals, number), counts.cross_bins[number] > 0)
  }

  figures
}

fn add_cross_bin(edit figures: List<List<Figures>>, picks: [Int], is_hit: Bool) {
  proved require picks.size == figures.size
    and every at, pick in picks { 0 <= pick < figures[at].size }
  claim figures.size == picks.size and every at, bins in old figures {
    figures[at].size == bins.size and every bin, before in bins {
      figures[at][bin].total == before.total + Int(bin == picks[at])
        and figures[at][bin].hit == before.hit + Int(bin == picks[at] and is_hit)
    }
  }

  for at, pick in picks {
    figures[at][pick].total += 1
    if is_hit { figures[at][pick].hit += 1 }
  }
}

// Returns the numbers of the cross bins that count and have no hits.
pub fn empty_cross_bins(group: Group, counts: Counts) -> List<Int> {
  require counts.fits(group)
  claim result == range_list(0, group.cross_kinds.size)
    .filter(number => group.cross_kinds[number] is :counted and counts.cross_bins[number] == 0)

  var empty = List<Int>()
  for number, kind in group.cross_kinds {
    if kind is :counted and counts.cross_bins[number] == 0 { empty.push(number) }
  }

  empty
}

// Returns the positions of the bins that count, and that have hits on one side only.
pub fn changed_bins(kinds: [Kind], before: [Int], after: [Int]) -> List<Int> {
  require before.size == kinds.size and after.size == kinds.size
  claim result == range_list(0, kinds.size)
    .filter(at => kinds[at] is :counted and (before[at] > 0) != (after[at] > 0))

  var changed = List<Int>()
  for at, kind in kinds {
    if kind is :counted and (before[at] > 0) != (after[at] > 0) { changed.push(at) }
  }

  changed
}

// However the rules are written, a cross bin that contains an ignored or illegal bin doesn't count.
pub proof fn excluded_bins_never_count_in_a_cross(group: Group, number: Size, at: Size) {
  require number < group.cross_kinds.size and at < group.signals.size
  require group.signals[at].bins[picks_of(group.signals, number)[at]].kind is not :counted
  claim group.cross_kinds[number] is not :counted
}

// No number of hits on ignored or illegal bins can change a figure.
pub proof fn excluded_hits_change_nothing(kinds: [Kind], hits: [Int], other_hits: [Int]) {
  require hits.size == kinds.size and other_hits.size == kinds.size
  require every at, kind in kinds {
    if kind is :counted { hits[at] == other_hits[at] }
  }

  claim figures_of(kinds, hits) == figures_of(kinds, other_hits)
}

// ## A bin's `hit` is never more than its own hits
// That holds before any run, and for one run's counts, and adding up runs keeps it true.

pub spec fn is_within_own_hits(group: Group, counts: Counts) -> Bool {
  counts.fits(group) and every at, bins in counts.bins {
    every bin, hits in bins {
      hit_for(group, counts.cross_bins, at, bin, group.cross_kinds.size) <= hits
    }
  }
}

pub proof fn zero_is_within_own_hits(group: Group) {
  claim is_within_own_hits(group, Counts.zero(group))
}

pub proof fn a_run_is_within_own_hits(tally: Tally) {
  claim is_within_own_hits(tally.group, tally.counts)

  prove every at, bins in tally.counts.bins {
    every bin, hits in bins {
      hit_for(tally.group, tally.counts.cross_bins, at, bin, tally.group.cross_kinds.size) <= hits
    }
  } by {
    each_hit_takes_a_sample(tally.group, tally.seen, at, bin)
  }
}

pub proof fn a_sum_is_within_own_hits(group: Group, total: Counts, run: Counts) {
  require is_within_own_hits(group, total) and is_within_own_hits(group, run)
  claim is_within_own_hits(group, merge.sum(total, run))

  both = merge.sum(total, run)
  prove every at, bins in both.bins {
    every bin, hits in bins {
      hit_for(group, both.cross_bins, at, bin, group.cross_kinds.size) <= hits
    }
  } by {
    a_sum_hits_no_more(
      group, total.cross_bins, run.cross_bins, both.cross_bins, at, bin, group.cross_kinds.size,
    )
  }
}
