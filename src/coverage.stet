// How much of a group some counts cover.
import json { Json }
import ./cover { Group }
import ./cross { picks_of }
import ./signals { Kind }
import ./tally { Counts }

pub data Figures is Json { hit: Int, total: Int }

// `overall` adds up each signal's bins and the cross bins.
pub data Coverage { signals: List<Figures>, cross: Figures, overall: Figures }

pub spec fn are_figures_of(figures: Figures, kinds: [Kind], hits: [Int]) -> Bool {
  figures.total == kinds.count(kind => kind is :counted)
    and figures.hit
      == range_list(0, kinds.size).count(at => kinds[at] is :counted and (hits.get(at) else 0) > 0)
}

pub fn measure(group: Group, counts: Counts) -> Coverage {
  require counts.fits(group)
  claim are_figures_of(result.cross, group.cross_kinds, counts.cross_bins)
  claim result.signals.size == group.signals.size and every at, signal in group.signals {
    are_figures_of(result.signals[at], signal.bins.map(bin => bin.kind), counts.bins[at])
  }

  claim result.overall.hit == result.cross.hit + result.signals.sum(each => each.hit)
  claim result.overall.total == result.cross.total + result.signals.sum(each => each.total)

  var signals = List<Figures>()
  for at, signal in group.signals {
    signals.push(figures_of(signal.bins.map(bin => bin.kind), counts.bins[at]))
  }

  of_cross = figures_of(group.cross_kinds, counts.cross_bins)
  overall = Figures {
    hit: of_cross.hit + signals.sum(each => each.hit),
    total: of_cross.total + signals.sum(each => each.total),
  }

  Coverage { signals, cross: of_cross, overall }
}

fn figures_of(kinds: [Kind], hits: [Int]) -> Figures {
  require hits.size == kinds.size
  claim are_figures_of(result, kinds, hits)
  claim 0 <= result.hit <= result.total

  var hit = 0, total = 0
  for at, kind in kinds {
    if kind is not :counted { continue }
    total += 1
    if hits[at] > 0 { hit += 1 }
  }

  Figures { hit, total }
}

// For each bin of each signal, returns the figures of the cross bins that contain it. As in every
// other figure, those that are ignored or illegal are left out.
pub fn cross_by_bin(group: Group, counts: Counts) -> List<List<Figures>> {
  require counts.fits(group)

  var figures =
    group.signals.map(signal => List.filled(signal.bins.size, Figures { hit: 0, total: 0 }))
  for number, kind in group.cross_kinds {
    if kind is not :counted { continue }
    for at, pick in cross.picks(group.signals, number) {
      figures[at][pick].total += 1
      if counts.cross_bins[number] > 0 { figures[at][pick].hit += 1 }
    }
  }

  figures
}

// Returns the numbers of the cross bins that count and have no hits.
pub fn empty_cross_bins(group: Group, counts: Counts) -> List<Int> {
  require counts.fits(group)
  claim result == range_list(0, group.cross_kinds.size)
    .filter(number => group.cross_kinds[number] is :counted and counts.cross_bins[number] == 0)

  var empty = List<Int>()
  for number, kind in group.cross_kinds {
    if kind is :counted and counts.cross_bins[number] == 0 { empty.push(number) }
  }

  empty
}

// Returns the positions of the bins that count, and that have hits on one side only.
pub fn changed_bins(kinds: [Kind], before: [Int], after: [Int]) -> List<Int> {
  require before.size == kinds.size and after.size == kinds.size
  claim result == range_list(0, kinds.size)
    .filter(at => kinds[at] is :counted and (before[at] > 0) != (after[at] > 0))

  var changed = List<Int>()
  for at, kind in kinds {
    if kind is :counted and (before[at] > 0) != (after[at] > 0) { changed.push(at) }
  }

  changed
}

// However the rules are written, a cross bin that contains an ignored or illegal bin doesn't count.
pub proof fn excluded_bins_never_count_in_a_cross(group: Group, number: Size, at: Size) {
  require number < group.cross_kinds.size and at < group.signals.size
  require group.signals[at].bins[picks_of(group.signals, number)[at]].kind is not :counted
  claim group.cross_kinds[number] is not :counted
}

// No number of hits on ignored or illegal bins can change a figure.
pub proof fn excluded_hits_change_nothing(kinds: [Kind], hits: [Int], other_hits: [Int]) {
  require hits.size == kinds.size and other_hits.size == kinds.size
  require every at, kind in kinds {
    if kind is :counted { hits[at] == other_hits[at] }
  }

  claim figures_of(kinds, hits) == figures_of(kinds, other_hits)
}
