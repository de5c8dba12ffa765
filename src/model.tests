// Compares whole evaluations with a plain model, on drawn groups and traces. The groups share
// wires, any of which may be a clock, and their bins and the trace's times reach the end of 64
// bits. The model is written from SPEC.md and NOTES.md, and calls none of the code.
import json
import random { Rng }
import ./conditions { Condition, SampleWhen }
import ./cover { CrossRule, Definition, Group, SignalBins }
import ./coverage { Figures }
import ./evaluation { GroupSummary }
import ./helpers { evaluate, pick }
import ./merge
import ./signals { Bin, Kind, Range, Value }
import ./tally { Counts }
import ./verdict { IllegalSample, SampledValue, Verdict }

// top.sub.a is a wire of its own, top.alias has top.b's code, and no trace has top.absent.
const header: Str = """
  $scope module top $end
  $var wire 1 ! clk $end $var wire 1 !! slow $end
  $var wire 70 # a [69:0] $end $var wire 70 b1 b[69:0] $end $var wire 70 b1 alias $end
  $scope module sub $end $var wire 70 $ a $end $upscope $end
  $upscope $end $enddefinitions $end

  """

const names: List<Text> = [
  "top.clk", "top.slow", "top.a", "top.b", "top.alias", "top.sub.a", "top.absent",
]

const wires: List<(Text, List<Text>)> = [
  ("!", ["top.clk"]),
  ("!!", ["top.slow"]),
  ("#", ["top.a"]),
  ("b1", ["top.b", "top.alias"]),
  ("$", ["top.sub.a"]),
]

// In order. Values and the ends of ranges are drawn from these, so that they often meet.
const levels: List<u64> = [
  0, 1, 2, 0x1_0000_0000, 0x7fff_ffff_ffff_ffff, 0x8000_0000_0000_0000, 0xffff_ffff_ffff_fffe,
  0xffff_ffff_ffff_ffff,
]

// ## Groups

fn draw_kind(edit rng: Rng) -> Kind {
  match rng.below(24) {
    0 => :illegal
    1..=4 => :ignored
    else => :counted
  }
}

fn draw_bins(edit rng: Rng) -> List<Bin> {
  var ranges = List<Range>(), low = rng.below(2)
  while low < levels.size {
    high = min(low + rng.below(3), levels.size - 1)
    ranges.push(Range { low: levels[low], high: levels[high] })
    low = high + pick(edit rng, [1, 1, 1, 2])
  }

  rng.shuffle(edit ranges)
  var bins = List<Bin>()
  for some_ranges in ranges.chunks(rng.between(1, 2)) {
    bins.push(Bin { name: "bin {bins.size}", ranges: copy some_ranges, kind: draw_kind(edit rng) })
  }

  bins
}

fn draw_rule(edit rng: Rng, name: Str, signals: [SignalBins]) -> CrossRule {
  var when = Map<Text, List<Text>>()
  for signal in rng.sample(signals, rng.between(1, signals.size)) {
    when[signal.name] = rng.sample(signal.bins, rng.between(1, 2)).map(bin => copy bin.name)
  }

  CrossRule { name, kind: pick(edit rng, [Kind.ignored, :ignored, :illegal]), when }
}

// Its ranges may overlap. Most are wide, or few edges would be sampled.
fn draw_condition(edit rng: Rng) -> Condition {
  var ranges = List<Range>()
  for _ in 0..rng.between(1, 3) {
    low = if rng.chance(0.5) { 0 } else { rng.below(levels.size) }
    ranges.push(Range { low: levels[low], high: levels[rng.between(low, levels.size - 1)] })
  }

  Condition { signal: pick(edit rng, names), ranges, for_edges: pick(edit rng, [1, 1, 1, 2, 3]) }
}

fn draw_conditions(edit rng: Rng) -> SampleWhen {
  all_of = List.filled_by(rng.below(3), _ => draw_condition(edit rng))
  SampleWhen { all_of, any_of: List.filled_by(rng.below(4), _ => draw_condition(edit rng)) }
}

fn draw_group(edit rng: Rng, name: Str) -> Definition {
  var signals = List<SignalBins>(), cross_rules = List<CrossRule>()
  for signal in rng.sample(names, rng.between(1, 3)) {
    signals.push(SignalBins { name: signal, bins: draw_bins(edit rng) })
  }

  for at in 0..rng.below(3) { cross_rules.push(draw_rule(edit rng, "rule {at}", signals)) }
  clock = if rng.chance(0.8) { names[rng.below(2)] } else { pick(edit rng, names) }
  Definition { name, clock, edge: pick(edit rng, cover.Edge.all), signals, cross_rules }
}

// ## Traces

// What the wires hold at the end of one time. One that's unknown is left out.
data Instant { time: u64, values: Map<Text, u64> }

// Returns a number's bits, each of which may be driven or only pulled.
fn draw_bits(edit rng: Rng, number: u64, width: Size) -> Text {
  var bits = ""
  for bit in number.to_radix(2, width).bytes {
    bits.add(
      pick<Text>(edit rng, if bit == '0' { ["0", "0", "L", "l"] } else { ["1", "1", "H", "h"] })
    )
  }

  bits
}

const unknown_values: List<Text> = ["x", "Z", "U", "w", "-", "b1x ", "bHW ", "r1 "]

// Returns a value, and the way that it's written in front of a code.
fn draw_value(edit rng: Rng, is_one_bit: Bool) -> (Value, Text) {
  number = levels[rng.below(if is_one_bit or rng.chance(0.3) { 2 } else { levels.size })]
  match rng.below(16) {
    0 => (none, pick(edit rng, unknown_values))
    1 if not is_one_bit => (none, "b{draw_bits(edit rng, 1, 1)}{draw_bits(edit rng, number, 64)} ")
    2..=9 if number <= 1 => (some(number), draw_bits(edit rng, number, 1))
    else => {
      width = pick(edit rng, [1, 64, 70])
      (some(number), "b{draw_bits(edit rng, number, width)} ")
    }
  }
}

// A wire may change several times at one time, which may be written more than once.
fn draw_trace(edit rng: Rng, max_times: Int = 30) -> (Text, List<Instant>) {
  var trace: Text = header, history = List<Instant>(), values = Map<Text, u64>()
  count = u64(rng.between(1, max_times))
  (start, gap) = pick<(u64, u64)>(edit rng, [
    (0, 1),
    (7, if count <= 64 { 1 << 58 } else { 1 << 50 }),
    (u64.max_value() - count + 1, 1),
  ])
  for step in 0..count {
    time = start + step * gap
    trace.add("#{time}\n")
    for _ in 0..rng.below(8) {
      if rng.chance(0.1) { trace.add("#{time} ") }
      (code, wire_names) = pick(edit rng, wires)
      (value, written) = draw_value(edit rng, is_one_bit: code.starts_with("!"))
      trace.add("{written}{code}\n")
      for name in wire_names {
        if value is some(number) { values[name] = number } else { _ = values.swap_remove(name) }
      }
    }

    history.push(Instant { time, values })
  }

  (trace, history)
}

// A trace may be cut short, or go on after something that makes no sense.
const damages: List<Text> = ["b1", "#", "1", "$comment", "oops 0! 0!! #18446744073709551615 1! 1!!"]

// ## The model

// Each has the time of an edge, and the values from before it.
fn edges_of(group: Definition, history: [Instant]) -> List<Instant> {
  (from, to): (u64, u64) = if group.edge is :rising { (0, 1) } else { (1, 0) }
  var edges = List<Instant>()
  for at in 1..history.size {
    (before, after) = (history[at - 1], history[at])
    if before.values.get(group.clock) == from and after.values.get(group.clock) == to {
      edges.push(Instant { time: after.time, values: before.values })
    }
  }

  edges
}

// It's none if the condition is unknown at the last of these edges.
fn is_met(condition: Condition, edges: [Instant]) -> Bool? {
  if edges.size < condition.for_edges { return false }
  values: List<Value> =
    edges.last_items(condition.for_edges).map(edge => copy edge.values.get(condition.signal))
  for value in values {
    number = value else continue
    if condition.ranges.all(range => number < range.low or number > range.high) { return false }
  }

  if values.has(none) { none } else { true }
}

// What becomes of the last of these edges.
fn fate_of(group: Definition, edges: [Instant]) -> Text {
  when = group.sample_when else return "sampled"
  all_of = when.all_of.map(condition => is_met(condition, edges))
  any_of = when.any_of.map(condition => is_met(condition, edges))
  if all_of.has(false) or (any_of.size > 0 and any_of.all(met => met == false)) { return "skipped" }
  if all_of.all(met => met == true) and (any_of.size == 0 or any_of.has(true)) { return "sampled" }
  "undecided"
}

fn edges_that_are(fate: Str, group: Definition, history: [Instant]) -> List<Instant> {
  edges = edges_of(group, history)
  var found = List<Instant>()
  for at, edge in edges {
    if fate_of(group, edges[..=at]) == fate { found.push(edge) }
  }

  found
}

fn samples_of(group: Definition, history: [Instant]) -> List<Instant> {
  edges_that_are("sampled", group, history)
}

fn bin_in(sample: Instant, signal: SignalBins) -> Bin? {
  value = try sample.values.get(signal.name)
  signal.bins.first_where(bin => bin.ranges.any(range => range.low <= value <= range.high))
}

fn bin_name_in(sample: Instant, signal: SignalBins) -> Text? { bin_in(sample, signal)?.name }

// The names of the bins in each cross bin, with the last signal's changing fastest.
fn combinations(signals: [SignalBins]) -> List<List<Text?>> {
  first = signals.first() else return [[]]
  first.bins.flat_map(
    bin => combinations(signals[1..]).map(rest => List<Text?>.filled(1, bin.name) + rest)
  )
}

fn counts_of(group: Definition, history: [Instant]) -> Counts {
  samples = samples_of(group, history)
  hit = samples.map(sample => group.signals.map(signal => bin_name_in(sample, signal)))
  Counts {
    samples: samples.size,
    skipped: edges_that_are("skipped", group, history).size,
    undecided: edges_that_are("undecided", group, history).size,
    bins: List.filled_by(
      group.signals.size,
      at => group.signals[at].bins.map(bin => hit.count(bins => bins[at] == bin.name)),
    ),
    cross_bins: combinations(group.signals).map(wanted => hit.count(bins => bins == wanted)),
  }
}

fn is_marked_by(rule: CrossRule, values: [SampledValue]) -> Bool {
  values.all(each => each.bin is some(bin) and (rule.when.get(each.signal)?.has(bin) else true))
}

fn first_illegal(group: Definition, samples: [Instant]) -> IllegalSample? {
  for sample in samples {
    values = group.signals.map(signal => SampledValue {
      signal: signal.name,
      value: sample.values.get(signal.name),
      bin: bin_name_in(sample, signal),
      kind: bin_in(sample, signal)?.kind,
    })

    rules = group.cross_rules.filter(rule => rule.kind is :illegal and is_marked_by(rule, values))
    if values.any(each => each.kind == :illegal) or not rules.is_empty() {
      return IllegalSample {
        group: group.name,
        time: sample.time,
        values,
        rules: rules.map(rule => copy rule.name),
      }
    }
  }

  none
}

fn verdict_of(groups: [Definition], history: [Instant], is_damaged: Bool) -> Verdict {
  illegal = groups.filter_map(group => first_illegal(group, samples_of(group, history)))
  if not illegal.is_empty() { return :failed(illegal.sorted_by(sample => sample.time)) }
  if is_damaged { return :unreadable }
  :accepted(groups.map(group => counts_of(group, history)))
}

fn summary_of(group: Definition, history: [Instant]) -> GroupSummary {
  lacks_one = group.clock == "top.absent"
    or group.signals.any(each => each.name == "top.absent")
    or (group.sample_when is some(when)
      and (when.all_of + when.any_of).any(each => each.signal == "top.absent"))
  GroupSummary {
    name: group.name,
    samples: samples_of(group, history).size,
    skipped: edges_that_are("skipped", group, history).size,
    undecided: edges_that_are("undecided", group, history).size,
    missing_signals: if lacks_one { ["top.absent"] } else { [] },
  }
}

// Whether the cross bin that has the bins with these names is neither ignored nor illegal.
fn is_counted(group: Definition, bin_names: [Text?]) -> Bool {
  var values = List<SampledValue>()
  for at, signal in group.signals {
    bin = signal.bins.first_where(each => bin_names[at] == each.name) else panic("it's one of them")
    values.push(SampledValue { signal: signal.name, value: none, bin: bin.name, kind: bin.kind })
  }

  values.all(each => each.kind == :counted)
    and not group.cross_rules.any(rule => is_marked_by(rule, values))
}

fn crosses_of(group: Definition, samples: [Instant]) -> List<List<Figures>> {
  hit = samples.map(sample => group.signals.map(signal => bin_name_in(sample, signal)))
  counted = combinations(group.signals).filter(bins => is_counted(group, bins))
  List.filled_by(group.signals.size, at => group.signals[at].bins.map(bin => {
    containing = counted.filter(bins => bins[at] == bin.name)
    Figures { hit: containing.count(bins => hit.has(bins)), total: containing.size }
  }))
}

test "drawn groups and traces agree with a plain model" (seed: u64) {
  var rng = random.new(seed)
  for _ in 0..4 {
    groups = List.filled_by(rng.below(5), at => draw_group(edit rng, "group {at}"))
    (trace, history) = draw_trace(edit rng)
    damage = if rng.chance(0.2) { pick(edit rng, damages) } else { "" }
    outcome = evaluate(groups.map(group => json.encode(group)), trace + damage, rng.between(1, 100))
    expect outcome.groups == groups.map(group => summary_of(group, history))

    // There's an expect for each, so that the summary says if one was never drawn.
    match verdict_of(groups, history, is_damaged: damage != "") {
      :failed(samples) => expect outcome.verdict == :failed(samples)
      :unreadable => expect outcome.verdict is :unreadable
      accepted => expect outcome.verdict == accepted
    }
  }
}

test "each bin's cross figures agree with the plain model, for the sum of drawn runs" (seed: u64) {
  var rng = random.new(seed)
  definition = draw_group(edit rng, "group")
  group = Group(definition)
  var total = Counts.zero(group), samples = List<Instant>()
  for _ in 0..rng.below(4) {
    (trace, history) = draw_trace(edit rng, max_times: 120)
    :accepted([counts]) = evaluate([json.encode(definition)], trace).verdict else continue
    total = merge.sum(total, counts)
    samples.append(samples_of(definition, history))
  }

  figures = coverage.cross_by_bin(group, total)
  expect figures == crosses_of(definition, samples)
  for at, bins in figures {
    for bin, shown in bins {
      if shown.hit > 0 { expect shown.hit <= min(shown.total, total.bins[at][bin]) }
    }
  }
}

fn draw_gated_group(edit rng: Rng, name: Str) -> Definition {
  group = draw_group(edit rng, name)
  if rng.chance(0.2) {
    group
  } else {
    Definition { ..group, sample_when: draw_conditions(edit rng) }
  }
}

// These traces are longer, so that a condition has several edges to look back over.
test "drawn groups with conditions agree with the plain model" (seed: u64) {
  var rng = random.new(seed)
  groups = List.filled_by(rng.between(1, 3), at => draw_gated_group(edit rng, "group {at}"))
  (trace, history) = draw_trace(edit rng, max_times: 120)
  damage = if rng.chance(0.1) { pick(edit rng, damages) } else { "" }
  outcome = evaluate(groups.map(group => json.encode(group)), trace + damage, rng.between(1, 100))
  expect outcome.verdict == verdict_of(groups, history, is_damaged: damage != "")

  for at, group in groups {
    // As above, the summary says if one of these was never drawn.
    match summary_of(group, history) {
      mixed if min(mixed.samples, min(mixed.skipped, mixed.undecided)) > 0 =>
        expect outcome.groups[at] == mixed
      other => expect outcome.groups[at] == other
    }
  }
}

test "conditions lose no edge, and never fail a run that would pass without them" (seed: u64) {
  var rng = random.new(seed)
  plain = draw_group(edit rng, "group")
  gated = Definition { ..plain, sample_when: draw_conditions(edit rng) }
  (trace, _) = draw_trace(edit rng, max_times: 120)
  (whole, part) = (evaluate([json.encode(plain)], trace), evaluate([json.encode(gated)], trace))

  GroupSummary { samples, skipped, undecided, .. } = part.groups[0]
  expect samples + skipped + undecided == whole.groups[0].samples
  if whole.verdict is :accepted([most]) {
    expect part.verdict is :accepted([counts])
      and every number, hits in counts.cross_bins { hits <= most.cross_bins[number] }
  }
}

test "a trace has the same outcome with each L written as 0, and each H as 1" (seed: u64) {
  var rng = random.new(seed)
  groups = List.filled_by(3, at => json.encode(draw_gated_group(edit rng, "group {at}")))
  (trace, _) = draw_trace(edit rng)

  // No code has one of these letters. A trace that's cut short often ends inside a value.
  weak = trace[
    header.size..if rng.chance(0.3) { rng.between(header.size, trace.size) } else { trace.size }
  ]
  strong = weak.replace("L", "0").replace("l", "0").replace("H", "1").replace("h", "1")
  expect evaluate(groups, header + weak) == evaluate(groups, header + strong)
}
