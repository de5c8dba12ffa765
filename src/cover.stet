// A cover group: a few signals that are sampled on a clock edge, and the kind of each of their
// cross bins.
import error
import json { Json }
import ./conditions { SampleWhen }
import ./cross { cross_size, picks_of }
import ./signals { Bin, Kind, Name, Signal, SignalName }

// ## As an engineer writes it

pub type Edge = rising | falling

pub data SignalBins is Json { name: SignalName, bins: List<Bin> }

// Marks each cross bin that has, for every signal in `when`, one of the bins that are named there.
pub data CrossRule is Json { name: Name, kind: Kind, when: Map<Text, List<Text>> }

pub data Definition {
  name: Name,
  clock: SignalName,
  edge: Edge = :rising,
  signals: List<SignalBins>,
  cross_rules: List<CrossRule> = [],
  sample_when: SampleWhen? = none,
}

pub Definition is Json {
  is_saved = true
  null_is_none = false
}

pub const max_signals = 16
const max_rules = 256
const max_conditions = 16

// ## Checked, and ready to sample

pub type Group {
  pub readonly name: Text,
  pub readonly clock: Text,
  pub readonly edge: Edge,
  pub readonly signals: List<Signal>,
  pub readonly rules: List<CrossRule>,
  pub readonly cross_kinds: List<Kind>,
  pub readonly sample_when: SampleWhen,
}
  claim @cross_kinds.size == cross_size(@signals)
  claim every number, kind in @cross_kinds {
    kind == kind_of(@signals, @rules, picks_of(@signals, number))
  }

// The kind of a cross bin. If it's both illegal and ignored, it's illegal.
pub spec fn kind_of(signals: [Signal], rules: [CrossRule], picks: [Int]) -> Kind {
  if contains(signals, picks, :illegal) or is_marked(signals, rules, picks, :illegal) {
    return :illegal
  }

  if contains(signals, picks, :ignored) or is_marked(signals, rules, picks, :ignored) {
    return :ignored
  }

  :counted
}

pub spec fn contains(signals: [Signal], picks: [Int], kind: Kind) -> Bool {
  any at in 0..signals.size {
    picks.get(at) is some(pick) and signals[at].bins.get(pick) is some(bin) and bin.kind == kind
  }
}

pub spec fn is_marked(signals: [Signal], rules: [CrossRule], picks: [Int], kind: Kind) -> Bool {
  any rule in rules { rule.kind == kind and selects(rule, signals, picks) }
}

pub spec fn selects(rule: CrossRule, signals: [Signal], picks: [Int]) -> Bool {
  every at in 0..signals.size {
    picks.get(at) is some(pick) and allows(rule, signals[at], pick)
  }
}

pub spec fn allows(rule: CrossRule, signal: Signal, pick: Int) -> Bool {
  bin = signal.bins.get(pick) else return false
  names = rule.when.get(signal.name) else return true
  names.has(bin.name)
}

// Fails with a 400 that names the field at fault.
pub fn Group.new(definition: Definition) -> Group {
  claim if succeeds {
    result.name == definition.name
      and result.clock == definition.clock
      and result.edge == definition.edge
  }

  claim if succeeds { identical(result.rules, definition.cross_rules) }
  claim if succeeds {
    result.sample_when == (definition.sample_when else SampleWhen {})
  }

  claim if succeeds {
    result.signals.size == definition.signals.size and every at, given in definition.signals {
      result.signals[at].name == given.name and result.signals[at].bins == given.bins
    }
  }

  if not 1 <= definition.signals.size <= max_signals {
    fail invalid("signals", "a group has 1 to {max_signals} signals")
  }

  if has_repeats(definition.signals.map(given => copy given.name)) {
    fail invalid("signals", "a signal is listed twice")
  }

  var signals = List<Signal>()
  for at, given in definition.signals { signals.push(check_signal(given, "signals[{at}].bins")) }

  rules = definition.cross_rules
  if rules.size > max_rules {
    fail invalid("cross_rules", "a group has at most {max_rules} rules")
  }

  for at, rule in rules { check_rule(rule, signals, "cross_rules[{at}]") }

  sample_when = definition.sample_when else SampleWhen {}
  if sample_when.all_of.size + sample_when.any_of.size > max_conditions {
    fail invalid("sample_when", "a group has at most {max_conditions} conditions")
  }

  count = cross.count_bins(signals)
    else fail invalid("signals", "a group has at most {cross.max_cross_bins} cross bins")

  cross_kinds = work_out_kinds(signals, rules, count)
  Group {
    name: definition.name,
    clock: definition.clock,
    edge: definition.edge,
    signals,
    rules,
    cross_kinds,
    sample_when,
  }
}

fn check_signal(given: SignalBins, field: Str) -> Signal {
  if given.bins.is_empty() { fail invalid(field, "a signal needs a bin") }
  if has_repeats(given.bins.map(bin => copy bin.name)) {
    fail invalid(field, "two bins have the same name")
  }

  Signal(given.name, given.bins) catch overlap {
    fail invalid(field, "two ranges overlap at {overlap.value}")
  }
}

// A misspelled name would make a rule that never applies, so it's refused.
fn check_rule(rule: CrossRule, signals: [Signal], field: Str) {
  if rule.kind is :counted {
    fail invalid("{field}.kind", "a rule's kind is illegal or ignored")
  }

  if rule.when.is_empty() { fail invalid("{field}.when", "a rule has to name a signal") }
  for name, bin_names in rule.when {
    signal = signals.first_where(each => each.name == name)
      else fail invalid("{field}.when", "it names a signal that isn't in the group")

    if bin_names.is_empty() {
      fail invalid("{field}.when", "it lists no bins for a signal")
    }

    if not bin_names.all(bin_name => signal.bins.any(bin => bin.name == bin_name)) {
      fail invalid("{field}.when", "it names a bin that its signal doesn't have")
    }
  }
}

fn has_repeats(names: [Text]) -> Bool { Set.of(names).size < names.size }

fn invalid(field: Str, take reason: error.Sentence) -> error.Error {
  error.with_field(error.bad_request(reason), field)
}

fn work_out_kinds(signals: [Signal], rules: [CrossRule], count: Size) -> List<Kind> {
  proved require count == cross_size(signals)
  claim result.size == count
  claim every number, kind in result { kind == kind_of(signals, rules, picks_of(signals, number)) }

  // Names are looked up once here, and not again for each cross bin.
  masks = signals.map(signal => masks_of(signal, rules))
  var kinds = List<Kind>()
  for number in 0..count {
    kinds.push(work_out_kind(signals, rules, masks, cross.picks(signals, number)))
  }

  kinds
}

// For each rule, whether it allows one bin. So a cross bin is matched against many rules at a time.
type Mask = List<Bool>

spec fn are_masks_of(masks: [Mask], signal: Signal, rules: [CrossRule]) -> Bool {
  masks.size == signal.bins.size and every pick in 0..masks.size {
    masks[pick].size == rules.size
      and every at in 0..rules.size { masks[pick][at] == allows(rules[at], signal, pick) }
  }
}

// Returns a mask for each of the signal's bins.
fn masks_of(signal: Signal, rules: [CrossRule]) -> List<Mask> {
  claim are_masks_of(result, signal, rules)

  listed: List<List<Text>?> = rules.map(rule => copy rule.when.get(signal.name))
  signal.bins.map(bin => listed.map(names => names?.has(bin.name) else true))
}

fn work_out_kind(signals: [Signal], rules: [CrossRule], masks: [List<Mask>], picks: [Int]) -> Kind {
  proved require cross.is_combination(signals, picks)
  proved require masks.size == signals.size
    and every at, signal in signals { are_masks_of(masks[at], signal, rules) }
  claim result == kind_of(signals, rules, picks)

  var kind = Kind.counted
  for at, pick in picks { kind = stricter(kind, signals[at].bins[pick].kind) }
  applies = rules_that_apply(signals, rules, masks, picks)
  for at, rule in rules {
    if applies[at] { kind = stricter(kind, rule.kind) }
  }

  kind
}

fn rules_that_apply(
  signals: [Signal],
  rules: [CrossRule],
  masks: [List<Mask>],
  picks: [Int],
) -> Mask {
  proved require cross.is_combination(signals, picks)
  proved require masks.size == signals.size
    and every at, signal in signals { are_masks_of(masks[at], signal, rules) }
  claim result.size == rules.size
    and every at, rule in rules { result[at] == selects(rule, signals, picks) }

  var applies = List.filled(rules.size, true)
  for at, pick in picks { narrow(edit applies, masks[at][pick]) }

  applies
}

fn narrow(edit applies: [Bool], mask: [Bool]) {
  require mask.size == applies.size
  claim every at in 0..mask.size { applies[at] == ((old applies)[at] and mask[at]) }

  for at, is_allowed in mask { applies[at] = applies[at] and is_allowed }
}

table stricter(one: Kind, other: Kind) -> Kind {
  :illegal | _        => :illegal
  _        | :illegal => :illegal
  :counted | :counted => :counted
  _        | _        => :ignored
}
