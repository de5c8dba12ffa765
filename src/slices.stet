// A trace may declare one name several times, for a vector and for slices or single bits of it.
// This finds the declaration that's the whole signal, in fixed memory however many there are.
import xxh
import ./malformed { Malformed }

pub const max_code_bytes = 1_000

// Which of a vector's bits a declaration has. A range such as [N-1:0] can only be told from others
// by its text, so that's hashed.
pub type Extent = all | span(Span) | unclear(u64)
pub data Span { low: Int, high: Int }

// data[7:0] is the signal data. data[3] is a signal of its own, and also a bit of data.
pub type Selection = range(vector: [u8], extent: Extent) | bit(vector: [u8], extent: Extent)

pub fn selection_in(reference: [u8]) -> Selection? {
  (vector, rest) = (try reference.strip_suffix("]")).cut_last('[')
  inside = try rest
  (left, right) = inside.cut(':')
  extent = if left.to_int() is some(one) and (right else left).to_int() is some(other) {
    Extent.span(Span { low: min(one, other), high: max(one, other) })
  } else {
    Extent.unclear(xxh.xxh64(inside))
  }

  if right is none { :bit(vector, extent) } else { :range(vector, extent) }
}

spec fn includes(outer: Extent, inner: Extent) -> Bool {
  if outer is :span(a) and inner is :span(b) { return a.low <= b.low and b.high <= a.high }
  outer is :all or outer == inner
}

// The least extent that includes both.
fn around(one: Extent, other: Extent) -> Extent {
  claim every outer: Extent {
    includes(outer, result) == (includes(outer, one) and includes(outer, other))
  }

  if one is :span(a) and other is :span(b) {
    return :span(Span { low: min(a.low, b.low), high: max(a.high, b.high) })
  }

  if one == other { one } else { :all }
}

// A whole that can't be used is only noted, and `Declarations.check` says when that fails the
// trace.
pub type Whole = code(List<u8>) | refused(Malformed)

// A single bit has no code here, since it's never the signal.
spec data Declared { extent: Extent, code: List<u8>? }

spec fn includes_all(outer: Extent, seen: [Declared]) -> Bool {
  every each in seen { includes(outer, each.extent) }
}

spec fn is_whole(one: Declared, seen: [Declared]) -> Bool {
  one.code is not none and includes_all(one.extent, seen)
}

// The declarations of one name so far. `whole` is none unless one of them has all of `extent`.
pub type Declarations {
  extent: Extent? = none,
  pub readonly whole: Whole? = none,
  seen: ProofOnly<List<Declared>> = proof_only([]),
}
  claim match @extent {
    some(least) => every outer: Extent { includes(outer, least) == includes_all(outer, @seen) }
    none => @seen.is_empty()
  }

  // A name is missing exactly when no declaration includes all the others.
  claim (@whole is not none) == any each in @seen { is_whole(each, @seen) }

  // So the signal's code is never that of a part alone, and the whole has no other.
  claim if @whole is some(:code(code)) {
    every each in @seen {
      if is_whole(each, @seen) { each.code == some(code) }
    }
  }

  claim if @whole is some(:code(code)) { code.size <= max_code_bytes }

pub fn Declarations.new() -> Declarations { Declarations {} }

pub fn Declarations.add_bit(edit self, extent: Extent) {
  claim @seen == old @seen + [Declared { extent, code: none }]

  widen(edit @extent, edit @whole, extent)
  @seen = proof_only(@seen + [Declared { extent, code: none }])
}

pub fn Declarations.add(edit self, extent: Extent, code: [u8], line: Int) {
  claim @seen == old @seen + [Declared { extent, code }]

  widen(edit @extent, edit @whole, extent)
  @seen = proof_only(@seen + [Declared { extent, code }])
  if @extent != extent { return }
  @whole = match @whole {
    none if code.size > max_code_bytes =>
      :refused(Malformed { line, reason: "a sampled signal's code is too long" })
    none => :code(copy code)
    some(:code(earlier)) if earlier != code =>
      :refused(Malformed { line, reason: "a sampled signal's name is used for two signals" })
    else => return
  }
}

// Fails if the whole can't be used, and no wider declaration can take its place. One still could,
// unless the header has ended or the whole has no range.
pub fn Declarations.check(self, has_header_ended: Bool) {
  is_final = has_header_ended or @extent is some(:all)
  if is_final and @whole is some(:refused(malformed)) { fail malformed }
}

fn widen(edit extent: Extent?, edit whole: Whole?, more: Extent) {
  wider = around(extent else more, more)
  if extent != wider {
    extent = wider
    whole = none
  }
}
