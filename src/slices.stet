// A trace may declare one name several times, for a vector and for slices or single bits of it.
// This finds the declaration that's the whole signal, in fixed memory however many there are.
import xxh
import ./vcd { Malformed }

pub const max_code_bytes = 1_000

// Which of a vector's bits a declaration has. A range such as [N-1:0] can only be told from others
// by its text, so that's hashed.
pub type Extent = all | span(Span) | unclear(u64)
pub data Span { low: Int, high: Int }

// data[7:0] is the signal data. data[3] is a signal of its own, and also a bit of data.
pub type Selection = range(vector: [u8], extent: Extent) | bit(vector: [u8], extent: Extent)

pub fn selection_in(reference: [u8]) -> Selection? {
  (vector, rest) = (try reference.strip_suffix("]")).cut_last('[')
  inside = try rest
  (left, right) = inside.cut(':')
  extent = if left.to_int() is some(one) and (right else left).to_int() is some(other) {
    Extent.span(Span { low: min(one, other), high: max(one, other) })
  } else {
    Extent.unclear(xxh.xxh64(inside))
  }

  if right is none { :bit(vector, extent) } else { :range(vector, extent) }
}

// The least extent that includes both.
fn around(one: Extent, other: Extent) -> Extent {
  if one is :span(a) and other is :span(b) {
    return :span(Span { low: min(a.low, b.low), high: max(a.high, b.high) })
  }

  if one == other { one } else { :all }
}

// A wider declaration may still come, so one that can't be used isn't refused until the header
// ends.
pub type Whole = code(List<u8>) | refused(Malformed)

// The declarations of one name so far. `whole` is none unless one of them has all of `extent`.
pub type Declarations { extent: Extent? = none, pub readonly whole: Whole? = none }
  claim if @whole is some(:code(code)) { code.size <= max_code_bytes }

pub fn Declarations.new() -> Declarations { Declarations {} }

// Notes that the signal has these bits.
pub fn Declarations.widen(edit self, extent: Extent) {
  wider = around(@extent else extent, extent)
  if @extent != wider {
    @extent = wider
    @whole = none
  }
}

pub fn Declarations.add(edit self, extent: Extent, code: [u8], line: Int) {
  @widen(extent)
  if @extent != extent { return }
  @whole = match @whole {
    none if code.size > max_code_bytes =>
      :refused(Malformed { line, reason: "a sampled signal's code is too long" })
    none => :code(copy code)
    some(:code(earlier)) if earlier != code =>
      :refused(Malformed { line, reason: "a sampled signal's name is used for two signals" })
    else => return
  }
}
