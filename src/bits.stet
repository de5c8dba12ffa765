// Reads a value's bits a piece at a time, in fixed memory however many there are.
import ./signals { Value }

const known_bits = ascii_set("0lL1hH")
const high_bits = ascii_set("1hH")
const unknown_bits = ascii_set("xXzZuUwW-")

// The nine levels of VHDL's std_logic, which include Verilog's four.
spec fn is_low(bit: u8) -> Bool { bit is '0' | 'L' | 'l' }

spec fn is_high(bit: u8) -> Bool { bit is '1' | 'H' | 'h' }

spec fn is_unknown(bit: u8) -> Bool { bit is 'U' | 'u' | 'W' | 'w' | 'X' | 'x' | 'Z' | 'z' | '-' }

spec fn are_known(bits: [u8]) -> Bool {
  every bit in bits { is_low(bit) or is_high(bit) }
}

pub spec fn are_levels(bits: [u8]) -> Bool {
  every bit in bits { is_low(bit) or is_high(bit) or is_unknown(bit) }
}

spec fn number_in(bits: [u8]) -> Int {
  claim result >= 0

  last = bits.last() else return 0
  2 * number_in(bits[..bits.size - 1]) + if is_high(last) { 1 } else { 0 }
}

// Any number of zeros may come first, and a number that's too large never wraps into a bin.
pub spec fn is_value_of(value: Value, bits: [u8]) -> Bool {
  if are_known(bits) and number_in(bits) < 1 << 64 {
    value is some(number) and number == number_in(bits)
  } else {
    value is none
  }
}

// It's `no_number` if a bit is unknown or the number is too large, and `invalid` if a byte is no
// bit.
pub type State = empty | number | no_number | invalid

pub type Bits {
  pub readonly state: State,
  pub readonly number: u64,
  pub readonly seen: ProofOnly<List<u8>>,
}
  claim (@state is :empty) == @seen.is_empty() and (@state is :invalid) == not are_levels(@seen)
  claim is_value_of(if @state is :empty | :number { @number } else { none }, @seen)

pub fn Bits.new(first: [u8]) -> Bits {
  claim result.seen == first

  Bits { state: :empty, number: 0, seen: proof_only([]) }.followed_by(first)
}

pub fn Bits.followed_by(self, more: [u8]) -> Bits {
  claim result.seen == @seen + more

  if more.is_empty() { return self }
  var number = @number, is_number = @state is :empty | :number, is_valid = @state is not :invalid
  for at, bit in more {
    invariant is_value_of(if is_number { number } else { none }, @seen + more[..at])
    invariant is_valid == are_levels(@seen + more[..at])

    if known_bits.has(bit) {
      if number >> 63 != 0 { is_number = false }
      number = (number <<% 1) | if high_bits.has(bit) { 1 } else { 0 }
    } else {
      is_number = false
      if not unknown_bits.has(bit) { is_valid = false }
    }
  }

  state: State = if not is_valid { :invalid } else if is_number { :number } else { :no_number }
  Bits { state, number, seen: proof_only(@seen + more) }
}
