// Reads a value change dump (IEEE 1364) in chunks, and follows the signals that it's asked for.
// Its memory doesn't grow with the trace.
import ./bits { Bits }
import ./header { Header }
import ./keywords { keyword_of }
import ./malformed { Malformed }
import ./signals { Value }

// A vector's value isn't kept, so it may be longer.
pub const max_word_bytes = 1 << 20

// What the next word is, once the header has ended.
type Expected = command | skipped_word | code_for(Value)

pub type Reader {
  pub readonly header: Header,
  line: Int = 1,
  partial_word: List<u8> = [],   // the end of the last chunk
  partial_vector: Bits? = none,  // in its place, if that's a vector's value
  expected: Expected = :command,
  time: u64 = 0,
}
  claim @partial_word.size <= max_word_bytes

// Is given the time, the slot and the new value for each change of a wanted signal, in order.
pub type OnChange = fn(u64, Size, Value)

// The names have to be different.
pub fn Reader.new(names: [Text]) -> Reader { Reader { header: Header(names) } }

// A chunk may end anywhere, even inside a word.
pub fn Reader.add(edit self, chunk: [u8], on_change: OnChange) {
  var start = 0
  for at, byte in chunk {
    if byte > ' ' { continue }
    if not byte.is_space() {
      // A word that's too long is refused first, as it would be if the chunk had ended here.
      @add_to_word(chunk[start..at])
      fail @malformed("there's a control character")
    }

    @end_word(chunk[start..at], on_change)
    if byte == '\n' { @line += 1 }
    start = at + 1
  }

  @add_to_word(chunk[start..])
}

pub fn Reader.finish(edit self, on_change: OnChange) {
  @end_word([], on_change)
  if not @header.has_ended { fail @malformed("the trace ends before $enddefinitions") }
  if @expected is not :command { fail @malformed("the trace is cut short") }
}

fn Reader.malformed(self, reason: Literal) -> Malformed { Malformed { line: @line, reason } }

fn Reader.check_word_size(self, rest: [u8]) {
  if @partial_word.size + rest.size > max_word_bytes { fail @malformed("a word is over 1 MiB") }
}

// If `piece` is all or part of a vector's value, this returns that value's bits so far.
inline fn Reader.vector_with(self, piece: [u8]) -> Bits? {
  if @partial_vector is some(earlier) { return earlier.followed_by(piece) }
  is_first = @partial_word.is_empty() and @expected is :command and @header.has_ended
  if is_first and piece is ['b' | 'B', ..] { Bits(piece[1..]) } else { none }
}

fn Reader.add_to_word(edit self, piece: [u8]) {
  @partial_vector = @vector_with(piece)
  if @partial_vector is none {
    @check_word_size(piece)
    @partial_word.extend(piece)
  }
}

fn Reader.end_word(edit self, rest: [u8], on_change: OnChange) {
  if @vector_with(rest) is some(vector) {
    @partial_vector = none
    @expected = :code_for(@value_of(vector))
    return
  }

  @check_word_size(rest)
  if not @partial_word.is_empty() {
    var word = replace(edit @partial_word, [])
    word.extend(rest)
    @read_word(word, on_change)
  } else if not rest.is_empty() {
    @read_word(rest, on_change)
  }
}

fn Reader.read_word(edit self, word: [u8], on_change: OnChange) {
  proved require word.size <= max_word_bytes

  if not @header.has_ended { return @header.read_word(word, @line) }
  match @expected {
    :command => if word[0] == '$' { @read_keyword(word) } else { @read_change(word, on_change) }
    :skipped_word => if word == "$end" { @expected = :command }
    :code_for(value) => {
      @report(word, value, on_change)
      @expected = :command
    }
  }
}

// One that's unknown is refused, since skipping to an $end could skip changes.
fn Reader.read_keyword(edit self, word: [u8]) {
  match keyword_of(word) else fail @malformed("this isn't a VCD keyword") {
    :declaration(_) => fail @malformed("a declaration comes after $enddefinitions")
    :marker => {}
    :comment => @expected = :skipped_word
  }
}

fn Reader.read_change(edit self, word: [u8], on_change: OnChange) {
  rest = word[1..]
  match word[0] {
    '#' => {
      time = rest.to_u64() else fail @malformed("a time isn't a 64-bit number")
      if time < @time { fail @malformed("time goes backward") }
      @time = time
    }
    'r' | 'R' | 's' | 'S' => @expected = :code_for(none)  // a real or a string
    else => {
      value = @value_of(Bits(word[..1]))
      if rest.is_empty() { fail @malformed("a value has no code") }
      @report(rest, value, on_change)
    }
  }
}

fn Reader.value_of(self, given: Bits) -> Value {
  claim if succeeds { bits.is_value_of(result, given.seen) }
  claim fails == (given.seen.is_empty() or not bits.are_levels(given.seen))

  match given.state {
    :empty => fail @malformed("a value has no bits")
    :invalid => fail @malformed("this isn't a value or a time")
    :number => given.number
    :no_number => none
  }
}

fn Reader.report(self, code: [u8], value: Value, on_change: OnChange) {
  if @header.slots_by_code.get(code) is some(slots) {
    for slot in slots { on_change(@time, slot, value) }
  } else if not @header.declared_codes.may_have(code) {
    fail @malformed("no $var has this value's code")
  }
}
