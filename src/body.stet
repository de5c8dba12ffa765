// Reads what follows a trace's header, a word at a time: its times, and the changes at each.
import ./bits { Bits }
import ./header { Header }
import ./keywords { keyword_of }
import ./malformed { Malformed }
import ./signals { Value }
import ./words { Word }

// Is given the time, the slot and the new value for each change of a wanted signal, in order.
pub type OnChange = fn(u64, Size, Value)

// What the next word is. A command is a keyword, a time or a value.
type Expected = command | skipped_word | code_for(Value)

pub type Body { expected: Expected = :command, time: u64 = 0 }

pub fn Body.new() -> Body { Body {} }

pub fn Body.is_between_commands(self) -> Bool { @expected is :command }

pub inline fn Body.read_word(
  edit self,
  word: Word,
  line: Int,
  header: Header,
  on_change: OnChange,
) {
  match word {
    :text(code) if @expected is :code_for(value) => {
      @report(code, value, line, header, on_change)
      @expected = :command
    }
    :text(text) if @expected is :skipped_word => if text == "$end" { @expected = :command }
    :text(text) if text[0] == '$' => @read_keyword(text, line)
    else => @read_change(word, line, header, on_change)
  }
}

// One that's unknown is refused, since skipping to an $end could skip changes.
fn Body.read_keyword(edit self, word: [u8], line: Int) {
  keyword = keyword_of(word) else fail Malformed { line, reason: "this isn't a VCD keyword" }
  match keyword {
    :declaration(_) => fail Malformed { line, reason: "a declaration comes after $enddefinitions" }
    :marker => {}
    :comment => @expected = :skipped_word
  }
}

// A single bit has its code in the same word. Any other value has it in the next.
inline fn Body.read_change(edit self, word: Word, line: Int, header: Header, on_change: OnChange) {
  match word {
    :vector(bits) => @expected = :code_for(value_of(bits, line))
    :text(text) => match text[0] {
      '#' => @read_time(text[1..], line)
      'r' | 'R' | 's' | 'S' => @expected = :code_for(none)  // a real or a string
      else => {
        value = value_of(Bits(text[..1]), line)
        if text.size == 1 { fail Malformed { line, reason: "a value has no code" } }
        @report(text[1..], value, line, header, on_change)
      }
    }
  }
}

fn Body.read_time(edit self, digits: [u8], line: Int) {
  time = digits.to_u64() else fail Malformed { line, reason: "a time isn't a 64-bit number" }
  if time < @time { fail Malformed { line, reason: "time goes backward" } }
  @time = time
}

fn value_of(given: Bits, line: Int) -> Value {
  claim if succeeds { bits.is_value_of(result, given.seen) }
  claim fails == (given.seen.is_empty() or not bits.are_levels(given.seen))

  match given.state {
    :empty => fail Malformed { line, reason: "a value has no bits" }
    :invalid => fail Malformed { line, reason: "this isn't a value or a time" }
    :number => given.number
    :no_number => none
  }
}

fn Body.report(self, code: [u8], value: Value, line: Int, header: Header, on_change: OnChange) {
  if header.slots_by_code.get(code) is some(slots) {
    for slot in slots { on_change(@time, slot, value) }
  } else if not header.declared_codes.may_have(code) {
    fail Malformed { line, reason: "no $var has this value's code" }
  }
}
