// Reads a value change dump (IEEE 1364) in chunks, and follows the signals that it's asked for.
// Its memory doesn't grow with the trace.
import ./bits { Bits }
import ./code_filter { CodeFilter }
import ./malformed { Malformed }
import ./scopes { Scopes }
import ./signals { Value }
import ./slices { Declarations, Extent, max_code_bytes }

// A vector's value isn't kept, so it may be longer.
const max_word_bytes = 1 << 20
const max_declaration_words = 16

type Declaration = scope | upscope | variable | timescale | end_definitions

// What the next word is.
type Expected = command | declaration_word(Declaration) | skipped_word | code_for(Value)

// Each wanted signal has a slot, which is its position in the list of names.
pub type Reader {
  slots_by_name: Map<List<u8>, Size>,
  declarations: List<Declarations>,                  // by slot
  slots_by_code: Map<List<u8>, List<Size>> = Map(),  // once the header has ended
  declared_codes: CodeFilter,                        // of all the signals, wanted or not
  pub readonly timescale: Text? = none,

  line: Int = 1,
  partial_word: List<u8> = [],   // the end of the last chunk
  partial_vector: Bits? = none,  // in its place, if that's a vector's value
  expected: Expected = :command,
  words: List<List<u8>> = [],  // of the declaration that's being read
  scopes: Scopes = Scopes(),
  is_in_header: Bool = true,
  time: u64 = 0,
}
  // A change goes to each signal whose whole was declared with its code, and to no other.
  claim if not @is_in_header { are_slots_of(@slots_by_code, @declarations) }
  claim if not @is_in_header { @expected is not :declaration_word(_) }

  // Nothing that's kept from a trace can grow with it.
  claim @partial_word.size <= max_word_bytes
  claim @words.size <= max_declaration_words
    and every word in @words { word.size <= max_word_bytes }
  claim every code, _ in @slots_by_code { code.size <= max_code_bytes }

spec fn are_slots_of(
  slots_by_code: Map<List<u8>, List<Size>>,
  declarations: [Declarations],
) -> Bool {
  (every code, slots in slots_by_code {
    every slot in slots { declarations.get(slot)?.whole == some(:code(code)) }
  })
    and every slot, declared in declarations {
      if declared.whole is some(:code(code)) {
        slots_by_code.get(code) is some(slots) and slots.has(slot)
      }
    }
}

// Is given the time, the slot and the new value for each change of a wanted signal, in order.
pub type OnChange = fn(u64, Size, Value)

// The names have to be different.
pub fn Reader.new(names: [Text]) -> Reader {
  var slots_by_name = Map<List<u8>, Size>()
  for slot, name in names { slots_by_name[copy name.bytes] = slot }
  Reader {
    slots_by_name,
    declarations: List.filled(names.size, Declarations()),
    declared_codes: CodeFilter(),
  }
}

pub fn Reader.is_declared(self, name: Str) -> Bool {
  @slots_by_name.get(name.bytes) is some(slot) and @declarations[slot].whole is not none
}

// A chunk may end anywhere, even inside a word.
pub fn Reader.add(edit self, chunk: [u8], on_change: OnChange) {
  var start = 0
  for at, byte in chunk {
    if byte > ' ' { continue }
    if not byte.is_space() {
      // A word that's too long is refused first, as it would be if the chunk had ended here.
      @add_to_word(chunk[start..at])
      fail @malformed("there's a control character")
    }

    @end_word(chunk[start..at], on_change)
    if byte == '\n' { @line += 1 }
    start = at + 1
  }

  @add_to_word(chunk[start..])
}

pub fn Reader.finish(edit self, on_change: OnChange) {
  @end_word([], on_change)
  if @is_in_header { fail @malformed("the trace ends before $enddefinitions") }
  if @expected is not :command { fail @malformed("the trace is cut short") }
}

fn Reader.malformed(self, reason: Literal) -> Malformed { Malformed { line: @line, reason } }

fn Reader.check_word_size(self, rest: [u8]) {
  if @partial_word.size + rest.size > max_word_bytes { fail @malformed("a word is over 1 MiB") }
}

// If `piece` is all or part of a vector's value, this returns that value's bits so far.
inline fn Reader.vector_with(self, piece: [u8]) -> Bits? {
  if @partial_vector is some(earlier) { return earlier.followed_by(piece) }
  is_first = @partial_word.is_empty() and @expected is :command and not @is_in_header
  if is_first and piece is ['b' | 'B', ..] { Bits(piece[1..]) } else { none }
}

fn Reader.add_to_word(edit self, piece: [u8]) {
  @partial_vector = @vector_with(piece)
  if @partial_vector is none {
    @check_word_size(piece)
    @partial_word.extend(piece)
  }
}

fn Reader.end_word(edit self, rest: [u8], on_change: OnChange) {
  if @vector_with(rest) is some(vector) {
    @partial_vector = none
    @expected = :code_for(@value_of(vector))
    return
  }

  @check_word_size(rest)
  if not @partial_word.is_empty() {
    var word = replace(edit @partial_word, [])
    word.extend(rest)
    @read_word(word, on_change)
  } else if not rest.is_empty() {
    @read_word(rest, on_change)
  }
}

fn Reader.read_word(edit self, word: [u8], on_change: OnChange) {
  proved require word.size <= max_word_bytes

  match @expected {
    :command => if word[0] == '$' { @read_keyword(word) } else { @read_change(word, on_change) }
    :declaration_word(declaration) => @read_declaration_word(declaration, word)
    :skipped_word => if word == "$end" { @expected = :command }
    :code_for(value) => {
      @report(word, value, on_change)
      @expected = :command
    }
  }
}

// ## Keywords

// Returns none for a keyword that IEEE 1364 doesn't have.
fn expected_after(keyword: [u8]) -> Expected? {
  match keyword {
    "$scope" => :declaration_word(:scope)
    "$upscope" => :declaration_word(:upscope)
    "$var" => :declaration_word(:variable)
    "$timescale" => :declaration_word(:timescale)
    "$enddefinitions" => :declaration_word(:end_definitions)
    // These only surround ordinary changes.
    "$dumpvars" | "$dumpall" | "$dumpon" | "$dumpoff" | "$end" => :command
    "$comment" | "$date" | "$version" | "$vcdclose" => :skipped_word
    else => none
  }
}

fn Reader.read_keyword(edit self, word: [u8]) {
  // Simulators add keywords of their own to the header. Skipping one later could skip changes.
  expected = expected_after(word)
    else if @is_in_header { :skipped_word } else { fail @malformed("this isn't a VCD keyword") }

  if expected is :declaration_word(_) and not @is_in_header {
    fail @malformed("a declaration comes after $enddefinitions")
  }

  @expected = expected
}

fn Reader.read_declaration_word(edit self, declaration: Declaration, word: [u8]) {
  proved require word.size <= max_word_bytes and @is_in_header

  // A variable's code can be any word, even $end.
  is_code = declaration is :variable and @words.size == 2
  if word != "$end" or is_code {
    is_keyword = not is_code and expected_after(word) is not none
    if is_keyword or @words.size == max_declaration_words {
      fail @malformed("a declaration has no $end")
    }

    @words.push(copy word)
    return
  }

  words = replace(edit @words, [])
  match declaration {
    :scope => @scopes.open(words, @line)
    :upscope => @scopes.close(@line)
    :variable => @declare(words)
    :timescale =>
      @timescale = timescale_of(words) else fail @malformed("the $timescale isn't a time")
    :end_definitions => {
      for declared in @declarations { declared.check(has_header_ended: true) }
      @slots_by_code = slots_by_code_of(@declarations)
      @is_in_header = false
    }
  }

  @expected = :command
}

fn timescale_of(words: [List<u8>]) -> Text? {
  text = words.join([])
  if text.size > 16 or not text.all(byte => byte.is_digit() or byte.is_letter() or byte == '.') {
    return none
  }

  text.utf8()
}

fn Reader.declare(edit self, words: [List<u8>]) {
  proved require @is_in_header

  if words.size < 4 or words[1].to_u64() is none {
    fail @malformed("a $var needs a kind, a width, a code and a name")
  }

  code = words[2]
  @declared_codes.add(code)
  reference = words[3..].join([])
  match slices.selection_in(reference) {
    none => @declare_as(reference, :all, code)
    some(:range(vector, extent)) => @declare_as(vector, extent, code)
    some(:bit(vector, extent)) => {
      if @slot_of(vector) is some(slot) { @declarations[slot].add_bit(extent) }
      @declare_as(reference, :all, code)
    }
  }
}

fn Reader.slot_of(self, name: [u8]) -> Size? { @slots_by_name.get(@scopes.full_name(name)) }

fn Reader.declare_as(edit self, name: [u8], extent: Extent, code: [u8]) {
  proved require @is_in_header

  slot = @slot_of(name) else return
  @declarations[slot].add(extent, code, @line)
  @declarations[slot].check(has_header_ended: false)
}

fn slots_by_code_of(declarations: [Declarations]) -> Map<List<u8>, List<Size>> {
  claim are_slots_of(result, declarations)

  var slots_by_code = Map<List<u8>, List<Size>>()
  for slot, declared in declarations {
    if declared.whole is some(:code(code)) { slots_by_code.get_or_insert(code, []).push(slot) }
  }

  slots_by_code
}

// ## Changes

fn Reader.read_change(edit self, word: [u8], on_change: OnChange) {
  if @is_in_header { fail @malformed("this isn't a VCD declaration") }

  rest = word[1..]
  match word[0] {
    '#' => {
      time = rest.to_u64() else fail @malformed("a time isn't a 64-bit number")
      if time < @time { fail @malformed("time goes backward") }
      @time = time
    }
    'r' | 'R' | 's' | 'S' => @expected = :code_for(none)  // a real or a string
    else => {
      value = @value_of(Bits(word[..1]))
      if rest.is_empty() { fail @malformed("a value has no code") }
      @report(rest, value, on_change)
    }
  }
}

fn Reader.value_of(self, given: Bits) -> Value {
  claim if succeeds { bits.is_value_of(result, given.seen) }
  claim fails == (given.seen.is_empty() or not bits.are_levels(given.seen))

  match given.state {
    :empty => fail @malformed("a value has no bits")
    :invalid => fail @malformed("this isn't a value or a time")
    :number => given.number
    :no_number => none
  }
}

fn Reader.report(self, code: [u8], value: Value, on_change: OnChange) {
  if @slots_by_code.get(code) is some(slots) {
    for slot in slots { on_change(@time, slot, value) }
  } else if not @declared_codes.may_have(code) {
    fail @malformed("no $var has this value's code")
  }
}
