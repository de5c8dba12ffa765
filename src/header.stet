// Reads a trace's header a word at a time, and matches its declarations to the signals that are
// wanted.
import ./code_filter { CodeFilter }
import ./keywords { Declaration, Keyword, keyword_of }
import ./malformed { Malformed }
import ./scopes { Scopes }
import ./slices { Declarations, Extent, max_code_bytes }
import ./words { max_word_bytes }

const max_declaration_words = 16

// What the next word is.
type Expected = keyword | declaration_word(Declaration) | skipped_word

// Each wanted signal has a slot, which is its position in the list of names.
pub type Header {
  slots_by_name: Map<List<u8>, Size>,
  declarations: List<Declarations>,  // by slot

  pub readonly has_ended: Bool = false,
  pub readonly slots_by_code: Map<List<u8>, List<Size>> = Map(),  // once it has ended
  pub readonly declared_codes: CodeFilter,  // of all the signals, wanted or not
  pub readonly timescale: Text? = none,

  expected: Expected = :keyword,
  words: List<List<u8>> = [],  // of the declaration that's being read
  scopes: Scopes,
}
  // A change goes to each signal whose whole was declared with its code, and to no other.
  claim if @has_ended { are_slots_of(@slots_by_code, @declarations) }

  // Nothing that's kept from a trace can grow with it.
  claim @words.size <= max_declaration_words
    and every word in @words { word.size <= max_word_bytes }
  claim every code, _ in @slots_by_code { code.size <= max_code_bytes }

spec fn are_slots_of(
  slots_by_code: Map<List<u8>, List<Size>>,
  declarations: [Declarations],
) -> Bool {
  (every code, slots in slots_by_code {
    every slot in slots { declarations.get(slot)?.whole == some(:code(code)) }
  })
    and every slot, declared in declarations {
      if declared.whole is some(:code(code)) {
        slots_by_code.get(code) is some(slots) and slots.has(slot)
      }
    }
}

// The names have to be different.
pub fn Header.new(names: [Text]) -> Header {
  var slots_by_name = Map<List<u8>, Size>()
  for slot, name in names { slots_by_name[copy name.bytes] = slot }
  Header {
    slots_by_name,
    declarations: List.filled(names.size, Declarations()),
    declared_codes: CodeFilter(),
    scopes: Scopes(),
  }
}

pub fn Header.is_declared(self, name: Str) -> Bool {
  @slots_by_name.get(name.bytes) is some(slot) and @declarations[slot].whole is not none
}

// ## Words

pub fn Header.read_word(edit self, word: [u8], line: Int) {
  proved require word.size <= max_word_bytes and not @has_ended

  match @expected {
    :keyword => @read_keyword(word, line)
    :declaration_word(declaration) => @read_declaration_word(declaration, word, line)
    :skipped_word => if word == "$end" { @expected = :keyword }
  }
}

fn Header.read_keyword(edit self, word: [u8], line: Int) {
  if word[0] != '$' {
    fail Malformed { line, reason: "this isn't a VCD declaration" }
  }

  // Simulators add keywords of their own to the header.
  @expected = match keyword_of(word) else Keyword.comment {
    :declaration(declaration) => :declaration_word(declaration)
    :marker => :keyword
    :comment => :skipped_word
  }
}

fn Header.read_declaration_word(edit self, declaration: Declaration, word: [u8], line: Int) {
  proved require word.size <= max_word_bytes and not @has_ended

  // A variable's code can be any word, even $end.
  is_code = declaration is :variable and @words.size == 2
  if word != "$end" or is_code {
    is_keyword = not is_code and keyword_of(word) is not none
    if is_keyword or @words.size == max_declaration_words {
      fail Malformed { line, reason: "a declaration has no $end" }
    }

    @words.push(copy word)
    return
  }

  match declaration {
    :scope => @scopes.open(@words, line)
    :upscope => @scopes.close(line)
    :variable => @declare(line)
    :timescale => @timescale = timescale_of(@words)
      else fail Malformed { line, reason: "the $timescale isn't a time" }
    :end_definitions => @end()
  }

  @words.clear()
  @expected = :keyword
}

fn timescale_of(words: [List<u8>]) -> Text? {
  text = words.join([])
  if text.size > 16 or not text.all(byte => byte.is_digit() or byte.is_letter() or byte == '.') {
    return none
  }

  text.utf8()
}

// ## Matching declarations to the wanted signals

fn Header.declare(edit self, line: Int) {
  proved require not @has_ended

  if @words.size < 4 or @words[1].to_u64() is none {
    fail Malformed { line, reason: "a $var needs a kind, a width, a code and a name" }
  }

  code = copy @words[2]
  @declared_codes.add(code)
  reference = @words[3..].join([])
  match slices.selection_in(reference) {
    none => @declare_as(reference, :all, code, line)
    some(:range(vector, extent)) => @declare_as(vector, extent, code, line)
    some(:bit(vector, extent)) => {
      if @slot_of(vector) is some(slot) { @declarations[slot].add_bit(extent) }
      @declare_as(reference, :all, code, line)
    }
  }
}

fn Header.slot_of(self, name: [u8]) -> Size? { @slots_by_name.get(@scopes.full_name(name)) }

fn Header.declare_as(edit self, name: [u8], extent: Extent, code: [u8], line: Int) {
  proved require not @has_ended

  slot = @slot_of(name) else return
  @declarations[slot].add(extent, code, line)
  @declarations[slot].check(has_header_ended: false)
}

fn Header.end(edit self) {
  for declared in @declarations { declared.check(has_header_ended: true) }
  @slots_by_code = slots_by_code_of(@declarations)
  @has_ended = true
}

fn slots_by_code_of(declarations: [Declarations]) -> Map<List<u8>, List<Size>> {
  claim are_slots_of(result, declarations)

  var slots_by_code = Map<List<u8>, List<Size>>()
  for slot, declared in declarations {
    if declared.whole is some(:code(code)) { slots_by_code.get_or_insert(code, []).push(slot) }
  }

  slots_by_code
}
