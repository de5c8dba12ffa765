// Splits a trace into words, wherever its chunks end, and counts its lines.
import ./bits { Bits }
import ./malformed { Malformed }

pub const max_word_bytes = 1 << 20

// A vector's value, such as b0101, may be longer than that, so it's never kept as text. Its bits
// are read as they come.
pub type Word = text([u8]) | vector(Bits)

// Is given each word and its line. It returns whether a vector's value could come next, since
// elsewhere a word that begins with b is a name, a code or part of a comment.
pub type OnWord = fn(Word, Int) -> Bool fails Malformed

// As much of a word as earlier chunks had.
type Unfinished = text(List<u8>) | vector(Bits)

pub type Splitter {
  pub readonly line: Int = 1,
  unfinished: Unfinished? = none,
  allows_vector: Bool = false,
}
  claim if @unfinished is some(:text(text)) { 1 <= text.size <= max_word_bytes }

pub fn Splitter.new() -> Splitter { Splitter {} }

pub fn Splitter.add(edit self, chunk: [u8], on_word: OnWord) {
  var rest = chunk
  while rest.find_where(byte => byte <= ' ') is some(end) {
    if not rest[end].is_space() {
      // A word that's too long is refused first, as it would be if the chunk had ended here.
      @keep(rest[..end])
      fail Malformed { line: @line, reason: "there's a control character" }
    }

    @end_word(rest[..end], on_word)
    if rest[end] == '\n' { @line += 1 }
    rest = rest[end + 1..]
  }

  @keep(rest)
}

pub fn Splitter.finish(edit self, on_word: OnWord) { @end_word([], on_word) }

inline fn Splitter.end_word(edit self, rest: [u8], on_word: OnWord) {
  // Most words lie within one chunk, and aren't copied.
  if @unfinished is none {
    if not rest.is_empty() { @allows_vector = on_word(@word_in(rest), @line) }
    return
  }

  @keep(rest)
  @allows_vector = match @unfinished.take() else panic("it was just added to") {
    :text(text) => on_word(:text(text), @line)
    :vector(bits) => on_word(:vector(bits), @line)
  }
}

// Adds a piece to the unfinished word, or begins one with it.
fn Splitter.keep(edit self, piece: [u8]) {
  if piece.is_empty() { return }
  match edit @unfinished {
    some(:text(text)) => {
      check_size(text.size + piece.size, @line)
      text.extend(piece)
    }
    some(:vector(bits)) => bits = bits.followed_by(piece)
    none => @unfinished = match @word_in(piece) {
      :text(text) => :text(copy text)
      :vector(bits) => :vector(bits)
    }
  }
}

// `piece` is a word, or the start of one.
inline fn Splitter.word_in(self, piece: [u8]) -> Word {
  proved require not piece.is_empty()

  if @allows_vector and piece[0] is 'b' | 'B' { return :vector(Bits(piece[1..])) }
  check_size(piece.size, @line)
  :text(piece)
}

fn check_size(size: Int, line: Int) {
  if size > max_word_bytes { fail Malformed { line, reason: "a word is over 1 MiB" } }
}
