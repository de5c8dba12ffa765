// Reads a value change dump (IEEE 1364) in chunks, and follows the signals that it's asked for.
// Its memory doesn't grow with the trace. words.stet splits it into words, which go to header.stet
// until the header ends, and then to body.stet.
import ./body { Body, OnChange }
import ./header { Header }
import ./malformed { Malformed }
import ./words { Splitter, Word, max_word_bytes }

pub type Reader { splitter: Splitter, pub readonly header: Header, body: Body }

// The names have to be different.
pub fn Reader.new(names: [Text]) -> Reader {
  Reader { splitter: Splitter(), header: Header(names), body: Body() }
}

// A chunk may end anywhere, even inside a word.
pub fn Reader.add(edit self, chunk: [u8], on_change: OnChange) {
  @splitter.add(chunk, (word, line) => read_word(edit @header, edit @body, word, line, on_change))
}

pub fn Reader.finish(edit self, on_change: OnChange) {
  @splitter.finish((word, line) => read_word(edit @header, edit @body, word, line, on_change))
  line = @splitter.line
  if not @header.has_ended {
    fail Malformed { line, reason: "the trace ends before $enddefinitions" }
  }

  if not @body.is_between_commands() { fail Malformed { line, reason: "the trace is cut short" } }
}

// Returns whether a vector's value could come next. Every word of a trace comes through here, so
// this and the steps around it are inlined.
inline fn read_word(
  edit header: Header,
  edit body: Body,
  word: Word,
  line: Int,
  on_change: OnChange,
) -> Bool {
  proved require if word is :text(text) { text.size <= max_word_bytes }

  match word {
    :text(text) if not header.has_ended => header.read_word(text, line)
    else => body.read_word(word, line, header, on_change)
  }

  header.has_ended and body.is_between_commands()
}
