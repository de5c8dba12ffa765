// The keywords of a value change dump.

pub type Declaration = scope | upscope | variable | timescale | end_definitions

// A `marker` only surrounds ordinary changes. What follows a `comment` is skipped, up to its $end.
pub type Keyword = declaration(Declaration) | marker | comment

// Returns none unless the word is a keyword that IEEE 1364 has.
pub fn keyword_of(word: [u8]) -> Keyword? {
  match word {
    "$scope" => :declaration(:scope)
    "$upscope" => :declaration(:upscope)
    "$var" => :declaration(:variable)
    "$timescale" => :declaration(:timescale)
    "$enddefinitions" => :declaration(:end_definitions)
    "$dumpvars" | "$dumpall" | "$dumpon" | "$dumpoff" | "$end" => :marker
    "$comment" | "$date" | "$version" | "$vcdclose" => :comment
    else => none
  }
}
