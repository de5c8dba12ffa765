// Remembers which codes a trace has declared, in 2 MiB however many there are. It's a Bloom filter,
// so it never forgets a code, but may take another for one that it has. That happens to about one
// in 7,000 after 100,000 codes, and one in 80 after a million.
import bitset { BitSet }
import xxh

const bit_count = 1 << 24

pub type CodeFilter { bits: BitSet }

pub fn CodeFilter.new() -> CodeFilter { CodeFilter { bits: BitSet() } }

pub fn CodeFilter.add(edit self, code: [u8]) {
  for bit in bits_for(code) { @bits.add(bit) }
}

pub fn CodeFilter.may_have(self, code: [u8]) -> Bool { bits_for(code).all(bit => @bits.has(bit)) }

fn bits_for(code: [u8]) -> [Size; 2] {
  hash = xxh.xxh64(code)
  [Size(hash % bit_count), Size((hash >> 32) % bit_count)]
}
