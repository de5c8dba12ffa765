// Each stage of reading a trace fails with this.

pub data Malformed { line: Int, reason: Literal }
