// The scopes that are open at some point in a trace's header.
import ./malformed { Malformed }

pub const max_path_bytes = 1 << 16

// An open scope whose name begins at `start` in the path. Scopes with no name can nest to any
// depth, so they're only counted.
data Named { start: Size, nameless_around: Size }

pub type Scopes {
  path: List<u8> = [],  // as in "top.alu."
  named: List<Named> = [],
  nameless: Size = 0,  // that are open inside the last named one
}
  // Nothing here can grow with the trace.
  claim @path.size <= max_path_bytes
  claim @named.size <= @path.size and every at, scope in @named { at <= scope.start }

pub fn Scopes.new() -> Scopes { Scopes {} }

// `words` are those between $scope and its $end.
pub fn Scopes.open(edit self, words: [List<u8>], line: Int) {
  if words is [kind] and kind == "module" {
    @nameless += 1
    return
  }

  [_kind, name] = words else fail Malformed { line, reason: "a $scope needs a kind and a name" }
  if @path.size + name.size >= max_path_bytes {
    fail Malformed { line, reason: "a scope's path is over 64 KiB" }
  }

  @named.push(Named { start: @path.size, nameless_around: @nameless })
  @nameless = 0
  @path.extend(name)
  @path.push('.')
}

pub fn Scopes.close(edit self, line: Int) {
  if @nameless > 0 {
    @nameless -= 1
    return
  }

  scope = @named.pop() else fail Malformed { line, reason: "no scope is open" }
  @path.truncate(scope.start)
  @nameless = scope.nameless_around
}

pub fn Scopes.full_name(self, name: [u8]) -> List<u8> { concat([@path, name]) }
