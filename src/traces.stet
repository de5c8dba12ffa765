// Keeps a trace in the database, in chunks, from its upload until it has been evaluated. So any
// copy of the server can evaluate it, and none has to hold all of it.
import codec
import error
import sha256 { Sha256 }
import tasks
import server/db { Tx }
import server/owned { Tenant }
import server/row
import ./access

const chunk_bytes = 256 << 10
const chunks_per_read = 16

pub const upload_time_limit = 2h

pub data Saved { id: Int, sha256: Text }

// Saves all that `source` gives. Unless `keep` is called, the trace is deleted later, so nothing is
// left of an upload that breaks off, even in a crash.
pub fn save(project: Tenant, source: fn() -> List<u8>? fails error.Error) -> Saved {
  id = row.required(db.execute_one<Int>("""
    insert into {access.traces(project)} (delete_at) values (now() + {upload_time_limit + 1h})
    returning id
    """))

  var hash = Sha256(), position = 0, chunk = List<u8>()
  loop {
    next = source()
    if next is some(bytes) { chunk.extend(bytes) }
    if next is none or chunk.size >= chunk_bytes {
      _ = db.execute("""
        insert into {access.trace_chunks(project)} (trace_id, position, bytes)
        values ({id}, {position}, {chunk})
        """)

      hash.add(chunk)
      position += 1
      chunk.clear()
    }

    if next is none { return Saved { id, sha256: codec.hex(hash.digest()) } }
  }
}

// Gives `add` the whole trace in order, several chunks at a time. The next are loaded meanwhile.
pub fn read(project: Tenant, id: Int, add: fn([u8]) fails error.Error) {
  var position = 0, batch = load(project, id, position)
  while not batch.is_empty() {
    position += batch.size
    next = position
    batch = tasks.all(() => add(batch.join([])), () => load(project, id, next)).1
  }
}

fn load(project: Tenant, id: Int, first: Int) -> List<List<u8>> {
  db.all<List<u8>>("""
    select bytes from {access.trace_chunks(project)}
    where trace_id = {id} and position >= {first} order by position limit {chunks_per_read}
    """)
}

pub fn keep(edit tx: Tx, project: Tenant, id: Int) {
  tx.must_change("update {access.traces(project)} set delete_at = null where id = {id}")
}

// A large trace takes a while to delete, so that's left to the background.
pub fn discard(edit tx: Tx, project: Tenant, id: Int) {
  tx.must_change("update {access.traces(project)} set delete_at = now() where id = {id}")
}
