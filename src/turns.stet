// Evaluates a trace on the helper threads, and not on a core that serves. There, each request and
// each run's save would queue behind the trace after every wait for the database.
//
// The threads are shared by all runs, so the work is done in short turns. A turn can't change what
// it's given, so it copies the evaluation, in which large parts that never change are Frozen.
import cores
import error
import tasks
import ./cover { Definition, Group }
import ./evaluation { Evaluation }

// A turn ends after this much work, which counts an edge once for each group that it's shown to.
// For most groups, that takes under a second.
const work_per_turn = 2_000_000

// That's looked at after each piece of this size.
const piece_bytes = 8 << 10

pub fn begin(definitions: [Definition]) -> Frozen<Evaluation> {
  on_helper(() => Frozen.of(Evaluation(definitions.map(definition => Group(definition)))))
}

pub fn add(edit evaluation: Frozen<Evaluation>, bytes: [u8], max_work: Int = work_per_turn) {
  var done = 0
  while done < bytes.size {
    (next, count) = on_helper(() => take_turn(evaluation.value, bytes[done..], max_work))
    evaluation = next
    done += count
  }
}

// Also returns how many of the bytes it read.
fn take_turn(before: Evaluation, bytes: [u8], max_work: Int) -> (Frozen<Evaluation>, Int) {
  var evaluation = copy before, count = 0
  for piece in bytes.chunks(piece_bytes) {
    evaluation.add(piece)
    count += piece.size
    if evaluation.work_done() - before.work_done() >= max_work { break }
  }

  (Frozen.of(evaluation), count)
}

// If the threads have too much waiting, this waits too. Failing would use up one of the run's
// tries.
fn on_helper<R: Copy + Owned>(work: pure fn() -> R fails error.Error) -> R {
  loop {
    if cores.compute(work) is some(done) { return done }
    if tasks.sleep(100ms) is not :woke { fail error.unavailable("the evaluation was canceled") }
  }
}
