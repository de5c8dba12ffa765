import json
import random
import tasks
import ./alu { alu, cycle, gated, on_falling_edges, pruned, trace_of }
import ./helpers { evaluate, pick }

test "an outcome doesn't depend on where turns end, or on the runs that share them" (seed: u64) {
  var rng = random.new(seed)
  groups: List<Text> = [pruned, gated, on_falling_edges(pruned)]
  runs = List.filled_by(3, _ => {
    samples = List.filled_by(Size(rng.below(1_500)), _ => (rng.below(3), rng.between(1, 255)))
    ending = pick<Text>(edit rng, ["", "oops", cycle(9_999, `b11 "`)])
    (trace_of(samples) + ending, rng.between(1, 50_000), rng.between(1, 3_000))
  })

  outcomes = tasks.map(runs, ((trace, batch_size, max_work)) => {
    var evaluation = begin(groups.map(group => json.decode<Definition>(group)))
    for batch in trace.bytes.chunks(batch_size) { add(edit evaluation, batch, max_work) }
    evaluation.into_owned().finish()
  })

  expect outcomes == runs.map(((trace, _, _)) => evaluate(groups, trace))
}

test "a turn ends with the piece in which it has had enough edges" {
  trace = trace_of(List.filled(2_000, (0, 1)))
  evaluation = begin([json.decode<Definition>(alu)])
  expect take_turn(evaluation.value, trace, max_work: 10).1 == piece_bytes
  expect take_turn(evaluation.value, trace, work_per_turn).1 == trace.size
}

test "an evaluation that runs out of time fails, and doesn't pass over the rest of its trace" {
  var evaluation = begin([json.decode<Definition>(alu)])
  expect tasks.limit_waits(1s, () => {
    _ = tasks.sleep(2s)
    add(edit evaluation, trace_of([(3, 1)]))
  }) fails e and e.status == 503
}
