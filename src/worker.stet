// Evaluates uploaded runs in the background. Nothing is saved until a trace has been read to its
// end, so after a crash any copy of the server can start it again.
import json { Json }
import tasks
import time { Date }
import server/db { Tx }
import server/jobs { Job }
import server/jobs_sql { Queue }
import server/owned { Tenant }
import ./evaluation { Outcome }
import ./groups
import ./runs
import ./totals
import ./traces
import ./turns

// `groups` are those that the project had when the upload ended.
data Work { run: Int, night: Date, trace: Int, groups: List<Int> }
Work is Json { is_saved = true }

type Evaluations {}

Evaluations is Queue<Tenant> {
  name = "evaluations"
  Value = Work
}

pub fn add_job(edit tx: Tx, project: Tenant, run: Int, night: Date, trace: Int) {
  in_use = groups.in_use(edit tx, project)
  Evaluations {}.add(edit tx, project, Work { run, night, trace, groups: in_use })
}

pub fn run() {
  options = jobs.Options {
    give_up: :not_ever,
    max_concurrent: 4,  // on each core
    try_timeout: 6h,
    limits: tasks.Limits { cpu: :total(1h) },
  }

  // The queue itself never gives up, so that the run can be marked as abandoned.
  patience = jobs.Options { give_up: :after_tries(20) }
  Evaluations {}.run(
    :exact,
    (project: Tenant, job: Job<Work>) => jobs_sql.unless_given_up(
      job,
      patience,
      () => evaluate(project, job.value),
    ),
    save,
    options,
  )
}

fn evaluate(project: Tenant, work: Work) -> Outcome {
  var evaluation =
    turns.begin(db.snapshot(tx => groups.definitions_of(edit tx, project, work.groups)))
  traces.read(project, work.trace, bytes => turns.add(edit evaluation, bytes))
  evaluation.into_owned().finish()
}

// This is the transaction that ends the job, so it commits once each time that a run is queued.
fn save(project: Tenant, edit tx: Tx, work: Work, ending: jobs_sql.Outcome<Outcome>) {
  // The verdict that's added to the totals is the one that the run shows, and none is left out.
  claim before totals.add_run(_, _, run, night, sampled, verdict) {
    not totals.add_run called
      and night == work.night
      and sampled == work.groups
      and any runs.save_outcome(_, _, judged, outcome) returned _ {
        judged == run and outcome.verdict == verdict
      }
  }

  claim if succeeds {
    after runs.save_outcome(_, _, _, _) returned _ { totals.add_run returned _ }
  }

  match ending {
    :answered(outcome) => {
      runs.save_outcome(edit tx, project, work.run, outcome)
      totals.add_run(edit tx, project, work.run, work.night, work.groups, outcome.verdict)
    }
    :unknown => runs.abandon(edit tx, project, work.run)
  }

  traces.discard(edit tx, project, work.trace)
}
