// A project's runs, and their reports.
import error
import format
import json { Json }
import sql { Row }
import time { Date }
import server/db { Page, Tx }
import server/http
import server/owned { Tenant }
import server/verbs { Verbs }
import ./access { Engineer }
import ./evaluation { GroupSummary, Outcome }
import ./verdict { IllegalSample }

pub fn add_routes(edit router: http.Router<Text>) {
  router.query("GET /projects/:project/runs", list_runs)

  // A report may give each name in a project's definitions twice, which comes to 64 MiB.
  router.with(
    http.Options { cpu: 2s, memory: 512 << 20 },
    slow => slow.query("GET /projects/:project/runs/:run", show_run),
  )
}

// A run is abandoned if the server itself kept failing to evaluate it. It can be sent again.
type Status = queued | accepted | failed | unreadable | abandoned
Status is Json
Status is Row

data Problem { line: Int, reason: Text }

data Report {
  timescale: Text?,
  groups: List<GroupSummary>,
  illegal_samples: List<IllegalSample>,
  malformed: Problem?,
}

Report is Json { is_saved = true }

pub fn save_outcome(edit tx: Tx, project: Tenant, run: Int, outcome: Outcome) {
  (status, illegal_samples) = match outcome.verdict {
    :accepted(_) => (Status.accepted, List<IllegalSample>())
    :failed(samples) => (Status.failed, copy samples)
    :unreadable => (Status.unreadable, List<IllegalSample>())
  }

  report = Report {
    timescale: outcome.timescale,
    groups: outcome.groups,
    illegal_samples,
    malformed: outcome.malformed.map(problem => Problem {
      line: problem.line,
      reason: problem.reason,
    }),
  }

  tx.must_change(
    "update {access.runs(project)} set status = {status}, report = {json.AsText(report)} where id = {run}"
  )
}

pub fn abandon(edit tx: Tx, project: Tenant, run: Int) {
  tx.must_change("update {access.runs(project)} set status = {Status.abandoned} where id = {run}")
}

data Run is Json, Row { id: Int, name: Text, uploaded_at: Moment, night: Date, status: Status }
data Filter is http.Query { status: Status? = none, name: Text? = none, night: Date? = none }

fn list_runs(
  engineer: Engineer,
  edit tx: Tx,
  filter: Filter,
  paging: owned.Wanted<100>,
) -> Page<Run> {
  var rows = access.runs(engineer.project).read_only()
  if filter.status is some(status) { rows = rows.where("status = {status}") }
  if filter.name is some(name) { rows = rows.where("name = {name}") }
  if filter.night is some(night) { rows = rows.where("night = {night}") }
  tx.page<Run>(rows, "id desc", paging.page())
}

data Stored is Row { run: Run, report: json.AsText<Report>? }
data RunWithReport is Json { run: format.Flat<Run>, report: Report? }

fn show_run(engineer: Engineer, edit tx: Tx, run: Int) -> RunWithReport {
  stored =
    error.found(tx.one<Stored>("select * from {access.runs(engineer.project)} where id = {run}"))
  RunWithReport { run: format.Flat(stored.run), report: stored.report?.value }
}
