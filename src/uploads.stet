// A runner uploads a run, as a form with the field `name` and the file `trace`.
import error
import json { Json }
import multipart
import sql { Row }
import server/db { Tx }
import server/http { Request, SignedIn }
import server/owned { Tenant }
import server/row
import server/verbs { Verbs }
import ./access
import ./projects
import ./traces
import ./worker

// A trace of 1 GiB, and room for the rest of the form.
const max_form_bytes = (1 << 30) + (1 << 20)

pub fn add_routes(edit router: http.Router<Text>) {
  options = http.Options {
    caller_kinds: access.runner_kinds,
    stream_body: true,
    max_body: max_form_bytes,
    time_limit: traces.upload_time_limit,
  }

  router.with(options, group => group.write_stream("POST /projects/:project/runs", upload))
}

type RunName = Text where 1 <= it.size <= 500

// A key can't read anything, so this doesn't say how the run went.
data Receipt is Json { id: Int }

fn upload(caller: SignedIn<Text>, edit out: http.Stream, project: Str, request: Request) {
  tenant = access.admit_runner(caller, project)
  var form = multipart.form(request.header("content-type"), max_files: 1)
  file = form.next_file(() => out.next_chunk(request))
  if file?.field_name != "trace" { fail error.bad_request("the form needs a file called trace") }

  trace = traces.save(tenant, () => form.next_chunk(() => out.next_chunk(request)))
  fields = form.finish()
  name = RunName.of(fields.get("name") else "")
    else fail error.bad_request("the form needs a field called name, of 1 to 500 bytes")

  id = db.transaction(tx => add_run(edit tx, tenant, name, trace))
  out.send(http.json(202, json.encode(Receipt { id })))
}

data Earlier is Row { id: Int, trace_sha256: Text }

// Returns the run's id. A runner that got no reply sends its run again, and that's the same run.
// One that was abandoned is queued again, as if this were its first upload. The statement locks its
// row, so only one of several uploads does that.
fn add_run(edit tx: Tx, project: Tenant, name: RunName, trace: traces.Saved) -> Int {
  runs = access.runs(project)
  night = projects.current_night(edit tx, project)
  queued = tx.execute_one<Int>("""
    insert into {runs} (name, trace_sha256, night) values ({name}, {trace.sha256}, {night})
    on conflict (project_id, name)
    do update set status = excluded.status, uploaded_at = excluded.uploaded_at, night = excluded.night
    where run.status = 'abandoned' and run.trace_sha256 = excluded.trace_sha256
    returning id
    """)

  if queued is some(id) {
    traces.keep(edit tx, project, trace.id)
    worker.add_job(edit tx, project, id, night, trace.id)
    return id
  }

  earlier = row.required(tx.one<Earlier>("select id, trace_sha256 from {runs} where name = {name}"))
  if earlier.trace_sha256 != trace.sha256 {
    fail error.conflict("a run with that name has a different trace", code: "name_taken")
  }

  traces.discard(edit tx, project, trace.id)
  earlier.id
}
