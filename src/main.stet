// A coverage service for chip verification. Runners upload signal traces, and the service counts
// which bins and cross bins they hit. Any number of copies can share the database.

import backoff
import cores
import settings
import system
import server/config
import server/db { Db }
import server/http
import server/members
import server/session
import server/session_sql
import ./access
import ./accounts
import ./comparison
import ./database
import ./evaluation
import ./groups
import ./projects
import ./reports
import ./runner_keys
import ./runs
import ./totals
import ./turns
import ./uploads
import ./worker

// The claims on these functions cover every run that's judged, and every change to the totals.
claim never uses runs.save_outcome except [worker.save]
claim never uses totals.add_run except [worker.save]
claim never uses totals.add_to_group except [totals.add_run]
claim never uses totals.save except [totals.add_to_group]

// A trace that's read anywhere else holds up the requests and saves on its core.
claim never uses evaluation.Evaluation.add except [turns.add]

fn add_routes(edit router: http.Router<Text>) {
  accounts.add_routes(edit router)
  projects.add_routes(edit router)
  groups.add_routes(edit router)
  runner_keys.add_routes(edit router)
  uploads.add_routes(edit router)
  runs.add_routes(edit router)
  reports.add_routes(edit router)
  comparison.add_routes(edit router)
  router.background(worker.run)
  router.background(access.delete_due_traces)
  router.health("/healthz", () => true)
}

// HOSTS lists the names that the server answers to, and DATABASE_URL names the database.
fn main() {
  system.private_file_modes()
  host = settings.host("HOST") else "127.0.0.1"
  port = settings.port("PORT") else 8080
  http_config = http.Config {
    max_body: 65_536,
    staff_role: 1,
    background_per_core: true,  // so that every core loads traces and saves runs
  }

  // Check the settings first, since a migration can't be undone.
  http_config.validate(host)

  // A night's runs all add to the same rows, so serializable transactions would keep being run
  // again. Instead, a write that depends on what it has read locks its project first.
  var opened = db.open_from_settings(db.all_read_committed())
  opened.migrate<database.Migrations>()
  with Db = opened {
    // It's safe to repeat, since a name is used only once.
    backoff.retry(
      () => members.add_admin_from_env("ADMIN_NAME", "ADMIN_PASSWORD", database.accounts),
      should_retry: e => e.status == 503,
      max_attempts: 10,
      max_delay: 10s,
    )
  }

  cores.each(config.core_count(port), _ => {
    with Db = opened, session.Sessions = session_sql.in_db() {
      http.serve(host, port, http_config, access.sign_in, http.json_errors, add_routes)
    }
  })
}
