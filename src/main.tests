// The scenes in the .tests files run the real server beside an empty database, on a simulated
// network and clock. This file has what they share, apart from the groups and traces in alu.tests.
import json
import multipart
import sql
import server/db { Schema }
import server/scenarios {
  Reply, TestClient, anonymous, as_user, becomes_true, day, kill, move_clock, start, wait,
}
import server/test_db
import ./alu { alu }

pub fn with_server(scene: fn()) {
  admin = ["ADMIN_NAME=admin", "ADMIN_PASSWORD={password_of("admin")}"]
  test_db.run(main, database.Migrations.steps, settings: admin, scene)
}

// ## People, projects and groups

pub fn password_of(name: Str) -> Text { "the password of {name}" }

pub fn credentials(name: Str, password: Str) -> Text {
  json.object().text("name", name).text("password", password).finish()
}

pub fn try_login(name: Str, password: Str) -> Reply {
  anonymous().post("/login", credentials(name, password))
}

pub fn logged_in(name: Str) -> TestClient {
  as_user(name).with_login(try_login(name, password_of(name)))
}

pub fn add_engineer(name: Str) -> TestClient {
  expect logged_in("admin").post("/accounts", credentials(name, password_of(name))).status() == 201
  logged_in(name)
}

pub fn named(name: Str) -> Text { json.object().text("name", name).finish() }

pub fn id_of(name: Str) -> Text { try_login(name, password_of(name)).text_at("id") }

// Returns the new project's path.
pub fn new_project(engineer: TestClient, name: Str) -> Text {
  "/projects/{engineer.post("/projects", named(name)).text_at("id")}"
}

// Returns the new group's path.
pub fn new_group(engineer: TestClient, project: Str, definition: Str) -> Text {
  "{project}/groups/{engineer.post("{project}/groups", definition).int_at("id")}"
}

pub fn try_new_key(engineer: TestClient, project: Str, password: Str) -> Reply {
  body = json.object().text("label", "farm of {engineer.name}").text("password", password).finish()
  engineer.post("{project}/keys", body)
}

pub fn new_runner(engineer: TestClient, project: Str) -> TestClient {
  key = try_new_key(engineer, project, password_of(engineer.name)).text_at("key")
  as_user("runner of {engineer.name}").with_header("authorization", "Bearer {key}")
}

// A project that has one group, with an engineer and a runner. The texts are paths.
pub data Bench { engineer: TestClient, runner: TestClient, project: Text, group: Text }

pub fn new_bench(engineer: TestClient, definition: Str = alu) -> Bench {
  project = new_project(engineer, "project of {engineer.name}")
  group = new_group(engineer, project, definition)
  Bench { engineer, runner: new_runner(engineer, project), project, group }
}

pub fn Bench.retire_group(self) { expect @engineer.post("{@group}/retire", "").status() == 204 }

// ## Runs

pub fn send_form(client: TestClient, project: Str, parts: [multipart.Part]) -> Reply {
  form = multipart.encode(parts) catch e { panic("the test made a bad form: {e}") }
  client.with_header("content-type", form.content_type)
    .call_with_bytes("POST", "{project}/runs", form.body)
}

pub fn Bench.upload(self, name: Str, trace: Str) -> Reply {
  send_form(@runner, @project, [:field("name", name), :file("trace", "dump.vcd", "", trace)])
}

// Waits for a run to be evaluated, and returns it with its report.
pub fn Bench.outcome_of(self, run: Int) -> Reply {
  path = "{@project}/runs/{run}"
  expect becomes_true(15m, () => @engineer.get(path).text_at("status") != "queued")
  @engineer.get(path)
}

pub fn Bench.run(self, name: Str, trace: Str) -> Reply {
  @outcome_of(@upload(name, trace).int_at("id"))
}

pub fn Bench.wait_for_runs(self) {
  queued = "{@project}/runs?status=queued"
  expect becomes_true(15m, () => @engineer.get(queued).int_at("items.size") == 0)
}

// Uploads a run, and has every try to save its verdict fail. Returns its id.
pub fn abandoned_run(bench: Bench, name: Str, trace: Str) -> Int {
  change_database(
    "alter table run add constraint broken check (status in ('queued', 'abandoned')) not valid"
  )
  run = bench.upload(name, trace).int_at("id")

  // This skips the waits between tries.
  expect becomes_true(15m, () => {
    move_clock(10m)
    wait(2s)
    bench.engineer.get("{bench.project}/runs/{run}").text_at("status") == "abandoned"
  })

  change_database("alter table run drop constraint broken")
  run
}

// ## Replies

pub fn Bench.coverage(self, query: Str = "") -> Reply { @engineer.get("{@group}/coverage{query}") }

// Describes the counts in the object at `path` as "samples/skipped/undecided".
pub fn edge_counts(reply: Reply, path: Str = "") -> Text {
  ["samples", "skipped", "undecided"].map(field => "{reply.int_at("{path}{field}")}").join("/")
}

// Describes each cross bin on a page as "op×b".
pub fn combinations(reply: Reply, page: Str = "") -> List<Text> {
  List.filled_by(reply.int_at("{page}items.size"), at => {
    json.decode<Map<Text, Text>>(reply.json_at("{page}items.{at}.bins")).values().join("×")
  })
}

// ## Nights

// Time passes quickest while the server is off.
pub fn skip_days(count: Int) {
  kill()
  wait(day * count)
  start([])
}

// Moves the start of the night by days, so that it's now the middle of this one. That lets a run
// arrive for any night from 02-20, as one does that's evaluated late.
pub fn set_night(night: Int) {
  change_database("""
    update project set night_starts_at_hour
      = extract(epoch from (now() at time zone 'UTC') - {date_of(night)}::date) / 3600 - 12
    """)
}

pub fn date_of(night: Int) -> Text { "2027-02-{20 + night}" }

// ## The database

// Sends statements that the server itself never would, in one transaction.
pub fn commit_all(statements: [Sql]) {
  with db.Pool = db.new_pool(), db.Db = test_db.of_scene() {
    db.transaction(tx => for statement in statements { tx.execute(db.unchecked(statement)) })
  }
}

// Sends a statement that the server itself never would.
pub fn change_database(statement: Sql) {
  with db.Pool = db.new_pool(), db.Db = test_db.of_scene() {
    _ = db.execute(db.unchecked(statement))
  }
}
