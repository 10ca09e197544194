// What the scenes in this folder share. A scene runs the real server beside an empty database, on a
// simulated network and clock.
import csv
import json
import multipart
import sql
import server/db { Schema }
import server/scenarios { Reply, TestClient, as_user, becomes_true }
import server/test_db
import ../broadcast { Script, capture_of, evening, padded }
import ../database
import ../main { admin_token }
import ../plain_edition

// ## The server

// The database has had `migrations`, and then `inserts`, when the server starts on it.
pub fn with_server(
  migrations: [db.Step] = database.Migrations.steps,
  inserts: [Sql] = [],
  settings: [Str] = [],
  scene: fn(),
) {
  test_db.run(main.main, migrations, settings: settings, inserts: inserts, scene)
}

// ## Clients

fn with_token(name: Str, token: Str) -> TestClient {
  as_user(name).with_header("authorization", "Bearer {token}")
}

pub fn admin() -> TestClient { with_token("admin", admin_token) }

pub fn post_account(by: TestClient, name: Str, role: Str) -> Reply {
  by.post("/accounts", json.object().text("name", name).text("role", role).finish())
}

pub fn add_staff(by: TestClient, name: Str) -> Int { post_account(by, name, "staff").int_at("id") }

// Returns a client who has the new token.
pub fn issue_token(by: TestClient, id: Int, name: Str? = none) -> TestClient {
  with_token(name else "account {id}", by.post("/accounts/{id}/token", "").text_at("token"))
}

pub fn add_archivist(name: Str) -> TestClient {
  issue_token(admin(), post_account(admin(), name, "archivist").int_at("id"), name)
}

pub type KeyHeader = absent | monday | tuesday

pub fn with_key(client: TestClient, key: KeyHeader) -> TestClient {
  client.with_header("idempotency-key", if key is :absent { "" } else { key.name })
}

// ## Replies

// Its status, and its code if it's a conflict.
pub fn outcome(reply: Reply) -> Text {
  if reply.status() == 409 { "409 {reply.text_at("code")}" } else { "{reply.status()}" }
}

// Each item of the list at `path`, as the text of its `fields`.
pub fn listed(reply: Reply, path: Str, fields: [Str]) -> List<Text> {
  List.filled_by(reply.int_at("{path}.size"), at => {
    fields.map(field => reply.text_at("{path}.{at}.{field}")).join(" ")
  })
}

pub fn expect_within_a_second(status: Int, call: fn() -> Reply) {
  began = Clock.monotonic()
  expect call().status() == status
  expect Clock.monotonic() - began < 1s
}

// ## The database

pub fn count_of(query: Sql) -> Int {
  [[some(count)]] = test_db.rows(query) else panic("one value")
  count.to_int() else panic("a number")
}

// Each one's archivist, id, name and content.
pub fn saved_captures() -> List<Text> {
  test_db.rows("""
    select concat_ws(' ', archivist_id, id, file_name, encode(content, 'escape'))
    from capture order by id
    """)
    .filter_map(row => copy row[0])
}

pub fn run_sql(statement: Sql) {
  with db.Pool = db.new_pool(), db.Db = test_db.of_scene() {
    _ = db.execute(db.unchecked(statement)) catch e { panic("{e}") }
  }
}

pub fn wait_for_jobs(limit: Duration = 1h) {
  expect becomes_true(limit, () => count_of("select count(*) from st_jobs") == 0)
}

// Runs `f` while the test has `lock`. A statement takes none of a scene's time, so making it wait
// for a lock is the way to slow it down.
pub fn while_holding(lock: Sql, f: fn()) {
  var holder = test_db.of_scene()
  holder.idle_transaction_timeout = none
  with db.Pool = db.new_pool(), db.Db = holder {
    db.transaction_no_retry(tx => {
      _ = tx.execute_and_count(db.unchecked(lock))
      f()
    }) catch e {
      panic("{e}")
    }
  }
}

// Adds the trigger that begins with `point`. There a save counts its visit, and waits while the
// test has `hold_lock`.
pub fn hold_at(point: Sql) -> Sql {
  """
    create sequence visits;
    create function hold() returns trigger language plpgsql
    as 'begin perform nextval(''visits''), pg_advisory_xact_lock(1); return null; end';
    {point} for each row execute function hold()
    """
}

pub const hold_lock: Sql = "select pg_advisory_xact_lock(1)"

pub fn visits_to_hold() -> Int { count_of("select last_value from visits") }

// Adds a capture of the admin's. It has no job, so it stays waiting.
pub fn waiting_capture(script: Script = []) -> Sql {
  "insert into capture (archivist_id, file_name, content) values (1, 'a', {capture_of(script)})"
}

// ## Captures

pub fn send_form(client: TestClient, form: multipart.EncodedForm) -> Reply {
  client.with_header("content-type", form.content_type)
    .call_with_bytes("POST", "/captures", form.body)
}

pub fn post_form(client: TestClient, parts: [multipart.Part]) -> Reply {
  send_form(client, multipart.encode(parts) catch e { panic("{e}") })
}

pub fn upload(client: TestClient, content: [u8], file_name: Str = "evening.cap") -> Reply {
  post_form(client, [:file("capture", file_name, "", content)])
}

pub fn wait_for_decoding(client: TestClient, id: Int) {
  expect becomes_true(10m, () => client.get("/captures/{id}").text_at("status") == "decoded")
}

// Returns the capture's id.
pub fn upload_and_wait(client: TestClient, content: [u8]) -> Int {
  id = upload(client, content).int_at("id")
  wait_for_decoding(client, id)
  id
}

// Her capture's id is 1.
pub fn ann_with(script: Script) -> TestClient {
  ann = add_archivist("ann")
  expect upload_and_wait(ann, capture_of(script)) == 1
  ann
}

pub fn rows_of(client: TestClient, id: Int, page: Int) -> List<Text> {
  listed(client.get("/captures/{id}/pages/{page}"), "rows", ["number", "text"])
}

// ## Editions

pub fn ask_for_edition(
  client: TestClient,
  id: Int,
  from: Int = 1,
  to: Int = 4,
  min_showings: Int? = none,
) -> Reply {
  var body = json.object().put("from", from).put("to", to)
  if min_showings is some(minimum) { body = body.put("min_showings", minimum) }
  client.post("/captures/{id}/edition", body.finish())
}

// Returns its `from`, `to`, `pages` and `unlabeled`.
pub fn wait_for_edition(client: TestClient, id: Int) -> List<Int> {
  path = "/captures/{id}/edition"
  expect becomes_true(10m, () => client.get(path).text_at("status") == "ready")
  summary = client.get(path)
  ["from", "to", "pages", "unlabeled"].map(field => summary.int_at(field))
}

// Returns what `wait_for_edition` does.
pub fn make_edition(
  client: TestClient,
  id: Int,
  from: Int = 1,
  to: Int = 4,
  min_showings: Int? = none,
) -> List<Int> {
  accepted = ask_for_edition(client, id, from, to, min_showings)
  waiting = json.object().put("from", from).put("to", to).put("min_showings", min_showings else 1)
  expect accepted.status() == 202 and accepted.body == waiting.text("status", "waiting").finish()
  wait_for_edition(client, id)
}

pub fn headings_in(reply: Reply) -> List<Text> {
  listed(reply, "items", ["number", "magazine", "label", "showings"])
}

pub fn mended_rows_in(page: Reply) -> List<Text> {
  listed(page, "rows", ["number", "text", "copies", "used", "lost"])
}

// The routes that read the first capture's edition pages.
const edition_reads: [Str] = [
  "/captures/1/edition/pages", "/captures/1/edition/pages/1", "/captures/1/edition/pages.csv",
]

pub fn read_edition(client: TestClient) -> Set<Text> {
  Set.of(edition_reads.map(path => outcome(client.get(path))))
}

// Expects every route to show just this edition of the first capture.
pub fn expect_edition(
  client: TestClient,
  script: Script,
  from: Int,
  to: Int,
  min_showings: Int = 1,
) {
  plain = plain_edition.edition(script, from, to, min_showings)
  expect wait_for_edition(client, 1) == [from, to, plain.pages.size, plain.unlabeled]
  expect client.get("/captures/1/edition").int_at("min_showings") == min_showings

  var headings = List<Text>(), lines = List<Text>()
  for at, page in plain.pages {
    heading = "{at + 1} {page.magazine} {page.label}"
    rows =
      page.rows.map(((number, row)) => "{number} {row.text} {row.copies} {row.used} {row.lost}")
    shown = client.get("/captures/1/edition/pages/{at + 1}")
    expect mended_rows_in(shown) == rows and shown.json_at("sources") == json.encode(page.sources)
    headings.push("{heading} {page.sources.size}")
    lines.append(rows.map(row => "{heading} {row}"))
  }

  expect headings_in(client.get("/captures/1/edition/pages")) == headings
  sheet = csv.rows(client.get("/captures/1/edition/pages.csv?exact=true").body, ',')
  expect sheet[1..].map(cells => cells.join(" ")) == lines
}

pub const mended_from_both: List<Text> = [
  "0 {padded("P100")} 1 1 0",
  "1 {padded("News")} 2 2 0",
  "2 {padded("Rain")} 2 2 0",
  "3 {padded("n w")} 2 1 1",
]
