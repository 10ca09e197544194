// These send plain statements to the tables, as a faulty route or another program might.
import error
import fake_net
import sql
import server/test_db

with fake_net.Network = test_db.network(),
  Net = fake_net.FakeNet {},
  test_db.TestDb = test_db.new(Migrations.steps)

// Capture 1 has two pages, and the first has a row under its header. Capture 2 is still waiting.
const archive: Sql = """
  with ann as (insert into account (name, role) values ('ann', 'archivist')),
    captures as (
      insert into capture (archivist_id, file_name, content,
        decoded_at, pages, discarded_rows, unreadable_packets, trailing_bytes)
      values (2, 'a', '', now(), 2, 0, 0, 0), (2, 'b', '', null, null, null, null, null)),
    pages as (
      insert into page (archivist_id, capture_id, number, magazine)
      values (2, 1, 1, 7), (2, 1, 2, 8))
  insert into page_row (archivist_id, capture_id, page_number, number, text)
  values (2, 1, 1, 0, rpad('NEWS', 40)), (2, 1, 1, 1, rpad('rain', 40)), (2, 1, 2, 0, rpad('', 40))
  """

// Sends the statement to that archive, and returns why it was refused, or none if it wasn't.
fn refusal_of(statement: Sql) -> error.Cause? {
  var cause: error.Cause? = none
  test_db.connect(connection => with db.Pool = db.new_pool(), db.Db = connection {
    _ = db.execute(db.unchecked(archive))
    _ = db.execute(db.unchecked(statement)) catch e {
      cause = e.cause
      0
    }
  })

  cause
}

test "a page has its capture's archivist" {
  statement = each<Sql>("update page set archivist_id = 1", "update page set archivist_id = null")
  expect refusal_of(statement) is some(:foreign_key("page_in_own_capture"))
}

test "a row has its capture's archivist" {
  statement =
    each<Sql>("update page_row set archivist_id = 1", "update page_row set archivist_id = null")
  expect refusal_of(statement) is some(:foreign_key("page_row_in_own_capture"))
}
