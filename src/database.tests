// These send plain statements to the tables, as a faulty job or another program might.
import fake_net
import sql
import server/test_db

with fake_net.Network = test_db.network(),
  Net = fake_net.FakeNet {},
  test_db.TestDb = test_db.new(Migrations.steps)

// What the job saves for a capture with two pages, the first of which has a row under its header.
const sound_save: [Sql] = [
  "insert into capture (archivist_id, file_name, content) values (1, 'a', '')",
  """
    update capture
    set decoded_at = now(), pages = 2, discarded_rows = 0, unreadable_packets = 0, trailing_bytes = 0
    """,
  "insert into page (archivist_id, capture_id, number, magazine) values (1, 1, 1, 7), (1, 1, 2, 8)",
  """
    insert into page_row (archivist_id, capture_id, page_number, number, text)
    values (1, 1, 1, 0, rpad('A', 40)), (1, 1, 1, 1, rpad('b', 40)), (1, 1, 2, 0, rpad('C', 40))
    """,
]

// Makes that save with `fault` in the same transaction. Returns the name of the rule that refused
// it.
fn broken_by(fault: Sql) -> Text? {
  test_db.connect(connection => with db.Pool = db.new_pool(), db.Db = connection {
    db.transaction(tx => {
      for statement in sound_save { tx.execute(db.unchecked(statement)) }
      tx.execute(db.unchecked(fault))
    }) catch e {
      (:foreign_key(name) | :constraint(name)) = e.cause else panic("{e}")
      return some(name)
    }

    none
  })
}

test "a sound save is accepted" { expect broken_by("update page set magazine = 9") is none }

test "a page has its capture's archivist" {
  fault = each<Sql>("update page set archivist_id = 2", "update page set archivist_id = null")
  expect broken_by(fault) == "page_in_own_capture"
}

test "a row has its capture's archivist" {
  fault =
    each<Sql>("update page_row set archivist_id = 2", "update page_row set archivist_id = null")
  expect broken_by(fault) == "page_row_in_own_capture"
}

test "a row has forty characters" {
  fault =
    each<Sql>("update page_row set text = left(text, 39)", "update page_row set text = text || ' '")
  expect broken_by(fault) == "forty_characters"
}

test "pages are numbered from 1, with no gaps, up to the capture's count" {
  fault = each<Sql>(
    "update page set number = 0 where number = 1",
    "update page set number = 3 where number = 2",
    "delete from page where number = 2",
    "insert into page (archivist_id, capture_id, number, magazine) values (1, 1, 3, 7)",
  )
  expect broken_by(fault) == "pages_are_numbered_from_1"
}

test "each row has a page" {
  fault = each<Sql>(
    "update page_row set page_number = 0 where number = 1",
    "update page_row set page_number = 3 where number = 1",
    "update page_row set page_number = 3 where page_number = 2",
  )
  expect broken_by(fault) == "each_row_has_a_page"
}

test "each page has a header" {
  fault = each<Sql>(
    "delete from page_row where page_number = 1 and number = 0",
    "delete from page_row where page_number = 2",
  )
  expect broken_by(fault) == "each_page_has_a_header"
}

test "a capture can't skip those checks by being added as decoded" {
  fault: Sql = """
    insert into capture (archivist_id, file_name, content,
      decoded_at, pages, discarded_rows, unreadable_packets, trailing_bytes)
    values (1, 'b', '', now(), 1, 0, 0, 0)
    """
  expect broken_by(fault) == "pages_are_numbered_from_1"
}
