// Uploading a capture: its limits, and what an idempotency key does.
import multipart
import random
import sql
import tasks
import server/scenarios { Reply, TestClient, move_clock, wait }
import ../main
import ./helpers {
  KeyHeader, add_archivist, admin, count_of, listed, outcome, post_form, saved_captures, send_form,
  upload, with_key, with_server,
}

with main

test "an upload is accepted with its name and size" {
  with_server(() => {
    accepted = upload(add_archivist("ann"), [0, 255, 13, 10])
    expect accepted.status() == 202
    expect accepted.text_at("file_name") == "evening.cap" and accepted.int_at("size") == 4
  })
}

test "an upload needs one file, with a name that can be saved" {
  with_server(() => {
    ann = add_archivist("ann")
    expect post_form(ann, [:field("capture", "text")]).status() == 400
    expect post_form(ann, [:file("capture", "a", "", "1"), :file("capture", "b", "", "2")]).status()
      == 400
    expect upload(ann, "", "n".repeat(255)).status() == 202
    expect upload(ann, "", "n".repeat(256)).status() == 400
  })
}

// This leaves the admin room for one more capture.
const all_but_one: Sql = """
  insert into capture (archivist_id, file_name, content)
  select 1, 'a', '' from generate_series(1, 999)
  """

test "uploads at once can't pass the quota, and a deletion makes room" {
  with_server(inserts: [all_but_one], () => {
    expect tasks.map_index(3, _ => upload(admin(), "").status()).sorted() == [202, 409, 409]
    expect upload(add_archivist("ann"), "").status() == 202
    expect admin().delete("/captures/1").status() == 204
    expect upload(admin(), "").status() == 202
  })
}

// ## Idempotency keys

// Each form that `upload` sends has a boundary of its own.
test "under a used key, only the same bytes with the same name are already done" {
  with_server(() => {
    ann = add_archivist("ann").with_header("idempotency-key", "monday")
    expect outcome(upload(ann, "first", "mon.cap")) == "202"
    expect outcome(upload(ann, "first", "mon.cap")) == "409 already_done"
    expect outcome(upload(ann, "firsu", "mon.cap")) == "409 key_reused"
    expect outcome(upload(ann, "first", "tue.cap")) == "409 key_reused"
    expect outcome(upload(ann, "first", "mon.cap")) == "409 already_done"
    expect listed(ann.get("/captures"), "items", ["file_name", "size"]) == ["mon.cap 5"]
  })
}

// `upload` takes only a name that's UTF-8, so this writes the form itself.
fn upload_named(client: TestClient, file_name: [u8]) -> Reply {
  form = concat([
    "--edge\r\nContent-Disposition: form-data; name=\"capture\"; filename=\"",
    file_name,
    "\"\r\n\r\nfirst\r\n--edge--\r\n",
  ])
  client.with_header("content-type", "multipart/form-data; boundary=edge")
    .call_with_bytes("POST", "/captures", form)
}

test "under a key, names that aren't UTF-8 are compared as they're saved" {
  with_server(() => {
    ann = with_key(add_archivist("ann"), :monday)
    accepted = upload_named(ann, concat(["a", [0xff], ".cap"]))
    expect accepted.status() == 202 and accepted.text_at("file_name") == "a\u{fffd}.cap"
    expect outcome(upload_named(ann, concat(["a", [0xfe], ".cap"]))) == "409 already_done"
    expect outcome(upload_named(ann, concat(["b", [0xff], ".cap"]))) == "409 key_reused"
  })
}

test "a used key refuses any upload for a day, even of a different file, and saves nothing" {
  set_time_limit(5m)
  with_server(() => {
    ann = add_archivist("ann").with_header("idempotency-key", "monday")
    expect upload(ann, "first").status() == 202
    expect outcome(upload(ann, "first")) == "409 already_done"
    expect outcome(upload(ann, "another", "other.cap")) == "409 key_reused"

    expect listed(ann.get("/captures"), "items", ["file_name", "size"]) == ["evening.cap 5"]
    expect upload(ann.with_header("idempotency-key", "tuesday"), "another").status() == 202

    // Deleting the capture doesn't free its key.
    expect ann.with_header("idempotency-key", "delete").delete("/captures/1").status() == 204
    wait(23h)
    expect upload(ann, "first").text_at("code") == "already_done"
    wait(2h)
    expect upload(ann, "first").status() == 202
  })
}

test "a key isn't used up by someone else's upload, or by one that was refused" {
  with_server(() => {
    ann = add_archivist("ann").with_header("idempotency-key", "monday")
    bo = add_archivist("bo").with_header("idempotency-key", "monday")
    expect upload(bo, "first").status() == 202
    expect upload(ann, "first", "n".repeat(256)).status() == 400
    expect upload(ann, "first").status() == 202
  })
}

test "a key tells the largest files apart by their last byte, even after a deletion" {
  set_time_limit(5m)
  first = List.filled(10_000_000, u8(0))
  second = concat([first[1..], [1]])
  with_server(() => {
    ann = add_archivist("ann")
    keyed = ann.with_header("idempotency-key", "big")
    expect outcome(upload(keyed, first)) == "202"
    expect outcome(upload(keyed, second)) == "409 key_reused"

    expect ann.delete("/captures/1").status() == 204
    expect outcome(upload(keyed, first)) == "409 already_done"
    expect outcome(upload(keyed, second)) == "409 key_reused"

    move_clock(25h)
    expect outcome(upload(keyed, second)) == "202"
  })
}

test "an upload's key is judged after its form is read, and before the limits" {
  with_server(inserts: [all_but_one], () => {
    expect upload(admin().with_header("idempotency-key", " "), "").text_at("code") == "odd_key"

    keyed = with_key(admin(), :monday)
    expect outcome(upload(keyed, "first")) == "202"
    expect upload(keyed, "first").header("x-key-conflict") == "already_done"
    expect upload(keyed, "first", "n".repeat(256)).header("x-key-conflict") == "key_reused"
    expect outcome(post_form(keyed, [:field("capture", "first")])) == "400"
    expect outcome(upload(with_key(admin(), :tuesday), "first")) == "409 quota"
  })
}

test "the records of old keys don't pile up" {
  with_server(() => {
    ann = add_archivist("ann")
    for day in 0..5 {
      expect outcome(upload(ann.with_header("idempotency-key", "day {day}"), "")) == "202"
      move_clock(25h)
    }

    expect count_of("select count(*) from upload_key") == 2
  })
}

test "of two files that are each sent twice at once under one key, one is saved" {
  set_time_limit(5m)
  with_server(() => {
    (ann, bo) = (with_key(add_archivist("ann"), :monday), with_key(add_archivist("bo"), :monday))
    files = ["a", "a", "bb", "bb"]
    simulate(only: [], () => {
      outcomes = tasks.map(files, file => outcome(upload(ann, file)))
      expect outcomes.sorted() == ["202", "409 already_done", "409 key_reused", "409 key_reused"]

      saved = files[outcomes.find("202") else panic("one was accepted")]
      expect files[outcomes.find("409 already_done") else panic("one was a retry")] == saved
      expect listed(ann.get("/captures"), "items", ["size"]) == ["{saved.size}"]
    })

    expect outcome(upload(bo, "ccc")) == "202"
  })
}

test "whatever fails, a key stands for the one file that was saved under it" {
  set_time_limit(5m)
  with_server(() => {
    ann = with_key(add_archivist("ann"), :monday)
    form = multipart.encode([:file("capture", "evening.cap", "", "a")])
    simulate(() => { _ = send_form(ann, form) })

    // The first may have been saved, and if it wasn't, this is.
    other = outcome(upload(ann, "bb"))
    (size, again) = (count_of("select size from capture"), outcome(upload(ann, "a")))
    expect (size, other, again) is (1, "409 key_reused", "409 already_done")
      | (2, "202", "409 key_reused")
  })
}

// ## Keys against a plain model

// Files that are easy to take for each other.
table File   | file_name: Str | content: Str {
  first      | "mon.cap"      | "first"
  other_byte | "mon.cap"      | "firsu"
  other_name | "Mon.cap"      | "first"
  shifted    | "mon.capf"     | "irst"
  empty      | "mon.cap"      | ""
}

type KeyUse = sent(File) | deleted(Int)

data Kept { id: Int, file: File }

// What one archivist has, by the rules in NOTES.md.
data KeyModel {
  used: Map<KeyHeader, (KeyUse, Duration)> = Map(),  // with the time since each was used
  kept: List<Kept> = [],
  latest_id: Int = 0,
}

// Returns the outcome of a request that its key stops, or none if it goes ahead.
fn KeyModel.stopped(self, key: KeyHeader, wanted: KeyUse) -> Text? {
  (earlier, age) = try @used.get(key)
  if key is :absent or age > 24h { return none }
  if earlier != wanted { return "409 key_reused" }
  if wanted is :sent(_) { "409 already_done" } else { "204" }
}

fn KeyModel.send(edit self, client: TestClient, key: KeyHeader, file: File) {
  reply = upload(with_key(client, key), file.content, file.file_name)
  expect outcome(reply) == (@stopped(key, :sent(file)) else "202")
  if reply.status() != 202 { return }
  @used[key] = (:sent(file), 0s)
  @latest_id = reply.int_at("id")
  @kept.push(Kept { id: @latest_id, file })
}

// Deletes their latest capture, whether or not it's still there.
fn KeyModel.delete(edit self, client: TestClient, key: KeyHeader) {
  id = @latest_id
  reply = with_key(client, key).delete("/captures/{id}")
  if @stopped(key, :deleted(id)) is some(stopped) {
    expect outcome(reply) == stopped
  } else if @kept.any(capture => capture.id == id) {
    expect outcome(reply) == "204"
    @used[key] = (:deleted(id), 0s)
    @kept.retain(capture => capture.id != id)
  } else {
    expect outcome(reply) == "404"
  }
}

// A generated list of steps is usually too short to use a key twice, so this draws long ones.
test "whatever keys were used for, an upload is done only if that file was saved" {
  set_time_limit(5m)
  var rng = random.new(each(1, 2, 3))
  with_server(() => {
    clients = [add_archivist("ann"), add_archivist("bo")]
    var models = [KeyModel {}, KeyModel {}]
    for _ in 0..120 {
      (who, key) = (rng.below(2), KeyHeader.all[rng.below(KeyHeader.all.size)])
      match rng.below(10) {
        0 => {
          move_clock(13h)
          for edit model in models {
            for _, edit use in model.used { use.1 += 13h }
          }
        }
        1..=2 => models[who].delete(clients[who], key)
        else => models[who].send(clients[who], key, File.all[rng.below(File.all.size)])
      }
    }

    for who, model in models {
      expect model.kept.map(kept => "{who + 2} {kept.id} {kept.file.file_name} {kept.file.content}")
        == saved_captures().filter(line => line.starts_with("{who + 2} "))
    }
  })
}
