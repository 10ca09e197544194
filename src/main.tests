// These tests run the real server beside an empty database, on a simulated network and clock.
import json
import keys { FakeKeys }
import multipart
import server/db { Schema }
import server/scenarios { Reply, TestClient, anonymous, as_user }
import server/test_db

with scenarios

const admin_token: Str = "the admin's token for tests"

// The test database accepts any client, so its password is empty.
with Keys, KeyChecks =
  FakeKeys.with_keys([("DATABASE_URL", "".bytes), ("ADMIN_TOKEN", admin_token.bytes)])

fn with_server(scene: fn()) { test_db.run(main, database.Migrations.steps, scene) }

fn with_token(name: Str, token: Str) -> TestClient {
  as_user(name).with_header("authorization", "Bearer {token}")
}

fn admin() -> TestClient { with_token("admin", admin_token) }

fn add_archivist(name: Str) -> TestClient {
  body = json.object().text("name", name).text("role", "archivist").finish()
  id = admin().post("/accounts", body).int_at("id")
  with_token(name, admin().post("/accounts/{id}/token", "").text_at("token"))
}

fn post_form(client: TestClient, parts: [multipart.Part]) -> Reply {
  form = multipart.encode(parts)
  client.with_header("content-type", form.content_type)
    .call_with_bytes("POST", "/captures", form.body)
}

fn upload(client: TestClient, content: [u8], file_name: Str = "evening.cap") -> Reply {
  post_form(client, [:file("capture", file_name, "", content)])
}

test "only staff hand out tokens, and a new token ends the last one" {
  with_server(() => {
    ann = add_archivist("ann")
    expect upload(ann, "").status() == 202 and upload(anonymous(), "").status() == 401
    expect ann.post("/accounts/2/token", "").status() == 403
    expect admin().post("/accounts/2/token", "").status() == 201
    expect upload(ann, "").status() == 401
  })
}

test "an upload is accepted with its name and size" {
  with_server(() => {
    accepted = upload(add_archivist("ann"), [0, 255, 13, 10])
    expect accepted.status() == 202
    expect accepted.text_at("file_name") == "evening.cap" and accepted.int_at("size") == 4
  })
}

test "an upload needs one file, with a name that can be saved" {
  with_server(() => {
    ann = add_archivist("ann")
    expect post_form(ann, [:field("capture", "text")]).status() == 400
    expect post_form(ann, [:file("capture", "a", "", "1"), :file("capture", "b", "", "2")]).status()
      == 400
    expect upload(ann, "", "n".repeat(255)).status() == 202
    expect upload(ann, "", "n".repeat(256)).status() == 400
  })
}
