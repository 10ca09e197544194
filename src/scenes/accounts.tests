// Adding and listing accounts, and issuing and ending their tokens.
import random
import tasks
import server/scenarios { Reply, TestClient, anonymous, becomes_true, kill, start, wait }
import server/test_db
import ../broadcast { evening }
import ../main
import ./helpers {
  KeyHeader, add_archivist, add_staff, admin, count_of, issue_token, listed, post_account, upload,
  while_holding, with_key, with_server,
}

with main

fn accounts_in(reply: Reply) -> List<Text> {
  listed(reply, "items", ["id", "name", "role", "has_token"])
}

// Sam is account 3. He adds `spare`, which has a token, and `idle`. Returns Ann, Sam and the spare.
fn add_sam_and_his_accounts() -> (TestClient, TestClient, TestClient) {
  ann = add_archivist("ann")
  sam = issue_token(admin(), add_staff(admin(), "sam"))
  spare = issue_token(sam, add_staff(sam, "spare"))
  _ = add_staff(sam, "idle")
  (ann, sam, spare)
}

test "an account needs a known role, and a name of 1 to 100 characters that others may share" {
  with_server(() => {
    for name in ["", "é".repeat(101)] {
      expect post_account(admin(), name, "archivist").status() == 400
    }

    expect post_account(admin(), "ann", "admin").status() == 400
    for name in ["é".repeat(100), "ann", "ann"] {
      expect post_account(admin(), name, "archivist").status() == 201
    }

    expect admin().post("/accounts/99/token", "").status() == 404
  })
}

test "only staff hand out tokens, and a new token ends the last one" {
  with_server(() => {
    ann = add_archivist("ann")
    expect upload(ann, "").status() == 202 and upload(anonymous(), "").status() == 401
    expect ann.post("/accounts/2/token", "").status() == 403
    expect admin().post("/accounts/2/token", "").status() == 201
    expect upload(ann, "").status() == 401
  })
}

test "staff see every account, and whether it has a token" {
  with_server(() => {
    (ann, sam, _) = add_sam_and_his_accounts()
    all: List<Text> = [
      "1 admin staff false",
      "2 ann archivist true",
      "3 sam staff true",
      "4 spare staff true",
      "5 idle staff false",
    ]
    expect accounts_in(admin().get("/accounts")) == all and accounts_in(sam.get("/accounts")) == all
    expect sam.get("/accounts").json_at("items.1")
      == `{"id":2,"name":"ann","role":"archivist","has_token":true}`

    first = sam.get("/accounts?limit=2")
    expect accounts_in(first) == all[..2]
    expect accounts_in(sam.get("/accounts?limit=2&after={first.text_at("next")}")) == all[2..4]
    expect sam.get("/accounts?limit=101").status() == 400

    expect ann.get("/accounts").status() == 403 and anonymous().get("/accounts").status() == 401
  })
}

test "staff end tokens, which stay ended after a restart" {
  with_server(() => {
    (ann, sam, spare) = add_sam_and_his_accounts()
    for id in [2, 3, 99] { expect ann.delete("/accounts/{id}/token").status() == 403 }
    expect anonymous().delete("/accounts/3/token").status() == 401
    expect [ann, sam, spare].all(client => client.get("/captures").status() == 200)

    for id in [3, 4, 5] {
      expect admin().delete("/accounts/{id}/token").status() == 204
    }

    expect admin().delete("/accounts/99/token").status() == 404
    for _ in 0..2 {
      expect [ann, sam, spare].map(client => client.get("/captures").status()) == [200, 401, 401]
      expect listed(admin().get("/accounts"), "items", ["has_token"])
        == ["false", "true", "false", "false", "false"]
      kill()
      start([])
    }
  })
}

test "an account whose token is ended keeps its captures, and a used key ends the next one too" {
  set_time_limit(5m)
  with_server(() => {
    (ann, out) = (add_archivist("ann"), admin().with_header("idempotency-key", "out"))

    // The lock keeps the capture waiting.
    while_holding("lock table page", () => {
      expect upload(ann, evening()).status() == 202
      expect out.delete("/accounts/2/token").status() == 204
      expect ann.get("/captures").status() == 401
    })

    expect becomes_true(10m, () => count_of("select count(*) from page") == 3)
    again = issue_token(admin(), 2)
    expect again.get("/captures/1").text_at("status") == "decoded"
    expect ann.get("/captures/1").status() == 401

    expect out.delete("/accounts/2/token").status() == 204
    expect again.get("/captures/1").status() == 401
  })
}

test "a token for the admin's account can end itself, and ADMIN_TOKEN still works" {
  with_server(() => {
    issued = issue_token(admin(), 1)
    expect accounts_in(issued.get("/accounts")) == ["1 admin staff true"]
    expect issued.delete("/accounts/1/token").status() == 204
    expect issued.get("/accounts").status() == 401
    expect accounts_in(admin().get("/accounts")) == ["1 admin staff false"]
  })
}

// ## Tokens that are ended while they're in use

// A request is signed in when its headers arrive, and its sender chooses when the body does. The
// library signs it in again only if that takes a few seconds.
test "someone whose token is ended can't get back in by a request that they'd begun" {
  with_server(() => {
    sam = issue_token(admin(), add_staff(admin(), "sam"))
    (comeback, _) = tasks.all(
      () => sam.with_slow_body(1s).post("/accounts/2/token", " ".repeat(100)),
      () => {
        wait(500ms)
        expect admin().delete("/accounts/2/token").status() == 204
      },
    )

    expect accounts_in(admin().get("/accounts")) == ["1 admin staff false", "2 sam staff false"]
    expect comeback.status() == 401
  })
}

// Every route that changes accounts. Ann is account 2.
table StaffWrite | method: Str | path: Str           | body: Str {
  add_account    | "POST"      | "/accounts"         | `{"name":"spare","role":"staff"}`
  issue_token    | "POST"      | "/accounts/2/token" | ""
  end_token      | "DELETE"    | "/accounts/2/token" | ""
}

fn saved_accounts() -> List<List<Text?>> {
  test_db.rows("select account::text from account order by id")
}

test "once a token has been ended or replaced, no request that has it changes any account" {
  set_time_limit(5m)
  (write, account, ending) = (each(StaffWrite.all), each(1, 3), each("DELETE", "POST"))
  body_takes = each(0s, 1s)
  with_server(() => {
    _ = add_archivist("ann")
    expect add_staff(admin(), "sam") == 3
    leaver = issue_token(admin(), account).with_slow_body(body_takes)
    (_, status, when_ended) = tasks.all(
      // If the request's body is quick, it waits here, and is part done when the token is ended.
      () => while_holding("select from account where id = 2 for update", () => wait(2s)),
      () => {
        wait(500ms)
        leaver.call(write.method, write.path, write.body.pad_end(100)).status()
      },
      () => {
        wait(1s)
        expect admin().call(ending, "/accounts/{account}/token", "").status() is 201 | 204
        saved_accounts()
      },
    )

    expect saved_accounts() == when_ended
    expect if body_takes == 0s { status is 201 | 204 } else { status == 401 }
  })
}

test "of two staff who end each other's tokens at once, one is left" {
  set_time_limit(5m)
  with_server(() => {
    (_, sam, spare) = add_sam_and_his_accounts()
    simulate(only: [], () => {
      statuses = tasks.all(
        () => sam.delete("/accounts/4/token").status(),
        () => spare.delete("/accounts/3/token").status(),
      )
      has_token = listed(admin().get("/accounts"), "items", ["has_token"])[2..4].join(" ")
      expect (statuses, has_token) == ((204, 401), "true false")
        or (statuses, has_token) == ((401, 204), "false true")
    })
  })
}

data Issued { account: Int, client: TestClient, works: Bool = true }

test "however tokens are issued and ended, those that work are the ones that the list shows" {
  set_time_limit(5m)
  var rng = random.new(each(1, 2))
  with_server(() => {
    var tokens: List<Issued> = [Issued { account: 2, client: add_archivist("ann") }]
    expect add_staff(admin(), "sam") == 3
    for _ in 0..25 {
      staff = [admin()]
        + tokens.filter(token => token.works and token.account != 2).map(token => copy token.client)
      by = with_key(staff[rng.below(staff.size)], KeyHeader.all[rng.below(KeyHeader.all.size)])
      account = 1 + rng.below(3)
      for edit token in tokens { token.works = token.works and token.account != account }
      if rng.below(2) == 0 {
        tokens.push(Issued { account, client: issue_token(by, account) })
      } else {
        expect by.delete("/accounts/{account}/token").status() == 204
      }

      for token in tokens {
        expect token.client.get("/captures").status() == if token.works { 200 } else { 401 }
      }

      expect listed(admin().get("/accounts"), "items", ["has_token"])
        == [1, 2, 3].map(id => "{tokens.any(token => token.works and token.account == id)}")
    }
  })
}
