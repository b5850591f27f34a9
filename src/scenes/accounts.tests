// Accounts, and what ends their tokens.
import keys
import tasks
import server/scenarios { anonymous, wait }
import server/test_db
import /src/main { with_server }
import ./helpers {
  add_person, admin, fake_keys, found_by, hold_lock, post_sense, waiting_for, with_token,
}

with scenarios, Keys, keys.KeyChecks = fake_keys()

test "only an admin hands out tokens, and a new token ends the last one" {
  with_server(() => {
    ruth = add_person("ruth", :reviewer)
    expect post_sense(ruth, "pik").status() == 201
    expect post_sense(anonymous(), "dok").status() == 401
    expect ruth.post("/accounts", `{"name":"eve","role":"admin"}`).status() == 403
    expect ruth.post("/accounts/2/token", "").status() == 403
    expect admin().post("/accounts/2/token", "").status() == 201
    expect post_sense(ruth, "dok").status() == 401
  })
}

test "an admin finds an account, and takes its token away" {
  with_server(() => {
    ann = add_person("ann", :contributor)
    expect ann.get("/senses").status() == 200
    expect admin().get("/accounts").json_at("items.1")
      == `{"id":2,"name":"ann","role":"contributor"}`
    expect admin().delete("/accounts/2/token").status() == 204
    expect ann.get("/senses").status() == 401
  })
}

test "a request for a token that's sent again gets a new one, whatever its Idempotency-Key" {
  with_server(() => {
    id = admin().post("/accounts", `{"name":"ann","role":"contributor"}`).int_at("id")
    retrying = admin().with_header("idempotency-key", "k")
    replies = List.filled_by(2, _ => retrying.post("/accounts/{id}/token", ""))
    expect replies.map(reply => reply.status()) == [201, 201]
    expect replies.map(reply => with_token("ann", reply.text_at("token")).get("/senses").status())
      == [401, 200]
  })
}

test "ADMIN_TOKEN still signs in after account 1's token is replaced or ended" {
  with_server(() => {
    stored = with_token("stored", admin().post("/accounts/1/token", "").text_at("token"))
    expect stored.get("/accounts").status() == 200 and admin().get("/accounts").status() == 200

    expect stored.delete("/accounts/1/token").status() == 204
    expect stored.get("/accounts").status() == 401 and admin().get("/accounts").status() == 200
  })
}

test "an admin whose token is ended can't get a new one by a request that's under way" {
  with_server(() => {
    eve = add_person("eve", :admin)
    statuses = tasks.map_index(2, i => {
      if i == 0 {
        return eve.with_slow_body(1s).post("/accounts/2/token", "\{}").status()
      }

      wait(200ms)
      admin().delete("/accounts/2/token").status()
    })

    expect statuses == [401, 204]
  })
}

// This finds each route by itself, including any that's added later.
test "no write goes through once its token has been ended or replaced" {
  how = each("DELETE", "POST")
  with_server(() => {
    for (method, pattern) in scenarios.served_routes() {
      if method == "GET" { continue }
      eve = with_token("eve", admin().post("/accounts/1/token", "").text_at("token"))
      _ = tasks.map_index(2, i => {
        if i == 0 {
          path = scenarios.fill_in_path(pattern, ["1"])[0]
          expect eve.with_slow_body(1s).call(method, path, "\{}").status() == 401
        } else {
          wait(200ms)
          expect admin().call(how, "/accounts/1/token", "").status() < 300
        }
      })
    }
  })
}

test "an ended token leaves no new one behind, in whatever order the two requests run" {
  with_server(() => {
    eve = add_person("eve", :admin)
    _ = simulate(only: [], () => tasks.map_index(2, i => {
      if i == 0 {
        expect eve.post("/accounts/2/token", "").status() is 201 | 401
      } else {
        expect admin().delete("/accounts/2/token").status() == 204
      }
    }))

    expect test_db.rows("select id from account where token_hash is not null").is_empty()
  })
}

test "a write that's held up in the database isn't saved after its token has ended" {
  (how, status) = each(("DELETE", 204), ("POST", 201))
  with_server(() => {
    ann = add_person("ann", :contributor)
    (let_go_at, written, ended_at) = tasks.all(
      () => hold_lock("lock table sense", 1500ms),
      () => {
        wait(500ms)
        post_sense(ann, "pik").status()
      },
      () => {
        wait(1s)
        expect waiting_for("sense") == 1
        expect admin().call(how, "/accounts/2/token", "").status() == status
        Clock.monotonic()
      },
    )

    expect (written, found_by("pik").size) == if ended_at < let_go_at { (401, 0) } else { (201, 1) }
    expect post_sense(ann, "dok").status() == 401
  })
}
