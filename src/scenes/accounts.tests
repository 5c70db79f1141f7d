// Accounts and their tokens.
import sql
import server/scenarios { anonymous }
import ./helpers/replies { is_conflict }
import ./helpers/server { admin, held_open, hire, with_rows, with_server, with_token }

with scenarios

test "only an admin hands out tokens, and a new token ends the last one" {
  with_server(() => {
    yard = hire(:yard)
    expect anonymous().post("/accounts/2/token", "").status() == 401
    expect yard.post("/accounts/2/token", "").status() == 403
    expect admin().post("/accounts/2/token", "").status() == 201
    expect yard.post("/accounts/2/token", "").status() == 401
  })
}

test "someone who has left can't sign in, but their account is still listed" {
  with_server(() => {
    surveyor = hire(:surveyor)
    expect admin().delete("/accounts/2/token").status() == 204
    expect surveyor.get("/winters").status() == 401
    expect admin().get("/accounts").json_at("items.1")
      == `{"id":2,"name":"surveyor","role":"surveyor"}`
  })
}

test "an admin who is dismissed during a request can't use it to get a new token" {
  with_server(() => {
    reply = held_open(hire(:admin), "POST", "/accounts/2/token", () => {
      expect admin().delete("/accounts/2/token").status() == 204
    })

    expect reply.status() == 401
  })
}

test "nobody can make a token for the settings' account" {
  with_server(() => {
    for person in [admin(), hire(:admin)] {
      refused = person.post("/accounts/1/token", "")
      expect is_conflict(refused, "settings_account")
    }

    expect hire(:yard).post("/accounts/1/token", "").status() == 403
    expect admin().delete("/accounts/1/token").status() == 204
    expect admin().get("/accounts").status() == 200
  })
}

test "a stored token for the settings' account no longer signs in, and another's still does" {
  (backdoor, surveyors) = ("a".repeat(43), "b".repeat(43))
  rows: [Sql] = [
    "update account set token_hash = sha256(repeat('a', 43)::bytea)",
    "insert into account (name, role, token_hash) values ('Sue', 'surveyor', sha256(repeat('b', 43)::bytea))",
  ]

  with_rows(rows, :before_revised_fit, () => {
    expect with_token("surveyor", surveyors).get("/winters").status() == 200
    expect admin().get("/accounts").status() == 200
    expect with_token("dismissed", backdoor).get("/winters").status() == 401
    expect with_token("dismissed", backdoor).post("/accounts/2/token", "").status() == 401
  })
}
