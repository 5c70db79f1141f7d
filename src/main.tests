// These tests run the real server beside an empty database, on a simulated network and clock.
import json
import keys { FakeKeys }
import server/db { Schema }
import server/scenarios { Reply, TestClient, anonymous, as_user }
import server/test_db

with scenarios

const admin_token: Str = "the admin's token for tests"

// The test database accepts any client, so its password is empty.
with Keys, KeyChecks =
  FakeKeys.with_keys([("DATABASE_URL", "".bytes), ("ADMIN_TOKEN", admin_token.bytes)])

fn with_server(scene: fn()) { test_db.run(main, database.Migrations.steps, scene) }

fn with_token(name: Str, token: Str) -> TestClient {
  as_user(name).with_header("authorization", "Bearer {token}")
}

fn admin() -> TestClient { with_token("admin", admin_token) }

fn id_of(reply: Reply) -> Int {
  expect reply.status() == 201
  reply.int_at("id")
}

fn hire(role: Role) -> TestClient {
  body = json.object().put("name", role.name).put("role", role.name).finish()
  id = id_of(admin().post("/accounts", body))
  with_token(role.name, admin().post("/accounts/{id}/token", "").text_at("token"))
}

// ## Accounts and departments

test "only an admin hands out tokens, and a new token ends the last one" {
  with_server(() => {
    yard = hire(:yard)
    expect anonymous().post("/accounts/2/token", "").status() == 401
    expect yard.post("/accounts/2/token", "").status() == 403
    expect admin().post("/accounts/2/token", "").status() == 201
    expect yard.post("/accounts/2/token", "").status() == 401
  })
}

test "a department needs a name of its own" {
  with_server(() => {
    expect admin().post("/departments", `{"name":"Parks"}`).text_at("name") == "Parks"
    expect admin().post("/departments", `{"name":"Parks"}`).text_at("code") == "name_taken"
    expect admin().post("/departments", `{"name":" "}`).status() == 400
  })
}
