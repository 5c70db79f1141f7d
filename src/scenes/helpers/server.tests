// Runs the real server beside a database, on a simulated network and clock, and signs people in.
import json
import sql
import tasks
import server/db { Schema }
import server/scenarios { Reply, TestClient, as_user, fill_in_path, served_routes, wait }
import server/test_db
import ../../access { Role }
import ../../database
import ../../main
import ./replies { id_of }

const admin_token: Str = "the admin's token for tests"

pub fn with_server(scene: fn()) { with_rows([], :current, scene) }

// How many of the migrations a database has had. Each older one is as a released build left it.
pub table Age        | migrations: Int {
  before_set_asides  | 15  // Departments' names could also still match.
  before_statements  | 16
  before_removals    | 20
  before_revised_fit | 23  // Account 1 could have a stored token, and any survey could be voided.
  current            | database.Migrations.steps.size
}

// Starts with a database of this age that has these rows. The server runs the other migrations.
pub fn with_rows(rows: [Sql], age: Age, scene: fn()) {
  migrations = database.Migrations.steps[..age.migrations]
  test_db.run(main.main, migrations, settings: ["ADMIN_TOKEN={admin_token}"], inserts: rows, scene)
}

pub fn with_token(name: Str, token: Str) -> TestClient {
  as_user(name).with_header("authorization", "Bearer {token}")
}

pub fn admin() -> TestClient { with_token("admin", admin_token) }

pub fn hire(role: Role) -> TestClient {
  body = json.object().put("name", role.name).put("role", role.name).finish()
  id = id_of(admin().post("/accounts", body))
  with_token(role.name, admin().post("/accounts/{id}/token", "").text_at("token"))
}

// The headers arrive at once, and the body takes two seconds, with `meanwhile` halfway. After
// three, the library would sign the caller in again by itself.
pub fn held_open(by: TestClient, method: Str, path: Str, meanwhile: fn()) -> Reply {
  (reply, _) = tasks.all(
    () => by.with_slow_body(2s).call(method, path, "\{        }"),
    () => {
      wait(1s)
      meanwhile()
    },
  )

  reply
}

// All that can be read of the first winter.
pub fn whole_winter() -> List<Text> {
  served_routes()
    .filter(((method, route)) => method == "GET" and route != "/statements/:id")
    .map(((_, route)) => {
      reply = admin().get(fill_in_path(route, ["1"])[0])
      expect reply.status() == 200
      copy reply.body
    })
}
