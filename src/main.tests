// What has to hold of every route. The scenes on each topic are in scenes/, and what they share is
// in scenes/helpers/.
import server/access_test { Customer }
import server/request_search
import server/scenarios { anonymous, fill_in_path, served_routes }
import server/two_worlds
import ./plain_log { Kind }
import ./scenes/helpers/replies { id_of }
import ./scenes/helpers/server { admin, held_open, hire, with_server, with_token }
import ./scenes/helpers/yards {
  Yard, add_department, add_winter, january, open_yard, put_back, remove_department, set_aside,
  void,
}

with scenarios

test "each job is open to its own role and to an admin, and to nobody else" {
  with_server(() => {
    opened = open_yard()
    for at, role in Role.all {
      person = hire(role)
      yard = Yard { ..copy opened, staff: person, surveyor: person }
      for kind in Kind.all {
        needed: Role = if kind == :surveys { :surveyor } else { :yard }
        is_allowed = role == needed or role == :admin
        expect yard.log_one(kind, day: 1 + at).status() == if is_allowed { 201 } else { 403 }

        id = id_of(opened.log_one(kind, day: 11 + at))
        expect void(person, kind, id).status() == if is_allowed { 204 } else { 403 }
      }

      is_office = role is :budget | :admin
      expect person.get("/winters/{yard.winter}/report").status()
        == if is_office { 200 } else { 403 }

      expect yard.issue(january(1), by: person).status() == if is_office { 201 } else { 403 }
      for path in [
        "/winters/{yard.winter}/report?through={january(1)}",
        "/winters/{yard.winter}/statements",
        "/statements/{id_of(yard.issue(january(1)))}",
      ] {
        expect person.get(path).status() == if is_office { 200 } else { 403 }
      }

      survey = id_of(opened.log_one(:surveys, day: 21 + at))
      for reply in [set_aside(person, survey), put_back(person, survey), yard.reopen(by: person)] {
        expect reply.status() == if is_office { 204 } else { 403 }
      }
    }
  })
}

// This finds each route by itself, including any that are added later.
test "no route serves a caller whose token ended while their request was arriving" {
  ending = each("DELETE", "POST")  // It's revoked, or replaced.
  with_server(() => {
    yard = open_yard()
    for kind in Kind.all { _ = id_of(yard.log_one(kind)) }
    unvoided = id_of(yard.log_one(:surveys, day: 2))  // The first survey is voided along the way.
    _ = id_of(yard.issue(january(1)))
    unused = id_of(add_department("Prks"))
    id = id_of(admin().post("/accounts", `{"name":"Leaver","role":"admin"}`))
    token_path = "/accounts/{id}/token"

    var served = List<Text>()
    for (method, pattern) in served_routes().filter(route => route.1 != "/healthz") {
      row_id = match pattern {
        "/surveys/:id/set-aside" => unvoided
        "/departments/:id" => unused
        "/accounts/:id/token" => 2
        else => 1
      }

      path = fill_in_path(pattern, ["{row_id}"])[0]
      leaver = with_token("leaver", admin().post(token_path, "").text_at("token"))
      expect held_open(leaver, method, path, () => {}).status() is 200 | 201 | 204 | 400

      reply = held_open(leaver, method, path, () => {
        expect admin().call(ending, token_path, "").status() is 201 | 204
      })

      if reply.status() != 401 { served.push("{method} {pattern}: {reply.status()}") }
    }

    expect served == []
  })
}

test "nobody but an admin can tell who has an account" {
  set_time_limit(5m)
  two_worlds.run(with_server, worlds => {
    yard = open_yard()
    outsiders = [yard.staff, yard.surveyor, hire(:budget), anonymous()]
    _ = worlds.secretly(owner: admin(), outsiders, () => {
      admin().post("/accounts", `{"name":"Auditor","role":"budget"}`)
    })
  })
}

// Each employee works for the same city, so a "customer" here is just another winter.
fn set_up_winter(name: Str) -> Customer {
  yard = open_yard(prefix: name)
  (staff, surveyor, budget) = (yard.staff, yard.surveyor, hire(:budget))
  for day in 1..=2 {
    _ = id_of(yard.deliver(january(day), 20, 1_600))
    _ = id_of(yard.scoop(january(day), yard.cat, yard.streets, 10))
    _ = id_of(yard.survey(january(day), 1_000 - day))
    _ = id_of(yard.storm(january(day), january(day + 1)))
  }

  survey = yard.list(:surveys).int_at("items.0.id")
  expect set_aside(budget, survey).status() == 204
  _ = yard.report()
  _ = id_of(yard.issue(january(1), by: budget))
  expect remove_department(id_of(add_department("{name}Prks"))).status() == 204

  // Only a winter that has ended can be closed.
  ended = Yard { ..copy yard, winter: id_of(add_winter("{name} ended")) }
  expect ended.move("ends_at", january(20)).status() == 200
  _ = id_of(ended.close(through: january(20), by: budget))
  expect ended.reopen(by: budget).status() == 204

  writes = "POST PUT PATCH DELETE /* except"
  Customer {
    people: [admin(), staff, surveyor, budget],
    refused: [
      (
        staff,
        "{writes} /piles/:pile_id/deliveries /piles/:pile_id/scoops /winters/:winter_id/storms /deliveries/* /scoops/* /storms/*",
      ),
      (surveyor, "{writes} /piles/:pile_id/surveys /surveys/:id/void"),
      (
        budget,
        "{writes} /surveys/:id/set-aside /winters/:winter_id/statements /winters/:id/reopen",
      ),
      (staff, "GET /winters/:winter_id/report"),
      (surveyor, "GET /winters/:winter_id/report"),
      (staff, "GET /winters/:winter_id/statements"),
      (surveyor, "GET /winters/:winter_id/statements"),
      (staff, "GET /statements/:id"),
      (surveyor, "GET /statements/:id"),
      (staff, "GET /accounts"),
      (surveyor, "GET /accounts"),
      (budget, "GET /accounts"),
    ],
  }
}

// This finds each route by itself, including any that are added later.
test "each role is refused what isn't its job" {
  set_time_limit(5m)
  access_test.run(with_server, set_up_winter, [:shared("/*")])
}

test "no run of requests makes the server fail" (seed: request_search.Seed) {
  set_time_limit(5m)
  request_search.run(with_server, seed, set_up_winter)
}
