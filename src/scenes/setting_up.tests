// Adding and correcting departments, winters, piles and loaders.
import json
import sql
import tasks
import server/scenarios
import ../plain_log { Kind }
import ./helpers/replies { id_of, is_conflict }
import ./helpers/server { admin, hire, with_rows, with_server }
import ./helpers/yards {
  add_department, add_loader, add_pile, add_winter, january, on, open_yard, void,
}

with scenarios

// ## Departments

test "a department needs a name of its own" {
  with_server(() => {
    expect admin().post("/departments", `{"name":"Parks"}`).text_at("name") == "Parks"
    expect admin().post("/departments", `{"name":"Parks"}`).text_at("code") == "name_taken"
    expect admin().post("/departments", `{"name":" "}`).status() == 400
    expect hire(:yard).get("/departments").json_at("items") == `[{"id":1,"name":"Parks"}]`
  })
}

test "a department's name is taken whatever its outer spaces, and the case of A to Z" {
  with_server(() => {
    for name in ["Parks", " Écoles "] { expect add_department(name).text_at("name") == name }
    for name in ["parks", " PARKS ", "Parks  ", "ÉCOLES"] {
      refused = add_department(name)
      expect is_conflict(refused, "name_taken")
    }

    for name in ["Parks East", "Parks  East", "ParksEast", "Park", "P_rks", "écoles"] {
      expect add_department(name).status() == 201
    }
  })
}

test "of matching departments that are added at once, only one is kept" {
  names = ["Parks", "Parks", "parks", " PARKS "]
  with_server(() => {
    replies = tasks.map_index(names.size, i => add_department(names[i]))
    refused = replies.filter(reply => reply.status() != 201)
    expect refused.map(reply => reply.text_at("code")) == ["name_taken", "name_taken", "name_taken"]
    expect admin().get("/departments").int_at("items.size") == 1
  })
}

test "departments that already matched are both still reported" {
  rows: [Sql] = ["insert into department (name) values ('Parks'), ('parks')"]

  with_rows(rows, :before_set_asides, () => {
    report = admin().get("/winters/{id_of(add_winter())}/report")
    expect report.text_at("total.charges.0.name") == "Parks"
    expect report.text_at("total.charges.1.name") == "parks"
    expect add_department("PARKS").text_at("code") == "name_taken"
  })
}

// ## Winters and piles

test "a winter needs a name of its own, and has to end after it starts" {
  with_server(() => {
    expect add_winter().status() == 201 and add_winter().status() == 409
    backward = `{"name":"B","planned_tons_per_storm":9,"starts_at":"2027-01-02T00:00:00Z","ends_at":"2027-01-01T00:00:00Z"}`
    expect admin().post("/winters", backward).status() == 400
    expect hire(:yard).get("/winters").int_at("items.size") == 1
  })
}

test "each winter has its own piles" {
  with_server(() => {
    (first, second) = (id_of(add_winter("A")), id_of(add_winter("B")))
    expect add_pile(first).status() == 201 and add_pile(first).status() == 409
    expect add_pile(second).status() == 201 and add_pile(99).status() == 404
    expect admin().get("/winters/{first}/piles").int_at("items.size") == 1
    expect admin().get("/winters/99/piles").status() == 404
  })
}

test "a pile can be corrected, but not so that it's impossible" {
  with_server(() => {
    winter = id_of(add_winter())
    (pile, _) = (id_of(add_pile(winter)), add_pile(winter, "South"))
    corrected = admin().patch("/piles/{pile}", `{"lb_per_cubic_ft":72.5}`)
    expect corrected.json_at("lb_per_cubic_ft") == "72.50" and corrected.text_at("name") == "North"
    expect admin().patch("/piles/{pile}", `{"opening_tons":0}`).status() == 400
    expect admin().patch("/piles/{pile}", `{"lb_per_cubic_ft":1200}`).status() == 400
    expect admin().patch("/piles/{pile}", `{"name":"South"}`).status() == 409
    expect admin().patch("/piles/99", `{"name":"East"}`).status() == 404
  })
}

// ## Loaders

test "a loader's nominal weight has to be within its bounds" {
  with_server(() => {
    winter = id_of(add_winter())
    too_light = `{"name":"Cat","nominal_tons":1,"min_tons":1.5,"max_tons":2.5}`
    expect admin().post("/winters/{winter}/loaders", too_light).status() == 400

    loader = id_of(add_loader(winter, "Cat"))
    expect add_loader(winter, "Cat").text_at("code") == "name_taken"
    expect admin().patch("/loaders/{loader}", `{"max_tons":1.9}`).status() == 400
    expect admin().patch("/loaders/{loader}", `{"max_tons":2}`).status() == 200
    expect admin().get("/winters/{winter}/loaders").json_at("items.0.max_tons") == "2.0000"
  })
}

test "when two loaders are added at once, only one gets the last place" {
  rows: [Sql] = [
    "insert into winter values (1, 'Full', '2026-11-01Z', '2027-05-01Z', 100)",
    "insert into loader (winter_id, name, nominal_tons, min_tons, max_tons) select 1, n::text, 2, 1, 3 from generate_series(1, 199) n",
  ]

  with_rows(rows, :current, () => {
    replies = tasks.map_index(2, i => add_loader(1, "Extra {i}"))
    expect replies.map(reply => reply.status()).sorted() == [201, 409]
  })
}

// ## Correcting a winter

test "a winter can be moved to dates that don't overlap its old ones" {
  with_server(() => {
    yard = open_yard()
    dates = json.object().put("starts_at", on(11, 1)).put("ends_at", on(5, 1))
    expect admin().patch("/winters/{yard.winter}", dates.finish()).status() == 200
    expect yard.deliver(on(11, 1), 1, 80).status() == 201 and yard.close().status() == 201
  })
}

test "a winter can't be cut short in the middle of a storm" {
  with_server(() => {
    yard = open_yard()
    _ = id_of(yard.storm(january(7), january(9)))
    path = "/winters/{yard.winter}"
    expect admin().patch(path, `{"ends_at":"2027-01-08T00:00:00Z"}`).status() == 409
    expect admin().patch(path, `{"ends_at":"2027-01-09T00:00:00Z"}`).status() == 200
  })
}

test "a winter's plan can be corrected, and its dates unless they'd leave out an entry" {
  with_server(() => {
    yard = open_yard()
    path = "/winters/{yard.winter}"
    expect admin().patch(path, `{"planned_tons_per_storm":250}`).status() == 200
    expect yard.report().json_at("supply.storms_left") == "4.0"

    for kind in Kind.all {
      id = id_of(yard.log_one(kind, day: 9))
      for dates in [`{"starts_at":"2027-01-09T00:00:01Z"}`, `{"ends_at":"2027-01-08T00:00:00Z"}`] {
        expect admin().patch(path, dates).text_at("code") == "entries_outside"
      }

      expect void(admin(), kind, id).status() == 204
    }

    expect admin().patch(path, `{"ends_at":"2026-01-08T00:00:00Z"}`).status() == 400
    expect admin().patch(path, `{"ends_at":"2027-01-08T00:00:00Z"}`).status() == 200
    expect yard.deliver(january(9), 1, 80).text_at("code") == "outside_winter"
  })
}

test "a winter can't be cut short just as a later entry is logged" {
  with_server(() => {
    yard = open_yard()
    statuses = tasks.map_index(2, i => match i {
      0 => admin().patch("/winters/{yard.winter}", `{"ends_at":"2027-01-08T00:00:00Z"}`).status()
      else => yard.deliver(january(9), 1, 80).status()
    })

    expect statuses == [200, 400] or statuses == [409, 201]
  })
}
