// Removing a department.
import random
import sql
import tasks
import server/scenarios { Reply, kill, start, wait }
import ../plain_log { PlainDepartment }
import ./helpers/replies { costs_in, id_of, is_conflict, line_in, names_in, usd_at }
import ./helpers/server { admin, hire, whole_winter, with_rows, with_server }
import ./helpers/yards { Yard, add_department, on, open_yard, remove_department, void }

with scenarios

fn is_no_department(reply: Reply) -> Bool {
  reply.status() == 400 and reply.text_at("field") == "department_id"
}

fn department_names() -> List<Text> { names_in(admin().get("/departments"), "items") }

const prks = 2

// The departments are Streets, Prks and Parks, whose ids are 1 to 3.
fn mistaken_yard() -> Yard {
  for name in ["Streets", "Prks", "Parks"] { _ = id_of(add_department(name)) }
  open_yard(:past, departments: (1, 3))
}

// Two winters that share those departments.
fn mistaken_yards() -> [Yard; 2] {
  [mistaken_yard(), open_yard(:past, prefix: "Another", departments: (1, 3))]
}

test "a mistaken department is removed once its scoops are voided, and its name is free again" {
  with_server(() => {
    yard = mistaken_yard()
    _ = id_of(yard.scoop(on(11, 10), yard.cat, yard.streets, 200))
    mistake = id_of(yard.scoop(on(11, 10), yard.cat, prks, 100))
    keyed = admin().with_header("idempotency-key", "typo")
    expect is_conflict(remove_department(prks, keyed), "department_in_use")
    expect yard.report().json_at("total.charges.1")
      == `{"department_id":2,"name":"Prks","tons":200.0000,"cost":16000.00}`

    expect void(yard.staff, :scoops, mistake).status() == 204
    _ = id_of(yard.scoop(on(11, 10), yard.cat, yard.parks, 100))
    for person in [yard.staff, yard.surveyor, hire(:budget)] {
      expect remove_department(prks, person).status() == 403
    }

    expect remove_department(prks, keyed).status() == 204
    expect admin().get("/departments").json_at("items")
      == `[{"id":1,"name":"Streets"},{"id":3,"name":"Parks"}]`
    for report in [yard.report(), yard.preview(on(11, 30))] {
      expect report.json_at("total.charges")
        == `[{"department_id":1,"name":"Streets","tons":400.0000,"cost":32000.00},`
          + `{"department_id":3,"name":"Parks","tons":200.0000,"cost":16000.00}]`
      expect report.json_at("piles.0.account") == report.json_at("total")
      expect costs_in(report) == [32_000, 16_000, 0, 32_000]
    }

    expect yard.list(:scoops).int_at("items.1.department_id") == prks
    expect yard.list(:scoops).int_at("items.1.trail.voided_by") == 2

    kill()
    start([])
    expect remove_department(prks, keyed).status() == 204
    expect remove_department(prks).status() == 404 and remove_department(99).status() == 404
    refused = yard.scoop(on(11, 10), yard.cat, prks, 1)
    expect is_no_department(refused)
      and refused.body == yard.scoop(on(11, 10), yard.cat, 99, 1).body

    statement = yard.issue(on(11, 30))
    expect names_in(statement, "lines") == ["Streets", "Parks"]
    expect [0, 1].map(at => usd_at(statement, "lines.{at}.amount_due")) == [32_000, 16_000]

    expect id_of(add_department("Prks")) == 4 and department_names() == ["Streets", "Parks", "Prks"]
    expect yard.report().json_at("total.charges.2")
      == `{"department_id":4,"name":"Prks","tons":0.0000,"cost":0.00}`
    expect is_no_department(yard.scoop(on(11, 10), yard.cat, prks, 1))
    expect add_department("prks").text_at("code") == "name_taken"
  })
}

test "scoops in any winter keep a department from being removed" {
  with_server(() => {
    [yard, other] = mistaken_yards()
    mistake = id_of(other.scoop(on(11, 10), other.cat, prks, 1))
    expect is_conflict(remove_department(prks), "department_in_use")

    expect void(other.staff, :scoops, mistake).status() == 204
    expect remove_department(prks).status() == 204
    for report in [yard.report(), other.report()] {
      expect names_in(report, "total.charges") == ["Streets", "Parks"]
    }
  })
}

test "a department that was billed isn't removed until each winter has credited it" {
  with_server(() => {
    yards = mistaken_yards()
    for yard in yards {
      mistake = id_of(yard.scoop(on(11, 10), yard.cat, prks, 100))
      expect usd_at(yard.issue(on(11, 30)), "lines.1.amount_due") == 16_000
      expect void(yard.staff, :scoops, mistake).status() == 204
      _ = id_of(yard.scoop(on(11, 10), yard.cat, yard.parks, 100))
    }

    for yard in yards {
      expect is_conflict(remove_department(prks), "department_in_use")
      expect line_in(yard.issue(on(11, 30)), 1) == [0, 0, 16_000, -16_000, 0, 0, -16_000]
    }

    expect remove_department(prks).status() == 204
    for yard in yards {
      final = yard.close()
      expect names_in(final, "lines") == ["Streets", "Parks"]
      expect line_in(final, 1) == [200, 16_000, 16_000, 0, 0, 0, 0]
      expect yard.checked_bills(departments: 3) == [0, 0, 16_000]
    }
  })
}

test "a department that was billed nothing for its salt needs no credit" {
  with_server(() => {
    yard = mistaken_yard()
    expect admin().patch("/piles/{yard.pile}", `{"opening_cost":0}`).status() == 200
    mistake = id_of(yard.scoop(on(11, 10), yard.cat, prks, 100))
    expect line_in(yard.issue(on(11, 30)), 1) == [200, 0, 0, 0, 200, 0, 0]

    expect void(yard.staff, :scoops, mistake).status() == 204
    expect remove_department(prks).status() == 204
    expect names_in(yard.close(), "lines") == ["Streets", "Parks"]
  })
}

test "a removed department leaves a closed winter's report, and stays on its issued statements" {
  with_server(() => {
    yard = mistaken_yard()
    _ = id_of(yard.scoop(on(11, 10), yard.cat, yard.parks, 100))
    final = yard.close()
    expect is_conflict(remove_department(yard.parks), "department_in_use")
    expect remove_department(prks).status() == 204
    expect costs_in(yard.report()) == [0, 16_000, 0, 64_000]
    expect names_in(final, "lines") == ["Streets", "Prks", "Parks"]
    expect admin().get("/statements/{id_of(final)}").body == final.body

    expect yard.reopen().status() == 204
    next = yard.close()
    expect names_in(next, "lines") == ["Streets", "Parks"]
    expect line_in(next, 1) == [200, 16_000, 16_000, 0, 0, 0, 0]
  })
}

test "a retry doesn't bring back a removed department, or its scoops" {
  with_server(() => {
    (yard, keyed) = (open_yard(:past), admin().with_header("idempotency-key", "typo"))
    added = keyed.post("/departments", `{"name":"Prks"}`)
    logged = yard.under_key("ticket 7").scoop(on(11, 10), yard.cat, id_of(added), 10)
    expect void(yard.staff, :scoops, id_of(logged)).status() == 204
    expect remove_department(id_of(added)).status() == 204
    before = whole_winter()

    expect keyed.post("/departments", `{"name":"Prks"}`).body == added.body
    expect yard.under_key("ticket 7").scoop(on(11, 10), yard.cat, id_of(added), 10).body
      == logged.body
    expect whole_winter() == before
  })
}

test "scoops that race their department's removal either stop it or are refused" {
  head_start = each(0ms, 2ms, 10ms, 50ms)
  with_server(() => {
    yard = mistaken_yard()
    (logged, removed) = simulate(
      only: [],
      () => tasks.all(
        () => yard.scoop(on(11, 10), yard.cat, prks, 10),
        () => {
          wait(head_start)
          remove_department(prks)
        },
      ),
    )

    if logged.status() == 201 {
      expect is_conflict(removed, "department_in_use")
        and usd_at(yard.report(), "total.charges.1.cost") == 1_600
    } else {
      expect removed.status() == 204 and is_no_department(logged)
      expect yard.list(:scoops).int_at("items.size") == 0
    }
  })
}

test "a statement that races a void and a removal never bills a removed department" {
  head_start = each(0ms, 2ms, 10ms, 50ms)
  with_server(() => {
    yard = mistaken_yard()
    mistake = id_of(yard.scoop(on(11, 10), yard.cat, prks, 10))
    (statement, removed) = simulate(
      only: [],
      () => tasks.all(
        () => yard.issue(on(11, 30)),
        () => {
          wait(head_start)
          expect void(yard.staff, :scoops, mistake).status() == 204
          remove_department(prks)
        },
      ),
    )

    expect statement.status() == 201
    if yard.checked_bills(departments: 3)[1] == 0 {
      expect removed.status() == 204
    } else {
      expect is_conflict(removed, "department_in_use")
    }

    _ = id_of(yard.close())
    expect yard.checked_bills(departments: 3) == [0, 0, 0]
  })
}

test "of removals that are sent at once, one succeeds, and so do its own retries" {
  with_server(() => {
    _ = mistaken_yard()
    expect tasks.map_index(3, _ => remove_department(1).status()).sorted() == [204, 404, 404]

    keyed = admin().with_header("idempotency-key", "typo")
    expect tasks.map_index(3, _ => remove_department(prks, keyed).status()) == [204, 204, 204]
    expect department_names() == ["Parks"]
  })
}

test "stored departments start as they are, and one of two that match can be removed" {
  rows: [Sql] = ["insert into department (name) values ('Parks'), ('parks')"]

  with_rows(rows, :before_removals, () => {
    expect department_names() == ["Parks", "parks"]
    expect remove_department(2).status() == 204 and department_names() == ["Parks"]
    expect add_department("parks").text_at("code") == "name_taken"
  })
}

// ## Against a plain list

// Compares a report's charges, or a statement's lines, with the departments that aren't removed.
fn check_listed(reply: Reply, path: Str, model: [PlainDepartment], winter: Int) {
  current = model.filter(department => not department.is_removed)
  expect names_in(reply, path) == current.map(department => copy department.name)
  for at, department in current {
    expect reply.int_at("{path}.{at}.department_id") == department.id
    expect usd_at(reply, "{path}.{at}.cost") == department.charge(winter)
  }
}

type Step = add | scoop | void | issue | remove

test "departments agree with a plain list as they're added, billed and removed" (seed: Int) {
  set_time_limit(2m)
  with_server(() => {
    (yards, names) = (mistaken_yards(), ["Streets", "Prks", "Parks"])
    var model = List.filled_by(3, at => PlainDepartment { id: at + 1, name: names[at] })
    var rng = random.new(seed)
    for _ in 0..60 {
      (at, winter) = (rng.below(model.size), rng.below(2))
      (chosen, yard) = (copy model[at], yards[winter])
      match Step.all[rng.below(Step.all.size)] {
        :add => if model.any(other => other.name == chosen.name and not other.is_removed) {
          expect add_department(chosen.name).status() == 409
        } else {
          model.push(PlainDepartment { id: model.size + 1, name: chosen.name })
          expect id_of(add_department(chosen.name)) == model.size
        }
        :scoop => if chosen.is_removed {
          expect is_no_department(yard.scoop(on(11, 10), yard.cat, chosen.id, 1))
        } else {
          model[at].entries.push((id_of(yard.scoop(on(11, 10), yard.cat, chosen.id, 1)), winter))
        }
        :void => while model[at].entries.pop() is some((id, _)) {
          expect void(yard.staff, :scoops, id).status() == 204
        }
        :issue => {
          check_listed(yard.issue(on(11, 30)), "lines", model, winter)
          for edit department in model { department.billed[winter] = department.charge(winter) }
        }
        :remove => {
          expect remove_department(chosen.id).status() == chosen.removal_status()
          if chosen.removal_status() == 204 { model[at].is_removed = true }
          check_listed(yard.report(), "total.charges", model, winter)
        }
      }
    }

    for winter, yard in yards {
      expect yard.checked_bills(model.size) == model.map(department => department.billed[winter])
    }
  })
}
