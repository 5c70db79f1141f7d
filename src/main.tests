// These tests run the real server beside an empty database, on a simulated network and clock.
import random
import sql
import tasks
import server/access_test { Customer }
import server/request_search
import server/scenarios {
  Reply, TestClient, anonymous, fill_in_path, kill, served_routes, start, wait,
}
import server/two_worlds
import ./plain_log { Kind, PlainDepartment }
import ./scenes/helpers/replies {
  costs_in, id_of, is_conflict, is_fitted_within, line_in, names_in, scoop_in, totals_in, usd_at,
}
import ./scenes/helpers/server {
  admin, held_open, hire, whole_winter, with_rows, with_server, with_token,
}
import ./scenes/helpers/yards {
  Yard, add_department, add_pile, add_winter, january, november_yard, on, open_yard, put_back,
  remove_department, set_aside, void,
}

with scenarios

// ## Closing a winter

// Whether each winter is closed.
fn closed_winters() -> List<Bool> {
  listed = admin().get("/winters")
  List.filled_by(
    listed.int_at("items.size"),
    at => listed.json_at("items.{at}.is_closed") == "true",
  )
}

test "a winter is closed by its final statement, and can be reopened and closed again" {
  with_server(() => {
    yard = november_yard()
    _ = yard.bill_to_new_year()
    expect yard.close(through: on(1, 31)).status() == 400 and closed_winters() == [false]

    surveyed = yard.under_key("January").survey(on(1, 15), 1_230)
    expect scoop_in(yard.report()) == "2.2000 fitted"
    expect scoop_in(yard.preview(on(12, 31))) == "2.0000 unsurveyed"

    fourth = yard.close()
    expect fourth.int_at("number") == 4 and fourth.json_at("final") == "true"
    expect line_in(fourth, 0) == [660, 62_700, 57_000, 5_700, 0, 0, 5_700]
    expect line_in(fourth, 1) == [110, 10_450, 9_500, 950, 0, 0, 950]
    expect totals_in(fourth) == [190_000, 0, 116_850] and closed_winters() == [true]

    expect is_conflict(yard.scoop(on(2, 1), yard.cat, yard.streets, 1), "winter_closed")
    expect is_conflict(void(yard.staff, :deliveries, 1), "winter_closed")
    expect is_conflict(set_aside(admin(), id_of(surveyed)), "winter_closed")
    expect is_conflict(
      admin().patch("/piles/{yard.pile}", `{"lb_per_cubic_ft":75}`),
      "winter_closed",
    )
    expect is_conflict(yard.close(), "winter_closed")
    retried = yard.under_key("January").survey(on(1, 15), 1_230)
    expect retried.status() == 201 and retried.body == surveyed.body

    winter = id_of(add_winter("Another"))
    _ = id_of(Yard { ..copy yard, winter, pile: id_of(add_pile(winter)) }.log_one(:deliveries))

    for _ in 0..2 {
      expect yard.reopen().status() == 204 and closed_winters() == [false, false]
    }

    expect set_aside(admin(), id_of(surveyed)).status() == 204
    _ = id_of(add_department("Schools"))

    fifth = yard.close()
    expect fifth.int_at("number") == 5 and closed_winters() == [true, false]
    expect line_in(fifth, 0) == [600, 57_000, 62_700, -5_700, 0, 0, -5_700]
    expect line_in(fifth, 1) == [100, 9_500, 10_450, -950, 0, 0, -950]
    expect fifth.text_at("lines.2.name") == "Schools" and line_in(fifth, 2) == [0, 0, 0, 0, 0, 0, 0]
    expect fifth.json_at("unexplained_loss") == `{"tons":70.0000,"cost":6650.00}`
    expect admin().get("/statements/{id_of(fourth)}").body == fourth.body
    expect fourth.int_at("lines.size") == 2
  })
}

test "only a final statement closes a winter, and only once that has ended" {
  with_server(() => {
    (yard, under_way) = (open_yard(:past), open_yard(prefix: "Another"))
    expect yard.issue(on(5, 1)).json_at("final") == "false"
    expect under_way.close(through: "2027-05-01T00:00:00Z").text_at("code") == "in_future"
    expect closed_winters() == [false, false]
    expect admin().patch("/winters/{yard.winter}", `{"is_closed":true}`).status() == 400

    _ = id_of(yard.close(through: "2026-04-30T19:00:00-05:00"))
    expect under_way.reopen().status() == 204 and closed_winters() == [true, false]
    expect Yard { ..yard, winter: 99 }.reopen().status() == 404
  })
}

test "a winter that was stored before there were statements is open, and has none" {
  rows: [Sql] = ["insert into winter values (1, 'Stored', '2025-11-01Z', '2026-05-01Z', 100)"]

  with_rows(rows, :before_statements, () => {
    expect closed_winters() == [false]
    expect admin().get("/winters/1/statements").json_at("items") == "[]"
  })
}

// Starts with a winter that a build with the original rules closed, which has a pile of 2,000 tons
// and two loaders. `entries` add the rest.
fn with_winter_closed_before(entries: [Sql], scene: fn(Yard)) {
  stored: List<Sql> = [
    "insert into department values (8, 'Streets'), (9, 'Parks')",
    "insert into winter values (9, 'Stored', '2025-11-01Z', '2026-05-01Z', 100, true)",
    "insert into pile values (9, 9, 'North', 80, 2000, 160000)",
    "insert into loader values (9, 9, 'Cat', 2, 1.6, 2.5), (10, 9, 'Deere', 2, 1.6, 2.5)",
  ]

  with_rows(stored + entries, :before_revised_fit, () => {
    scene(Yard {
      staff: admin(),
      surveyor: admin(),
      winter: 9,
      pile: 9,
      cat: 9,
      deere: 10,
      streets: 8,
      parks: 9,
    })
  })
}

test "a winter that was closed on one surveyed scoop keeps its report until it's reopened" {
  entries: [Sql] = [
    "insert into scoop_entry values (8, 9, 9, '2025-11-10Z', 9, 8, 1, 1), (9, 9, 9, '2026-01-10Z', 9, 8, 400, 1)",
    `insert into survey values (9, 9, '2025-11-20Z', '{"shapes":[{"type":"empty"}]}', 25 * 1990, 1)`,
    `insert into statement values (9, 9, 1, '2026-05-01Z', true, 1, now(), '{"supplied":{"tons":2000,"cost":160000},"unexplained_loss":{"tons":7.5,"cost":600},"remaining":{"tons":990,"cost":79200},"lines":[{"department_id":8,"name":"Streets","tons":1002.5,"cost":80200,"billed_before":0,"amount_due":80200,"new_tons":1002.5,"new_cost":80200,"true_up":0}]}')`,
  ]

  with_winter_closed_before(entries, yard => {
    for _ in 0..2 {
      expect scoop_in(yard.report()) == "2.5000 at_maximum"
      expect costs_in(yard.report()) == [80_200, 0, 600, 79_200]
      expect scoop_in(yard.preview(on(11, 30))) == "2.5000 at_maximum"
      kill()
      start([])
    }

    expect yard.reopen().status() == 204
    reopened = yard.report()
    expect scoop_in(reopened) == "2.0000 too_few_scoops"
    expect costs_in(reopened) == [64_160, 0, 640, 95_200]
    expect usd_at(yard.close(), "lines.0.amount_due") == -16_040
    expect yard.report().body == reopened.body
  })
}

test "so does one that was closed with a stray scoop" {
  entries: [Sql] = [
    "insert into pile values (10, 9, 'South', 80, 2000, 160000)",
    "insert into loader values (11, 9, 'Volvo', 2, 1.6, 2.5)",
    "insert into scoop_entry values (6, 9, 9, '2025-11-10Z', 9, 8, 400, 1), (7, 9, 9, '2025-11-10Z', 10, 8, 400, 1)",
    "insert into scoop_entry values (8, 9, 10, '2025-11-10Z', 11, 9, 400, 1), (9, 9, 10, '2025-11-10Z', 9, 8, 1, 1)",
    `insert into survey values (8, 9, '2025-11-20Z', '{"shapes":[{"type":"empty"}]}', 25 * 400, 1)`,
    `insert into survey values (9, 10, '2025-11-20Z', '{"shapes":[{"type":"empty"}]}', 25 * 1038, 1)`,
    `insert into statement values (9, 9, 1, '2026-05-01Z', true, 1, now(), '{"supplied":{"tons":4000,"cost":320000},"unexplained_loss":{"tons":160,"cost":12800},"remaining":{"tons":1438,"cost":115040},"lines":[{"department_id":8,"name":"Streets","tons":1602,"cost":128160,"billed_before":0,"amount_due":128160,"new_tons":1602,"new_cost":128160,"true_up":0},{"department_id":9,"name":"Parks","tons":800,"cost":64000,"billed_before":0,"amount_due":64000,"new_tons":800,"new_cost":64000,"true_up":0}]}')`,
  ]

  with_winter_closed_before(entries, yard => {
    expect scoop_in(yard.report(), 2) == "2.0000 indistinguishable"
    expect costs_in(yard.report()) == [128_160, 64_000, 12_800, 115_040]

    expect yard.reopen().status() == 204
    expect is_fitted_within(yard.report(), 2, 2.399, 2.401)
    _ = id_of(yard.close())
    expect is_fitted_within(yard.report(), 2, 2.399, 2.401)
    expect yard.checked_bills(departments: 9)[7..] == costs_in(yard.report())[..2]
  })
}

// It has one entry of each kind, whose id is 1, and two more surveys. The last one's stretch is set
// aside.
fn busy_yard() -> Yard {
  yard = open_yard(:past)
  _ = id_of(yard.deliver(on(11, 5), 100, 12_000))
  _ = id_of(yard.scoop(on(11, 10), yard.cat, yard.streets, 100))
  _ = id_of(yard.storm(on(11, 10), on(11, 11)))
  for day in [20, 30] { _ = id_of(yard.survey(on(11, day), 880)) }
  _ = id_of(yard.scoop(on(12, 10), yard.cat, yard.parks, 100))
  expect set_aside(admin(), id_of(yard.survey(on(12, 20), 640))).status() == 204
  yard
}

data Write { method: Str, route: Str, id: Int = 1, body: Str = "" }

fn Write.send(self, by: TestClient = admin()) -> Reply {
  by.call(@method, fill_in_path(@route, ["{@id}"])[0], @body)
}

// Each of these is valid in a `busy_yard`, whichever of the others have been sent.
const writes_to_a_winter: List<Write> = [
  Write { method: "PATCH", route: "/winters/:id", body: `{"planned_tons_per_storm":5}` },
  Write {
    method: "POST",
    route: "/winters/:winter_id/piles",
    body: `{"name":"South","lb_per_cubic_ft":80,"opening_tons":1,"opening_cost":80}`,
  },
  Write { method: "PATCH", route: "/piles/:id", body: `{"lb_per_cubic_ft":81}` },
  Write {
    method: "POST",
    route: "/winters/:winter_id/loaders",
    body: `{"name":"Volvo","nominal_tons":2,"min_tons":2,"max_tons":2}`,
  },
  Write { method: "PATCH", route: "/loaders/:id", body: `{"max_tons":2.1}` },
  Write {
    method: "POST",
    route: "/piles/:pile_id/deliveries",
    body: `{"at":"2026-02-01T00:00:00Z","tons":10,"cost":5000}`,
  },
  Write {
    method: "POST",
    route: "/piles/:pile_id/scoops",
    body: `{"at":"2026-02-01T00:00:00Z","loader_id":1,"department_id":2,"count":7}`,
  },
  Write {
    method: "POST",
    route: "/piles/:pile_id/surveys",
    body: `{"at":"2026-02-01T00:00:00Z","shapes":[{"type":"empty"}]}`,
  },
  Write {
    method: "POST",
    route: "/winters/:winter_id/storms",
    body: `{"starts_at":"2026-02-01T00:00:00Z","ends_at":"2026-02-02T00:00:00Z"}`,
  },
  Write { method: "POST", route: "/deliveries/:id/void" },
  Write { method: "POST", route: "/scoops/:id/void" },
  Write { method: "POST", route: "/surveys/:id/void" },
  Write { method: "POST", route: "/storms/:id/void" },
  Write { method: "DELETE", route: "/surveys/:id/set-aside", id: 3 },
  Write { method: "POST", route: "/surveys/:id/set-aside", id: 3, body: `{"reason":"Theft"}` },
  Write {
    method: "POST",
    route: "/winters/:winter_id/statements",
    body: `{"through":"2026-05-01T00:00:00Z"}`,
  },
]

// This finds each route by itself, so one that's added later has to be listed above or here.
test "a closed winter refuses every write to it, until it's reopened" {
  with_server(() => {
    yard = busy_yard()
    others = served_routes().filter(((method, route)) => {
      method != "GET" and not writes_to_a_winter.any(w => w.method == method and w.route == route)
    })

    expect others.map(((_, route)) => copy route).sorted() == [
      "/accounts",
      "/accounts/:id/token",
      "/accounts/:id/token",
      "/departments",
      "/departments/:id",
      "/winters",
      "/winters/:id/reopen",
    ]

    _ = id_of(yard.close())
    kill()
    start([])
    before = whole_winter()
    for write in writes_to_a_winter { expect is_conflict(write.send(), "winter_closed") }
    expect whole_winter() == before

    expect yard.reopen(by: hire(:budget)).status() == 204
    for write in writes_to_a_winter { expect write.send().status() is 200 | 201 | 204 }
  })
}

test "a retry of any write from before the closing gets its first reply" {
  with_server(() => {
    yard = busy_yard()
    keyed = List.filled_by(writes_to_a_winter.size, at => {
      admin().with_header("idempotency-key", "write {at}")
    })

    firsts = List.filled_by(keyed.size, at => writes_to_a_winter[at].send(by: keyed[at]))
    closer = admin().with_header("idempotency-key", "final")
    final = yard.close(by: closer)
    before = whole_winter()

    for at, first in firsts {
      retried = writes_to_a_winter[at].send(by: keyed[at])
      expect retried.status() == first.status() and retried.body == first.body
    }

    expect id_of(yard.close(by: closer)) == id_of(final) and whole_winter() == before
    expect yard.reopen().status() == 204
    expect yard.close(by: closer).body == final.body and closed_winters() == [false]
  })
}

test "a write to a closed winter that's wrong anyway is refused for that" {
  with_server(() => {
    yard = busy_yard()
    _ = id_of(yard.close())
    expect yard.deliver(on(5, 2), 1, 80).text_at("code") == "outside_winter"
    expect yard.scoop(on(2, 1), 99, yard.parks, 1).text_at("field") == "loader_id"
    expect yard.survey(on(11, 20), 5).text_at("code") == "already_surveyed"
    expect is_conflict(yard.survey(on(12, 1), 5), "stretch_set_aside")
    expect is_conflict(void(admin(), :surveys, 3), "stretch_set_aside")
    expect yard.issue(on(1, 31)).text_at("code") == "out_of_order"
    expect add_pile(yard.winter).text_at("code") == "name_taken"
    expect admin().patch("/loaders/{yard.cat}", `{"max_tons":1}`).status() == 400
    expect void(yard.surveyor, :scoops, 1).status() == 403
  })
}

test "a write that races the final statement is either counted in it or refused" {
  write = writes_to_a_winter[each(0..writes_to_a_winter.size)]
  is_write_first = each(true, false)
  with_server(() => {
    yard = busy_yard()
    before = yard.report().body
    replies = tasks.map_index(2, i => {
      if (i == 0) == is_write_first { write.send() } else { yard.close() }
    })

    (written, final) = if is_write_first { (0, 1) } else { (1, 0) }
    expect replies[final].status() == 201 and closed_winters() == [true]
    expect replies[written].status() is 200 | 201 | 204
      or (is_conflict(replies[written], "winter_closed") and yard.report().body == before)
    expect yard.checked_bills() == costs_in(yard.report())[..2]
  })
}

test "the bills add up when entries, statements and a closing race, even if a reply is lost" {
  with_server(() => {
    yard = busy_yard()
    keyed = admin().with_header("idempotency-key", "final")
    _ = simulate(only: [:lost_reply], () => tasks.map_index(4, i => match i {
      0 => yard.issue(on(12, 31))
      1 => yard.scoop(on(11, 15), yard.cat, yard.parks, 3)
      2 => yard.close(by: keyed)
      else => yard.deliver(on(11, 15), 7, 1_000.01)
    }))

    _ = id_of(yard.close(by: keyed))
    billed = yard.checked_bills()
    expect billed == costs_in(yard.report())[..2]

    _ = id_of(add_department("Schools"))
    expect billed == costs_in(yard.report())[..2]
      and usd_at(yard.report(), "total.charges.2.cost") == 0
  })
}

// ## Removing a department

fn is_no_department(reply: Reply) -> Bool {
  reply.status() == 400 and reply.text_at("field") == "department_id"
}

fn department_names() -> List<Text> { names_in(admin().get("/departments"), "items") }

const prks = 2

// The departments are Streets, Prks and Parks, whose ids are 1 to 3.
fn mistaken_yard() -> Yard {
  for name in ["Streets", "Prks", "Parks"] { _ = id_of(add_department(name)) }
  open_yard(:past, departments: (1, 3))
}

// Two winters that share those departments.
fn mistaken_yards() -> [Yard; 2] {
  [mistaken_yard(), open_yard(:past, prefix: "Another", departments: (1, 3))]
}

test "a mistaken department is removed once its scoops are voided, and its name is free again" {
  with_server(() => {
    yard = mistaken_yard()
    _ = id_of(yard.scoop(on(11, 10), yard.cat, yard.streets, 200))
    mistake = id_of(yard.scoop(on(11, 10), yard.cat, prks, 100))
    keyed = admin().with_header("idempotency-key", "typo")
    expect is_conflict(remove_department(prks, keyed), "department_in_use")
    expect yard.report().json_at("total.charges.1")
      == `{"department_id":2,"name":"Prks","tons":200.0000,"cost":16000.00}`

    expect void(yard.staff, :scoops, mistake).status() == 204
    _ = id_of(yard.scoop(on(11, 10), yard.cat, yard.parks, 100))
    for person in [yard.staff, yard.surveyor, hire(:budget)] {
      expect remove_department(prks, person).status() == 403
    }

    expect remove_department(prks, keyed).status() == 204
    expect admin().get("/departments").json_at("items")
      == `[{"id":1,"name":"Streets"},{"id":3,"name":"Parks"}]`
    for report in [yard.report(), yard.preview(on(11, 30))] {
      expect report.json_at("total.charges")
        == `[{"department_id":1,"name":"Streets","tons":400.0000,"cost":32000.00},`
          + `{"department_id":3,"name":"Parks","tons":200.0000,"cost":16000.00}]`
      expect report.json_at("piles.0.account") == report.json_at("total")
      expect costs_in(report) == [32_000, 16_000, 0, 32_000]
    }

    expect yard.list(:scoops).int_at("items.1.department_id") == prks
    expect yard.list(:scoops).int_at("items.1.trail.voided_by") == 2

    kill()
    start([])
    expect remove_department(prks, keyed).status() == 204
    expect remove_department(prks).status() == 404 and remove_department(99).status() == 404
    refused = yard.scoop(on(11, 10), yard.cat, prks, 1)
    expect is_no_department(refused)
      and refused.body == yard.scoop(on(11, 10), yard.cat, 99, 1).body

    statement = yard.issue(on(11, 30))
    expect names_in(statement, "lines") == ["Streets", "Parks"]
    expect [0, 1].map(at => usd_at(statement, "lines.{at}.amount_due")) == [32_000, 16_000]

    expect id_of(add_department("Prks")) == 4 and department_names() == ["Streets", "Parks", "Prks"]
    expect yard.report().json_at("total.charges.2")
      == `{"department_id":4,"name":"Prks","tons":0.0000,"cost":0.00}`
    expect is_no_department(yard.scoop(on(11, 10), yard.cat, prks, 1))
    expect add_department("prks").text_at("code") == "name_taken"
  })
}

test "scoops in any winter keep a department from being removed" {
  with_server(() => {
    [yard, other] = mistaken_yards()
    mistake = id_of(other.scoop(on(11, 10), other.cat, prks, 1))
    expect is_conflict(remove_department(prks), "department_in_use")

    expect void(other.staff, :scoops, mistake).status() == 204
    expect remove_department(prks).status() == 204
    for report in [yard.report(), other.report()] {
      expect names_in(report, "total.charges") == ["Streets", "Parks"]
    }
  })
}

test "a department that was billed isn't removed until each winter has credited it" {
  with_server(() => {
    yards = mistaken_yards()
    for yard in yards {
      mistake = id_of(yard.scoop(on(11, 10), yard.cat, prks, 100))
      expect usd_at(yard.issue(on(11, 30)), "lines.1.amount_due") == 16_000
      expect void(yard.staff, :scoops, mistake).status() == 204
      _ = id_of(yard.scoop(on(11, 10), yard.cat, yard.parks, 100))
    }

    for yard in yards {
      expect is_conflict(remove_department(prks), "department_in_use")
      expect line_in(yard.issue(on(11, 30)), 1) == [0, 0, 16_000, -16_000, 0, 0, -16_000]
    }

    expect remove_department(prks).status() == 204
    for yard in yards {
      final = yard.close()
      expect names_in(final, "lines") == ["Streets", "Parks"]
      expect line_in(final, 1) == [200, 16_000, 16_000, 0, 0, 0, 0]
      expect yard.checked_bills(departments: 3) == [0, 0, 16_000]
    }
  })
}

test "a department that was billed nothing for its salt needs no credit" {
  with_server(() => {
    yard = mistaken_yard()
    expect admin().patch("/piles/{yard.pile}", `{"opening_cost":0}`).status() == 200
    mistake = id_of(yard.scoop(on(11, 10), yard.cat, prks, 100))
    expect line_in(yard.issue(on(11, 30)), 1) == [200, 0, 0, 0, 200, 0, 0]

    expect void(yard.staff, :scoops, mistake).status() == 204
    expect remove_department(prks).status() == 204
    expect names_in(yard.close(), "lines") == ["Streets", "Parks"]
  })
}

test "a removed department leaves a closed winter's report, and stays on its issued statements" {
  with_server(() => {
    yard = mistaken_yard()
    _ = id_of(yard.scoop(on(11, 10), yard.cat, yard.parks, 100))
    final = yard.close()
    expect is_conflict(remove_department(yard.parks), "department_in_use")
    expect remove_department(prks).status() == 204
    expect costs_in(yard.report()) == [0, 16_000, 0, 64_000]
    expect names_in(final, "lines") == ["Streets", "Prks", "Parks"]
    expect admin().get("/statements/{id_of(final)}").body == final.body

    expect yard.reopen().status() == 204
    next = yard.close()
    expect names_in(next, "lines") == ["Streets", "Parks"]
    expect line_in(next, 1) == [200, 16_000, 16_000, 0, 0, 0, 0]
  })
}

test "a retry doesn't bring back a removed department, or its scoops" {
  with_server(() => {
    (yard, keyed) = (open_yard(:past), admin().with_header("idempotency-key", "typo"))
    added = keyed.post("/departments", `{"name":"Prks"}`)
    logged = yard.under_key("ticket 7").scoop(on(11, 10), yard.cat, id_of(added), 10)
    expect void(yard.staff, :scoops, id_of(logged)).status() == 204
    expect remove_department(id_of(added)).status() == 204
    before = whole_winter()

    expect keyed.post("/departments", `{"name":"Prks"}`).body == added.body
    expect yard.under_key("ticket 7").scoop(on(11, 10), yard.cat, id_of(added), 10).body
      == logged.body
    expect whole_winter() == before
  })
}

test "scoops that race their department's removal either stop it or are refused" {
  head_start = each(0ms, 2ms, 10ms, 50ms)
  with_server(() => {
    yard = mistaken_yard()
    (logged, removed) = simulate(
      only: [],
      () => tasks.all(
        () => yard.scoop(on(11, 10), yard.cat, prks, 10),
        () => {
          wait(head_start)
          remove_department(prks)
        },
      ),
    )

    if logged.status() == 201 {
      expect is_conflict(removed, "department_in_use")
        and usd_at(yard.report(), "total.charges.1.cost") == 1_600
    } else {
      expect removed.status() == 204 and is_no_department(logged)
      expect yard.list(:scoops).int_at("items.size") == 0
    }
  })
}

test "a statement that races a void and a removal never bills a removed department" {
  head_start = each(0ms, 2ms, 10ms, 50ms)
  with_server(() => {
    yard = mistaken_yard()
    mistake = id_of(yard.scoop(on(11, 10), yard.cat, prks, 10))
    (statement, removed) = simulate(
      only: [],
      () => tasks.all(
        () => yard.issue(on(11, 30)),
        () => {
          wait(head_start)
          expect void(yard.staff, :scoops, mistake).status() == 204
          remove_department(prks)
        },
      ),
    )

    expect statement.status() == 201
    if yard.checked_bills(departments: 3)[1] == 0 {
      expect removed.status() == 204
    } else {
      expect is_conflict(removed, "department_in_use")
    }

    _ = id_of(yard.close())
    expect yard.checked_bills(departments: 3) == [0, 0, 0]
  })
}

test "of removals that are sent at once, one succeeds, and so do its own retries" {
  with_server(() => {
    _ = mistaken_yard()
    expect tasks.map_index(3, _ => remove_department(1).status()).sorted() == [204, 404, 404]

    keyed = admin().with_header("idempotency-key", "typo")
    expect tasks.map_index(3, _ => remove_department(prks, keyed).status()) == [204, 204, 204]
    expect department_names() == ["Parks"]
  })
}

test "stored departments start as they are, and one of two that match can be removed" {
  rows: [Sql] = ["insert into department (name) values ('Parks'), ('parks')"]

  with_rows(rows, :before_removals, () => {
    expect department_names() == ["Parks", "parks"]
    expect remove_department(2).status() == 204 and department_names() == ["Parks"]
    expect add_department("parks").text_at("code") == "name_taken"
  })
}

// Compares a report's charges, or a statement's lines, with the departments that aren't removed.
fn check_listed(reply: Reply, path: Str, model: [PlainDepartment], winter: Int) {
  current = model.filter(department => not department.is_removed)
  expect names_in(reply, path) == current.map(department => copy department.name)
  for at, department in current {
    expect reply.int_at("{path}.{at}.department_id") == department.id
    expect usd_at(reply, "{path}.{at}.cost") == department.charge(winter)
  }
}

type Step = add | scoop | void | issue | remove

test "departments agree with a plain list as they're added, billed and removed" (seed: Int) {
  set_time_limit(2m)
  with_server(() => {
    (yards, names) = (mistaken_yards(), ["Streets", "Prks", "Parks"])
    var model = List.filled_by(3, at => PlainDepartment { id: at + 1, name: names[at] })
    var rng = random.new(seed)
    for _ in 0..60 {
      (at, winter) = (rng.below(model.size), rng.below(2))
      (chosen, yard) = (copy model[at], yards[winter])
      match Step.all[rng.below(Step.all.size)] {
        :add => if model.any(other => other.name == chosen.name and not other.is_removed) {
          expect add_department(chosen.name).status() == 409
        } else {
          model.push(PlainDepartment { id: model.size + 1, name: chosen.name })
          expect id_of(add_department(chosen.name)) == model.size
        }
        :scoop => if chosen.is_removed {
          expect is_no_department(yard.scoop(on(11, 10), yard.cat, chosen.id, 1))
        } else {
          model[at].entries.push((id_of(yard.scoop(on(11, 10), yard.cat, chosen.id, 1)), winter))
        }
        :void => while model[at].entries.pop() is some((id, _)) {
          expect void(yard.staff, :scoops, id).status() == 204
        }
        :issue => {
          check_listed(yard.issue(on(11, 30)), "lines", model, winter)
          for edit department in model { department.billed[winter] = department.charge(winter) }
        }
        :remove => {
          expect remove_department(chosen.id).status() == chosen.removal_status()
          if chosen.removal_status() == 204 { model[at].is_removed = true }
          check_listed(yard.report(), "total.charges", model, winter)
        }
      }
    }

    for winter, yard in yards {
      expect yard.checked_bills(model.size) == model.map(department => department.billed[winter])
    }
  })
}

// ## Every route

test "each job is open to its own role and to an admin, and to nobody else" {
  with_server(() => {
    opened = open_yard()
    for at, role in Role.all {
      person = hire(role)
      yard = Yard { ..copy opened, staff: person, surveyor: person }
      for kind in Kind.all {
        needed: Role = if kind == :surveys { :surveyor } else { :yard }
        is_allowed = role == needed or role == :admin
        expect yard.log_one(kind, day: 1 + at).status() == if is_allowed { 201 } else { 403 }

        id = id_of(opened.log_one(kind, day: 11 + at))
        expect void(person, kind, id).status() == if is_allowed { 204 } else { 403 }
      }

      is_office = role is :budget | :admin
      expect person.get("/winters/{yard.winter}/report").status()
        == if is_office { 200 } else { 403 }

      expect yard.issue(january(1), by: person).status() == if is_office { 201 } else { 403 }
      for path in [
        "/winters/{yard.winter}/report?through={january(1)}",
        "/winters/{yard.winter}/statements",
        "/statements/{id_of(yard.issue(january(1)))}",
      ] {
        expect person.get(path).status() == if is_office { 200 } else { 403 }
      }

      survey = id_of(opened.log_one(:surveys, day: 21 + at))
      for reply in [set_aside(person, survey), put_back(person, survey), yard.reopen(by: person)] {
        expect reply.status() == if is_office { 204 } else { 403 }
      }
    }
  })
}

// This finds each route by itself, including any that are added later.
test "no route serves a caller whose token ended while their request was arriving" {
  ending = each("DELETE", "POST")  // It's revoked, or replaced.
  with_server(() => {
    yard = open_yard()
    for kind in Kind.all { _ = id_of(yard.log_one(kind)) }
    unvoided = id_of(yard.log_one(:surveys, day: 2))  // The first survey is voided along the way.
    _ = id_of(yard.issue(january(1)))
    unused = id_of(add_department("Prks"))
    id = id_of(admin().post("/accounts", `{"name":"Leaver","role":"admin"}`))
    token_path = "/accounts/{id}/token"

    var served = List<Text>()
    for (method, pattern) in served_routes().filter(route => route.1 != "/healthz") {
      row_id = match pattern {
        "/surveys/:id/set-aside" => unvoided
        "/departments/:id" => unused
        "/accounts/:id/token" => 2
        else => 1
      }

      path = fill_in_path(pattern, ["{row_id}"])[0]
      leaver = with_token("leaver", admin().post(token_path, "").text_at("token"))
      expect held_open(leaver, method, path, () => {}).status() is 200 | 201 | 204 | 400

      reply = held_open(leaver, method, path, () => {
        expect admin().call(ending, token_path, "").status() is 201 | 204
      })

      if reply.status() != 401 { served.push("{method} {pattern}: {reply.status()}") }
    }

    expect served == []
  })
}

test "nobody but an admin can tell who has an account" {
  set_time_limit(5m)
  two_worlds.run(with_server, worlds => {
    yard = open_yard()
    outsiders = [yard.staff, yard.surveyor, hire(:budget), anonymous()]
    _ = worlds.secretly(owner: admin(), outsiders, () => {
      admin().post("/accounts", `{"name":"Auditor","role":"budget"}`)
    })
  })
}

// Each employee works for the same city, so a "customer" here is just another winter.
fn set_up_winter(name: Str) -> Customer {
  yard = open_yard(prefix: name)
  (staff, surveyor, budget) = (yard.staff, yard.surveyor, hire(:budget))
  for day in 1..=2 {
    _ = id_of(yard.deliver(january(day), 20, 1_600))
    _ = id_of(yard.scoop(january(day), yard.cat, yard.streets, 10))
    _ = id_of(yard.survey(january(day), 1_000 - day))
    _ = id_of(yard.storm(january(day), january(day + 1)))
  }

  survey = yard.list(:surveys).int_at("items.0.id")
  expect set_aside(budget, survey).status() == 204
  _ = yard.report()
  _ = id_of(yard.issue(january(1), by: budget))
  expect remove_department(id_of(add_department("{name}Prks"))).status() == 204

  // Only a winter that has ended can be closed.
  ended = Yard { ..copy yard, winter: id_of(add_winter("{name} ended")) }
  expect ended.move("ends_at", january(20)).status() == 200
  _ = id_of(ended.close(through: january(20), by: budget))
  expect ended.reopen(by: budget).status() == 204

  writes = "POST PUT PATCH DELETE /* except"
  Customer {
    people: [admin(), staff, surveyor, budget],
    refused: [
      (
        staff,
        "{writes} /piles/:pile_id/deliveries /piles/:pile_id/scoops /winters/:winter_id/storms /deliveries/* /scoops/* /storms/*",
      ),
      (surveyor, "{writes} /piles/:pile_id/surveys /surveys/:id/void"),
      (
        budget,
        "{writes} /surveys/:id/set-aside /winters/:winter_id/statements /winters/:id/reopen",
      ),
      (staff, "GET /winters/:winter_id/report"),
      (surveyor, "GET /winters/:winter_id/report"),
      (staff, "GET /winters/:winter_id/statements"),
      (surveyor, "GET /winters/:winter_id/statements"),
      (staff, "GET /statements/:id"),
      (surveyor, "GET /statements/:id"),
      (staff, "GET /accounts"),
      (surveyor, "GET /accounts"),
      (budget, "GET /accounts"),
    ],
  }
}

// This finds each route by itself, including any that are added later.
test "each role is refused what isn't its job" {
  set_time_limit(5m)
  access_test.run(with_server, set_up_winter, [:shared("/*")])
}

test "no run of requests makes the server fail" (seed: request_search.Seed) {
  set_time_limit(5m)
  request_search.run(with_server, seed, set_up_winter)
}
