// Closing a winter by its final statement, and reopening it.
import sql
import tasks
import server/scenarios { Reply, TestClient, fill_in_path, kill, served_routes, start }
import ../plain_log { Kind }
import ./helpers/replies {
  costs_in, id_of, is_conflict, is_fitted_within, line_in, scoop_in, totals_in, usd_at,
}
import ./helpers/server { admin, hire, whole_winter, with_rows, with_server }
import ./helpers/yards {
  Yard, add_department, add_loader, add_pile, add_winter, november_yard, on, open_yard, set_aside,
  void,
}

with scenarios

// Whether each winter is closed.
fn closed_winters() -> List<Bool> {
  listed = admin().get("/winters")
  List.filled_by(
    listed.int_at("items.size"),
    at => listed.json_at("items.{at}.is_closed") == "true",
  )
}

test "a winter is closed by its final statement, and can be reopened and closed again" {
  with_server(() => {
    yard = november_yard()
    _ = yard.bill_to_new_year()
    expect yard.close(through: on(1, 31)).status() == 400 and closed_winters() == [false]

    surveyed = yard.under_key("January").survey(on(1, 15), 1_230)
    expect scoop_in(yard.report()) == "2.2000 fitted"
    expect scoop_in(yard.preview(on(12, 31))) == "2.0000 unsurveyed"

    fourth = yard.close()
    expect fourth.int_at("number") == 4 and fourth.json_at("final") == "true"
    expect line_in(fourth, 0) == [660, 62_700, 57_000, 5_700, 0, 0, 5_700]
    expect line_in(fourth, 1) == [110, 10_450, 9_500, 950, 0, 0, 950]
    expect totals_in(fourth) == [190_000, 0, 116_850] and closed_winters() == [true]

    expect is_conflict(yard.scoop(on(2, 1), yard.cat, yard.streets, 1), "winter_closed")
    expect is_conflict(void(yard.staff, :deliveries, 1), "winter_closed")
    expect is_conflict(set_aside(admin(), id_of(surveyed)), "winter_closed")
    expect is_conflict(
      admin().patch("/piles/{yard.pile}", `{"lb_per_cubic_ft":75}`),
      "winter_closed",
    )
    expect is_conflict(yard.close(), "winter_closed")
    retried = yard.under_key("January").survey(on(1, 15), 1_230)
    expect retried.status() == 201 and retried.body == surveyed.body

    winter = id_of(add_winter("Another"))
    _ = id_of(Yard { ..copy yard, winter, pile: id_of(add_pile(winter)) }.log_one(:deliveries))

    for _ in 0..2 {
      expect yard.reopen().status() == 204 and closed_winters() == [false, false]
    }

    expect set_aside(admin(), id_of(surveyed)).status() == 204
    _ = id_of(add_department("Schools"))

    fifth = yard.close()
    expect fifth.int_at("number") == 5 and closed_winters() == [true, false]
    expect line_in(fifth, 0) == [600, 57_000, 62_700, -5_700, 0, 0, -5_700]
    expect line_in(fifth, 1) == [100, 9_500, 10_450, -950, 0, 0, -950]
    expect fifth.text_at("lines.2.name") == "Schools" and line_in(fifth, 2) == [0, 0, 0, 0, 0, 0, 0]
    expect fifth.json_at("unexplained_loss") == `{"tons":70.0000,"cost":6650.00}`
    expect admin().get("/statements/{id_of(fourth)}").body == fourth.body
    expect fourth.int_at("lines.size") == 2
  })
}

test "only a final statement closes a winter, and only once that has ended" {
  with_server(() => {
    (yard, under_way) = (open_yard(:past), open_yard(prefix: "Another"))
    expect yard.issue(on(5, 1)).json_at("final") == "false"
    expect under_way.close(through: "2027-05-01T00:00:00Z").text_at("code") == "in_future"
    expect closed_winters() == [false, false]
    expect admin().patch("/winters/{yard.winter}", `{"is_closed":true}`).status() == 400

    _ = id_of(yard.close(through: "2026-04-30T19:00:00-05:00"))
    expect under_way.reopen().status() == 204 and closed_winters() == [true, false]
    expect Yard { ..yard, winter: 99 }.reopen().status() == 404
  })
}

test "a winter that was stored before there were statements is open, and has none" {
  rows: [Sql] = ["insert into winter values (1, 'Stored', '2025-11-01Z', '2026-05-01Z', 100)"]

  with_rows(rows, :before_statements, () => {
    expect closed_winters() == [false]
    expect admin().get("/winters/1/statements").json_at("items") == "[]"
  })
}

// Starts with a winter that a build with the original rules closed, which has a pile of 2,000 tons
// and two loaders. `entries` add the rest.
fn with_winter_closed_before(entries: [Sql], scene: fn(Yard)) {
  stored: List<Sql> = [
    "insert into department values (8, 'Streets'), (9, 'Parks')",
    "insert into winter values (9, 'Stored', '2025-11-01Z', '2026-05-01Z', 100, true)",
    "insert into pile values (9, 9, 'North', 80, 2000, 160000)",
    "insert into loader values (9, 9, 'Cat', 2, 1.6, 2.5), (10, 9, 'Deere', 2, 1.6, 2.5)",
  ]

  with_rows(stored + entries, :before_revised_fit, () => {
    scene(Yard {
      staff: admin(),
      surveyor: admin(),
      winter: 9,
      pile: 9,
      cat: 9,
      deere: 10,
      streets: 8,
      parks: 9,
    })
  })
}

test "a winter that was closed on one surveyed scoop keeps its report until it's reopened" {
  entries: [Sql] = [
    "insert into scoop_entry values (8, 9, 9, '2025-11-10Z', 9, 8, 1, 1), (9, 9, 9, '2026-01-10Z', 9, 8, 400, 1)",
    `insert into survey values (9, 9, '2025-11-20Z', '{"shapes":[{"type":"empty"}]}', 25 * 1990, 1)`,
    `insert into statement values (9, 9, 1, '2026-05-01Z', true, 1, now(), '{"supplied":{"tons":2000,"cost":160000},"unexplained_loss":{"tons":7.5,"cost":600},"remaining":{"tons":990,"cost":79200},"lines":[{"department_id":8,"name":"Streets","tons":1002.5,"cost":80200,"billed_before":0,"amount_due":80200,"new_tons":1002.5,"new_cost":80200,"true_up":0}]}')`,
  ]

  with_winter_closed_before(entries, yard => {
    for _ in 0..2 {
      expect scoop_in(yard.report()) == "2.5000 at_maximum"
      expect costs_in(yard.report()) == [80_200, 0, 600, 79_200]
      expect scoop_in(yard.preview(on(11, 30))) == "2.5000 at_maximum"
      kill()
      start([])
    }

    expect yard.reopen().status() == 204
    reopened = yard.report()
    expect scoop_in(reopened) == "2.0000 too_few_scoops"
    expect costs_in(reopened) == [64_160, 0, 640, 95_200]
    expect usd_at(yard.close(), "lines.0.amount_due") == -16_040
    expect yard.report().body == reopened.body
  })
}

test "so does one that was closed with a stray scoop" {
  entries: [Sql] = [
    "insert into pile values (10, 9, 'South', 80, 2000, 160000)",
    "insert into loader values (11, 9, 'Volvo', 2, 1.6, 2.5)",
    "insert into scoop_entry values (6, 9, 9, '2025-11-10Z', 9, 8, 400, 1), (7, 9, 9, '2025-11-10Z', 10, 8, 400, 1)",
    "insert into scoop_entry values (8, 9, 10, '2025-11-10Z', 11, 9, 400, 1), (9, 9, 10, '2025-11-10Z', 9, 8, 1, 1)",
    `insert into survey values (8, 9, '2025-11-20Z', '{"shapes":[{"type":"empty"}]}', 25 * 400, 1)`,
    `insert into survey values (9, 10, '2025-11-20Z', '{"shapes":[{"type":"empty"}]}', 25 * 1038, 1)`,
    `insert into statement values (9, 9, 1, '2026-05-01Z', true, 1, now(), '{"supplied":{"tons":4000,"cost":320000},"unexplained_loss":{"tons":160,"cost":12800},"remaining":{"tons":1438,"cost":115040},"lines":[{"department_id":8,"name":"Streets","tons":1602,"cost":128160,"billed_before":0,"amount_due":128160,"new_tons":1602,"new_cost":128160,"true_up":0},{"department_id":9,"name":"Parks","tons":800,"cost":64000,"billed_before":0,"amount_due":64000,"new_tons":800,"new_cost":64000,"true_up":0}]}')`,
  ]

  with_winter_closed_before(entries, yard => {
    expect scoop_in(yard.report(), 2) == "2.0000 indistinguishable"
    expect costs_in(yard.report()) == [128_160, 64_000, 12_800, 115_040]

    expect yard.reopen().status() == 204
    expect is_fitted_within(yard.report(), 2, 2.399, 2.401)
    _ = id_of(yard.close())
    expect is_fitted_within(yard.report(), 2, 2.399, 2.401)
    expect yard.checked_bills(departments: 9)[7..] == costs_in(yard.report())[..2]
  })
}

// It has one entry of each kind, whose id is 1, and two more surveys. The last one's stretch is set
// aside.
fn busy_yard() -> Yard {
  yard = open_yard(:past)
  _ = id_of(yard.deliver(on(11, 5), 100, 12_000))
  _ = id_of(yard.scoop(on(11, 10), yard.cat, yard.streets, 100))
  _ = id_of(yard.storm(on(11, 10), on(11, 11)))
  for day in [20, 30] { _ = id_of(yard.survey(on(11, day), 880)) }
  _ = id_of(yard.scoop(on(12, 10), yard.cat, yard.parks, 100))
  expect set_aside(admin(), id_of(yard.survey(on(12, 20), 640))).status() == 204
  yard
}

data Write { method: Str, route: Str, id: Int = 1, body: Str = "" }

fn Write.send(self, by: TestClient = admin()) -> Reply {
  by.call(@method, fill_in_path(@route, ["{@id}"])[0], @body)
}

// Each of these is valid in a `busy_yard`, whichever of the others have been sent.
const writes_to_a_winter: List<Write> = [
  Write { method: "PATCH", route: "/winters/:id", body: `{"planned_tons_per_storm":5}` },
  Write {
    method: "POST",
    route: "/winters/:winter_id/piles",
    body: `{"name":"South","lb_per_cubic_ft":80,"opening_tons":1,"opening_cost":80}`,
  },
  Write { method: "PATCH", route: "/piles/:id", body: `{"lb_per_cubic_ft":81}` },
  Write {
    method: "POST",
    route: "/winters/:winter_id/loaders",
    body: `{"name":"Volvo","nominal_tons":2,"min_tons":2,"max_tons":2}`,
  },
  Write { method: "PATCH", route: "/loaders/:id", body: `{"max_tons":2.1}` },
  Write {
    method: "POST",
    route: "/piles/:pile_id/deliveries",
    body: `{"at":"2026-02-01T00:00:00Z","tons":10,"cost":5000}`,
  },
  Write {
    method: "POST",
    route: "/piles/:pile_id/scoops",
    body: `{"at":"2026-02-01T00:00:00Z","loader_id":1,"department_id":2,"count":7}`,
  },
  Write {
    method: "POST",
    route: "/piles/:pile_id/surveys",
    body: `{"at":"2026-02-01T00:00:00Z","shapes":[{"type":"empty"}]}`,
  },
  Write {
    method: "POST",
    route: "/winters/:winter_id/storms",
    body: `{"starts_at":"2026-02-01T00:00:00Z","ends_at":"2026-02-02T00:00:00Z"}`,
  },
  Write { method: "POST", route: "/deliveries/:id/void" },
  Write { method: "POST", route: "/scoops/:id/void" },
  Write { method: "POST", route: "/surveys/:id/void" },
  Write { method: "POST", route: "/storms/:id/void" },
  Write { method: "DELETE", route: "/surveys/:id/set-aside", id: 3 },
  Write { method: "POST", route: "/surveys/:id/set-aside", id: 3, body: `{"reason":"Theft"}` },
  Write {
    method: "POST",
    route: "/winters/:winter_id/statements",
    body: `{"through":"2026-05-01T00:00:00Z"}`,
  },
]

// This finds each route by itself, so one that's added later has to be listed above or here.
test "a closed winter refuses every write to it, until it's reopened" {
  with_server(() => {
    yard = busy_yard()
    others = served_routes().filter(((method, route)) => {
      method != "GET" and not writes_to_a_winter.any(w => w.method == method and w.route == route)
    })

    expect others.map(((_, route)) => copy route).sorted() == [
      "/accounts",
      "/accounts/:id/token",
      "/accounts/:id/token",
      "/departments",
      "/departments/:id",
      "/winters",
      "/winters/:id/reopen",
    ]

    _ = id_of(yard.close())
    kill()
    start([])
    before = whole_winter()
    for write in writes_to_a_winter { expect is_conflict(write.send(), "winter_closed") }
    expect whole_winter() == before

    expect yard.reopen(by: hire(:budget)).status() == 204
    for write in writes_to_a_winter { expect write.send().status() is 200 | 201 | 204 }
  })
}

test "a retry of any write from before the closing gets its first reply" {
  with_server(() => {
    yard = busy_yard()
    keyed = List.filled_by(writes_to_a_winter.size, at => {
      admin().with_header("idempotency-key", "write {at}")
    })

    firsts = List.filled_by(keyed.size, at => writes_to_a_winter[at].send(by: keyed[at]))
    closer = admin().with_header("idempotency-key", "final")
    final = yard.close(by: closer)
    before = whole_winter()

    for at, first in firsts {
      retried = writes_to_a_winter[at].send(by: keyed[at])
      expect retried.status() == first.status() and retried.body == first.body
    }

    expect id_of(yard.close(by: closer)) == id_of(final) and whole_winter() == before
    expect yard.reopen().status() == 204
    expect yard.close(by: closer).body == final.body and closed_winters() == [false]
  })
}

test "a write to a closed winter that's wrong anyway is refused for that" {
  with_server(() => {
    yard = busy_yard()
    _ = id_of(yard.close())
    expect yard.deliver(on(5, 2), 1, 80).text_at("code") == "outside_winter"
    expect yard.scoop(on(2, 1), 99, yard.parks, 1).text_at("field") == "loader_id"
    expect yard.survey(on(11, 20), 5).text_at("code") == "already_surveyed"
    expect is_conflict(yard.survey(on(12, 1), 5), "stretch_set_aside")
    expect is_conflict(void(admin(), :surveys, 3), "stretch_set_aside")
    expect yard.issue(on(1, 31)).text_at("code") == "out_of_order"
    expect add_pile(yard.winter).text_at("code") == "name_taken"
    expect admin().patch("/loaders/{yard.cat}", `{"max_tons":1}`).status() == 400
    expect void(yard.surveyor, :scoops, 1).status() == 403
  })
}

test "a closed winter refuses a second void, but an unknown id or a clash is refused for that" {
  with_server(() => {
    yard = busy_yard()
    for kind in Kind.all { expect void(admin(), kind, 1).status() == 204 }
    _ = id_of(yard.storm(on(1, 10), on(1, 12)))
    _ = id_of(yard.close())

    for kind in Kind.all {
      expect is_conflict(void(admin(), kind, 1), "winter_closed")
      expect void(admin(), kind, 99).status() == 404
    }

    expect is_conflict(yard.storm(on(1, 11), on(1, 13)), "storms_overlap")
    expect is_conflict(add_loader(yard.winter, "Cat"), "name_taken")

    expect yard.reopen().status() == 204
    for kind in Kind.all { expect void(admin(), kind, 1).status() == 204 }
  })
}

test "a write that races the final statement is either counted in it or refused" {
  write = writes_to_a_winter[each(0..writes_to_a_winter.size)]
  is_write_first = each(true, false)
  with_server(() => {
    yard = busy_yard()
    before = yard.report().body
    replies = tasks.map_index(2, i => {
      if (i == 0) == is_write_first { write.send() } else { yard.close() }
    })

    (written, final) = if is_write_first { (0, 1) } else { (1, 0) }
    expect replies[final].status() == 201 and closed_winters() == [true]
    expect replies[written].status() is 200 | 201 | 204
      or (is_conflict(replies[written], "winter_closed") and yard.report().body == before)
    expect yard.checked_bills() == costs_in(yard.report())[..2]
  })
}

test "the bills add up when entries, statements and a closing race, even if a reply is lost" {
  with_server(() => {
    yard = busy_yard()
    keyed = admin().with_header("idempotency-key", "final")
    _ = simulate(only: [:lost_reply], () => tasks.map_index(4, i => match i {
      0 => yard.issue(on(12, 31))
      1 => yard.scoop(on(11, 15), yard.cat, yard.parks, 3)
      2 => yard.close(by: keyed)
      else => yard.deliver(on(11, 15), 7, 1_000.01)
    }))

    _ = id_of(yard.close(by: keyed))
    billed = yard.checked_bills()
    expect billed == costs_in(yard.report())[..2]

    _ = id_of(add_department("Schools"))
    expect billed == costs_in(yard.report())[..2]
      and usd_at(yard.report(), "total.charges.2.cost") == 0
  })
}
