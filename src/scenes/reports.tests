// The report and its previews.
import json
import tasks
import server/scenarios
import ../plain_log { Kind }
import ./helpers/replies { costs_in, id_of, set_asides_in, scoop_in, tons_at, usd_at }
import ./helpers/server { admin, hire, with_server }
import ./helpers/yards {
  Yard, add_loader, add_pile, add_winter, january, on, open_yard, robbed_yard, set_aside, void,
}

with scenarios

// ## The report

test "a winter's report fits the scoops, and divides the cost" {
  with_server(() => {
    yard = open_yard()

    // The Cat really takes 2.2 tons, and the Deere 1.8. Then 30 tons go while nobody scoops.
    _ = yard.scoop(january(1), yard.cat, yard.streets, 100)
    _ = yard.scoop(january(1), yard.deere, yard.parks, 50)
    _ = yard.survey(january(2), 690)
    _ = yard.deliver(january(3), 500, 55_000)
    _ = yard.scoop(january(4), yard.deere, yard.streets, 100)
    _ = yard.survey(january(5), 1_010)
    _ = yard.survey(january(6), 980)
    _ = yard.scoop(january(7), yard.cat, yard.parks, 10)

    report = hire(:budget).get("/winters/{yard.winter}/report")
    expect report.json_at("loaders.0.scoop_tons") == "2.2000"
    expect report.json_at("loaders.1.scoop_tons") == "1.8000"
    expect report.json_at("total.supplied") == `{"tons":1500.0000,"cost":135000.00}`
    expect report.json_at("total.charges.0")
      == `{"department_id":1,"name":"Streets","tons":400.0000,"cost":36000.00}`
    expect report.json_at("total.charges.1")
      == `{"department_id":2,"name":"Parks","tons":112.0000,"cost":10080.00}`
    expect report.json_at("total.unexplained_loss") == `{"tons":30.0000,"cost":2700.00}`
    expect report.json_at("total.remaining") == `{"tons":958.0000,"cost":86220.00}`
    expect report.json_at("piles.0.account") == report.json_at("total")
    expect report.text_at("piles.0.last_surveyed_at") == january(6)
    expect admin().get("/winters/99/report").status() == 404
  })
}

test "the report says when it can't tell two loaders apart, until a survey can" {
  with_server(() => {
    yard = open_yard()
    for loader in [yard.cat, yard.deere] { _ = yard.scoop(january(1), loader, yard.streets, 50) }
    _ = yard.survey(january(2), 780)

    unsure = yard.report()
    for at, other in [yard.deere, yard.cat] {
      expect unsure.text_at("loaders.{at}.basis") == "indistinguishable"
      expect unsure.json_at("loaders.{at}.indistinguishable_from") == "[{other}]"
      expect unsure.json_at("loaders.{at}.scoop_tons") == "2.0000"
    }

    expect unsure.json_at("total.unexplained_loss.tons") == "20.0000"

    _ = yard.scoop(january(3), yard.cat, yard.streets, 50)
    _ = yard.survey(january(4), 665)
    settled = yard.report()
    expect settled.json_at("loaders.0.scoop_tons") == "2.3000"
    expect settled.json_at("loaders.1.scoop_tons") == "2.1000"
    expect settled.json_at("total.unexplained_loss.tons") == "0.0000"
  })
}

test "an entry counts by its time, and a survey includes those at its own time" {
  with_server(() => {
    yard = open_yard()
    _ = yard.survey(january(2), 880)
    _ = yard.scoop("2027-01-02T00:00:00.000001Z", yard.cat, yard.parks, 5)
    _ = yard.scoop(january(2), yard.cat, yard.streets, 100)
    _ = yard.deliver(january(2), 100, 8_000)
    expect yard.report().json_at("loaders.0.scoop_tons") == "2.2000"
    expect yard.report().json_at("total.remaining.tons") == "869.0000"
  })
}

test "a tally that's dated after the survey that saw it takes its salt twice, until it's redated" {
  with_server(() => {
    yard = open_yard()
    _ = id_of(yard.scoop(january(1), yard.cat, yard.streets, 100))
    _ = id_of(yard.survey(january(2), 600))
    late = id_of(yard.scoop(january(3), yard.cat, yard.streets, 100))
    expect scoop_in(yard.report()) == "2.5000 at_maximum"
    expect costs_in(yard.report()) == [40_000, 0, 12_000, 28_000]

    expect void(yard.staff, :scoops, late).status() == 204
    _ = id_of(yard.scoop(january(2), yard.cat, yard.streets, 100))
    expect scoop_in(yard.report()) == "2.0000 fitted"
    expect costs_in(yard.report()) == [32_000, 0, 0, 48_000]
  })
}

test "a missing delivery at one pile changes the bills at another, until it's logged" {
  with_server(() => {
    north = open_yard()
    south = north.open_south()
    for (yard, department, found) in [(north, north.streets, 40), (south, north.parks, 1_040)] {
      _ = id_of(yard.scoop(january(2), yard.cat, department, 400))
      _ = id_of(yard.survey(january(3), found))
    }

    short = north.report()
    expect scoop_in(short) == "1.6000 at_minimum"
    expect usd_at(short, "total.charges.0.cost") == 51_200
    expect usd_at(short, "total.unexplained_loss.cost") == 25_600
    expect tons_at(short, "piles.1.account.surplus_tons") == 680

    _ = id_of(south.deliver(january(1), 1_000, 80_000))
    expect scoop_in(north.report()) == "2.4000 fitted"
    expect costs_in(north.report()) == [76_800, 76_800, 0, 86_400]
  })
}

test "neither voided entries nor another winter's change the report" {
  with_server(() => {
    yard = open_yard()
    _ = yard.scoop(january(1), yard.cat, yard.streets, 100)
    _ = yard.survey(january(4), 780)
    before = yard.report().body

    wrong: [(Kind, Int)] = [
      (:deliveries, id_of(yard.deliver(january(2), 100, 8_000))),
      (:scoops, id_of(yard.scoop(january(2), yard.deere, yard.parks, 9))),
      (:surveys, id_of(yard.survey(january(3), 5))),
    ]
    for (kind, id) in wrong { expect void(admin(), kind, id).status() == 204 }

    winter = id_of(add_winter("Another"))
    other = Yard { ..copy yard, winter, pile: id_of(add_pile(winter)) }
    _ = id_of(other.deliver(january(1), 100, 8_000))
    _ = id_of(other.scoop(january(1), id_of(add_loader(winter, "Cat")), yard.parks, 9))
    _ = id_of(other.survey(january(2), 5))

    expect yard.report().body == before
  })
}

test "each pile is reported at its own density and opening stock, as last corrected" {
  with_server(() => {
    north = open_yard()
    south = north.open_south()
    for yard in [north, south] { _ = id_of(yard.survey(january(2), 800)) }
    corrected = `{"lb_per_cubic_ft":60,"opening_tons":700,"opening_cost":70000}`
    expect admin().patch("/piles/{south.pile}", corrected).status() == 200

    report = north.report()
    expect report.json_at("piles.0.account.remaining") == `{"tons":800.0000,"cost":64000.00}`
    expect report.json_at("piles.1.account.remaining") == `{"tons":600.0000,"cost":60000.00}`
    expect report.json_at("total.unexplained_loss") == `{"tons":300.0000,"cost":26000.00}`
  })
}

test "entries that are logged at once all count, and a report among them is consistent" {
  with_server(() => {
    yard = open_yard()
    replies = tasks.map_index(7, i => match i {
      0..=2 => yard.scoop(january(1), yard.cat, yard.streets, 10)
      3 => yard.report()
      4 => yard.survey(january(2), 1_140)
      else => yard.deliver(january(1), 100, 8_000)
    })

    expect replies.map(reply => reply.status()) == [201, 201, 201, 200, 201, 201, 201]
    expect costs_in(replies[3]).sum() == usd_at(replies[3], "total.supplied.cost")
    expect costs_in(yard.report()) == [4_800, 0, 0, 91_200]
  })
}

// ## The supply

test "the supply goes by the plan, and then by the fitted scoops of real storms" {
  with_server(() => {
    yard = open_yard()
    expect yard.report().json_at("supply")
      == `{"storms_left":10.0,"tons_per_storm":100.0000,"storms_averaged":0}`

    for (day, count) in [(1, 20), (2, 10), (3, 5), (5, 70), (9, 15)] {
      _ = yard.scoop(january(day), yard.cat, yard.streets, count)
    }

    _ = yard.survey(january(10), 736)       // So a scoop is 2.2 tons.
    _ = yard.storm(january(1), january(3))  // 30 scoops
    _ = yard.storm(january(5), january(6))  // 70 scoops
    _ = yard.storm(january(7), january(8))  // none

    mistakes = [
      "storms/{id_of(yard.storm(january(9), january(10)))}",
      "scoops/{id_of(yard.scoop(january(5), yard.cat, yard.parks, 500))}",
    ]
    for entry in mistakes { expect yard.staff.post("/{entry}/void", "").status() == 204 }

    expect yard.report().json_at("supply")
      == `{"storms_left":6.6,"tons_per_storm":110.0000,"storms_averaged":2}`
  })
}

test "a storm counts only its own winter's scoops, and only in that winter's report" {
  with_server(() => {
    for count, yard in [open_yard(prefix: "A"), open_yard(prefix: "B")] {
      _ = id_of(yard.scoop(january(1), yard.cat, yard.streets, 10 + count))
      _ = id_of(yard.storm(january(1), january(2)))
    }

    expect admin().get("/winters/1/report").json_at("supply")
      == `{"storms_left":49.0,"tons_per_storm":20.0000,"storms_averaged":1}`
    expect admin().get("/winters/2/report").json_at("supply")
      == `{"storms_left":44.4,"tons_per_storm":22.0000,"storms_averaged":1}`
  })
}

// ## Previews

test "a preview is the report as it was before the later entries were logged" {
  with_server(() => {
    yard = open_yard()
    _ = id_of(yard.scoop(january(1), yard.cat, yard.streets, 100))
    _ = id_of(yard.storm(january(1), january(2)))
    _ = id_of(yard.deliver(january(2), 100, 9_000))
    _ = id_of(yard.scoop(january(2), yard.cat, yard.parks, 10))
    _ = id_of(yard.survey(january(2), 858))
    surveyed = yard.report().body

    _ = id_of(yard.scoop(january(3), yard.deere, yard.parks, 10))
    _ = id_of(yard.deliver(january(3), 100, 9_000))
    before = yard.report().body

    just_after = "2027-01-03T00:00:00.000001Z"
    _ = id_of(yard.storm(january(3), just_after))
    _ = id_of(yard.deliver(just_after, 100, 20_000))
    _ = id_of(yard.scoop(just_after, yard.deere, yard.streets, 10))
    _ = id_of(yard.survey(just_after, 1_000))

    expect yard.preview(january(2)).body == surveyed and yard.preview(january(3)).body == before
    expect yard.preview("2027-01-03T01:00:00%2B01:00").body == before
    expect yard.preview(just_after).body == yard.report().body and yard.report().body != before
  })
}

test "a preview goes by today's voids, set-asides, piles and loaders" {
  with_server(() => {
    yard = robbed_yard()
    expect set_aside(admin(), 1).status() == 204
    expect void(yard.staff, :scoops, 2).status() == 204
    expect admin().patch("/loaders/{yard.cat}", `{"nominal_tons":1.8}`).status() == 200
    _ = id_of(add_pile(yard.winter, "South"))

    preview = yard.preview(january(4))
    expect set_asides_in(preview) == [true, false] and scoop_in(preview) == "1.8000 unsurveyed"
    expect costs_in(preview) == [14_400, 0, 17_600, 128_000]
  })
}

test "a preview's time is checked like an entry's" {
  with_server(() => {
    yard = open_yard()
    expect yard.preview("2026-10-31T23:59:59Z").text_at("code") == "outside_winter"
    expect yard.preview("2026-11-01T00:00:00Z").status() == 200
    expect yard.preview("2027-03-01T09:04:00Z").status() == 200
    expect yard.preview("2027-03-01T09:10:00Z").text_at("code") == "in_future"
    for through in ["", "2027-01-01", "soon", "2027-05-02T00:00:00Z"] {
      refused = yard.preview(through)
      expect refused.status() == 400 and refused.text_at("field") == "through"
    }

    expect Yard { ..yard, winter: 99 }.preview(january(1)).status() == 404
  })
}

test "a misspelled through is refused, and doesn't give the whole winter" {
  with_server(() => {
    yard = open_yard(:past, opening_tons: 2_000)
    _ = id_of(yard.scoop(on(11, 10), yard.cat, yard.streets, 1))
    _ = id_of(yard.scoop(on(1, 10), yard.cat, yard.streets, 400))
    expect usd_at(yard.preview("2025-11-30T00:00:00Z"), "total.charges.0.cost") == 160
    expect usd_at(yard.report(), "total.charges.0.cost") == 64_160

    for (query, name) in [
      ("thru=2025-11-30T00:00:00Z", "thru"),
      ("Through=2025-11-30T00:00:00Z", "Through"),
      ("through=2025-11-30T00:00:00Z&limit=5", "limit"),
    ] {
      refused = admin().get("/winters/{yard.winter}/report?{query}")
      expect refused.status() == 400 and refused.text_at("field") == name
      in_body = admin().post("/departments", json.object().put("name", "A").put(name, 1).finish())
      expect refused.body == in_body.body
      expect yard.staff.get("/winters/{yard.winter}/report?{query}").status() == 403
      expect admin().get("/winters/{yard.winter}/piles?{query}").status() == 200
    }
  })
}

test "any other name in the report's query is refused, and named" (
  drawn: Text,
  is_after_through: Bool,
  has_value: Bool,
) {
  with_server(() => {
    path = "/winters/{id_of(add_winter())}/report"
    for name in [copy drawn, "through{drawn}", "{drawn}through"] {
      if name == "through" or (name.is_empty() and not has_value) { continue }

      var query = if is_after_through { "through={january(1)}&" } else { "" }
      query.add(name.percent_encode())
      if has_value { query.add("={january(2)}") }

      refused = admin().get("{path}?{query}")
      expect refused.status() == 400 and refused.text_at("code") == "unknown_name"
      expect name.is_empty() or refused.text_at("field") == name
    }
  })
}
