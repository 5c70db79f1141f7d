// Logging, listing and voiding the four kinds of entry.
import tasks
import server/scenarios
import ./helpers/replies { id_of }
import ./helpers/server { admin, with_server }
import ./helpers/yards { Yard, add_loader, add_winter, january, open_yard, void }

with scenarios

// ## Deliveries

test "deliveries are listed in the order that they came, with who logged them" {
  with_server(() => {
    yard = open_yard()
    (later, earlier) =
      (id_of(yard.deliver(january(9), 20, 1_600)), id_of(yard.deliver(january(2), 25, 0)))
    listed = yard.list(:deliveries)
    expect listed.int_at("items.0.id") == earlier and listed.int_at("items.1.id") == later
    expect listed.json_at("items.1.cost") == "1600.00"
    expect listed.int_at("items.1.trail.logged_by") == 2
  })
}

test "a delivery has to be possible" {
  with_server(() => {
    yard = open_yard()
    expect yard.deliver(january(1), 0, 10).status() == 400
    expect yard.deliver(january(1), 10, -1).status() == 400
    expect yard.deliver("2026-10-31T23:59:59Z", 10, 10).text_at("code") == "outside_winter"
    expect yard.deliver("2026-11-01T00:00:00Z", 10, 10).status() == 201
    expect yard.deliver("2027-03-01T09:04:00Z", 10, 10).status() == 201
    expect yard.deliver("2027-03-01T09:10:00Z", 10, 10).text_at("code") == "in_future"
    expect Yard { ..yard, pile: 99 }.deliver(january(1), 10, 10).status() == 404
  })
}

test "a voided entry is kept, with who first voided it" {
  with_server(() => {
    yard = open_yard()
    id = id_of(yard.deliver(january(1), 20, 1_600))
    expect void(yard.staff, :deliveries, id).status() == 204
    expect void(admin(), :deliveries, id).status() == 204
    expect yard.list(:deliveries).int_at("items.0.trail.voided_by") == 2
    expect void(yard.staff, :deliveries, 99).status() == 404
  })
}

// ## Scoops

test "scoops are logged by loader and department, and can be voided" {
  with_server(() => {
    yard = open_yard()
    id = id_of(yard.scoop(january(3), yard.deere, yard.streets, 12))
    expect void(yard.staff, :scoops, id).status() == 204

    listed = yard.list(:scoops)
    expect listed.int_at("items.0.loader_id") == yard.deere and listed.int_at("items.0.count") == 12
    expect listed.int_at("items.0.department_id") == yard.streets
    expect listed.int_at("items.0.trail.voided_by") == 2
  })
}

test "scoops need a count, a department, and a loader of the same winter" {
  with_server(() => {
    yard = open_yard()
    stranger = id_of(add_loader(id_of(add_winter("Another")), "Cat"))
    expect yard.scoop(january(3), stranger, yard.parks, 1).text_at("field") == "loader_id"
    expect yard.scoop(january(3), yard.cat, 99, 1).text_at("field") == "department_id"
    expect yard.scoop(january(3), yard.cat, yard.parks, 0).text_at("field") == "count"
    expect yard.scoop("2027-04-01T00:00:00Z", yard.cat, yard.parks, 1).text_at("field") == "at"
    expect yard.list(:scoops).int_at("items.size") == 0
  })
}

// ## Surveys

test "a survey is weighed at its pile's density, even if that's corrected later" {
  with_server(() => {
    yard = open_yard()
    logged = yard.measure(january(5), `[{"type":"cone","diameter_ft":40,"height_ft":12}]`)
    expect logged.json_at("cubic_ft") == "5026.55" and logged.json_at("tons") == "201.0620"

    expect admin().patch("/piles/{yard.pile}", `{"lb_per_cubic_ft":72.5}`).status() == 200
    listed = yard.list(:surveys)
    expect listed.json_at("items.0.tons") == "182.2124"
    expect listed.json_at("items.0.shapes") == logged.json_at("shapes")
  })
}

test "a survey has to be within its winter, and at most five minutes ahead" {
  with_server(() => {
    yard = open_yard()
    expect yard.survey("2026-10-31T23:59:59Z", 900).text_at("code") == "outside_winter"
    expect yard.survey("{Clock.now() + 5m + 5s}", 900).text_at("code") == "in_future"
    expect yard.survey("{Clock.now() + 5m}", 900).status() == 201
  })
}

test "an empty pile has to be called empty" {
  with_server(() => {
    yard = open_yard()
    expect yard.measure(january(5), "[]").status() == 400
    expect yard.measure(january(5), `[{"type":"empty"}]`).json_at("tons") == "0.0000"
  })
}

test "of two surveys for the same time, one is refused until the other is voided" {
  with_server(() => {
    yard = open_yard()
    replies = tasks.map_index(2, i => yard.survey(january(5), 900 + i))
    expect replies.map(reply => reply.status()).sorted() == [201, 409]

    id = yard.list(:surveys).int_at("items.0.id")
    expect void(yard.surveyor, :surveys, id).status() == 204
    expect yard.survey(january(5), 905).json_at("tons") == "905.0000"
  })
}

// ## Storms

test "a storm has to be over, and within its winter" {
  with_server(() => {
    yard = open_yard()
    expect yard.storm(january(2), january(2)).status() == 400
    expect yard.storm("2026-10-31T00:00:00Z", january(2)).text_at("code") == "outside_winter"
    expect yard.storm(january(2), "2027-03-02T00:00:00Z").text_at("code") == "in_future"
  })
}

test "storms can't overlap, even if they're logged at once" {
  with_server(() => {
    yard = open_yard()
    replies = tasks.map_index(2, i => yard.storm(january(1 + i), january(4)))
    expect replies.map(reply => reply.status()).sorted() == [201, 409]
    expect yard.storm(january(4), january(5)).status() == 201

    first = yard.staff.get("/winters/{yard.winter}/storms").int_at("items.0.id")
    expect void(yard.staff, :storms, first).status() == 204
    expect yard.storm(january(1), january(3)).status() == 201
    expect Yard { ..yard, winter: id_of(add_winter("Another")) }.storm(january(1), january(3))
        .status()
      == 201
  })
}
