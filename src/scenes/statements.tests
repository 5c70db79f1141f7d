// Issuing and reading statements.
import sql
import tasks
import time
import server/scenarios { kill, start }
import ./helpers/replies { id_of, is_conflict, line_in, totals_in, usd_at }
import ./helpers/server { admin, hire, with_rows, with_server }
import ./helpers/yards { Yard, add_winter, january, november_yard, on, open_yard }

with scenarios

test "a statement says who issued it, and when" {
  with_server(() => {
    (yard, budget) = (november_yard(), hire(:budget))
    sent_at = Clock.now()
    issued = yard.issue(on(11, 30), by: budget)
    at = time.parse(issued.text_at("issued_at")) else panic("it's a time")
    expect issued.status() == 201 and sent_at - 1ms <= at <= Clock.now()
    expect issued.body.replace(issued.text_at("issued_at"), "NOW")
      == `{"id":1,"winter_id":1,"number":1,"through":"2025-11-30T00:00:00.000Z","final":false,"issued_by":4,"issued_at":"NOW",`
        + `"supplied":{"tons":1000.0000,"cost":80000.00},"unexplained_loss":{"tons":0.0000,"cost":0.00},"remaining":{"tons":400.0000,"cost":32000.00},"lines":[`
        + `{"department_id":1,"name":"Streets","tons":400.0000,"cost":32000.00,"billed_before":0.00,"amount_due":32000.00,"new_tons":400.0000,"new_cost":32000.00,"true_up":0.00},`
        + `{"department_id":2,"name":"Parks","tons":200.0000,"cost":16000.00,"billed_before":0.00,"amount_due":16000.00,"new_tons":200.0000,"new_cost":16000.00,"true_up":0.00}]}`
  })
}

test "each statement trues up the earlier ones, which stay as they were, even after a restart" {
  with_server(() => {
    yard = november_yard()
    issued = yard.bill_to_new_year()
    expect issued.map(statement => statement.int_at("number")) == [1, 2, 3]

    expect line_in(issued[1], 0) == [600, 57_000, 32_000, 25_000, 200, 19_000, 6_000]
    expect line_in(issued[1], 1) == [200, 19_000, 16_000, 3_000, 0, 0, 3_000]
    expect totals_in(issued[1]) == [190_000, 0, 114_000]

    expect line_in(issued[2], 0) == [600, 57_000, 57_000, 0, 0, 0, 0]
    expect line_in(issued[2], 1) == [100, 9_500, 19_000, -9_500, 0, 0, -9_500]
    expect usd_at(yard.preview(on(11, 30)), "total.charges.1.cost") == 8_000

    for _ in 0..2 {
      for at, statement in issued {
        expect admin().get("/statements/{id_of(statement)}").body == statement.body
        expect yard.statements().json_at("items.{at}") == statement.body
      }

      kill()
      start([])
    }
  })
}

test "a new cost is rounded at each pile" {
  with_server(() => {
    north = open_yard(:past)
    for yard in [north.open_south(), copy north] {
      opening = `{"opening_tons":8,"opening_cost":100.01}`
      expect admin().patch("/piles/{yard.pile}", opening).status() == 200
      for at in [on(11, 30), on(12, 10)] { _ = id_of(yard.scoop(at, yard.cat, yard.streets, 2)) }
    }

    expect line_in(north.issue(on(11, 30)), 0) == [8, 100.02, 0, 100.02, 8, 100.02, 0]
    expect line_in(north.issue(on(12, 31)), 0) == [16, 200.02, 100.02, 100, 8, 100.02, -0.02]
  })
}

test "scoops at the very start of the winter are new on the first statement alone" {
  with_server(() => {
    yard = open_yard(:past)
    _ = id_of(yard.scoop(on(11, 1), yard.cat, yard.streets, 5))
    expect line_in(yard.issue(on(11, 1)), 0) == [10, 800, 0, 800, 10, 800, 0]
    expect line_in(yard.issue(on(11, 1)), 0) == [10, 800, 800, 0, 0, 0, 0]
  })
}

test "a statement that's out of order, or not of its winter, issues nothing" {
  with_server(() => {
    yard = november_yard()
    _ = yard.bill_to_new_year()

    refused = yard.issue(on(12, 30))
    expect is_conflict(refused, "out_of_order")
    for through in [on(5, 2), on(10, 31), ""] { expect yard.issue(through).status() == 400 }
    expect yard.preview(on(5, 2)).status() == 400
    expect yard.move("ends_at", on(12, 20)).status() == 409
    expect admin().post("/winters/{yard.winter}/statements", "\{}").status() == 400
    expect yard.statements().int_at("items.size") == 3

    under_way = Yard { ..copy yard, winter: id_of(add_winter("Under way")) }
    expect under_way.issue("2027-03-01T09:10:00Z").text_at("code") == "in_future"

    unknown = Yard { ..copy yard, winter: 99 }
    expect unknown.issue(on(12, 31)).status() == 404 and unknown.statements().status() == 404
    expect admin().get("/statements/99").status() == 404
  })
}

test "each winter numbers, bills and lists its own statements, a page at a time" {
  with_server(() => {
    (one, other) = (open_yard(prefix: "A"), open_yard(prefix: "B"))
    _ = id_of(one.scoop(january(1), one.cat, one.streets, 5))
    for day in 5..=7 { _ = id_of(one.issue(january(day))) }

    first = other.issue(january(2))
    expect first.int_at("number") == 1 and line_in(first, 0) == [0, 0, 0, 0, 0, 0, 0]
    expect other.statements().json_at("items") == "[{first.body}]"

    page = one.statements("?limit=2")
    expect page.int_at("items.size") == 2 and page.int_at("items.1.number") == 2
    rest = one.statements("?after={page.text_at("next").percent_encode()}")
    expect rest.int_at("items.size") == 1 and rest.int_at("items.0.number") == 3
  })
}

test "statements that are sent at once are numbered without a gap, and bill only once" {
  with_server(() => {
    yard = november_yard()
    replies = tasks.map_index(10, _ => yard.issue(on(11, 30)))
    for at, issued in replies.sorted_by(reply => reply.int_at("number")) {
      expect issued.int_at("number") == at + 1
      expect usd_at(issued, "lines.0.amount_due") == if at == 0 { 32_000 } else { 0 }
    }

    expect yard.statements().int_at("items.size") == 10
  })
}

test "a retry issues nothing more, if it races its first try or a reply is lost" {
  with_server(() => {
    (yard, keyed) = (november_yard(), admin().with_header("idempotency-key", "November"))
    _ = simulate(only: [:lost_reply], () => tasks.map_index(2, _ => yard.issue(on(11, 30), keyed)))
    retried = yard.issue(on(11, 30), keyed)
    expect retried.status() == 201 and yard.statements().json_at("items") == "[{retried.body}]"
  })
}

test "a retry gets its first reply, even if that's over a megabyte" {
  rows: [Sql] = [
    "insert into department (name) select repeat('x', 96) || n from generate_series(1, 5000) n",
  ]

  with_rows(rows, :current, () => {
    (yard, keyed) = (open_yard(:past), admin().with_header("idempotency-key", "November"))
    first = yard.issue(on(11, 30), keyed)
    expect first.status() == 201 and first.body.size > 1 << 20

    retried = yard.issue(on(11, 30), keyed)
    expect retried.status() == 201 and retried.body == first.body
  })
}

test "a winter's dates can't leave out one of its statements" {
  with_server(() => {
    (yard, other) = (open_yard(:past), open_yard(prefix: "Another"))
    for through in [on(11, 30), on(12, 31)] { _ = id_of(yard.issue(through)) }
    _ = id_of(other.issue(january(1)))

    for (field, to) in [("ends_at", on(12, 20)), ("starts_at", on(12, 1))] {
      refused = yard.move(field, to)
      expect is_conflict(refused, "statements_outside")
    }

    expect yard.move("ends_at", on(12, 31)).status() == 200
    expect yard.move("starts_at", on(11, 30)).status() == 200
  })
}

test "a winter can't be cut short just as a later statement is issued" {
  with_server(() => {
    yard = november_yard()
    statuses = tasks.map_index(2, i => match i {
      0 => yard.move("ends_at", on(12, 20)).status()
      else => yard.issue(on(12, 31)).status()
    })

    expect statuses == [200, 400] or statuses == [409, 201]
  })
}
