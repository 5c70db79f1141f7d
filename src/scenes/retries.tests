// Requests that are sent again under the same key.
import tasks
import server/scenarios { kill, move_clock, start }
import ../plain_log { Kind }
import ./helpers/replies { id_of }
import ./helpers/server { admin, hire, with_server, with_token }
import ./helpers/yards { Yard, january, open_yard, void }

with scenarios

// This runs many times, with different faults inside `simulate`.
test "a retry doesn't log an entry twice, even if a reply is lost" {
  kind = each(Kind.all)
  with_server(() => {
    yard = open_yard()
    _ = simulate(only: [:lost_reply], () => yard.under_key("ticket 7").log_one(kind))
    id = id_of(yard.under_key("ticket 7").log_one(kind))
    expect yard.list(kind).int_at("items.size") == 1
    expect yard.list(kind).int_at("items.0.id") == id
  })
}

test "a retry that races its first try gets the same entry" {
  kind = each(Kind.all)
  with_server(() => {
    yard = open_yard()
    ids = tasks.map_index(3, _ => id_of(yard.under_key("ticket 7").log_one(kind)))
    expect ids == [1, 1, 1] and yard.list(kind).int_at("items.size") == 1
  })
}

test "a retry after a restart, or nearly a day later, changes nothing" {
  kind = each(Kind.all)
  with_server(() => {
    yard = open_yard()
    first = yard.under_key("ticket 7").log_one(kind)
    expect first.status() == 201
    (listed, report) = (yard.list(kind).body, yard.report().body)

    kill()
    move_clock(23h + 55m)
    start([])
    expect yard.under_key("ticket 7").log_one(kind).body == first.body
    expect yard.list(kind).body == listed and yard.report().body == report
  })
}

test "a retry under the account's next token changes nothing" {
  with_server(() => {
    yard = open_yard()
    first = id_of(yard.under_key("ticket 7").log_one(:deliveries))
    staff = with_token("yard", admin().post("/accounts/2/token", "").text_at("token"))
    expect id_of(Yard { ..copy yard, staff }.under_key("ticket 7").log_one(:deliveries)) == first
  })
}

test "a retry doesn't bring back an entry that was voided" {
  kind = each(Kind.all)
  with_server(() => {
    yard = open_yard()
    _ = id_of(yard.scoop(january(1), yard.deere, yard.parks, 5))  // So that a storm would count.
    before = yard.report().body

    id = id_of(yard.under_key("ticket 7").log_one(kind))
    expect yard.report().body != before
    expect void(admin(), kind, id).status() == 204
    expect id_of(yard.under_key("ticket 7").log_one(kind)) == id
    expect yard.report().body == before
  })
}

test "another entry is refused under a used key, and counts under its own" {
  kind = each(Kind.all)
  with_server(() => {
    yard = open_yard()
    _ = id_of(yard.under_key("ticket 7").log_one(kind))
    expect yard.under_key("ticket 7").log_one(kind, day: 2).text_at("code") == "key_reused"
    _ = id_of(yard.under_key("ticket 8").log_one(kind, day: 2))
    expect yard.list(kind).int_at("items.size") == 2
  })
}

test "a key belongs to the account that sent it" {
  with_server(() => {
    yard = open_yard()
    for staff in [yard.staff, hire(:yard)] {
      _ = id_of(Yard { ..copy yard, staff }.under_key("ticket 7").deliver(january(1), 10, 800))
    }

    expect yard.report().json_at("total.supplied") == `{"tons":1020.0000,"cost":81600.00}`
  })
}

test "a retried request for a token makes another, and ends the first" {
  with_server(() => {
    _ = hire(:yard)
    keyed = admin().with_header("idempotency-key", "token")
    tokens = List.filled_by(2, _ => keyed.post("/accounts/2/token", "").text_at("token"))
    expect tokens.map(token => with_token("yard", token).get("/winters").status()) == [401, 200]
  })
}
