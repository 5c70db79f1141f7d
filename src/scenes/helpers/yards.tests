// Sets up a winter for a scene, and sends its requests.
import json
import server/scenarios { Reply, TestClient }
import ../../plain_log { Kind }
import ../../units { Usd }
import ./replies { costs_in, id_of, usd_at }
import ./server { admin, hire }

// ## Dates

// A scene's clock starts on 2027-03-01. Only a winter that's past can be closed.
pub table Season | starts_at: Str         | ends_at: Str {
  under_way      | "2026-11-01T00:00:00Z" | "2027-05-01T00:00:00Z"
  past           | "2025-11-01T00:00:00Z" | "2026-05-01T00:00:00Z"
}

// A day of the winter that's under way.
pub fn january(day: Int) -> Text { "2027-01-{day.zero_pad(2)}T00:00:00.000Z" }

// A day of the winter that's past.
pub fn on(month: Int, day: Int) -> Text {
  "{if month >= 10 { 2025 } else { 2026 }}-{month.zero_pad(2)}-{day.zero_pad(2)}T00:00:00.000Z"
}

// ## Setting up

pub fn add_department(name: Str) -> Reply {
  admin().post("/departments", json.object().put("name", name).finish())
}

pub fn remove_department(id: Int, by: TestClient = admin()) -> Reply {
  by.delete("/departments/{id}")
}

pub fn add_winter(name: Str = "Winter", season: Season = :under_way) -> Reply {
  body = json.object()
    .put("name", name)
    .put("planned_tons_per_storm", 100)
    .put("starts_at", season.starts_at)
    .put("ends_at", season.ends_at)
  admin().post("/winters", body.finish())
}

// Its opening stock costs $80 a ton, and 25 cubic feet of it weigh a ton.
pub fn add_pile(winter: Int, name: Str = "North", opening_tons: Int = 1_000) -> Reply {
  body = json.object()
    .put("name", name)
    .put("lb_per_cubic_ft", 80)
    .put("opening_tons", opening_tons)
    .put("opening_cost", 80 * opening_tons)
  admin().post("/winters/{winter}/piles", body.finish())
}

// It's said to take 2 tons, and may take from 1.6 to 2.5.
pub fn add_loader(winter: Int, name: Str) -> Reply {
  body = `{"name":"NAME","nominal_tons":2,"min_tons":1.6,"max_tons":2.5}`.replace("NAME", name)
  admin().post("/winters/{winter}/loaders", body)
}

// A winter with one pile, two loaders and two departments, and people to log its entries.
pub data Yard {
  staff: TestClient,
  surveyor: TestClient,
  winter: Int,
  pile: Int,
  cat: Int,
  deere: Int,
  streets: Int,
  parks: Int,
}

// To open several, give each a `prefix` for its names. It adds its own Streets and Parks, unless
// `departments` has their ids.
pub fn open_yard(
  season: Season = :under_way,
  prefix: Str = "",
  opening_tons: Int = 1_000,
  departments: (Int, Int)? = none,
) -> Yard {
  winter = id_of(add_winter("{prefix}Winter", season))
  (streets, parks) = departments
    else (id_of(add_department("{prefix}Streets")), id_of(add_department("{prefix}Parks")))

  Yard {
    staff: hire(:yard),
    surveyor: hire(:surveyor),
    winter,
    pile: id_of(add_pile(winter, "North", opening_tons)),
    cat: id_of(add_loader(winter, "Cat")),
    deere: id_of(add_loader(winter, "Deere")),
    streets,
    parks,
  }
}

// Adds a second pile, and returns a yard whose entries go there.
pub fn Yard.open_south(self, opening_tons: Int = 1_000) -> Yard {
  Yard { ..copy self, pile: id_of(add_pile(@winter, "South", opening_tons)) }
}

pub fn Yard.under_key(self, key: Str) -> Yard {
  Yard {
    ..copy self,
    staff: @staff.with_header("idempotency-key", key),
    surveyor: @surveyor.with_header("idempotency-key", key),
  }
}

pub fn Yard.move(self, field: Str, to: Str) -> Reply {
  admin().patch("/winters/{@winter}", json.object().put(field, to).finish())
}

// ## Entries

pub fn Yard.deliver(self, at: Str, tons: Int, cost: Usd) -> Reply {
  body = json.object().put("at", at).put("tons", tons).put("cost", cost)
  @staff.post("/piles/{@pile}/deliveries", body.finish())
}

pub fn Yard.scoop(self, at: Str, loader: Int, department: Int, count: Int) -> Reply {
  body = json.object()
    .put("at", at)
    .put("loader_id", loader)
    .put("department_id", department)
    .put("count", count)
  @staff.post("/piles/{@pile}/scoops", body.finish())
}

pub fn Yard.measure(self, at: Str, shapes: Str) -> Reply {
  @surveyor.post("/piles/{@pile}/surveys", `{"at":"` + at + `","shapes":` + shapes + "}")
}

// Measures a full bay in which each foot of length holds 10 tons.
pub fn Yard.survey(self, at: Str, tons: Int) -> Reply {
  bay = `[{"type":"bay","length_ft":FEET,"top_length_ft":FEET,"width_ft":25,"height_ft":10}]`
  @measure(at, bay.replace("FEET", "{tons / 10}.{tons % 10}"))
}

pub fn Yard.storm(self, starts_at: Str, ends_at: Str) -> Reply {
  body = json.object().put("starts_at", starts_at).put("ends_at", ends_at)
  @staff.post("/winters/{@winter}/storms", body.finish())
}

pub fn Yard.log_one(self, kind: Kind, day: Int = 1) -> Reply {
  match kind {
    :deliveries => @deliver(january(day), 20, 1_600)
    :scoops => @scoop(january(day), @cat, @streets, 10)
    :surveys => @survey(january(day), 900)
    :storms => @storm(january(day), january(day + 1))
  }
}

pub fn Yard.list(self, kind: Kind) -> Reply {
  owner = if kind == :storms { "winters/{@winter}" } else { "piles/{@pile}" }
  @staff.get("/{owner}/{kind.name}")
}

pub fn void(by: TestClient, kind: Kind, id: Int) -> Reply { by.post("/{kind.name}/{id}/void", "") }

// ## The budget office's work

pub fn Yard.report(self) -> Reply { admin().get("/winters/{@winter}/report") }

pub fn Yard.preview(self, through: Str) -> Reply {
  admin().get("/winters/{@winter}/report?through={through}")
}

pub fn set_aside(by: TestClient, survey: Int, reason: Str = "Gate found open") -> Reply {
  by.post("/surveys/{survey}/set-aside", json.object().put("reason", reason).finish())
}

pub fn put_back(by: TestClient, survey: Int) -> Reply { by.delete("/surveys/{survey}/set-aside") }

pub fn Yard.issue(self, through: Str, by: TestClient = admin()) -> Reply {
  by.post("/winters/{@winter}/statements", json.object().put("through", through).finish())
}

pub fn Yard.close(self, through: Str = on(5, 1), by: TestClient = admin()) -> Reply {
  body = json.object().put("through", through).put("final", true)
  by.post("/winters/{@winter}/statements", body.finish())
}

pub fn Yard.reopen(self, by: TestClient = admin()) -> Reply {
  by.post("/winters/{@winter}/reopen", "")
}

pub fn Yard.statements(self, query: Str = "") -> Reply {
  admin().get("/winters/{@winter}/statements{query}")
}

// Checks that each of the winter's statements adds up. Returns what each department has been billed
// in all, in the order of their ids.
pub fn Yard.checked_bills(self, departments: Size = 2) -> List<Usd> {
  listed = @statements()
  var billed = List.filled(departments, Usd(0))
  for at in 0..listed.int_at("items.size") {
    for line in 0..listed.int_at("items.{at}.lines.size") {
      path = "items.{at}.lines.{line}"
      billed[listed.int_at("{path}.department_id") - 1] += usd_at(listed, "{path}.amount_due")
    }

    expect listed.int_at("items.{at}.number") == at + 1
    expect billed.sum()
        + usd_at(listed, "items.{at}.unexplained_loss.cost")
        + usd_at(listed, "items.{at}.remaining.cost")
      == usd_at(listed, "items.{at}.supplied.cost")
  }

  billed
}

// ## Winters that several files start from

// Streets takes 100 scoops of 2 tons before each of three surveys, whose ids are 1 to 3. Unless the
// last one finds something else, 120 tons were stolen before it.
pub fn robbed_yard(last_found: Int = 280) -> Yard {
  yard = open_yard()
  for at, tons in [800, 600, last_found] {
    _ = id_of(yard.scoop(january(2 * at + 1), yard.cat, yard.streets, 100))
    _ = id_of(yard.survey(january(2 * at + 2), tons))
  }

  yard
}

// Streets has taken 200 scoops, and Parks 100. Those entries' ids are 1 and 2.
pub fn november_yard() -> Yard {
  yard = open_yard(:past)
  _ = id_of(yard.scoop(on(11, 10), yard.cat, yard.streets, 200))
  _ = id_of(yard.scoop(on(11, 10), yard.cat, yard.parks, 100))
  yard
}

// Returns three statements: one for November, one after a dearer delivery in December, and one
// after Parks' scoops are corrected.
pub fn Yard.bill_to_new_year(self) -> List<Reply> {
  first = @issue(on(11, 30))

  _ = id_of(@deliver(on(12, 5), 1_000, 110_000))
  _ = id_of(@scoop(on(12, 10), @cat, @streets, 100))
  expect costs_in(@preview(on(11, 30))) == [32_000, 16_000, 0, 32_000]
  second = @issue(on(12, 31))

  expect void(@staff, :scoops, 2).status() == 204
  _ = id_of(@scoop(on(11, 10), @cat, @parks, 50))
  [first, second, @issue(on(12, 31))]
}
