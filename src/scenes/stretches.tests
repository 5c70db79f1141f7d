// A pile's stretches, and setting them aside.
import random
import sql
import tasks
import time
import server/scenarios { Reply, kill, move_clock, start, wait }
import ../plain_log { PlainSetAside, PlainSurvey }
import ./helpers/replies { costs_in, id_of, is_conflict, set_asides_in, scoop_in, tons_in }
import ./helpers/server { admin, hire, with_rows, with_server }
import ./helpers/yards { Yard, january, open_yard, put_back, robbed_yard, set_aside, void }

with scenarios

// ## Stretches

test "a theft reads as heavier scoops, but the stretches show where salt went missing" {
  with_server(() => {
    report = robbed_yard().report()
    expect scoop_in(report) == "2.4000 fitted" and costs_in(report) == [57_600, 0, 0, 22_400]
    expect tons_in(report, "gone_tons") == [200, 200, 320]
    expect tons_in(report, "scooped_tons") == [240, 240, 240]
    expect tons_in(report, "missing_tons") == [-40, -40, 80]
    expect report.json_at("piles.0.stretches.0")
      == `{"survey_id":1,"starts_at":"2026-11-01T00:00:00.000Z","ends_at":"2027-01-02T00:00:00.000Z","gone_tons":200.0000,"scooped_tons":240.0000,"missing_tons":-40.0000}`
  })
}

test "a pile has no stretches until it's surveyed, and may then have gained salt" {
  with_server(() => {
    yard = open_yard()
    _ = id_of(yard.deliver(january(1), 20, 1_600))
    expect yard.report().json_at("piles.0.stretches") == "[]"

    _ = id_of(yard.survey(january(2), 1_050))
    expect tons_in(yard.report(), "gone_tons") == [-30]
  })
}

// ## Setting a stretch aside

test "the report says who last set a stretch aside, when and why, until it's put back" {
  with_server(() => {
    (yard, budget) = (robbed_yard(), hire(:budget))
    (before, surveys) = (yard.report().body, yard.list(:surveys).body)
    path = "piles.0.stretches.2.set_aside"
    for (person, id, reason) in [(budget, 4, "Gate found open"), (admin(), 1, "Lock was cut")] {
      move_clock(1h)
      sent_at = Clock.now()
      expect set_aside(person, 3, reason).status() == 204

      report = yard.report()
      expect set_asides_in(report) == [false, false, true]
      expect report.text_at("{path}.reason") == reason and report.int_at("{path}.by") == id
      at = time.parse(report.text_at("{path}.at")) else panic("it's a time")
      expect sent_at - 1ms <= at <= Clock.now()
      expect yard.list(:surveys).body == surveys
    }

    for _ in 0..2 {
      expect put_back(budget, 3).status() == 204 and yard.report().body == before
    }
  })
}

test "a theft that's set aside is a loss, even after a restart, until it's put back" {
  with_server(() => {
    (yard, budget) = (robbed_yard(), hire(:budget))
    before = yard.report().body
    expect set_aside(budget, 3).status() == 204

    report = yard.report()
    expect scoop_in(report) == "2.0000 fitted" and set_asides_in(report) == [false, false, true]
    expect tons_in(report, "missing_tons") == [0, 0, 120]
    expect costs_in(report) == [48_000, 0, 9_600, 22_400]
    expect report.json_at("total.unexplained_loss.tons") == "120.0000"

    kill()
    start([])
    expect yard.report().body == report.body
    expect put_back(budget, 3).status() == 204 and yard.report().body == before
  })
}

test "a loader whose stretches are all set aside is unsurveyed, unless it's fixed" {
  with_server(() => {
    yard = robbed_yard()
    for survey in 1..=3 { expect set_aside(admin(), survey).status() == 204 }
    expect scoop_in(yard.report()) == "2.0000 unsurveyed"
    expect costs_in(yard.report()) == [48_000, 0, 9_600, 22_400]

    expect admin().patch("/loaders/{yard.cat}", `{"min_tons":2,"max_tons":2}`).status() == 200
    expect scoop_in(yard.report()) == "2.0000 fixed"
  })
}

test "nobody can void either end of a stretch that's set aside, or log a survey within it" {
  with_server(() => {
    yard = robbed_yard()
    expect set_aside(hire(:budget), 3).status() == 204
    (before, surveys) = (yard.report().body, yard.list(:surveys).body)

    for person in [yard.surveyor, admin()] {
      within = Yard { ..copy yard, surveyor: person }.survey(january(5), 400)
      for refused in [void(person, :surveys, 3), void(person, :surveys, 2), within] {
        expect is_conflict(refused, "stretch_set_aside") and not refused.contains("Gate")
      }
    }

    expect yard.report().body == before and yard.list(:surveys).body == surveys
    expect costs_in(yard.report()) == [48_000, 0, 9_600, 22_400]

    expect void(yard.surveyor, :surveys, 1).status() == 204
    expect costs_in(yard.report()) == [48_000, 0, 9_600, 22_400]
    expect yard.survey(january(7), 280).status() == 201
    expect costs_in(yard.report()) == [48_000, 0, 9_600, 22_400]
  })
}

test "scoops and deliveries are still logged and voided in a stretch that's set aside" {
  with_server(() => {
    yard = robbed_yard()
    expect set_aside(admin(), 3).status() == 204

    late = id_of(yard.scoop(january(5), yard.cat, yard.parks, 10))
    expect costs_in(yard.report()) == [48_000, 1_600, 8_000, 22_400]
    expect scoop_in(yard.report()) == "2.0000 fitted"

    expect void(yard.staff, :scoops, late).status() == 204
    _ = id_of(yard.deliver(january(5), 50, 4_000))
    expect costs_in(yard.report()) == [48_000, 0, 13_600, 22_400]
    expect scoop_in(yard.report()) == "2.0000 fitted"
  })
}

test "a survey is corrected once its stretch has been put back" {
  with_server(() => {
    (yard, budget) = (robbed_yard(), hire(:budget))
    expect set_aside(budget, 3).status() == 204 and put_back(budget, 3).status() == 204
    expect void(yard.surveyor, :surveys, 3).status() == 204
    expect set_aside(budget, id_of(yard.survey(january(6), 281))).status() == 204
    expect costs_in(yard.report()) == [48_000, 0, 9_520, 22_480]
  })
}

test "a stored set-aside on a voided survey covers nothing, and blocks nothing" {
  rows: [Sql] = [
    "insert into winter values (9, 'Stored', '2026-11-01Z', '2027-05-01Z', 100)",
    "insert into pile values (9, 9, 'North', 80, 1000, 80000)",
    "insert into survey values (9, 9, '2027-01-04Z', jsonb_build_object('shapes', jsonb_build_array(jsonb_build_object('type', 'empty'))), 0, 1, now(), 1, now())",
    "insert into set_aside values (9, 'Gate found open', 1, now())",
  ]

  with_rows(rows, :before_revised_fit, () => {
    yard = Yard { ..open_yard(), winter: 9, pile: 9 }
    ids = [3, 5, 4].map(day => id_of(yard.survey(january(day), 900)))
    expect set_asides_in(yard.report()) == [false, false, false]
    for id in [9, ids[2], ids[0], ids[1]] { expect void(admin(), :surveys, id).status() == 204 }
  })
}

test "a stretch that's set aside may hold a surplus" {
  with_server(() => {
    yard = robbed_yard(last_found: 460)
    expect set_aside(admin(), 3).status() == 204

    report = yard.report()
    expect scoop_in(report) == "2.0000 fitted" and tons_in(report, "missing_tons") == [0, 0, -60]
    expect report.json_at("total.surplus_tons") == "60.0000"
    expect costs_in(report) == [45_283.02, 0, 0, 34_716.98]
  })
}

test "a stretch that's set aside doesn't tell two loaders apart" {
  with_server(() => {
    yard = open_yard()
    _ = id_of(yard.scoop(january(1), yard.cat, yard.streets, 100))
    _ = id_of(yard.scoop(january(1), yard.deere, yard.parks, 50))
    _ = id_of(yard.survey(january(2), 690))
    _ = id_of(yard.scoop(january(3), yard.cat, yard.streets, 100))
    second = id_of(yard.survey(january(4), 470))
    expect [0, 1].map(at => scoop_in(yard.report(), at)) == ["2.2000 fitted", "1.8000 fitted"]

    expect set_aside(admin(), second).status() == 204
    report = yard.report()
    for at in 0..2 { expect scoop_in(report, at) == "2.0000 indistinguishable" }
    expect tons_in(report, "missing_tons") == [10, 20]
    expect costs_in(report) == [32_000, 8_000, 2_400, 37_600]
  })
}

test "putting one stretch back leaves the others set aside" {
  with_server(() => {
    yard = robbed_yard()
    for survey in 1..=3 { expect set_aside(admin(), survey).status() == 204 }
    expect put_back(admin(), 2).status() == 204
    expect set_asides_in(yard.report()) == [true, false, true]
  })
}

test "setting aside takes the budget office, a reason, and a survey that counts" {
  with_server(() => {
    (yard, budget) = (robbed_yard(), hire(:budget))
    voided = id_of(yard.survey(january(9), 5))
    expect void(yard.surveyor, :surveys, voided).status() == 204
    before = yard.report().body

    for (person, survey, status) in [
      (yard.staff, 3, 403),
      (yard.surveyor, 3, 403),
      (budget, 99, 404),
      (budget, voided, 409),
    ] {
      expect set_aside(person, survey).status() == status
      expect put_back(person, survey).status() == status
    }

    longest = "é".repeat(500)
    for reason in ["", "  ", "\n", "a\u{0}b", "{longest}e"] {
      expect set_aside(budget, 3, reason).status() == 400
    }

    expect budget.post("/surveys/3/set-aside", "\{}").status() == 400
    expect yard.report().body == before

    expect set_aside(budget, 3, longest).status() == 204
    expect yard.report().text_at("piles.0.stretches.2.set_aside.reason") == longest
  })
}

test "of two set-asides that are sent at once, one is kept whole" {
  with_server(() => {
    (yard, people) = (robbed_yard(), [admin(), hire(:budget)])
    statuses = tasks.map_index(2, i => set_aside(people[i], 3, people[i].name).status())
    expect statuses == [204, 204]

    (report, path) = (yard.report(), "piles.0.stretches.2.set_aside")
    expect (report.int_at("{path}.by"), report.text_at("{path}.reason")) is (1, "admin")
      | (4, "budget")
  })
}

test "of a set-aside and a void of its survey that are sent at once, just one succeeds" {
  head_start = each(0ms, 2ms, 10ms, 50ms)
  with_server(() => {
    yard = robbed_yard()
    (voided, setting_aside) = simulate(
      only: [],
      () => tasks.all(
        () => void(yard.surveyor, :surveys, 2),
        () => {
          wait(head_start)
          set_aside(admin(), 2)
        },
      ),
    )

    if setting_aside.status() == 204 {
      expect is_conflict(voided, "stretch_set_aside")
        and set_asides_in(yard.report()) == [false, true, false]
    } else {
      expect voided.status() == 204 and setting_aside.text_at("code") == "survey_voided"
      expect set_asides_in(yard.report()) == [false, false]
    }
  })
}

// ## Against a plain list

type SurveyStep = log | void | set_aside | put_back

// Each stretch that the report has as set aside: its pile's position, its start and its end.
fn set_aside_spans_in(report: Reply) -> List<(Int, Text, Text)> {
  var spans = List<(Int, Text, Text)>()
  for pile in 0..report.int_at("piles.size") {
    for at in 0..report.int_at("piles.{pile}.stretches.size") {
      path = "piles.{pile}.stretches.{at}"
      if report.json_at(path).contains(`"set_aside"`) {
        spans.push((pile, report.text_at("{path}.starts_at"), report.text_at("{path}.ends_at")))
      }
    }
  }

  spans
}

test "a stretch stays as it was set aside until it's put back, and holds up nothing else" (
  seed: Int,
) {
  set_time_limit(2m)
  with_server(() => {
    north = open_yard()
    expect north.move("starts_at", january(1)).status() == 200
    yards = [copy north, north.open_south()]
    var rng = random.new(seed), surveys = List<PlainSurvey>(), set_asides = List<PlainSetAside>()
    for _ in 0..40 {
      step = if surveys.size < 3 { :log } else { SurveyStep.all[rng.below(SurveyStep.all.size)] }
      if step == :log {
        (pile, day) = (rng.below(2), 1 + rng.below(8))
        reply = yards[pile].survey(january(day), 900)
        if surveys.any(other => other.pile == pile and other.day == day and not other.is_voided) {
          expect reply.text_at("code") == "already_surveyed"
        } else if set_asides.any(stretch => stretch.covers(pile, day)) {
          expect is_conflict(reply, "stretch_set_aside")
        } else {
          surveys.push(PlainSurvey { id: id_of(reply), pile, day })
        }
      } else {
        edit chosen = surveys[rng.below(surveys.size)]
        reply = match step {
          :void => void(north.surveyor, :surveys, chosen.id)
          :set_aside => set_aside(admin(), chosen.id)
          else => put_back(admin(), chosen.id)
        }

        if chosen.is_voided {
          expect reply.status() == if step == :void { 204 } else { 409 }
        } else if step == :void
            and set_asides.any(stretch => stretch.covers(chosen.pile, chosen.day)) {
          expect is_conflict(reply, "stretch_set_aside")
        } else {
          expect reply.status() == 204
          chosen.is_voided = step == :void
          set_asides.retain(stretch => stretch.end.id != chosen.id)
          if step == :set_aside {
            set_asides.push(PlainSetAside.ending_at(copy chosen, surveys))
          }
        }
      }

      expect set_aside_spans_in(north.report())
        == set_asides
          .map(
            stretch => (
              stretch.end.pile,
              january(max(stretch.from_day, 1)),
              january(stretch.end.day),
            )
          )
          .sorted()
    }
  })
}
