// The two rules that the revised fit adds.
import server/scenarios { Reply }
import ./helpers/replies { costs_in, id_of, is_fitted_within, scoop_in, usd_at }
import ./helpers/server { admin, with_server }
import ./helpers/yards { add_loader, january, on, open_yard, set_aside }

with scenarios

// ## Too few scoops

test "one surveyed scoop doesn't price a whole winter" {
  with_server(() => {
    yard = open_yard(:past, opening_tons: 2_000)
    _ = id_of(yard.scoop(on(11, 10), yard.cat, yard.streets, 1))
    _ = id_of(yard.survey(on(11, 20), 1_990))
    _ = id_of(yard.scoop(on(1, 10), yard.cat, yard.streets, 400))
    expect scoop_in(yard.report()) == "2.0000 too_few_scoops"
    expect costs_in(yard.report()) == [64_160, 0, 640, 95_200]
    expect usd_at(yard.close(), "lines.0.amount_due") == 64_160
    expect costs_in(yard.report()) == [64_160, 0, 640, 95_200]
  })
}

test "a loader is fitted from its fiftieth surveyed scoop" {
  with_server(() => {
    yard = open_yard(:past, opening_tons: 2_000)
    _ = id_of(yard.scoop(on(11, 10), yard.cat, yard.streets, 49))
    _ = id_of(yard.survey(on(11, 20), 1_890))
    expect scoop_in(yard.report()) == "2.0000 too_few_scoops"
    expect costs_in(yard.report()) == [7_840, 0, 960, 151_200]

    _ = id_of(yard.scoop(on(11, 15), yard.cat, yard.streets, 1))
    expect scoop_in(yard.report()) == "2.2000 fitted"
    expect costs_in(yard.report()) == [8_800, 0, 0, 151_200]
  })
}

test "only the scoops in a preview's own stretches count, and none in one that's set aside" {
  with_server(() => {
    yard = open_yard()
    for (day, found) in [(1, 934), (3, 868)] {
      _ = id_of(yard.scoop(january(day), yard.cat, yard.streets, 30))
      _ = id_of(yard.survey(january(day + 1), found))
    }

    expect scoop_in(yard.report()) == "2.2000 fitted"
    expect costs_in(yard.report()) == [10_560, 0, 0, 69_440]
    expect scoop_in(yard.preview(january(2))) == "2.0000 too_few_scoops"
    expect costs_in(yard.preview(january(2))) == [4_800, 0, 480, 74_720]

    expect set_aside(admin(), 2).status() == 204
    expect scoop_in(yard.report()) == "2.0000 too_few_scoops"
    expect costs_in(yard.report()) == [9_600, 0, 960, 69_440]
  })
}

test "a loader with too few scoops doesn't push its error onto another" {
  with_server(() => {
    yard = open_yard(:past, opening_tons: 2_000)
    _ = id_of(yard.scoop(on(11, 10), yard.cat, yard.streets, 100))
    _ = id_of(yard.survey(on(11, 20), 1_780))
    _ = id_of(yard.scoop(on(12, 10), yard.cat, yard.streets, 100))
    _ = id_of(yard.scoop(on(12, 10), yard.deere, yard.parks, 10))
    _ = id_of(yard.survey(on(12, 20), 1_536))

    report = yard.report()
    expect [0, 1].map(at => scoop_in(report, at)) == ["2.2000 fitted", "2.0000 too_few_scoops"]
    expect costs_in(report) == [35_200, 1_600, 320, 122_880]
  })
}

// ## A loader that worked alone

// The first two loaders work together at North. At South, a third takes `own` scoops for Parks, and
// the first takes `stray` for Streets.
fn report_with_strays(own: Int, stray: Int, found: Int) -> Reply {
  north = open_yard(:past, opening_tons: 2_000)
  south = north.open_south(opening_tons: 2_000)
  third = id_of(add_loader(north.winter, "Volvo"))

  for loader in [north.cat, north.deere] {
    _ = id_of(north.scoop(on(11, 10), loader, north.streets, 400))
  }

  _ = id_of(north.survey(on(11, 20), 400))
  _ = id_of(south.scoop(on(11, 10), third, south.parks, own))
  _ = id_of(south.scoop(on(11, 10), south.cat, south.streets, stray))
  _ = id_of(south.survey(on(11, 20), found))
  north.report()
}

test "one stray scoop by one of a pair doesn't cost a third loader its fit" {
  with_server(() => {
    report = report_with_strays(own: 400, stray: 1, found: 1_038)
    expect is_fitted_within(report, 2, 2.399, 2.401)
    expect 76_765 <= usd_at(report, "total.charges.1.cost") <= 76_835
    for at, other in [2, 1] {
      expect scoop_in(report, at) == "2.0000 indistinguishable"
      expect report.json_at("loaders.{at}.indistinguishable_from") == "[{other}]"
    }
  })
}

test "a loader that took 95% of a stretch's scoops keeps its fit" {
  with_server(() => {
    expect is_fitted_within(report_with_strays(own: 380, stray: 20, found: 1_048), 2, 2.378, 2.422)
  })
}

test "one that took a scoop less is in doubt" {
  with_server(() => {
    report = report_with_strays(own: 379, stray: 21, found: 1_048)
    for at in 0..3 { expect scoop_in(report, at) == "2.0000 indistinguishable" }
    expect usd_at(report, "total.charges.1.cost") == 60_640
  })
}

test "a loader that worked almost alone is still indistinguishable from one that's like it" {
  with_server(() => {
    yard = open_yard(:past, opening_tons: 2_000)
    _ = id_of(yard.scoop(on(11, 10), yard.cat, yard.streets, 400))
    _ = id_of(yard.scoop(on(11, 10), yard.deere, yard.parks, 1))
    _ = id_of(yard.survey(on(11, 20), 1_038))
    for at in 0..2 {
      expect scoop_in(yard.report(), at) == "2.0000 indistinguishable"
    }
  })
}
