fn cone(diameter_ft: Length, height_ft: Length) -> Shape { :cone(Cone { diameter_ft, height_ft }) }

fn flat_top(top_length_ft: TopLength, top_width_ft: TopLength) -> Shape {
  :flat_top(FlatTop { length_ft: 60, width_ft: 40, top_length_ft, top_width_ft, height_ft: 10 })
}

expect volume([cone(40, 12)]) == 5_026.55
expect volume([:empty]) == 0

test "a windrow is a cone with a ridge let into it" {
  expect volume([:windrow(Windrow { length_ft: 40, width_ft: 40, height_ft: 12 })]) == 5_026.55
  expect volume([:windrow(Windrow { length_ft: 100, width_ft: 40, height_ft: 12 })]) == 19_426.55
}

test "a flat top covers a box, a tent, a pyramid and what lies between" {
  expect volume([flat_top(60, 40)]) == 24_000
  expect volume([flat_top(60, 0)]) == 12_000
  expect volume([flat_top(0, 0)]) == 8_000
  expect volume([flat_top(30, 20)]) == 14_000  // A pyramid of 16,000, less its tip of 2,000.
}

test "a bay is a box and a wedge" {
  bay = Bay { length_ft: 50, width_ft: 20, top_length_ft: 30, height_ft: 10 }
  expect volume([:bay(bay)]) == 6_000 + 2_000
}

test "a pile's parts add up" {
  expect volume([cone(40, 12), :empty, flat_top(0, 0)]) == 13_026.55
}

test "a volume is weighed in short tons" {
  expect weight(25, 80) == 1
  expect weight(5_026.55, 72.5) == 182.2124
}

test "the largest survey can be weighed" {
  side: Length = 1_000
  cube = FlatTop {
    length_ft: side,
    width_ft: side,
    top_length_ft: side,
    top_width_ft: side,
    height_ft: side,
  }

  expect weight(volume(List.filled(50, Shape.flat_top(cube))), 200) == 5_000_000_000
}

test "any survey has a weight that isn't negative" (shapes: Shapes, density: Density) {
  expect weight(volume(shapes), density) >= 0
}

test "a shape that can't stand is refused" {
  text = each(
    `[]`,
    `[{"type":"cone","diameter_ft":0,"height_ft":5}]`,
    `[{"type":"windrow","length_ft":10,"width_ft":11,"height_ft":5}]`,
    `[{"type":"bay","length_ft":10,"width_ft":5,"top_length_ft":11,"height_ft":5}]`,
    `[{"type":"flat_top","length_ft":9,"width_ft":5,"top_length_ft":9,"top_width_ft":6,"height_ft":5}]`,
  )
  expect json.try_decode<Shapes>(text) is none
}
