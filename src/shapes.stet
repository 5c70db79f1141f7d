// The shapes that a surveyor measures, and what they weigh.
import json { Json }
import math { pi }
import ./units { CubicFeet, Density, Tons }

pub type Feet = Decimal(2)
pub type Length = Feet where 0 < it <= 1_000
pub type TopLength = Feet where 0 <= it <= 1_000

pub data Cone { diameter_ft: Length, height_ft: Length }

// A long ridge with half a cone at each end. Its length is along the ground, from tip to tip.
pub data Windrow { length_ft: Length, width_ft: Length, height_ft: Length }
  where width_ft <= length_ft, "a windrow can't be wider than it's long"

// A rectangular base, and four flat sides that rise to a rectangular top. The top may be as large
// as the base, as in a full bin, or shrink to a ridge or a point.
pub data FlatTop {
  length_ft: Length,
  width_ft: Length,
  top_length_ft: TopLength,
  top_width_ft: TopLength,
  height_ft: Length,
} where top_length_ft <= length_ft and top_width_ft <= width_ft, "the top can't overhang the base"

// Salt between three walls, with a sloping face at the open end. Its lengths are from the back
// wall.
pub data Bay { length_ft: Length, width_ft: Length, top_length_ft: TopLength, height_ft: Length }
  where top_length_ft <= length_ft, "the top can't overhang the base"

pub type Shape = cone(Cone) | windrow(Windrow) | flat_top(FlatTop) | bay(Bay) | empty
pub Shape is Json { tag = :member("type") }

// A pile may be measured in parts. A bare floor has to be said with `empty`, so that a list that
// was never filled in can't write off a pile.
pub type Shapes = List<Shape> where 1 <= it.size <= 50

pub fn volume(shapes: Shapes) -> CubicFeet {
  CubicFeet.from_float(shapes.sum(shape => shape.cubic_feet()), :half_even)
    else panic("the sizes of shapes are limited")
}

pub fn weight(cubic_feet: CubicFeet, density: Density) -> Tons {
  // It's the nearest ten-thousandth of a ton.
  claim -1_000 <= result.units * 2_000 - cubic_feet.units * density.units <= 1_000

  // Hundredths of a cubic foot times hundredths of a pound are ten-thousandths of a pound.
  Tons.units(cubic_feet.units * density.units).div(2_000, :half_even)
}

fn Shape.cubic_feet(self) -> F64 {
  match self {
    :cone(cone) => cone_volume(F64(cone.diameter_ft), F64(cone.height_ft))
    :windrow(row) => {
      (width, height) = (F64(row.width_ft), F64(row.height_ft))
      F64(row.length_ft - row.width_ft) * width * height / 2.0 + cone_volume(width, height)
    }
    :flat_top(pile) => {
      // The prismoidal formula, which is exact even if the top isn't in proportion to the base.
      base = F64(pile.length_ft) * F64(pile.width_ft)
      top = F64(pile.top_length_ft) * F64(pile.top_width_ft)
      middle =
        F64(pile.length_ft + pile.top_length_ft) * F64(pile.width_ft + pile.top_width_ft) / 4.0
      F64(pile.height_ft) * (base + 4.0 * middle + top) / 6.0
    }
    :bay(bay) =>
      F64(bay.length_ft + bay.top_length_ft) / 2.0 * F64(bay.width_ft) * F64(bay.height_ft)
    :empty => 0.0
  }
}

fn cone_volume(diameter: F64, height: F64) -> F64 { pi * diameter * diameter * height / 12.0 }
