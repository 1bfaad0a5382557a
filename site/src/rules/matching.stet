// Brings a tram's wheels within the matching limits of each other.
import ./layout { axle_of, bogie_of }
import ./limits { Allowance, Limits, Tolerance }
import ./reading { Diameter, Mm }

// The smallest part of the tram that two wheels share.
pub type Scope = axle | bogie | tram

pub fn scope_of(wheel: Int, other: Int) -> Scope {
  if axle_of(wheel) == axle_of(other) { return :axle }
  if bogie_of(wheel) == bogie_of(other) { :bogie } else { :tram }
}

pub fn Scope.limit(self, limits: Limits) -> Allowance {
  match self {
    :axle => limits.axle
    :bogie => limits.bogie
    :tram => limits.tram
  }
}

// Whether every limit holds at once. It uses none of the code's helpers, so it checks them too.
pub spec fn is_matched(sizes: [Diameter], limits: Limits) -> Bool {
  every a in 0..sizes.size {
    every b in 0..sizes.size {
      gap = sizes[a].units - sizes[b].units
      (a / 2 != b / 2 or gap <= limits.axle.units)
        and (a / 4 != b / 4 or gap <= limits.bogie.units)
        and gap <= limits.tram.units
    }
  }
}

pub spec fn fits_under(sizes: [Diameter], ceilings: [Diameter]) -> Bool {
  sizes.size == ceilings.size and every wheel, size in sizes { size <= ceilings[wheel] }
}

// Whether every limit holds even if each wheel finishes up to its margin either side of its size.
pub spec fn stays_matched(sizes: [Diameter], margins: [Tolerance], limits: Limits) -> Bool {
  sizes.size == margins.size and every a in 0..sizes.size {
    every b in 0..sizes.size {
      gap = (sizes[a].units + margins[a].units) - (sizes[b].units - margins[b].units)
      (a / 2 != b / 2 or gap <= limits.axle.units)
        and (a / 4 != b / 4 or gap <= limits.bogie.units)
        and gap <= limits.tram.units
    }
  }
}

// The largest sizes that stay matched, given the largest that each wheel could be by itself.
//
// A cut can force another, and that one a third. But the limits widen from axle to bogie to tram,
// and two margins fit in the tightest. So such a chain never asks more than its first wheel asks
// directly, and one pass is enough.
pub fn largest_matched(
  ceilings: [Diameter],
  margins: [Tolerance],
  limits: Limits,
) -> List<Diameter> {
  require margins.size == ceilings.size
  require margins.all(margin => margin <= limits.lathe_tolerance)
  claim stays_matched(result, margins, limits)
  claim fits_under(result, ceilings)
  claim every rival: List<Diameter> {
    if stays_matched(rival, margins, limits) and fits_under(rival, ceilings) {
      fits_under(rival, result)
    }
  }

  // A wheel that's held down is still the axle's limit above the bottom of some other.
  claim every wheel, size in result {
    size == ceilings[wheel] or any other in 0..ceilings.size {
      size.units + margins[wheel].units
        >= ceilings[other].units - margins[other].units + limits.axle.units
    }
  }

  List.filled_by(ceilings.size, wheel => {
    tightest = tightest_neighbor(wheel, ceilings, margins, limits)
    room_beside(tightest, wheel, ceilings, margins, limits)
  })
}

// The wheel that holds this one down the most. That's the wheel itself unless another forces a cut.
pub fn tightest_neighbor(
  wheel: Int,
  ceilings: [Diameter],
  margins: [Tolerance],
  limits: Limits,
) -> Int {
  require 0 <= wheel < ceilings.size == margins.size
  claim 0 <= result < ceilings.size
  claim every other in 0..ceilings.size {
    room_beside(result, wheel, ceilings, margins, limits)
      <= room_beside(other, wheel, ceilings, margins, limits)
  }

  var tightest = wheel, least_room = room_beside(wheel, wheel, ceilings, margins, limits)
  for other in 0..ceilings.size {
    invariant least_room == room_beside(tightest, wheel, ceilings, margins, limits)

    room = room_beside(other, wheel, ceilings, margins, limits)
    if room < least_room { (tightest, least_room) = (other, room) }
  }

  tightest
}

// The largest that `wheel` can be while it matches `other`.
fn room_beside(
  other: Int,
  wheel: Int,
  ceilings: [Diameter],
  margins: [Tolerance],
  limits: Limits,
) -> Mm {
  if other == wheel { return ceilings[wheel] }
  ceilings[other] - margins[other] + scope_of(wheel, other).limit(limits) - margins[wheel]
}
