// Brings a tram's wheels within the matching limits of each other.
import ./layout { axle_of, bogie_of }
import ./limits { Allowance, Limits }
import ./reading { Diameter, Mm }

// The smallest part of the tram that two wheels share.
pub type Scope = axle | bogie | tram

pub fn scope_of(wheel: Int, other: Int) -> Scope {
  if axle_of(wheel) == axle_of(other) { return :axle }
  if bogie_of(wheel) == bogie_of(other) { :bogie } else { :tram }
}

pub fn Scope.limit(self, limits: Limits) -> Allowance {
  match self {
    :axle => limits.axle
    :bogie => limits.bogie
    :tram => limits.tram
  }
}

// Whether every limit holds at once. It uses none of the code's helpers, so it checks them too.
pub spec fn is_matched(sizes: [Diameter], limits: Limits) -> Bool {
  every a in 0..sizes.size {
    every b in 0..sizes.size {
      gap = sizes[a].units - sizes[b].units
      (a / 2 != b / 2 or gap <= limits.axle.units)
        and (a / 4 != b / 4 or gap <= limits.bogie.units)
        and gap <= limits.tram.units
    }
  }
}

pub spec fn fits_under(sizes: [Diameter], ceilings: [Diameter]) -> Bool {
  sizes.size == ceilings.size and every wheel, size in sizes { size <= ceilings[wheel] }
}

// The largest matched sizes, given the largest that each wheel could be by itself.
//
// A cut can force another, and that one a third. But the limits widen from axle to bogie to tram,
// so such a chain never asks more than its first wheel asks directly, and one pass is enough.
pub fn largest_matched(ceilings: [Diameter], limits: Limits) -> List<Diameter> {
  claim is_matched(result, limits)
  claim fits_under(result, ceilings)
  claim every rival: List<Diameter> {
    if is_matched(rival, limits) and fits_under(rival, ceilings) { fits_under(rival, result) }
  }

  List.filled_by(ceilings.size, wheel => {
    room_beside(tightest_neighbor(wheel, ceilings, limits), wheel, ceilings, limits)
  })
}

// The wheel that holds this one down the most. That's the wheel itself unless another forces a cut.
pub fn tightest_neighbor(wheel: Int, ceilings: [Diameter], limits: Limits) -> Int {
  require 0 <= wheel < ceilings.size
  claim 0 <= result < ceilings.size
  claim every other in 0..ceilings.size {
    room_beside(result, wheel, ceilings, limits) <= room_beside(other, wheel, ceilings, limits)
  }

  var tightest = wheel
  for other in 0..ceilings.size {
    if room_beside(other, wheel, ceilings, limits)
        < room_beside(tightest, wheel, ceilings, limits) {
      tightest = other
    }
  }

  tightest
}

// The largest that `wheel` can be while it matches `other`.
fn room_beside(other: Int, wheel: Int, ceilings: [Diameter], limits: Limits) -> Mm {
  if other == wheel { return ceilings[wheel] }
  ceilings[other] + scope_of(wheel, other).limit(limits)
}
