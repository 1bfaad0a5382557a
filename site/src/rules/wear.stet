// What one wheel needs for its own sake, before it's matched to any other.
import ./limits { Limits }
import ./reading { Mm, Reading }

pub type Fault = flat_spot | thin_flange

// Whether a wheel that's cut to `size`, or left at it, is rid of its faults.
pub spec fn is_restored_at(size: Mm, wheel: Reading, limits: Limits) -> Bool {
  (target, diameter, flat) = (size.units, wheel.diameter.units, wheel.flat.units)
  missing_flange = limits.restored_flange.units - wheel.flange.units

  is_round = target * target + flat * flat <= diameter * diameter
  has_flange_back = (diameter - target) * 10 >= missing_flange * limits.flange_cost.units

  size <= wheel.diameter
    and (wheel.flat <= limits.longest_flat or is_round)
    and (wheel.flange >= limits.thinnest_flange or has_flange_back)
}

// The largest diameter at which the wheel has no fault. One cut cures both, so the deeper one
// counts.
pub fn restored_size(wheel: Reading, limits: Limits) -> Mm {
  claim every size: Mm {
    if size >= 0 { is_restored_at(size, wheel, limits) == (size <= result) }
  }

  claim result <= wheel.diameter

  // A sound wheel loses nothing, and a faulty one is never left as it is.
  claim (result == wheel.diameter)
    == (wheel.flat <= limits.longest_flat and wheel.flange >= limits.thinnest_flange)

  min(size_without_flat(wheel, limits), size_with_flange(wheel, limits))
}

// Whether a wheel is below the scrap size, or has a fault that no window at or above it would cure.
pub fn is_scrap(wheel: Reading, limits: Limits) -> Bool {
  lowest_finish(wheel, limits) < limits.scrap_diameter
}

// The smallest that a wheel may finish, if it's only cut for its faults and as little as can be.
pub fn lowest_finish(wheel: Reading, limits: Limits) -> Mm {
  size = restored_size(wheel, limits)
  if size == wheel.diameter { size } else { size - limits.lathe_tolerance * 2 }
}

// The fault that needs the deeper cut, if the wheel has any.
pub fn worst_fault(wheel: Reading, limits: Limits) -> Fault? {
  size = restored_size(wheel, limits)
  if size == wheel.diameter { return none }
  if size == size_with_flange(wheel, limits) { :thin_flange } else { :flat_spot }
}

// A flat is a chord of the tread, so Pythagoras gives the largest circle that fits inside it.
fn size_without_flat(wheel: Reading, limits: Limits) -> Mm {
  if wheel.flat <= limits.longest_flat { return wheel.diameter }
  (diameter, flat) = (wheel.diameter.units, wheel.flat.units)
  Mm.units((diameter * diameter - flat * flat).isqrt())
}

// A lathe can't add steel. It thickens a flange by cutting the whole profile deeper into the tire.
fn size_with_flange(wheel: Reading, limits: Limits) -> Mm {
  if wheel.flange >= limits.thinnest_flange { return wheel.diameter }
  missing = limits.restored_flange - wheel.flange
  wheel.diameter - Mm.units((missing.units * limits.flange_cost.units).ceil_div(10))
}
