// The sizes that a plan lets each wheel finish at.
import ./layout { axle_of }
import ./matching { is_matched, scope_of }
import ./plan { Plan }
import ./reading { Diameter, Mm }
import ./wear { is_restored_at }

// A cut wheel's window, or a replacement's range. A wheel that's left has just its reading.
pub data Span { bottom: Mm, top: Mm }

pub fn Span.at(size: Mm) -> Span { Span { bottom: size, top: size } }

pub fn Span.has_width(self) -> Bool { @bottom < @top }

pub fn span_of(plan: Plan, wheel: Int) -> Span {
  require 0 <= wheel < plan.jobs.size
  spec survey = plan.survey
  claim never panics
  claim result.top.units == top_in_tenths(plan, wheel)
  claim survey.limits.scrap_diameter <= result.bottom <= result.top
  claim match plan.jobs[wheel] {
    :leave => result.bottom == survey.readings[wheel].diameter
    :cut => result.bottom.units == plan.sizes[wheel].units - survey.limits.lathe_tolerance.units
    :replace if survey.rules == :exact_sizes => result.bottom == result.top
    :replace => every size: Mm {
      (size >= result.bottom)
        == (size >= survey.limits.scrap_diameter and matches_other_tops(size, wheel, plan))
    }
  }

  size = plan.sizes[wheel]
  bottom = match plan.jobs[wheel] {
    :cut => size - plan.survey.limits.lathe_tolerance
    :replace if plan.survey.rules == :windows_and_ranges => smallest_replacement(plan, wheel)
    else => size
  }

  Span { bottom, top: top_of(plan, wheel) }
}

spec fn top_in_tenths(plan: Plan, wheel: Int) -> Int {
  play = if plan.jobs[wheel] == :cut { plan.survey.limits.lathe_tolerance.units } else { 0 }
  plan.sizes[wheel].units + play
}

// Whether a wheel of this size is large enough, however large the other axles' wheels finish.
spec fn matches_other_tops(size: Mm, wheel: Int, plan: Plan) -> Bool {
  every other in 0..plan.jobs.size { matches_top_of(other, size, wheel, plan) }
}

spec fn matches_top_of(other: Int, size: Mm, wheel: Int, plan: Plan) -> Bool {
  gap = top_in_tenths(plan, other) - size.units
  other / 2 == wheel / 2
    or ((other / 4 != wheel / 4 or gap <= plan.survey.limits.bogie.units)
      and gap <= plan.survey.limits.tram.units)
}

fn top_of(plan: Plan, wheel: Int) -> Mm {
  size = plan.sizes[wheel]
  if plan.jobs[wheel] == :cut { size + plan.survey.limits.lathe_tolerance } else { size }
}

fn smallest_replacement(plan: Plan, wheel: Int) -> Mm {
  require 0 <= wheel < plan.jobs.size

  limits = plan.survey.limits
  var smallest: Mm = limits.scrap_diameter
  for other in 0..plan.jobs.size {
    invariant every size: Mm {
      (size >= smallest)
        == (size >= limits.scrap_diameter
          and every seen in 0..other { matches_top_of(seen, size, wheel, plan) })
    }

    if axle_of(other) != axle_of(wheel) {
      smallest = max(smallest, top_of(plan, other) - scope_of(wheel, other).limit(limits))
    }
  }

  smallest
}

// Work that's done as ordered never needs a second order for matching, or for a fault that it was
// to cure.
pub proof fn any_finish_will_do(plan: Plan, finished: List<Diameter>) {
  spec limits = plan.survey.limits

  require finished.size == plan.jobs.size
  require every wheel, size in finished {
    span_of(plan, wheel).bottom <= size <= span_of(plan, wheel).top
  }

  require every a, size in finished {
    every b, other in finished {
      if a / 2 == b / 2 and plan.jobs[a] == :replace { size - other <= limits.axle }
    }
  }

  claim is_matched(finished, limits)
  claim every size in finished { size >= limits.scrap_diameter }
  claim every wheel, size in finished {
    plan.jobs[wheel] == :replace or is_restored_at(size, plan.survey.readings[wheel], limits)
  }

  prove every a in 0..finished.size {
    every b in 0..finished.size {
      a / 2 == b / 2 or plan.jobs[b] != :replace or matches_top_of(a, finished[b], b, plan)
    }
  }
}
