// Turns a whole tram's readings into a job for each wheel.
import ./layout { axle_of, is_whole_tram, partner_of }
import ./limits { Limits }
import ./matching { fits_under, is_matched, largest_matched }
import ./reading { Diameter, Mm, Reading }
import ./wear { is_restored_at, restored_size }

// Which rules a survey is planned by. The first had no windows, ranges or least cut. A sheet that
// was saved without saying was signed under those.
pub type Rules = exact_sizes | windows_and_ranges

// A reading for every wheel, and the limits to judge them by. `condemned` has the axles that are
// to be replaced whatever they measure. The fitter ticked all but those in `without_serial`, which
// were ordered replaced before, and were given no serial number.
pub data Survey {
  readings: List<Reading>,
  condemned: List<Int> = [],
  without_serial: List<Int> = [],
  limits: Limits,
  rules: Rules = :exact_sizes,
}
  where is_whole_tram(readings.size)
    and (rules != :exact_sizes or (limits.lathe_tolerance == 0 and limits.least_cut == 0))

pub type Job = leave | cut | replace

// Each wheel's job, and the diameter that stands in its place afterward. If the wheel is replaced,
// that's the size of its replacement.
pub type Plan {
  pub readonly survey: Survey,
  pub readonly jobs: List<Job>,
  pub readonly sizes: List<Diameter>,
}
  claim @jobs.size == @survey.readings.size and @sizes.size == @jobs.size
  // The targets satisfy every matching limit at once.
  claim is_matched(@sizes, @survey.limits)
  // No wheel's target exceeds its present diameter, and none is below the scrap size.
  claim every wheel, job in @jobs {
    job == :replace or @sizes[wheel] <= @survey.readings[wheel].diameter
  }
  claim every size in @sizes { size >= @survey.limits.scrap_diameter }
  // No wheel stays on the tram with a fault.
  claim every wheel, job in @jobs {
    job == :replace or is_restored_at(@sizes[wheel], @survey.readings[wheel], @survey.limits)
  }
  // Each job fits its size.
  claim every wheel, job in @jobs {
    match job {
      :leave => @sizes[wheel] == @survey.readings[wheel].diameter
      :cut => @sizes[wheel] < @survey.readings[wheel].diameter
      :replace => @sizes[wheel] <= @survey.limits.new_diameter
    }
  }
  // An axle is replaced whole, and one size does for both of its new wheels.
  claim every wheel, job in @jobs {
    left = wheel / 2 * 2
    (job == :replace) == (@jobs[left] == :replace)
      and (job != :replace or @sizes[wheel] == @sizes[left])
  }

// Whether a wheel is too far gone: even a cut to the scrap size wouldn't restore it.
spec fn is_beyond_saving(wheel: Reading, limits: Limits) -> Bool {
  not is_restored_at(limits.scrap_diameter, wheel, limits)
}

pub fn Plan.new(survey: Survey) -> Plan {
  claim never panics
  claim result.survey == survey

  // An axle is replaced whole, and only if it's condemned or has a wheel that can't be saved.
  claim every wheel, job in result.jobs {
    (job == :replace)
      == (survey.condemned.has(wheel / 2)
        or is_beyond_saving(survey.readings[wheel / 2 * 2], survey.limits)
        or is_beyond_saving(survey.readings[wheel / 2 * 2 + 1], survey.limits))
  }

  // The cuts are the smallest: with the same axles replaced, no other answer leaves any wheel
  // larger.
  claim every rival: List<Diameter> {
    if is_answer(rival, survey, result.jobs) { fits_under(rival, result.sizes) }
  }

  sizes = largest_matched(survey.ceilings(), survey.limits)
  jobs = List.filled_by(sizes.size, wheel => survey.job_for(wheel, sizes[wheel]))
  Plan { survey, jobs, sizes }
}

// Whether these sizes match, restore each wheel that stays, and could be made from new wheels.
spec fn is_answer(sizes: [Diameter], survey: Survey, jobs: [Job]) -> Bool {
  sizes.size == jobs.size == survey.readings.size
    and is_matched(sizes, survey.limits)
    and every wheel, size in sizes {
      if jobs[wheel] == :replace {
        size <= survey.limits.new_diameter
      } else {
        is_restored_at(size, survey.readings[wheel], survey.limits)
      }
    }
}

// The largest that each wheel could be, if it didn't have to match the others. None is below the
// scrap size, and matching never goes below the smallest of them, so it can't scrap another axle.
pub fn Survey.ceilings(self) -> List<Diameter> {
  List.filled_by(@readings.size, wheel => @ceiling(wheel))
}

fn Survey.ceiling(self, wheel: Int) -> Diameter {
  if @is_replaced(wheel) { @limits.new_diameter } else { restored_size(@readings[wheel], @limits) }
}

pub fn Survey.is_scrap(self, wheel: Int) -> Bool {
  restored_size(@readings[wheel], @limits) < @limits.scrap_diameter
}

fn Survey.is_replaced(self, wheel: Int) -> Bool {
  @condemned.has(axle_of(wheel)) or @is_scrap(wheel) or @is_scrap(partner_of(wheel))
}

fn Survey.job_for(self, wheel: Int, size: Diameter) -> Job {
  if @is_replaced(wheel) { return :replace }
  if size < @readings[wheel].diameter { :cut } else { :leave }
}

// The tenths between a wheel's diameter and its target. A wheel that's replaced has no target.
spec fn tenths_lost(plan: Plan, wheel: Int) -> Int {
  if plan.jobs[wheel] == :replace { return 0 }
  plan.survey.readings[wheel].diameter.units - plan.sizes[wheel].units
}

// The diameter that the lathe takes off a wheel.
pub fn Plan.cut(self, wheel: Int) -> Mm {
  claim result.units == tenths_lost(self, wheel)

  // Someone who works from the cut, and not the target, doesn't take a wheel below scrap either.
  claim result == 0
    or 0 < result <= @survey.readings[wheel].diameter - @survey.limits.scrap_diameter

  if @jobs[wheel] == :cut { @survey.readings[wheel].diameter - @sizes[wheel] } else { 0 }
}

pub fn Plan.total_cut(self) -> Mm {
  claim result.units == range_list(0, @jobs.size).sum(wheel => tenths_lost(self, wheel))

  List.filled_by(@jobs.size, wheel => @cut(wheel)).sum()
}

pub fn Plan.wheels_cut(self) -> Int {
  claim result == range_list(0, @jobs.size).count(wheel => tenths_lost(self, wheel) > 0)

  @jobs.count(job => job == :cut)
}

// Each is listed once, from the front.
pub fn Plan.replaced_axles(self) -> List<Int> {
  claim every axle: Int {
    result.has(axle) == (0 <= axle < @jobs.size / 2 and @jobs[axle * 2] == :replace)
  }

  claim every at in 1..result.size { result[at - 1] < result[at] }

  List.filled_by(@jobs.size / 2, axle => axle).filter(axle => @jobs[axle * 2] == :replace)
}
