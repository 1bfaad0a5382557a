// The second rules that sheets were signed under, which have windows, ranges and a least cut.
//
// Like as_signed.stet, this is a record of what was ordered, and repeats the planner's rules on
// purpose. Don't edit it to match a change. Add a case to Rules, and keep these for the old sheets.
import ./limits { Limits }
import ./plan { Job, Plan, Survey }
import ./reading { Diameter, Reading }
import ./span { span_of }
import ./visit { Visit, is_pass }

// Only one plan can meet these claims, so they fix each job, each target and the verdict.
pub proof fn a_signed_sheet_stands(visit: Visit) {
  require visit.survey.rules == :windows_and_ranges

  spec survey = visit.survey
  spec plan = visit.plan()

  claim plan.survey == survey and is_allowed(plan.sizes, survey)
  claim every rival: List<Diameter> {
    if is_allowed(rival, survey) {
      every wheel, size in rival { size <= plan.sizes[wheel] }
    }
  }

  claim every wheel, job in plan.jobs { job == job_at(plan.sizes[wheel], wheel, survey) }
  claim is_pass(survey) == every job in plan.jobs { job == :leave }
}

// The jobs and targets in turn fix each window and range.
pub proof fn its_windows_and_ranges_stand(plan: Plan, wheel: Int) {
  require plan.survey.rules == :windows_and_ranges and 0 <= wheel < plan.jobs.size

  spec span = span_of(plan, wheel)
  spec size = plan.sizes[wheel].units

  claim span.top.units == size + play(plan.jobs[wheel], plan.survey.limits)
  claim if plan.jobs[wheel] == :replace {
    is_large_enough(span.bottom.units, wheel, plan)
      and not is_large_enough(span.bottom.units - 1, wheel, plan)
  } else {
    span.bottom.units == size - play(plan.jobs[wheel], plan.survey.limits)
  }
}

spec fn is_large_enough(size: Int, wheel: Int, plan: Plan) -> Bool {
  limits = plan.survey.limits
  size >= limits.scrap_diameter.units and every other, job in plan.jobs {
    other / 2 == wheel / 2
      or plan.sizes[other].units + play(job, limits) - size <= widest_gap(wheel, other, limits)
  }
}

spec fn play(job: Job, limits: Limits) -> Int {
  if job == :cut { limits.lathe_tolerance.units } else { 0 }
}

spec fn job_at(size: Diameter, wheel: Int, survey: Survey) -> Job {
  if is_replaced(wheel / 2, survey) { return :replace }
  if size == survey.readings[wheel].diameter { :leave } else { :cut }
}

spec fn is_allowed(sizes: [Diameter], survey: Survey) -> Bool {
  limits = survey.limits
  sizes.size == survey.readings.size
    and every wheel, size in sizes {
      (reading, tolerance) = (survey.readings[wheel], limits.lathe_tolerance.units)
      match job_at(size, wheel, survey) {
        :leave => cures(size.units, reading, limits)
        :cut => cures(size.units + tolerance, reading, limits)
          and (reading.diameter.units - size.units >= limits.least_cut.units
            or size.units - tolerance <= limits.scrap_diameter.units)
        :replace => size <= limits.new_diameter
      }
    }
    and every a in 0..sizes.size {
      every b in 0..sizes.size {
        top = sizes[a].units + play(job_at(sizes[a], a, survey), limits)
        bottom = sizes[b].units - play(job_at(sizes[b], b, survey), limits)
        top - bottom <= widest_gap(a, b, limits)
      }
    }
}

spec fn widest_gap(wheel: Int, other: Int, limits: Limits) -> Int {
  if wheel / 2 == other / 2 { return limits.axle.units }
  if wheel / 4 == other / 4 { limits.bogie.units } else { limits.tram.units }
}

spec fn is_replaced(axle: Int, survey: Survey) -> Bool {
  survey.condemned.has(axle)
    or not can_stay(survey.readings[axle * 2], survey.limits)
    or not can_stay(survey.readings[axle * 2 + 1], survey.limits)
}

spec fn can_stay(wheel: Reading, limits: Limits) -> Bool {
  lowest_top = limits.scrap_diameter.units + 2 * limits.lathe_tolerance.units
  wheel.diameter >= limits.scrap_diameter
    and (cures(wheel.diameter.units, wheel, limits) or cures(lowest_top, wheel, limits))
}

spec fn cures(target: Int, wheel: Reading, limits: Limits) -> Bool {
  (diameter, flat) = (wheel.diameter.units, wheel.flat.units)
  flange_cut = (limits.restored_flange.units - wheel.flange.units) * limits.flange_cost.units

  target <= diameter
    and (wheel.flat <= limits.longest_flat or target * target + flat * flat <= diameter * diameter)
    and (wheel.flange >= limits.thinnest_flange or (diameter - target) * 10 >= flange_cut)
}
