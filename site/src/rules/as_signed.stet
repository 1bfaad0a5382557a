// The first rules that sheets were signed under, in January 2027.
//
// A signed sheet stores its readings and limits, and its plan is worked out again whenever it's
// shown. So these rules are a record of what was ordered, and they repeat the planner's on purpose.
// If the proof here fails, a change has altered orders that were already signed. Don't edit this
// file to match. Have a visit save which rules it was signed under, and keep these for the old
// ones.
import ./limits { Limits }
import ./plan { Job, Survey }
import ./reading { Diameter, Reading }
import ./visit { Visit, is_pass }

// Only one plan can meet these claims, so they fix each job, each target and the verdict.
pub proof fn a_signed_sheet_stands(visit: Visit) {
  // The second rules give the same answers while both of the lathe's limits are 0.
  require visit.survey.rules == :exact_sizes
    or (visit.survey.rules == :windows_and_ranges
      and visit.survey.limits.lathe_tolerance == 0
      and visit.survey.limits.least_cut == 0)

  spec survey = visit.survey
  spec plan = visit.plan()

  claim plan.survey == survey and is_allowed(plan.sizes, survey)
  claim every rival: List<Diameter> {
    if is_allowed(rival, survey) {
      every wheel, size in rival { size <= plan.sizes[wheel] }
    }
  }

  claim every wheel, job in plan.jobs { job == job_at(plan.sizes[wheel], wheel, survey) }
  claim is_pass(survey) == every job in plan.jobs { job == :leave }
}

spec fn job_at(size: Diameter, wheel: Int, survey: Survey) -> Job {
  if is_replaced(wheel / 2, survey) { return :replace }
  if size == survey.readings[wheel].diameter { :leave } else { :cut }
}

spec fn is_allowed(sizes: [Diameter], survey: Survey) -> Bool {
  limits = survey.limits
  sizes.size == survey.readings.size
    and every wheel, size in sizes {
      if is_replaced(wheel / 2, survey) {
        size <= limits.new_diameter
      } else {
        cures(size, survey.readings[wheel], limits)
      }
    }
    and every a in 0..sizes.size {
      every b in 0..sizes.size { sizes[a].units - sizes[b].units <= widest_gap(a, b, limits) }
    }
}

spec fn widest_gap(wheel: Int, other: Int, limits: Limits) -> Int {
  if wheel / 2 == other / 2 { return limits.axle.units }
  if wheel / 4 == other / 4 { limits.bogie.units } else { limits.tram.units }
}

spec fn is_replaced(axle: Int, survey: Survey) -> Bool {
  scrap = survey.limits.scrap_diameter
  survey.condemned.has(axle)
    or not cures(scrap, survey.readings[axle * 2], survey.limits)
    or not cures(scrap, survey.readings[axle * 2 + 1], survey.limits)
}

spec fn cures(size: Diameter, wheel: Reading, limits: Limits) -> Bool {
  (target, diameter, flat) = (size.units, wheel.diameter.units, wheel.flat.units)
  flange_cut = (limits.restored_flange.units - wheel.flange.units) * limits.flange_cost.units

  target <= diameter
    and (wheel.flat <= limits.longest_flat or target * target + flat * flat <= diameter * diameter)
    and (wheel.flange >= limits.thinnest_flange or (diameter - target) * 10 >= flange_cut)
}
