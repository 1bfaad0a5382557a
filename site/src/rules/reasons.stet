// Explains a plan: why each wheel has its job, and how well the wheels match.
import ./layout { axle_of, partner_of }
import ./matching { Scope, scope_of, tightest_neighbor }
import ./plan { Job, Plan, Survey }
import ./reading { Diameter, Mm }
import ./wear { Fault, worst_fault }

pub type Reason =
  | sound
  | restoring(Fault)
  | matching(other: Int)
  | worn_out
  | no_room_for(Fault)
  | with_partner
  | no_serial
  | condemned

pub fn reason_for(plan: Plan, wheel: Int) -> Reason {
  survey = plan.survey
  fault = worst_fault(survey.readings[wheel], survey.limits)

  if survey.readings[wheel].diameter < survey.limits.scrap_diameter { return :worn_out }
  if survey.is_scrap(wheel) and fault is some(cause) { return :no_room_for(cause) }
  if survey.is_scrap(partner_of(wheel)) { return :with_partner }
  if plan.jobs[wheel] == :replace {
    return if survey.without_serial.has(axle_of(wheel)) { :no_serial } else { :condemned }
  }

  other = held_down_by(wheel, survey, plan.jobs)
  if other != wheel { return :matching(other) }
  if fault is some(cause) { return :restoring(cause) }
  if plan.jobs[wheel] == :cut { :matching(first_to_force(wheel, survey)) } else { :sound }
}

fn held_down_by(wheel: Int, survey: Survey, jobs: [Job]) -> Int {
  tightest_neighbor(wheel, survey.ceilings(jobs), survey.margins(jobs), survey.limits)
}

// The least cut can take a sound wheel lower than any neighbor asks. This retraces the plan to the
// one that forced the cut, since two wheels that were cut together would only blame each other.
fn first_to_force(wheel: Int, survey: Survey) -> Int {
  var jobs = survey.own_jobs()
  for _ in survey.readings {
    other = held_down_by(wheel, survey, jobs)
    if other != wheel { return other }
    jobs = survey.jobs_for(jobs, survey.largest_sizes(jobs))
  }

  panic("a sound wheel is only cut for matching")
}

pub type LeastCutEffect = set_target | gave_way

// A plan only cuts less than the least cut to keep a window at the scrap size.
pub fn least_cut_effect(plan: Plan, wheel: Int) -> LeastCutEffect? {
  (cut, least_cut) = (plan.cut(wheel), plan.survey.limits.least_cut)
  if plan.jobs[wheel] != :cut or cut > least_cut { return none }
  if cut == least_cut { :set_target } else { :gave_way }
}

// The largest difference between two wheels on any one axle, on any one bogie, or on the tram.
pub fn widest_gap(sizes: [Diameter], scope: Scope) -> Mm {
  claim every a, larger in sizes {
    every b, smaller in sizes { not share(scope, a, b) or larger - smaller <= result }
  }

  claim result == 0 or any a, larger in sizes {
    any b, smaller in sizes { share(scope, a, b) and larger - smaller == result }
  }

  var widest: Mm = 0
  for a, larger in sizes {
    for b, smaller in sizes {
      if Int(scope_of(a, b)) <= Int(scope) { widest = max(widest, larger - smaller) }
    }
  }

  widest
}

spec fn share(scope: Scope, wheel: Int, other: Int) -> Bool {
  match scope {
    :axle => wheel / 2 == other / 2
    :bogie => wheel / 4 == other / 4
    :tram => true
  }
}
