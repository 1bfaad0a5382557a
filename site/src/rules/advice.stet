// Looks for an axle that could be kept, but only at a high price in its neighbors' steel.
import ./layout { axle_of }
import ./plan { Plan, Survey }
import ./reading { Mm }

// Changing an axle is a long job, so a smaller saving isn't worth suggesting.
const least_saving: Mm = 10

// `saving` is the diameter that the other axles' wheels would keep, added together.
pub data Advice { axle: Int, saving: Mm }

pub fn worth_replacing(plan: Plan) -> Advice? {
  choices = List.filled_by(plan.jobs.size / 2, axle => Advice { axle, saving: saving(plan, axle) })
  choices.filter(choice => choice.saving >= least_saving).max_by(choice => choice.saving)
}

fn saving(plan: Plan, axle: Int) -> Mm {
  other_plan = Plan(Survey { ..plan.survey, condemned: plan.survey.condemned + [axle] })
  var total: Mm = 0
  for wheel in 0..plan.jobs.size {
    if axle_of(wheel) != axle { total += plan.cut(wheel) - other_plan.cut(wheel) }
  }

  total
}
