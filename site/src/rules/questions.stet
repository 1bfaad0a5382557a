// Decides which readings are hard to believe, given how the tram left its last visit.
import time
import ./limits { Limits }
import ./measure { Field }
import ./plan { Plan }
import ./reading { Mm }
import ./visit { Visit }

const days_in_month = 30

pub type Question = larger_than_new | grew(from: Mm) | shrank(from: Mm) | flat_gone(from: Mm)

// The last visit's plan, and the months of wear since. A month that has begun counts in full.
pub data Baseline { plan: Plan, months: Int }

pub fn Baseline.new(last: Visit, today: time.Date) -> Baseline {
  months = time.days_between(last.day, today).ceil_div(days_in_month)
  Baseline { plan: last.plan(), months: max(1, months) }
}

// What a field should have read once the last visit's work was done. A replacement's flange isn't
// known.
pub fn Baseline.expected(self, field: Field) -> Mm? {
  (before, limits) = (@plan.survey.readings[field.wheel], @plan.survey.limits)
  match (field.measure, @plan.jobs[field.wheel]) {
    (:diameter, _) => @plan.sizes[field.wheel]
    (:flange, :replace) => none
    (:flange, _) if before.flange < limits.thinnest_flange => limits.restored_flange
    (:flange, _) => before.flange
    (:flat, :leave) => before.flat
    (:flat, _) => 0
  }
}

pub fn question_for(field: Field, value: Mm, baseline: Baseline?, limits: Limits) -> Question? {
  if baseline?.question(field, value, limits) is some(question) { return question }
  is_oversize = field.measure == :diameter and value > limits.new_diameter + limits.gauge_error
  if is_oversize { :larger_than_new } else { none }
}

fn Baseline.question(self, field: Field, value: Mm, limits: Limits) -> Question? {
  expected = try @expected(field)
  (most_gain, monthly_wear) = match field.measure {
    :diameter => (Mm(0), limits.monthly_tread_wear)
    :flange => (@flange_gain(field.wheel, expected), limits.monthly_flange_wear)
    :flat => return if value == 0 and expected > 0 { :flat_gone(expected) } else { none }
  }

  if value > expected + most_gain + limits.gauge_error { return :grew(expected) }
  if value < expected - monthly_wear * @months - limits.gauge_error { return :shrank(expected) }
  none
}

// Any cut may thicken a flange past what was expected, even one that was only made for matching.
fn Baseline.flange_gain(self, wheel: Int, expected: Mm) -> Mm {
  gain = Mm.units((@plan.cut(wheel).units * 10).ceil_div(@plan.survey.limits.flange_cost.units))
  max(0, @plan.survey.readings[wheel].flange + gain - expected)
}
