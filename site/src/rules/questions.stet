// Decides which readings are hard to believe, given how the tram left its last visit.
import time
import ./limits { Limits }
import ./measure { Field }
import ./plan { Plan }
import ./reading { Mm }
import ./span { Span, span_of }
import ./visit { Visit }

const days_in_month = 30

pub type Question =
  | larger_than_new
  | grew(from: Mm)
  | shrank(from: Mm)
  | flat_gone(from: Mm)
  | not_replaced(old_diameter: Mm)

// The last visit's plan, and the months of wear since. A month that has begun counts in full.
// `awaiting_replacement` has the axles with an order that stands, from that visit or an older one.
pub data Baseline { plan: Plan, months: Int, awaiting_replacement: List<Int> } where months >= 1

pub fn Baseline.new(last: Visit, today: time.Date, awaiting_replacement: List<Int>) -> Baseline {
  claim is_baseline_from(result, last, today)
  claim result.awaiting_replacement == awaiting_replacement

  months = time.days_between(last.day, today).ceil_div(days_in_month)
  Baseline { plan: last.plan(), months: max(1, months), awaiting_replacement }
}

// Whether it has this visit's plan, and a month for each 30 days begun since, or else just one.
pub spec fn is_baseline_from(baseline: Baseline, last: Visit, today: time.Date) -> Bool {
  days = max(1, time.days_between(last.day, today))
  baseline.plan == last.plan() and (baseline.months - 1) * 30 < days <= baseline.months * 30
}

// The tram may have been lengthened since the last visit.
pub fn Baseline.has_wheel(self, wheel: Int) -> Bool {
  claim result == (@plan.survey.readings.get(wheel) is not none)

  0 <= wheel < @plan.jobs.size
}

// The axles that were ordered replaced, for whatever cause, and that no sheet has had since.
pub fn axles_awaiting_replacement(baseline: Baseline?) -> List<Int> {
  claim every axle: Int { result.has(axle) == was_ordered_replaced(axle, baseline) }

  baseline?.awaiting_replacement else []
}

pub spec fn was_ordered_replaced(axle: Int, baseline: Baseline?) -> Bool {
  baseline is some(last) and last.awaiting_replacement.has(axle)
}

// What a field should have read once the last visit's work was done. A replacement's flange isn't
// known, and nor is anything about a wheel that has been added since.
pub fn Baseline.expected(self, field: Field) -> Span? {
  claim if not @has_wheel(field.wheel) { result is none }

  // A flat is only expected to go if it was over the limit, or its axle was to be replaced.
  claim if @has_wheel(field.wheel) and field.measure == :flat {
    was = @plan.survey.readings[field.wheel].flat
    result
      == if was > @plan.survey.limits.longest_flat or @plan.jobs[field.wheel] == :replace {
        Span.at(0)
      } else {
        Span.at(was)
      }
  }

  claim if @has_wheel(field.wheel) and field.measure == :diameter {
    result == span_of(@plan, field.wheel)
  }

  if not @has_wheel(field.wheel) { return none }
  (before, limits) = (@plan.survey.readings[field.wheel], @plan.survey.limits)
  match (field.measure, @plan.jobs[field.wheel]) {
    (:diameter, _) => span_of(@plan, field.wheel)
    (:flange, :replace) => none
    (:flange, _) if before.flange < limits.thinnest_flange => Span.at(limits.restored_flange)
    (:flange, _) => Span.at(before.flange)
    (:flat, _) => Span.at(if @is_set_by_work(field) { 0 } else { before.flat })
  }
}

// Whether what's expected is down to the work, and not simply the last reading. A cut that wasn't
// made for a flat may be too shallow to take it out.
pub fn Baseline.is_set_by_work(self, field: Field) -> Bool {
  survey = @plan.survey
  match @plan.jobs[field.wheel] {
    :leave => false
    :cut => field.measure != :flat or survey.readings[field.wheel].flat > survey.limits.longest_flat
    :replace => true
  }
}

// Whether a reading can go unquestioned. It uses none of this file's helpers, so it checks them
// too. `limits` are the depot's present ones. The last visit's own only say what its work should
// do.
pub spec fn is_believable(field: Field, value: Mm, baseline: Baseline?, limits: Limits) -> Bool {
  error = limits.gauge_error.units
  if field.measure == :diameter and value.units > limits.new_diameter.units + error { return false }

  last = baseline else return true
  was = last.plan.survey.readings.get(field.wheel) else return true
  job = last.plan.jobs[field.wheel]
  (span, then) = (span_of(last.plan, field.wheel), last.plan.survey.limits)
  match field.measure {
    :diameter => {
      wear = limits.monthly_tread_wear.units * last.months
      could_be_old = was.diameter.units - wear - error <= value.units <= was.diameter.units + error
      span.bottom.units - wear - error <= value.units <= span.top.units + error
        and not (job == :replace and could_be_old)
    }
    :flange => {
      wear = limits.monthly_flange_wear.units * last.months
      expected = if was.flange < then.thinnest_flange { then.restored_flange } else { was.flange }

      // The window's deepest cut may add a tenth for each tenth that it paid for, even in part.
      gain = value.units - error - was.flange.units
      is_from_cut =
        (gain - 1) * then.flange_cost.units < (was.diameter.units - span.bottom.units) * 10
      job == :replace
        or (value.units >= expected.units - wear - error
          and (value.units <= expected.units + error or is_from_cut))
    }
    :flat => value != 0 or was.flat == 0 or job != :leave
  }
}

pub fn question_for(field: Field, value: Mm, baseline: Baseline?, limits: Limits) -> Question? {
  claim (result is none) == is_believable(field, value, baseline, limits)

  // A question is true to the reading. It quotes the nearer end of what's under its box, or the old
  // wheel's number.
  claim match result {
    some(:larger_than_new) => field.measure == :diameter and value > limits.new_diameter
    some(:grew(from)) => baseline?.expected(field)?.top == from and value > from
    some(:shrank(from)) => baseline?.expected(field)?.bottom == from and value < from
    some(:flat_gone(from)) => baseline?.expected(field) == Span.at(from) and value == 0 < from
    some(:not_replaced(old_diameter)) => baseline is some(last)
      and last.plan.jobs[field.wheel] == :replace
      and last.plan.survey.readings[field.wheel].diameter == old_diameter
    none => true
  }

  // However long it's been, a wheel that has grown is never taken on trust. It would be cut to a
  // target that's worked out from steel that isn't there.
  claim if baseline is some(last)
      and last.has_wheel(field.wheel)
      and field.measure == :diameter
      and result is none {
    last.plan.jobs[field.wheel] == :replace
      or value <= last.plan.survey.readings[field.wheel].diameter + limits.gauge_error
  }

  // Nor is a wheel that was to be replaced, and reads as it did. Its axle may be cracked, which no
  // reading shows.
  claim if baseline is some(last)
      and last.has_wheel(field.wheel)
      and field.measure == :diameter
      and result is none {
    was = last.plan.survey.readings[field.wheel].diameter
    last.plan.jobs[field.wheel] != :replace
      or not (was - limits.gauge_error <= value <= was + limits.gauge_error)
  }

  // Nor is a fitter taught to wave questions through: a wheel that was left alone, and reads just
  // as it did, is never said to have changed.
  claim if baseline is some(last)
      and last.plan.jobs.get(field.wheel) == :leave
      and value == field.measure.in_reading(last.plan.survey.readings[field.wheel]) {
    result is none or result == :larger_than_new
  }

  // Nor is a wheel that was cut as ordered, wherever in its window it finished.
  claim if baseline is some(last)
      and field.measure == :diameter
      and last.plan.jobs.get(field.wheel) == :cut
      and value >= last.plan.sizes[field.wheel] - last.plan.survey.limits.lathe_tolerance
      and value <= last.plan.sizes[field.wheel] + last.plan.survey.limits.lathe_tolerance {
    result is none or result == :larger_than_new
  }

  if baseline?.question(field, value, limits) is some(question) { return question }
  is_oversize = field.measure == :diameter and value > limits.new_diameter + limits.gauge_error
  if is_oversize { :larger_than_new } else { none }
}

fn Baseline.question(self, field: Field, value: Mm, limits: Limits) -> Question? {
  Span { bottom, top } = try @expected(field)
  (most_gain, monthly_wear) = match field.measure {
    :diameter => (Mm(0), limits.monthly_tread_wear)
    :flange => (@flange_gain(field.wheel, top), limits.monthly_flange_wear)
    :flat => {
      // Any cut may have taken a flat out, even if it wasn't expected to.
      was_left = @plan.jobs[field.wheel] == :leave
      return if was_left and value == 0 and top > 0 { :flat_gone(top) } else { none }
    }
  }

  most_loss = monthly_wear * @months + limits.gauge_error
  if value > top + most_gain + limits.gauge_error { return :grew(top) }
  if value < bottom - most_loss { return :shrank(bottom) }

  // A replacement may be ordered at much the same size as the wheel that it's to replace.
  if field.measure != :diameter or @plan.jobs[field.wheel] != :replace { return none }
  was = @plan.survey.readings[field.wheel].diameter
  if was - most_loss <= value <= was + limits.gauge_error { :not_replaced(was) } else { none }
}

// Any cut may thicken a flange past what was expected, even one that was only made for matching.
fn Baseline.flange_gain(self, wheel: Int, expected: Mm) -> Mm {
  deepest_cut = @plan.survey.readings[wheel].diameter - span_of(@plan, wheel).bottom
  gain = Mm.units((deepest_cut.units * 10).ceil_div(@plan.survey.limits.flange_cost.units))
  max(0, @plan.survey.readings[wheel].flange + gain - expected)
}
