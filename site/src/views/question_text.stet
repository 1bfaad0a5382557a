// Words a question about a reading, and points to the likeliest slip.
import ../rules/layout { partner_of }
import ../rules/measure { Field }
import ../rules/plan { Job }
import ../rules/questions { Question, question_for }
import ../rules/reading { Mm }
import ./inspection { Inspection }
import ./wording { span_text }

pub fn question_text(question: Question, field: Field, inspection: Inspection) -> Text {
  value = inspection.judged_sheet.value(field) else panic("only a number is questioned")
  last_job = inspection.last_job(field.wheel)
  source = if last_job == :leave {
    "at the last visit"
  } else {
    "expected after the last work order"
  }

  (more, less) = if field.measure == :flange {
    ("thicker", "thinner")
  } else {
    ("larger", "smaller")
  }

  (finding, doubt) = match question {
    :larger_than_new =>
      return "{value} is larger than a new wheel's {inspection.limits.new_diameter}."
    :flat_gone(last) => return "This wheel had a {last} mm flat, and wasn't to be cut. Has it gone?"
    :not_replaced(last) =>
      return "{value} could be the old wheel, which measured {last}. Was its axle replaced?"
    :grew(last) => ("{value - last} mm {more}", "Steel doesn't grow back.")
    :shrank(last) => ("{last - value} mm {less}", "That's more than wear explains.")
  }

  expected = inspection.baseline?.expected(field) else panic("a change has something to start from")
  advice = likely_slip(field, value, last_job, inspection) else doubt
  "{value} is {finding} than the {span_text(expected)} {source}. {advice}"
}

fn likely_slip(field: Field, value: Mm, last_job: Job, inspection: Inspection) -> Literal? {
  if last_job != :leave { return "Was the work done as ordered?" }

  opposite = Field { ..field, wheel: partner_of(field.wheel) }
  if inspection.judged_sheet.value(opposite) is some(other)
      and is_believable(field, other, inspection)
      and is_believable(opposite, value, inspection) {
    return "Are left and right swapped?"
  }

  if field.measure == :diameter and is_believable(field, swap_tens_and_ones(value), inspection) {
    return "Are two digits swapped?"
  }

  none
}

fn is_believable(field: Field, value: Mm, inspection: Inspection) -> Bool {
  question_for(field, value, inspection.baseline, inspection.limits) is none
}

fn swap_tens_and_ones(value: Mm) -> Mm {
  (tens, ones) = (value.units / 100 % 10, value.units / 10 % 10)
  value + Mm(9 * (ones - tens))
}

expect swap_tens_and_ones(613.4) == 631.4
