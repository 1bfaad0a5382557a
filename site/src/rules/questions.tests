import ./measure { Measure }
import ./plan { Survey }
import ./surveys { day, sound_survey }

// What a sheet of this day is judged by, if the survey was signed on January 1st.
fn baseline_after(survey: Survey, on_day: Str) -> Baseline {
  last = Visit { day: day("2027-01-01"), fitter: "Ana", survey }
  Baseline(last, day(on_day), last.plan().replaced_axles())
}

// On January 1st, 1L was left at 613 with a short flat, 2L was to be cut to 610 for its flange, 2R
// to 611 to match it, and axle 4 was to be replaced at 616 to 622.
fn ask(
  wheel: Size,
  measure: Measure,
  value: Mm,
  on_day: Str = "2027-01-31",
  limits: Limits = Limits {},
) -> Question? {
  var survey = sound_survey([613, 613, 620, 621, 620, 620, 570, 570])
  survey.readings[0].flat = 15
  survey.readings[2].flange = 17
  question_for(Field { wheel, measure }, value, baseline_after(survey, on_day), limits)
}

test "a wheel can only grow by the gauge's error" {
  expect ask(0, :diameter, 613.5) is none
  expect ask(0, :diameter, 613.6) == :grew(613)
  expect ask(0, :flange, 20.5) is none
  expect ask(0, :flange, 20.6) == :grew(20)
}

test "more wear is believed as more months go by" {
  expect ask(0, :diameter, 611) is none
  expect ask(0, :diameter, 610.9) == :shrank(613)
  expect ask(0, :diameter, 609.5, on_day: "2027-02-01") is none
  expect ask(0, :diameter, 609.4, on_day: "2027-02-01") == :shrank(613)
  expect ask(0, :flange, 19) is none
  expect ask(0, :flange, 18.9) == :shrank(20)
}

test "the same day, or a clock that has gone back, allows one month's wear" {
  today = each("2027-01-01", "2020-01-01")
  expect ask(0, :diameter, 611, on_day: today) is none
  expect ask(0, :diameter, 610.9, on_day: today) == :shrank(613)
}

test "no amount of time lets a wheel grow" {
  expect ask(0, :diameter, 614, on_day: "9999-12-31") == :grew(613)
}

test "a wheel that was to be cut or replaced is compared with its target or range" {
  expect ask(2, :diameter, 610) is none
  expect ask(2, :diameter, 620) == :grew(610)
  expect ask(2, :flange, 21) is none
  expect ask(2, :flange, 17) == :shrank(21)
  expect ask(6, :diameter, 570) == :shrank(616)
  expect ask(6, :flange, 26) is none
}

test "a replacement is questioned only while the old wheel could give the same reading" {
  survey = Survey { ..sound_survey([621, 621, 620, 620]), condemned: [0] }
  (field, baseline) = (Field { wheel: 0, measure: :diameter }, baseline_after(survey, "2027-04-01"))
  expect question_for(field, each(621.6, 624), baseline, Limits {}) is none
  expect question_for(field, each(619, 621.5), baseline, Limits {}) == :not_replaced(621)
}

test "an order from before ranges expects its one size" {
  survey = Survey { ..sound_survey([630, 630, 620, 621]), condemned: [0], rules: :exact_sizes }
  (field, baseline) = (Field { wheel: 0, measure: :diameter }, baseline_after(survey, "2027-01-01"))
  expect question_for(field, each(622, 624.5), baseline, Limits {}) is none
  expect question_for(field, 621.9, baseline, Limits {}) == :shrank(624)
}

test "a matching cut of 10 mm may thicken a flange by 4 mm" {
  expect ask(3, :flange, each(20, 24.5)) is none
  expect ask(3, :flange, 24.6) == :grew(20)
}

test "a flat only goes away on the lathe" {
  expect ask(0, :flat, 0) == :flat_gone(15)
  expect ask(0, :flat, 12) is none
  expect ask(2, :flat, 0) is none
}

test "on a first visit, only a wheel that's larger than new is questioned" {
  field = Field { wheel: 0, measure: :diameter }
  expect question_for(field, 660.5, none, Limits {}) is none
  expect question_for(field, 660.6, none, Limits {}) == :larger_than_new
}

test "the depot's own gauge error and wear decide what's questioned" {
  limits = Limits { gauge_error: 0.2, monthly_tread_wear: 3, monthly_flange_wear: 0.1 }
  expect ask(0, :diameter, each(609.8, 613.2), limits: limits) is none
  expect ask(0, :diameter, 613.3, limits: limits) == :grew(613)
  expect ask(0, :diameter, 609.7, limits: limits) == :shrank(613)
  expect ask(0, :flange, each(19.7, 20.2), limits: limits) is none
  expect ask(0, :flange, 20.3, limits: limits) == :grew(20)
  expect ask(0, :flange, 19.6, limits: limits) == :shrank(20)
}

test "new limits don't change what the last work order should have left" {
  limits = Limits { restored_flange: 25, flange_cost: 5, new_diameter: 612 }
  expect ask(2, :flange, 21, limits: limits) is none
  expect ask(3, :flange, 24.5, limits: limits) is none
  expect ask(0, :diameter, 613, limits: limits) == :larger_than_new
}

test "a wheel that the last visit didn't have is questioned as on a first visit" {
  wheel = each(Size(8), 23)
  expect ask(wheel, :diameter, each(200, 660.5)) is none
  expect ask(wheel, :diameter, 660.6) == :larger_than_new
  expect ask(wheel, each(:flange, :flat), each(0, 50)) is none
}
