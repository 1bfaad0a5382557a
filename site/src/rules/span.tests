import ./plan { Survey }
import ./surveys { Sketch, lathe, sound_survey }
import ./visit { is_pass }

fn spans(survey: Survey) -> List<(Mm, Mm)> {
  plan = Plan(survey)
  List.filled_by(plan.jobs.size, wheel => span_of(plan, wheel)).map(span => (span.bottom, span.top))
}

test "a cut wheel has a window, and one that's left has its reading" {
  expect spans(sound_survey([621.1, 620, 624, 624], limits: lathe))
    == [(619.9, 620.3), (620, 620), (622.8, 623.2), (622.8, 623.2)]
}

test "a range stops at the scrap size, and at new" {
  var survey = sound_survey([590.3, 590.4, 584, 584], limits: lathe)
  survey.readings[0].flange = 17
  expect spans(survey)[..2] == [(580, 588), (580, 588)]
  expect spans(sound_survey([570, 570, 582, 582]))[0] == (580, 586)
  expect spans(sound_survey([570, 570, 658, 658]))[0] == (654, 660)
}

test "a range matches the tops of the other ranges" {
  survey = sound_survey([630, 630, 630, 630, 630, 630, 622, 622], limits: lathe)
  found = spans(Survey { ..survey, condemned: [0, 2] })
  expect [0, 2, 4, 6].map(wheel => found[wheel]) == [(626, 634), (630, 630), (622, 626), (622, 622)]
  expect spans(sound_survey([570; 4])) == List.filled(4, (Mm(656), Mm(660)))
}

test "a range matches the other wheels across their windows" {
  var survey = Survey { ..sound_survey([630, 630, 620, 620], limits: lathe), condemned: [0] }
  survey.readings[2].flat = 40
  expect spans(survey) == [(615.2, 622.3), (615.2, 622.3), (618.3, 618.7), (618.8, 619.2)]
}

test "the first rules give a replacement one size" {
  survey = Survey { ..sound_survey([624, 624, 620, 621]), condemned: [0] }
  expect spans(survey)[0] == (617, 624)
  expect spans(Survey { ..survey, rules: :exact_sizes })[0] == (624, 624)
}

test "a tram passes whichever end of its span each wheel finishes at" (
  sketch: Sketch,
  is_high: [Bool; 8],
) {
  plan = Plan(sketch.survey())
  var finished = List<Diameter>()
  for wheel, job in plan.jobs {
    span = span_of(plan, wheel)
    finished.push(
      if is_high[if job == :replace { wheel / 2 * 2 } else { wheel }] {
        span.top
      } else {
        span.bottom
      }
    )
  }

  expect is_pass(sound_survey(finished, limits: plan.survey.limits))
}
