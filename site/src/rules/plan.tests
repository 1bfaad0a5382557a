import ./surveys { sound_survey }

test "a sound, matched tram needs no work" {
  plan = Plan(sound_survey([620, 621, 617, 617]))
  expect plan.jobs == [:leave, :leave, :leave, :leave]
  expect plan.total_cut() == 0
}

test "restoring one flange forces cuts on its neighbors" {
  var survey = sound_survey([620, 620, 620, 613, 623, 622, 621, 621])
  survey.readings[0].flange = 17
  plan = Plan(survey)
  expect plan.sizes == [610, 611, 614, 613, 622, 622, 621, 621]
  expect (plan.wheels_cut(), plan.total_cut()) == (4, 26)
}

test "a wheel may be cut to the scrap size, but not a tenth below it" {
  var survey = sound_survey([590, 590, 590, 590])
  survey.readings[3].flange = 17
  expect Plan(survey).sizes == [584, 584, 581, 580]

  survey.readings[3].diameter = 589.9
  plan = Plan(survey)
  expect plan.jobs == [:leave, :leave, :replace, :replace]
  expect plan.sizes == [590, 590, 594, 594]
  expect (plan.replaced_axles(), plan.total_cut()) == ([1], 0)
}

test "a condemned axle no longer holds the others down" {
  survey = sound_survey([600, 600, 620, 620])
  expect Plan(survey).total_cut() == 32
  expect Plan(Survey { ..survey, condemned: [0] }).sizes == [624, 624, 620, 620]
}

test "a tram that's worn out all round gets full-size wheels" {
  plan = Plan(sound_survey([579.9, 590, 590, 570]))
  expect plan.sizes == [660, 660, 660, 660]
  expect plan.replaced_axles() == [0, 1]
}
