import ./surveys { sound_survey }

test "each wheel is given the reason that decides its size" {
  var survey = sound_survey([600, 600, 600, 594, 579, 590, 582, 590, 600, 600, 600, 600])
  (survey.readings[0].flange, survey.readings[1].flat, survey.readings[6].flat) = (17, 40, 60)
  survey.condemned = [5]
  plan = Plan(survey)
  expect List.filled_by(12, wheel => reason_for(plan, wheel)) == [
    :restoring(:thin_flange), :matching(0), :matching(0), :sound,
    :worn_out, :with_partner, :no_room_for(:flat_spot), :with_partner,
    :sound, :sound, :condemned, :condemned,
  ]
}

test "a gap on one axle counts for its bogie and the tram too" {
  expect Scope.all.map(scope => widest_gap([600, 609, 604, 604], scope)) == [9, 9, 9]
  sizes: List<Diameter> = [600, 601, 603, 602, 610, 610, 611, 611]
  expect Scope.all.map(scope => widest_gap(sizes, scope)) == [1, 3, 11]
}
