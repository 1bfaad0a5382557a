import ./surveys { lathe, sound_survey }

test "an axle is suggested once it costs the others 10 mm" {
  expect worth_replacing(Plan(sound_survey([609, 609, 600, 600]))) == Advice { axle: 1, saving: 10 }
  expect worth_replacing(Plan(sound_survey([609, 608.9, 600, 600]))) is none
}

test "an axle's own cuts don't count as a saving" {
  expect worth_replacing(Plan(sound_survey([604, 604, 600, 630]))) is none
}

// Without the lathe's limits, each of axle 1's wheels would lose only 4.8.
test "the saving counts what the windows cost" {
  plan = Plan(sound_survey([608.8, 608.8, 600, 600], limits: lathe))
  expect worth_replacing(plan) == Advice { axle: 1, saving: 10 }
}
