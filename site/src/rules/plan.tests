import ./surveys { Sketch, lathe, sound_survey }

test "a sound, matched tram needs no work" {
  plan = Plan(sound_survey([620, 621, 617, 617]))
  expect plan.jobs == [:leave, :leave, :leave, :leave]
  expect plan.total_cut() == 0
}

test "restoring one flange forces cuts on its neighbors" {
  var survey = sound_survey([620, 620, 620, 613, 623, 622, 621, 621])
  survey.readings[0].flange = 17
  plan = Plan(survey)
  expect plan.sizes == [610, 611, 614, 613, 622, 622, 621, 621]
  expect (plan.wheels_cut(), plan.total_cut()) == (4, 26)
}

test "a wheel may be cut to the scrap size, but not a tenth below it" {
  var survey = sound_survey([590, 590, 590, 590])
  survey.readings[3].flange = 17
  expect Plan(survey).sizes == [584, 584, 581, 580]

  survey.readings[3].diameter = 589.9
  plan = Plan(survey)
  expect plan.jobs == [:leave, :leave, :replace, :replace]
  expect plan.sizes == [590, 590, 594, 594]
  expect (plan.replaced_axles(), plan.total_cut()) == ([1], 0)
}

test "a condemned axle no longer holds the others down" {
  survey = sound_survey([600, 600, 620, 620])
  expect Plan(survey).total_cut() == 32
  expect Plan(Survey { ..survey, condemned: [0] }).sizes == [624, 624, 620, 620]
}

test "a tram that's worn out all round gets full-size wheels" {
  plan = Plan(sound_survey([579.9, 590, 590, 570]))
  expect plan.sizes == [660, 660, 660, 660]
  expect plan.replaced_axles() == [0, 1]
}

test "the whole window restores the wheel, and matches the other windows" {
  var survey = sound_survey([620, 620, 620, 620], limits: lathe)
  survey.readings[0].flange = 17
  plan = Plan(survey)
  expect plan.sizes == [609.8, 610.4, 613.4, 613.4]
  expect plan.total_cut() == 33
}

test "the least cut may force further cuts, but never one on a tram that's matched" {
  (least_cut, sizes): (Mm, List<Diameter>) =
    each((1, [620.1, 620, 623, 623]), (2, [618.6, 618, 621.6, 621.6]))
  limits = Limits { ..lathe, least_cut }
  expect Plan(sound_survey([621.1, 620, 624, 624], limits: limits)).sizes == sizes
  expect Plan(sound_survey([621, 620, 624, 624], limits: limits)).wheels_cut() == 0
}

test "the least cut gives way to the scrap size" {
  plan = Plan(sound_survey([581.1, 580, 580, 580], limits: Limits { ..lathe, least_cut: 2 }))
  expect plan.jobs == [:cut, :leave, :leave, :leave]
  expect plan.sizes[0] == 580.2
}

test "a fault costs an axle if its window would reach below scrap" {
  var survey = sound_survey([590.4, 590.4, 584, 584], limits: lathe)
  survey.readings[0].flange = 17
  expect Plan(survey).sizes == [580.2, 580.8, 584, 584]

  survey.readings[0].diameter = 590.3
  expect Plan(survey).jobs == [:replace, :replace, :leave, :leave]
  expect Plan(Survey { ..survey, limits: Limits {} }).sizes == [580.3, 581.3, 584, 584]
}

test "a sound wheel with no room for a window is kept" {
  plan = Plan(sound_survey([580.1, 580, 600, 600], limits: Limits { ..lathe, least_cut: 20 }))
  expect plan.jobs == [:leave, :leave, :cut, :cut]
  expect plan.sizes == [580.1, 580, 580.2, 580.2]
}

// The slow way, from the depot's words: start each wheel at its reading, or a replacement at new,
// and take a tenth off any that breaks a rule, until none does.
fn shave_until_allowed(survey: Survey) -> List<Mm> {
  (limits, readings) = (survey.limits, survey.readings)
  (tolerance, scrap) = (limits.lathe_tolerance, limits.scrap_diameter)
  restored = readings.map(reading => restored_size(reading, limits))
  is_lost = List.filled_by(readings.size, wheel => {
    has_fault = restored[wheel] < readings[wheel].diameter
    readings[wheel].diameter < scrap or (has_fault and restored[wheel] < scrap + tolerance * 2)
  })

  is_new = List.filled_by(readings.size, wheel => {
    survey.condemned.has(wheel / 2) or is_lost[wheel / 2 * 2] or is_lost[wheel / 2 * 2 + 1]
  })

  var sizes = List<Mm>(), play = List.filled(readings.size, Mm(0))
  for wheel, reading in readings {
    sizes.push(if is_new[wheel] { limits.new_diameter } else { reading.diameter })
  }

  loop {
    var is_settled = true
    for a, reading in readings {
      (top, cut) = (sizes[a] + play[a], reading.diameter - sizes[a])
      is_too_shallow = 0 < cut < limits.least_cut and sizes[a] - play[a] > scrap
      var is_too_large = not is_new[a] and (top > restored[a] or is_too_shallow)
      for b in 0..sizes.size {
        limit = if a / 2 == b / 2 {
          limits.axle
        } else if a / 4 == b / 4 {
          limits.bogie
        } else {
          limits.tram
        }

        if top - (sizes[b] - play[b]) > limit { is_too_large = true }
      }

      if is_too_large {
        sizes[a] -= 0.1
        if not is_new[a] { play[a] = tolerance }
        is_settled = false
      }
    }

    if is_settled { return sizes }
  }
}

test "it agrees with shaving a tenth at a time" (sketch: Sketch) {
  survey = sketch.survey()
  expect Plan(survey).sizes.map(size => Mm(size)) == shave_until_allowed(survey)
}
