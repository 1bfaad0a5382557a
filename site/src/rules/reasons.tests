import ./wear { restored_size }
import ./surveys { Sketch, sound_survey }

test "each wheel is given the reason that decides its size" {
  var survey = sound_survey([600, 600, 600, 594, 579, 590, 582, 590, 600, 600, 600, 600])
  (survey.readings[0].flange, survey.readings[1].flat, survey.readings[6].flat) = (17, 40, 60)
  survey.condemned = [5]
  plan = Plan(survey)
  expect List.filled_by(12, wheel => reason_for(plan, wheel)) == [
    :restoring(:thin_flange), :matching(0), :matching(0), :sound,
    :worn_out, :with_partner, :no_room_for(:flat_spot), :with_partner,
    :sound, :sound, :condemned, :condemned,
  ]
}

test "a gap on one axle counts for its bogie and the tram too" {
  expect Scope.all.map(scope => widest_gap([600, 609, 604, 604], scope)) == [9, 9, 9]
  sizes: List<Diameter> = [600, 601, 603, 602, 610, 610, 611, 611]
  expect Scope.all.map(scope => widest_gap(sizes, scope)) == [1, 3, 11]
}

// The reason is worked out apart from the job, and they're printed side by side.
test "a reason never contradicts the job or the target beside it" (
  wear: [(u8, u8, u8); 8],
  condemned: u8,
) {
  var survey = sound_survey(wear.map(((tenths, _, _)) => Mm.units(6040 - Int(tenths))))
  for wheel, (_, flange, flat) in wear {
    survey.readings[wheel].flange = Mm.units(220 - Int(flange) / 5)
    survey.readings[wheel].flat = Mm.units(Int(flat) * 2)
  }

  survey.condemned = [Int(condemned) % 8]
  plan = Plan(survey)
  for wheel, job in plan.jobs {
    (reading, size) = (survey.readings[wheel], plan.sizes[wheel])
    expect match reason_for(plan, wheel) {
      :sound => job == :leave
      :restoring(:flat_spot) => job == :cut and reading.flat > 25
      :restoring(:thin_flange) => job == :cut and reading.flange < 18
      :matching(other) => {
        gap: Mm = if wheel / 2 == other / 2 { 1 } else if wheel / 4 == other / 4 { 4 } else { 12 }
        job == :cut and plan.jobs[other] != :replace and size == plan.sizes[other] + gap
      }
      :worn_out => job == :replace and reading.diameter < 580
      :no_room_for(_) | :with_partner => job == :replace
      :no_serial => job == :replace and survey.without_serial.has(wheel / 2)
      :condemned => job == :replace and survey.condemned.has(wheel / 2)
    }
  }
}

test "with the lathe's limits, a reason is true and accounts for the whole cut" (sketch: Sketch) {
  plan = Plan(sketch.survey())
  limits = plan.survey.limits
  for wheel, job in plan.jobs {
    (reading, size) = (plan.survey.readings[wheel], plan.sizes[wheel])
    (reason, effect) = (reason_for(plan, wheel), least_cut_effect(plan, wheel))
    expect (job == :leave) == (reason == :sound)
    expect (job == :cut) == (reason is :restoring(_) | :matching(_))
    expect match effect {
      none => job != :cut or reading.diameter - size > limits.least_cut
      some(:set_target) => job == :cut and reading.diameter - size == limits.least_cut
      some(:gave_way) => job == :cut and size - limits.lathe_tolerance == 580
    }

    var largest_top = restored_size(reading, limits)
    if reason is :matching(other) {
      gap: Mm = if wheel / 2 == other / 2 { 1 } else if wheel / 4 == other / 4 { 4 } else { 12 }
      largest_top = plan.sizes[other] + gap
      if plan.jobs[other] == :cut { largest_top -= limits.lathe_tolerance }
    }

    if job == :cut {
      expect largest_top < reading.diameter
      expect effect is not none or size + limits.lathe_tolerance == largest_top
    }
  }
}
