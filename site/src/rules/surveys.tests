// Surveys for other tests to share.
import time
import ./limits { Limits }
import ./plan { Survey }
import ./reading { Diameter, Mm, Reading }

pub const lathe = Limits { lathe_tolerance: 0.2, least_cut: 1 }

// A tram whose wheels have these diameters and no faults, under the present rules.
pub fn sound_survey(diameters: [Diameter], limits: Limits = Limits {}) -> Survey {
  Survey {
    readings: diameters.map(diameter => Reading { diameter, flange: 20, flat: 0 }),
    limits,
    rules: :windows_and_ranges,
  }
}

pub fn day(text: Str) -> time.Date { time.Date.parse(text) else panic("that isn't a date") }

// What a test generates in place of a Survey, whose wheels would be too far apart to be of
// interest.
pub data Sketch {
  wear: [(u8, u8, u8); 8],
  spread: u8,
  height: u8,
  condemned: u8,
  tolerance: u8,
  least_cut: u8,
}

// Two bogies whose wheels are close to each other, and at times to scrap or to new.
pub fn Sketch.survey(self) -> Survey {
  limits = Limits {
    new_diameter: 600,
    lathe_tolerance: Mm.units(Int(@tolerance) % 6),
    least_cut: Mm.units(Int(@least_cut) % 50),
  }

  (lowest, spread) = (5795 + Int(@height), 12 + Int(@spread) / 2)
  var survey = sound_survey(
    @wear.map(((tenths, _, _)) => Mm.units(lowest + Int(tenths) % spread)),
    limits: limits,
  )
  for wheel, (_, flange, flat) in @wear {
    if flange % 16 == 5 {
      survey.readings[wheel].flange = Mm.units(179 - Int(flange) / 16)
    }

    if flat % 8 == 3 { survey.readings[wheel].flat = Mm.units(200 + Int(flat)) }
  }

  survey.condemned = [Int(@condemned) % 8, Int(@condemned) / 8 % 8].filter(axle => axle < 4)
  survey
}
