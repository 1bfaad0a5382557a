// Surveys for other tests to share.
import time
import ./limits { Limits }
import ./plan { Survey }
import ./reading { Diameter, Reading }

// A tram whose wheels have these diameters and no faults, under the default limits.
pub fn sound_survey(diameters: [Diameter]) -> Survey {
  Survey {
    readings: diameters.map(diameter => Reading { diameter, flange: 20, flat: 0 }),
    limits: Limits {},
  }
}

pub fn day(text: Str) -> time.Date { time.Date.parse(text) else panic("that isn't a date") }
