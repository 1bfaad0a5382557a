// Surveys for other tests to share.
import time
import ./limits { Limits }
import ./plan { Survey }
import ./reading { Diameter, Reading }

// A tram whose wheels have these diameters and no faults, under the present rules.
pub fn sound_survey(diameters: [Diameter], limits: Limits = Limits {}) -> Survey {
  Survey {
    readings: diameters.map(diameter => Reading { diameter, flange: 20, flat: 0 }),
    limits,
    rules: :windows_and_ranges,
  }
}

pub fn day(text: Str) -> time.Date { time.Date.parse(text) else panic("that isn't a date") }
