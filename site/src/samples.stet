// A few trams for the first visit to the page, each at a different stage of an inspection.
import time
import ./rules/layout { BogieCount }
import ./rules/reading { Diameter, Mm, Reading }
import ./rules/sheet { Row, Sheet }
import ./rules/tram { Tram, TramNumber }

const past_visits = 5
const days_between_visits = 63
const fitters: List<Text> = ["M. Okafor", "J. Lindqvist", "R. Costa"]

pub fn sample_trams(today: time.Date) -> List<Tram> {
  [ready_to_sign(today), nearly_measured(today), awaiting_work(today), passed(today)]
}

// One thin flange forces cuts along the tram, and another can't be restored above the scrap size.
fn ready_to_sign(today: time.Date) -> Tram {
  var readings =
    sound([598.4, 598.9, 600.2, 599.6, 594.1, 593.5, 592.8, 593.3, 589.7, 590.2, 589.3, 588.9])
  readings[0].flat = 42
  readings[5].flange = 17.6
  readings[11].flange = 17.1
  with_open_sheet("2041", readings, today)
}

// Two digits of 2R's diameter are swapped, and the last wheel is still to do.
fn nearly_measured(today: time.Date) -> Tram {
  var readings = sound([632.6, 632.1, 631.9, 631.4, 636.2, 636.8, 635.5, 635.9])
  readings[4].flat = 55
  var tram = with_open_sheet("2057", readings, today), sheet = Sheet.from_readings(readings)
  sheet.rows[3].diameter.text = "613.4"
  sheet.rows[7] = Row {}
  tram.update_sheet(sheet)
  tram
}

// An emergency stop has flattened both wheels of one axle.
fn awaiting_work(today: time.Date) -> Tram {
  var readings = sound(List.filled_by(16, wheel => Mm.units(6180 + wheel / 4 * 11 + wheel * 3 % 7)))
  (readings[8].flat, readings[9].flat) = (84, 78)
  signed("3108", readings, days_before(today, 2))
}

fn passed(today: time.Date) -> Tram {
  readings = sound(List.filled_by(12, wheel => Mm.units(6440 - wheel / 4 * 14 + wheel * 5 % 8)))
  signed("3112", readings, days_before(today, 16))
}

fn sound(diameters: [Diameter]) -> List<Reading> {
  List.filled_by(diameters.size, wheel => {
    Reading { diameter: diameters[wheel], flange: Mm.units(190 + wheel * 7 % 12), flat: 0 }
  })
}

fn signed(number: TramNumber, readings: [Reading], day: time.Date) -> Tram {
  var tram = with_open_sheet(number, readings, day)
  sign(edit tram, day)
  tram
}

// The tram gets a history of steady wear that leads up to these readings.
fn with_open_sheet(number: TramNumber, readings: [Reading], day: time.Date) -> Tram {
  var tram = Tram(number, BogieCount(readings.size / 4))
  tram.is_sample = true
  for visits_ago in reverse 0..=past_visits {
    tram.open_sheet()
    tram.update_sheet(Sheet.from_readings(readings.map(reading => earlier(reading, visits_ago))))
    if visits_ago > 0 {
      sign(edit tram, days_before(day, visits_ago * days_between_visits))
    }
  }

  tram
}

fn earlier(reading: Reading, visits_ago: Int) -> Reading {
  Reading {
    diameter: reading.diameter + Mm.units(visits_ago * 19 + visits_ago % 2 * 5),
    flange: reading.flange + Mm.units(visits_ago * 4 + min(visits_ago, 1) * 5),
    flat: if visits_ago == 0 { reading.flat } else { 0 },
  }
}

fn sign(edit tram: Tram, day: time.Date) {
  fitter = fitters[tram.signed_count() % fitters.size]
  tram.sign(fitter, day, none) catch _ { panic("a sample breaks the rules") }
}

fn days_before(day: time.Date, days: Int) -> time.Date {
  day.plus_days(-days) else panic("the clock is outside the calendar")
}
