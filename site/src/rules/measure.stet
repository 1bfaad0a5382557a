// The three boxes that each wheel has on the sheet, and how what's typed in them is read.
import ./reading { Mm, Reading }

pub table Measure | label: Str | least: Mm | most: Mm {
  diameter        | "Diameter" | 200       | 1200
  flange          | "Flange"   | 0         | 50
  flat            | "Flat"     | 0         | 200
}

// One box of the sheet.
pub data Field { wheel: Size, measure: Measure }

pub fn Measure.in_reading(self, reading: Reading) -> Mm {
  match self {
    :diameter => reading.diameter
    :flange => reading.flange
    :flat => reading.flat
  }
}

pub fn Measure.least_in(self, readings: [Reading]) -> Mm {
  readings.map(reading => @in_reading(reading)).min() else panic("there are no readings")
}

// Gives none unless the text is a length that a wheel could have.
pub fn Measure.read(self, text: Str) -> Mm? {
  claim if result is some(value) { @least <= value <= @most and read_length(text) == value }
  claim if text.is_blank() { result is none }

  if text.is_blank() { return none }
  value = try read_length(text)
  if @least <= value <= @most { value } else { none }
}

// Many keypads have a comma for the decimal mark. Mm.read would also take a sign or an exponent,
// which on this form can only be a slip.
pub fn read_length(text: Str) -> Mm? {
  claim if result is not none {
    every byte in text.trim().bytes { byte is '0'..='9' | '.' | ',' }
  }

  typed = text.trim()
  if not typed.bytes.all(byte => byte.is_digit() or byte is '.' | ',') { return none }
  Mm.read(typed.replace(",", "."))
}

// Every length that a wheel could have can be entered, by typing it as the page shows it.
pub proof fn a_shown_length_reads_back(measure: Measure, value: Mm) {
  require measure.least <= value <= measure.most

  claim measure.read("{value}") == value
}
