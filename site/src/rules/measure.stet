// The three boxes that each wheel has on the sheet, and how what's typed in them is read.
import ./reading { Mm, Reading }

pub table Measure | label: Str | least: Mm | most: Mm {
  diameter        | "Diameter" | 200       | 1200
  flange          | "Flange"   | 0         | 50
  flat            | "Flat"     | 0         | 200
}

// One box of the sheet.
pub data Field { wheel: Size, measure: Measure }

pub fn Measure.in_reading(self, reading: Reading) -> Mm {
  match self {
    :diameter => reading.diameter
    :flange => reading.flange
    :flat => reading.flat
  }
}

pub fn Measure.least_in(self, readings: [Reading]) -> Mm {
  readings.map(reading => @in_reading(reading)).min() else panic("there are no readings")
}

// Gives none unless the text is a length that a wheel could have.
pub fn Measure.read(self, text: Str) -> Mm? {
  claim if result is some(value) { @least <= value <= @most }
  claim if text.is_blank() { result is none }

  if text.is_blank() { return none }
  value = try read_length(text)
  if @least <= value <= @most { value } else { none }
}

// Many keypads have a comma for the decimal mark.
pub fn read_length(text: Str) -> Mm? { Mm.read(text.trim().replace(",", ".")) }

test "a length may have a point or a comma" {
  expect Measure.diameter.read(each("612.4", " 612,4 ", "612.40")) == 612.4
  expect Measure.flat.read("0") == 0
}

test "a slip isn't rounded or guessed at" {
  expect Measure.diameter.read(each("", " ", "6124", "61.2", "612.45", "6l2", "-612", "6.1.2"))
    is none
}
