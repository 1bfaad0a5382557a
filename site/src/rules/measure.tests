test "a length may have a point or a comma" {
  expect Measure.diameter.read(each("612.4", " 612,4 ", "612.40")) == 612.4
  expect Measure.flat.read("0") == 0
}

test "a slip isn't rounded or guessed at" {
  expect Measure.diameter.read(each("", " ", "6124", "61.2", "612.45", "6l2", "-612", "6.1.2"))
    is none
}

test "a sign or an exponent isn't part of a length" {
  expect Measure.diameter.read(each("6.2e2", "6,2E2", "6200e-1", "620e0", "+620")) is none
  expect Measure.flat.read(each("-0", "1e1")) is none
}

// The way a person reads it, a character at a time.
fn tenths_in(text: Str) -> Int? {
  var tenths = 0, digits = 0, marks = 0, decimals = 0
  for byte in text.trim().bytes {
    if byte is '.' | ',' {
      marks += 1
      continue
    }

    digit = Int(try byte.to_digit(10))
    digits += 1
    decimals += marks
    if decimals == 0 { tenths = tenths * 10 + digit * 10 }
    if decimals == 1 { tenths += digit }
    if decimals > 1 and digit != 0 { return none }
  }

  if digits > 0 and marks <= 1 { tenths } else { none }
}

test "every text of up to five keys is read as a person would read it" {
  keys: List<Text> = ["0", "2", "9", ".", ",", " ", "e", "-", "+"]
  var texts: List<Text> = [""]
  for _ in 0..5 {
    texts = texts.flat_map(text => keys.map(key => text + key))
    for text in texts {
      expect (text, read_length(text).map(length => length.units)) == (text, tenths_in(text))
    }
  }
}
