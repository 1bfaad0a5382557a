import test_tabs { css, open_tab, role }
import ./fitter { choose }

with test_tabs

test "the first visit shows a sample at each stage" {
  tab = open_tab("/")
  expect tab.texts(css(".fleet h2")) == ["Tram 2041", "Tram 2057", "Tram 3108", "Tram 3112"]
  expect tab.texts(css(".fleet .badge")) == ["Sheet open", "Sheet open", "Awaiting work", "Passed"]
  expect tab.texts(css(".summary")) == [
    "Ready to sign: cut 8 wheels and replace axle 6",
    "7 of 8 wheels measured, 1 reading questioned",
    "Cut 4 wheels",
    "No work needed",
  ]
}

test "a tram is found by its number, and each axle is drawn in its own state" {
  tab = open_tab("/")
  tab.type("Find a tram", " 57")
  marks = [1, 2, 3, 4].map(
    n => tab.attribute(css(".tram > g:nth-last-of-type({5 - n})"), "data-mark") else ""
  )
  expect marks == ["sound", "questioned", "cut", "unmeasured"]
  tab.type("Find a tram", "9")
  expect tab.is_visible("No tram has “9” in its number.")
}

test "samples that are removed stay away, and the depot's own trams stay" {
  tab = open_tab("/")
  tab.click("Add a tram")
  tab.type("Fleet number", " t-7 ")
  tab.click("Add and inspect")
  tab.visit("/")
  tab.click("Remove the samples")
  tab.click("Remove")
  tab.reload()
  expect tab.texts(css(".fleet h2")) == ["Tram T-7"]
  expect tab.texts(css(".summary")) == ["0 of 12 wheels measured"]
}

test "an empty fleet stays empty, and offers the samples again" {
  tab = open_tab("/")
  tab.click("Remove the samples")
  tab.click("Remove")
  tab.reload()
  tab.click("Show me some samples")
  expect tab.count(css(".fleet li")) == 4
}

test "a number that's blank or taken is refused" {
  tab = open_tab("/")
  tab.click("Add a tram")
  tab.click("Add and inspect")
  expect tab.has_text(role(:alert), "Use 1 to 12 digits")
  tab.type("Fleet number", "2041")
  tab.click("Add and inspect")
  expect tab.is_visible("There's already a tram 2041.")
}

test "a tram that's awaiting work is drawn with the axles that are to be cut" {
  tab = open_tab("/")
  tab.type("Find a tram", "3108")
  for axle in 1..=8 {
    mark = tab.attribute(css(".tram > g:nth-last-of-type({9 - axle})"), "data-mark")
    expect mark == if axle is 5 | 6 { "cut" } else { "sound" }
  }
}

test "shorter numbers come first, and a tram with no sheet says so" {
  tab = open_tab("/")
  for number in ["ab-1", "100", "99"] {
    for target in ["Fleet", "Add a tram"] { tab.click(target) }
    tab.type("Fleet number", number)
    tab.click("Add and inspect")
  }

  choose(tab, "Discard the open sheet", "Discard")
  tab.click("Fleet")
  expect tab.texts(css(".fleet h2"))
    == ["99", "100", "2041", "2057", "3108", "3112", "AB-1"].map(number => "Tram {number}")
  expect tab.texts(css(".fleet .badge, .summary"))[..2] == ["Not inspected", "No readings yet"]
}

test "a number with a slash is refused" {
  tab = open_tab("/")
  tab.click("Add a tram")
  tab.type("Fleet number", "a/1")
  tab.click("Add and inspect")
  expect tab.texts(role(:alert)) == ["Use 1 to 12 digits, dashes or letters from A to Z."]
}
