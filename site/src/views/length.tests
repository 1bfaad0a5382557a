// Changing a tram's length.
import json
import test_tabs { BrowserTab, css, open_tab }
import ../rules/layout { BogieCount, wheel_name }
import ../rules/reading { Diameter }
import ../rules/sheets { sign_sheet, sound_sheet }
import ../rules/tram { Tram }
import ./fitter {
  axles_drawn, choose, choose_length, come_back, correct, enter, measure, offer, open_new_tram,
  sign, take_off_to, targets,
}

with test_tabs

// Tram 7 has a sheet for each list of diameters, signed ten days apart, and now has this length.
fn open_with_history(sheets: [List<Diameter>], bogies: BogieCount) -> BrowserTab {
  var tram = Tram("7", 1)
  for index, diameters in sheets {
    tram.change_length(BogieCount(diameters.size / 4))
    sign_sheet(edit tram, sound_sheet(diameters), on_day: "2027-01-{index}1", limits: none)
  }

  tram.change_length(bogies)
  tab = open_tab("/")
  tab.store_file("trams/7", json.encode(tram))
  tab.type("Find a tram", "7")
  tab
}

test "a tram that's longer than its pass isn't shown as passed" {
  tab = open_with_history([List.filled(4, 620)], 2)
  expect tab.texts(css(".fleet .badge, .summary"))[..2]
    == ["Not inspected", "Lengthened since it passed"]
  expect axles_drawn(tab) == ["sound", "sound", "unmeasured", "unmeasured"]
  tab.click("Tram 7")
  for place in [".caveat", ".card:has(.targets)"] {
    expect tab.has_text(css(place), "It's for 1 bogie, and the tram now has 2.")
  }

  tab.click("Start an inspection")
  expect tab.is_visible("0 of 8 wheels measured")
}

test "a shortened tram is drawn as it is now, and its order says what it was for" {
  tab = open_with_history([[622, 620, 620, 620, 620, 620, 620, 620]], 1)
  expect tab.texts(css(".fleet .badge, .summary"))[..2] == ["Awaiting work", "Cut 1 wheel"]
  expect axles_drawn(tab) == ["cut", "sound"]
  tab.click("Tram 7")
  expect tab.has_text(css(".card:has(.targets)"), "It's for 2 bogies, and the tram now has 1.")
  tab.click("Measure after the work")
  expect tab.has_text(css(".ordered"), "cut 1 wheel. The tram had 2 bogies then.")
}

// The scale runs from 626 at y = 30 to 616 at y = 290, and the days are at x = 70, 403, 736 and
// 1070.
test "the chart has each bogie that was measured, with a gap where a sheet lacks it" {
  tab = open_with_history(
    [
      List.filled(4, 620) + List.filled(4, 625),
      List.filled(4, 619) + List.filled(4, 624),
      List.filled(4, 618),
      List.filled(4, 617) + List.filled(4, 621),
    ],
    each(1, 2, 6),
  )
  tab.visit("/trams/7?show=history")
  expect tab.texts(css(".legend li")) == ["Bogie 1", "Bogie 2"]
  expect tab.attribute(css(".series-1 polyline"), "points") == "70,186 403,212 736,238 1070,264"
  expect tab.attribute(css(".series-2 polyline:first-of-type"), "points") == "70,56 403,82"
  expect tab.attribute(css(".series-2 polyline:last-of-type"), "points") == "1070,160"
  expect tab.count(css(".series-2 circle")) == 3
}

fn is_second_bogie_blank(tab: BrowserTab) -> Bool {
  [4, 5, 6, 7].all(
    wheel => ["diameter", "flange", "flat"].all(box => tab.value("{wheel_name(wheel)} {box}") == "")
  )
}

test "every tram offers one to six bogies from its own length, and may be left as it is" {
  (number, length) = each(("2041", 3), ("3108", 4))
  tab = open_tab("/trams/{number}")
  saved = tab.stored_file("trams/{number}")
  for target in ["More", "Change the length"] { tab.click(target) }
  expect tab.value("Bogies (wheel assemblies)") == "{length}"
  for bogies in 1..=6 {
    tab.type("Bogies (wheel assemblies)", "{bogies.with_noun("bogie")}, {bogies * 4} wheels")
  }

  tab.press("escape")
  choose_length(tab, each(1, 6), button: "Cancel")
  choose_length(tab, length)
  expect tab.count(css("dialog")) == 0 and tab.stored_file("trams/{number}") == saved
}

// Nine wheels of twelve are begun, and the page is asking about two bogies.
fn open_with_question() -> BrowserTab {
  tab = open_new_tram(length: "3 bogies, 12 wheels")
  measure(tab, List.filled(8, "620") + ["630"])
  choose_length(tab, 2)
  tab
}

test "a bogie is named before it's taken off, and a no keeps it" {
  tab = open_with_question()
  expect tab.is_visible("Take off bogie 3?")
  tab.click("Cancel")
  expect tab.is_visible("9 of 12 wheels measured") and tab.value("5L diameter") == "630"

  take_off_to(tab, 2)
  expect tab.is_visible("8 of 8 wheels measured")
  sign(tab, "Pass this tram")
  expect tab.texts(css("header .badge")) == ["Passed"]
}

test "a yes doesn't take off a bogie that another tab has changed since" {
  (tab, other) = (open_with_question(), open_tab("/trams/7"))
  enter(other, "5L diameter", "631")
  tab.click("Take off")
  expect tab.is_visible("Tram 7 has changed since you were asked, so nothing was done.")
  expect tab.is_visible("9 of 12 wheels measured") and tab.value("5L diameter") == "631"
}

test "bogies that another tab adds during the choice are asked about too" {
  (tab, other) = (open_new_tram(), open_tab("/trams/7"))
  for target in ["More", "Change the length"] { tab.click(target) }
  tab.type("Bogies (wheel assemblies)", "2 bogies, 8 wheels")
  choose_length(other, 4)
  other.type("8R flat", "0")
  tab.click("Change")
  expect tab.is_visible("Take off bogies 3 and 4?") and other.value("8R flat") == "0"

  // The other tab is still at a wheel that goes.
  other.type("8R flat", "0")
  tab.click("Take off")
  expect other.is_visible("0 of 8 wheels measured")
}

test "a longer tram keeps its readings and remarks, and is planned whole" {
  tab = open_new_tram()
  measure(tab, ["620", "620", "622", "622"])
  enter(tab, "1L flange", "17")
  tab.click("Plan")
  tab.type("Remarks", "Noisy")
  choose_length(tab, 2)
  expect tab.is_visible("Still to measure: 3L, 3R, 4L and 4R.")
  tab.click("Readings")
  expect is_second_bogie_blank(tab)
  for wheel in 4..8 {
    for (box, text) in [("diameter", "625"), ("flange", "20"), ("flat", "0")] {
      enter(tab, "{wheel_name(wheel)} {box}", text)
    }
  }

  tab.click("Plan")
  expect targets(tab) == "610.0 611.0 614.0 614.0 622.0 622.0 622.0 622.0"
  expect tab.texts(css(".figure"))[0] == "47.0 mm" and tab.value("Remarks") == "Noisy"
  expect tab.texts(css(".legend li"))[5..]
    == ["Within the bogie's limit", "Within the tram's limit"]
  expect not tab.texts(css(".legend li")).any(key => key.lower_ascii().contains("window"))
}

test "what was entered for a bogie that goes doesn't come back" {
  tab = open_new_tram(length: "2 bogies, 8 wheels")
  measure(tab, List.filled(8, "620"))
  for target in ["Condemn axle 1", "Condemn axle 4", "Plan"] { tab.click(target) }
  take_off_to(tab, 1)
  expect tab.texts(css(".replacement")) == [
    "Replace axle 1, on bogie 1. Fit one with both wheels from 616.0 to 624.0 mm, and within 1.0 mm of each other.",
  ]

  choose_length(tab, 2)
  tab.click("Readings")
  expect is_second_bogie_blank(tab)
  expect tab.is_checked("Condemn axle 1") and not tab.is_checked("Condemn axle 4")
}

test "an added wheel is on its first visit, and History and a backup keep both lengths" {
  set_time_limit(120s)
  tab = open_new_tram()
  measure(tab, List.filled(4, "620"))
  enter(tab, "1L flange", "17")
  sign(tab, "Order the work")
  choose_length(tab, 2)
  tab.click("Measure after the work")
  expect tab.texts(css("#hint-0-diameter")) == ["expect 610.0"]
  expect tab.texts(css("#hint-4-diameter")).join("") == ""
  enter(tab, "3L diameter", "660.5")
  expect tab.count(css(".question")) == 0
  enter(tab, "3L diameter", "660.6")
  expect tab.texts(css(".question p")) == ["660.6 is larger than a new wheel's 660.0."]

  measure(tab, ["610", "611", "614", "614", "615", "615", "615", "615"])
  enter(tab, "1L flange", "21")
  expect tab.count(css(".question")) == 0
  sign(tab, "Pass this tram")
  tab.click("History")
  expect tab.count(css(".series-1 circle")) == 2 and tab.count(css(".series-2 circle")) == 1

  var sheets = List<Text>()
  for (position, sizes) in [
    (1, "610.0 611.0 614.0 614.0"),
    (2, "610.0 611.0 614.0 614.0 615.0 615.0 615.0 615.0"),
  ] {
    tab.visit("/trams/7/visits/{position}")
    expect targets(tab) == sizes
    sheets.push(tab.screen())
  }

  for target in ["Fleet", "Save a backup", "Tram 7", "More", "Remove this tram", "Remove"] {
    tab.click(target)
  }

  offer(tab, tab.downloads()[0].body)
  tab.click("Restore")
  tab.reload()
  expect axles_drawn(tab) == ["sound", "sound", "sound", "sound"]
  for index, sheet in sheets {
    tab.visit("/trams/7/visits/{index + 1}")
    expect tab.screen() == sheet
  }
}

test "an axle that was ordered replaced, and has gone, needs no serial number" {
  tab = open_new_tram(length: "2 bogies, 8 wheels")
  measure(tab, List.filled(8, "620"))
  tab.click("Condemn axle 4")
  sign(tab, "Order the work")
  take_off_to(tab, 1)
  tab.click("Measure after the work")
  expect tab.is_visible("0 of 4 wheels measured") and tab.count(css(".serial")) == 0

  // It does again if the bogie is put back, and the number that was given for it is gone.
  choose_length(tab, 2)
  tab.type("New axle's serial number: axle 4", "AX-4")
  take_off_to(tab, 1)
  choose_length(tab, 2)
  expect tab.value("New axle's serial number: axle 4") == ""
  take_off_to(tab, 1)

  measure(tab, List.filled(4, "620"))
  tab.click("Plan")
  expect tab.count(css(".choice")) == 0
  sign(tab, "Pass this tram")
  tab.visit("/trams/7/visits/1")
  expect targets(tab) == "620.0 620.0 620.0 620.0 620.0 620.0 Replace Replace"
  expect tab.texts(css(".verdict")) == ["Replace axle 4"]
}

test "reopening says which bogies a correction loses or is refused for, and the earlier sheet stays whole" {
  (bogies, difference) = each(
    (BogieCount(1), "leaves out bogie 2, which the tram no longer has."),
    (BogieCount(4), "No correction can be signed while the tram has bogies 3 and 4,"),
  )
  tab = open_with_history([List.filled(8, 620)], bogies)
  for target in ["Tram 7", "More", "Reopen the last sheet"] { tab.click(target) }
  expect tab.has_text(css("dialog"), difference)
  tab.click("Reopen")
  expect tab.is_visible("{min(bogies, 2) * 4} of {bogies * 4} wheels measured")

  for target in ["More", "Discard the open sheet"] { tab.click(target) }
  expect tab.has_text(css("dialog"), "but keeps its new length.")
  tab.click("Cancel")

  // The refusal ends once the added bogies are off again.
  length = min(bogies, 2)
  if length < bogies { take_off_to(tab, length) }
  measure(tab, List.filled(length * 4, "620"))
  correct(tab, "Pass this tram")
  expect tab.texts(css("header .badge")) == ["Passed"] and tab.count(css(".target")) == length * 4
  tab.visit("/trams/7/visits/1")
  expect tab.count(css(".target")) == 8
}

fn badge(tab: BrowserTab) -> Text { tab.texts(css("header .badge")).join("") }

// Two bogies passed on March 1st. The second was taken off, and one was added 100 days later.
fn open_with_bogie_put_back() -> BrowserTab {
  march = open_new_tram(length: "2 bogies, 8 wheels")
  measure(march, List.filled(8, "620"))
  sign(march, "Pass this tram")
  take_off_to(march, 1)
  expect badge(march) == "Passed"

  tab = come_back(march, 100)
  choose_length(tab, 2)
  tab
}

const not_covered = "A bogie has been added since, so this pass doesn't cover bogie 2."

fn expect_not_covered(tab: BrowserTab) {
  expect badge(tab) == "Not inspected"
  expect tab.texts(css(".caveat, .card:has(.targets) > .danger"))
    == List.filled(2, "Sheet 1 of 1. {not_covered}")
}

test "a pass doesn't cover a bogie that's put back, wherever and whenever it's read" {
  set_time_limit(120s)
  tab = open_with_bogie_put_back()
  tab.click("Plan")
  expect_not_covered(tab)
  tab.reload()
  expect_not_covered(tab)
  tab.click("Start an inspection")
  for target in ["More", "Discard the open sheet"] { tab.click(target) }
  expect tab.has_text(css("dialog"), "but bogie 2 will still need measuring.")
  for target in ["Discard", "Plan"] { tab.click(target) }
  expect_not_covered(tab)

  for target in ["Fleet", "Save a backup"] { tab.click(target) }
  expect axles_drawn(tab) == ["sound", "sound", "unmeasured", "unmeasured"]
  tablet = open_tab("/", browser: "tablet")
  offer(tablet, tab.downloads()[0].body)
  for target in ["Restore", "Tram 7"] { tablet.click(target) }
  expect_not_covered(tablet)
  tablet.set_printing(true)
  expect_not_covered(tablet)

  tab.click("Tram 7")
  take_off_to(tab, 1)
  expect badge(tab) == "Passed" and not tab.screen().contains("has been added")
}

test "a bogie that's put back is hinted at by its name, and only a new pass covers it" {
  set_time_limit(120s)
  tab = open_with_bogie_put_back()
  tab.click("Start an inspection")
  expect is_second_bogie_blank(tab) and tab.texts(css("#hint-4-diameter")) == ["last 620.0"]
  measure(tab, List.filled(8, "620"))
  sign(tab, "Pass this tram")
  expect badge(tab) == "Passed" and tab.count(css(".caveat, .card > .danger")) == 0

  tab.visit("/trams/7/visits/1")
  expect tab.is_visible("Sheet 1 of 2. A later one has taken its place. {not_covered}")
}
