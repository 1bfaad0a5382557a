// The serial number of an axle that was ordered replaced.
import test_tabs { BrowserTab, css }
import ./fitter {
  axles_drawn, choose, choose_length, correct, enter, measure, open_new_tram, sign, take_off_to,
}

with test_tabs

const serial_box = "New axle's serial number: axle 1"
const no_serial = "Ordered replaced before, and no serial number is given"

// Axle 1 was condemned. The next sheet reads just the same, and its questions are answered.
fn open_after_order() -> BrowserTab {
  tab = open_new_tram()
  measure(tab, ["624", "624", "620", "620"])
  tab.click("Condemn axle 1")
  sign(tab, "Order the work")
  tab.click("Measure after the work")
  measure(tab, ["624", "624", "620", "620"])
  for wheel in ["1L", "1R"] { tab.click("I measured it again: {wheel} diameter") }
  tab
}

test "measuring a condemned axle again doesn't pass it" {
  tab = open_after_order()
  expect tab.count(css(".serial")) == 1
  if each(true, false) { tab.type(serial_box, "   ") }
  tab.click("Plan")
  expect tab.texts(css(".why"))[..2] == [no_serial, no_serial]
  expect tab.texts(css(".replacement")) == [
    "Replace axle 1, on bogie 1. Fit one with both wheels from 616.0 to 624.0 mm, and within 1.0 mm of each other.",
  ]
  expect tab.is_visible("Order the work") and not tab.is_visible("Pass this tram")
  expect tab.has_text(css(".choice"), "Axle 1 counts as condemned")
    and not tab.is_visible("Keep axle 1")
  tab.click("Enter axle 1's number")
  expect tab.is_focused(serial_box)
  tab.click("Fleet")
  expect tab.texts(css(".summary"))[0] == "Ready to sign: replace axle 1"
}

test "a serial number passes the tram, is printed, and isn't asked for again" {
  set_time_limit(120s)
  tab = open_after_order()
  tab.type(serial_box, " AX-5531")
  sign(tab, "Pass this tram")
  tab.set_printing(true)
  expect tab.is_visible("Axle 1 is new, with serial number AX-5531.")
  tab.set_printing(false)
  tab.click("Start an inspection")
  expect tab.is_visible("1L diameter") and tab.count(css(".serial")) == 0
}

test "reopening keeps the number, however often, and the new axle can be condemned" {
  tab = open_after_order()
  tab.type(serial_box, "AX-5531")
  sign(tab, "Pass this tram")
  for button in ["Order the work", "Pass this tram", "Order the work"] {
    choose(tab, "Reopen the last sheet", "Reopen")
    expect tab.value(serial_box) == "AX-5531"
    tab.click("Condemn axle 1")
    correct(tab, button)
  }

  expect tab.texts(css(".why"))[0] == "Condemned by the fitter"
  expect tab.is_visible("Axle 1 is new, with serial number AX-5531.")
  tab.click("Measure after the work")
  expect tab.value(serial_box) == ""
}

test "an order for want of a number says why, and a correction only has to give the number" {
  tab = open_after_order()
  sign(tab, "Order the work")
  expect tab.texts(css(".why"))[0] == no_serial
  choose(tab, "Reopen the last sheet", "Reopen")
  expect not tab.is_checked("Condemn axle 1")
  tab.type(serial_box, "AX-5531")
  correct(tab, "Pass this tram")
  expect tab.texts(css("header .badge")) == ["Passed"]
}

test "a worn-out axle gets a box too, which Enter stops at" {
  tab = open_new_tram()
  measure(tab, ["582", "582", "579.9", "580"])
  sign(tab, "Order the work")
  tab.click("Measure after the work")
  measure(tab, ["582", "582"])
  expect tab.is_focused("New axle's serial number: axle 2")
  tab.press("enter")
  expect tab.is_focused("2L diameter")

  measure(tab, ["582", "582", "586"])
  expect tab.texts(css(".outcome")) == ["Sound", "Sound", "Replace axle", "Not measured"]
  enter(tab, "New axle's serial number: axle 2", "AX-2")
  expect tab.texts(css(".outcome"))[2] == "Sound"
}

// Axle 4 was ordered replaced, and its bogie was then taken off.
fn open_without_condemned_axle() -> BrowserTab {
  tab = open_new_tram(length: "2 bogies, 8 wheels")
  measure(tab, List.filled(8, "620"))
  tab.click("Condemn axle 4")
  sign(tab, "Order the work")
  take_off_to(tab, 1)
  tab
}

fn put_back_and_expect_order(tab: BrowserTab) {
  choose_length(tab, 2)
  tab.click("Start an inspection")
  expect tab.texts(css(".ordered"))
    == ["Check that the order of Mar 1, 2027 was carried out: replace axle 4."]
  expect tab.attribute(css(".ordered a"), "href") == "/trams/7/visits/1"
  expect tab.count(css(".serial")) == 1 and tab.is_visible("New axle's serial number: axle 4")
}

test "an order to replace an axle stands through a sheet that lacks the axle" {
  set_time_limit(120s)
  tab = open_without_condemned_axle()
  tab.click("Measure after the work")
  expect tab.count(css(".serial")) == 0
  measure(tab, List.filled(4, "620"))
  sign(tab, "Pass this tram")

  put_back_and_expect_order(tab)
  expect tab.texts(css("#hint-4-diameter")).join("") == ""
  measure(tab, List.filled(8, "620"))
  expect tab.count(css(".question")) == 0
  tab.click("Plan")
  expect tab.texts(css(".replacement")) == [
    "Replace axle 4, on bogie 2. Fit one with both wheels from 616.0 to 624.0 mm, and within 1.0 mm of each other.",
  ]
  expect tab.texts(css(".why"))[6] == no_serial and not tab.is_visible("Pass this tram")

  tab.click("Enter axle 4's number")
  tab.type("New axle's serial number: axle 4", "AX-9")
  sign(tab, "Pass this tram")
  expect tab.is_visible("Axle 4 is new, with serial number AX-9.")
  tab.click("Start an inspection")
  expect tab.is_visible("4L diameter") and tab.count(css(".serial, .ordered")) == 0
}

test "an order to replace an axle stands through a correction of it that lacks the axle" {
  set_time_limit(120s)
  tab = open_without_condemned_axle()
  choose(tab, "Reopen the last sheet", "Reopen")
  correct(tab, "Pass this tram")
  put_back_and_expect_order(tab)
}

test "each order that stands has its own reminder, for just the axles that are back" {
  set_time_limit(120s)
  tab = open_new_tram(length: "3 bogies, 12 wheels")
  for (length, condemned) in [(3, [5, 6]), (2, [3, 4])] {
    measure(tab, List.filled(length * 4, "620"))
    for axle in condemned { tab.click("Condemn axle {axle}") }
    sign(tab, "Order the work")
    take_off_to(tab, length - 1)
    tab.click("Measure after the work")
  }

  measure(tab, ["620", "620", "620", "621.5"])
  tab.click("I measured it again: 2R diameter")
  sign(tab, "Order the work")
  choose_length(tab, 2)
  tab.click("Measure after the work")
  expect tab.texts(css(".ordered a")) == ["cut 1 wheel", "replace axles 3 and 4"]
  choose_length(tab, 3)
  expect tab.texts(css(".ordered a"))
    == ["cut 1 wheel", "replace axles 3 and 4", "replace axles 5 and 6"]
  expect tab.count(css(".serial")) == 4
}

// The first card's badge and summary.
fn card(tab: BrowserTab) -> List<Text> {
  tab.click("Fleet")
  tab.texts(css(".fleet .badge, .summary"))[..2]
}

test "a card draws a bogie that's put back with its order, and otherwise as not measured" {
  tab = open_without_condemned_axle()
  choose_length(tab, 2)
  expect card(tab) == ["Awaiting work", "Replace axle 4"]
  expect axles_drawn(tab) == ["sound", "sound", "unmeasured", "replace"]
}

test "a correction of the sheet that answered an older order still has that order to answer" {
  set_time_limit(120s)
  tab = open_without_condemned_axle()
  tab.click("Measure after the work")
  measure(tab, List.filled(4, "620"))
  sign(tab, "Pass this tram")
  choose_length(tab, 2)
  expect card(tab) == ["Not inspected", "Lengthened since it passed"]
  expect axles_drawn(tab) == ["sound", "sound", "unmeasured", "unmeasured"]

  box = "New axle's serial number: axle 4"
  for target in ["Tram 7", "Start an inspection"] { tab.click(target) }
  measure(tab, List.filled(8, "620"))
  tab.type(box, "AX-9")
  sign(tab, "Pass this tram")
  choose(tab, "Reopen the last sheet", "Reopen")
  expect tab.texts(css(".ordered"))
    == ["Check that the order of Mar 1, 2027 was carried out: replace axle 4."]
  expect tab.value(box) == "AX-9"

  tab.type(box, "")
  tab.click("Plan")
  expect tab.texts(css(".replacement")) == [
    "Replace axle 4, on bogie 2. Fit one with both wheels from 616.0 to 624.0 mm, and within 1.0 mm of each other.",
  ]
  correct(tab, "Order the work")
  expect tab.texts(css("header .badge")) == ["Awaiting work"]
}
