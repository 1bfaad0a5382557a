// Reopening a signed sheet, and signing it again.
import test_tabs { BrowserTab, css, open_tab }
import ./fitter {
  choose, choose_length, come_back, correct, enter, is_questioned, measure, open_new_tram, sign,
  take_off_to,
}

with test_tabs

fn reopen(tab: BrowserTab) { choose(tab, "Reopen the last sheet", "Reopen") }

test "a correction leaves the first sheet in the history, and doesn't redate its readings" {
  march = open_new_tram()
  measure(march, ["624", "624", "620", "620"])
  march.click("Condemn axle 1")
  sign(march, "Order the work")

  tab = come_back(march, 100)
  reopen(tab)
  tab.click("Condemn axle 1")
  correct(tab, "Pass this tram", reason: "   ")
  expect tab.is_visible("Give a reason for the correction.") and tab.is_visible("Sheet open")
  correct(tab, "Pass this tram", reason: "Ticked the wrong axle")
  expect tab.texts(css("header .badge, .certificate p")) == [
    "Passed",
    "Measured on Mar 1, 2027.",
    "Corrected by Ana on Jun 9, 2027: Ticked the wrong axle",
  ]
  tab.click("History")
  expect tab.texts(css("td a")) == ["Mar 1, 2027", "Mar 1, 2027"]
  expect tab.texts(css(".note"))
    == ["A correction, signed on Jun 9, 2027.", "This sheet was corrected."]

  tab.visit("/trams/7/visits/1")
  expect tab.texts(css("main > hgroup p, .stamp, .certificate p, .replacement")) == [
    "Sheet 1 of 2. It was corrected, and a later one has taken its place.",
    "Work order",
    "Signed by Ana on Mar 1, 2027.",
    "Replace axle 1, on bogie 1. Fit one with both wheels from 616.0 to 624.0 mm, and within 1.0 mm of each other.",
  ]

  // The order that was corrected isn't what the next correction follows.
  later = come_back(tab, 1)
  reopen(later)
  expect later.count(css(".question, .ordered")) == 0
  correct(later, "Pass this tram")
  expect later.texts(css(".certificate p"))
    == ["Measured on Mar 1, 2027.", "Corrected by Ana on Jun 10, 2027: A slip"]
  later.click("History")
  expect later.texts(css("td a")) == ["Mar 1, 2027", "Mar 1, 2027", "Mar 1, 2027"]
  later.click("Fleet")
  expect later.is_visible("Last measured Mar 1, 2027")
}

fn pass(tab: BrowserTab, diameter: Text) {
  measure(tab, [diameter, diameter, diameter, diameter])
  sign(tab, "Pass this tram")
}

test "wear is allowed from the day of measuring, and not from that of a correction" {
  march = open_new_tram()
  pass(march, "620")
  tab = come_back(march, 100)
  reopen(tab)
  enter(tab, "1L flange", "20.5")
  correct(tab, "Pass this tram")
  tab.click("Start an inspection")
  expect not is_questioned(tab, "2L diameter", "613.5")
    and is_questioned(tab, "2L diameter", "613.4")
  expect tab.texts(css("#hint-0-flange")) == ["last 20.5"]
}

// It was passed at 620 on March 1st and at 619 on March 21st. It's now June 9th.
fn open_twice_passed() -> BrowserTab {
  first = open_new_tram()
  pass(first, "620")
  second = come_back(first, 20)
  second.click("Start an inspection")
  pass(second, "619")
  come_back(second, 80)
}

test "a reopened sheet is allowed the wear up to its own day, and discarding it corrects nothing" {
  tab = open_twice_passed()
  reopen(tab)
  expect not is_questioned(tab, "2L diameter", "618.0")
    and is_questioned(tab, "2L diameter", "617.9")
  choose(tab, "Discard the open sheet", "Discard")
  tab.click("History")
  expect tab.texts(css("td a")) == ["Mar 21, 2027", "Mar 1, 2027"]
  expect tab.count(css(".note")) == 0
}

// The scale runs from 621 at y = 30 to 617 at y = 290.
test "the chart has a correction in place of its sheet, on the day of measuring" {
  tab = open_twice_passed()
  reopen(tab)
  enter(tab, "2L diameter", "618")
  correct(tab, "Pass this tram")
  tab.click("History")
  expect tab.texts(css(".day")) == ["Mar 1, 2027", "Mar 21, 2027"]
  expect tab.attribute(css(".chart polyline"), "points") == "70,95 1070,225"
}

test "a correction that's reopened still follows the sheet before its first signature" {
  tab = open_tab("/trams/3108")
  reopen(tab)
  correct(tab, "Order the work")
  reopen(tab)
  expect tab.count(css(".ordered")) == 0
  expect tab.texts(css("#hint-8-flat")) == ["last 0.0"]
}

// Fills in the reopened sheet of two bogies, and finds no way to sign it.
fn expect_no_correction(tab: BrowserTab) {
  refusal =
    "No correction can be signed while the tram has bogie 2, added since the sheet was signed. "
      + "The new readings would be backdated to Mar 1, 2027. A new inspection is needed."
  measure(tab, List.filled(8, "620"))
  tab.click("Plan")
  expect not tab.is_visible("Pass this tram") and not tab.is_visible("Order the work")
  for stage in ["Plan", "Readings"] {
    tab.click(stage)
    expect tab.has_text(css(".no-correction"), refusal)
  }

  tab.click("Fleet")
  expect tab.texts(css(".summary"))[0] == "Can't be corrected, so it needs a new inspection"
  tab.click("Tram 7")
}

test "a correction can't backdate a bogie that was added, before reopening or after" {
  set_time_limit(120s)
  march = open_new_tram()
  pass(march, "620")
  tab = come_back(march, 100)
  is_reopened_first = each(false, true)
  if is_reopened_first { reopen(tab) }
  choose_length(tab, 2)
  if not is_reopened_first { reopen(tab) }
  expect_no_correction(tab)

  choose(tab, "Discard the open sheet", "Discard")
  tab.click("Plan")
  expect tab.texts(css("header .badge, .stamp, .certificate p"))
    == ["Not inspected", "Passed", "Signed by Ana on Mar 1, 2027."]
  expect tab.texts(css(".target")) == List.filled(4, "620.0")

  tab.click("Start an inspection")
  measure(tab, List.filled(8, "620"))
  sign(tab, "Pass this tram")
  expect tab.texts(css("header .badge, .certificate p"))
    == ["Passed", "Signed by Ana on Jun 9, 2027."]
}

test "a correction can't backdate a bogie that was put back, which would lose its Condemn" {
  set_time_limit(120s)
  tab = open_new_tram(length: "2 bogies, 8 wheels")
  measure(tab, List.filled(8, "620"))
  tab.click("Condemn axle 4")
  sign(tab, "Order the work")
  take_off_to(tab, 1)
  reopen(tab)
  expect tab.count(css(".no-correction")) == 0
  choose_length(tab, 2)
  expect_no_correction(tab)

  choose(tab, "Discard the open sheet", "Discard")
  expect tab.texts(css("header .badge")) == ["Awaiting work"]
  tab.click("Start an inspection")
  expect tab.count(css(".serial")) == 1 and tab.is_visible("New axle's serial number: axle 4")
}

test "a bogie that's put back after a correction left it out isn't covered, and bars another" {
  set_time_limit(120s)
  tab = open_new_tram(length: "2 bogies, 8 wheels")
  measure(tab, List.filled(8, "620"))
  sign(tab, "Pass this tram")
  take_off_to(tab, 1)
  reopen(tab)
  correct(tab, "Pass this tram")
  choose_length(tab, 2)
  expect tab.texts(css("header .badge")) == ["Not inspected"]

  tab.visit("/trams/7/visits/1")
  expect tab.texts(css("main > hgroup p")) == [
    "Sheet 1 of 2. It was corrected, and a later one has taken its place. "
      + "A bogie has been added since, so this pass doesn't cover bogie 2.",
  ]
  for target in ["Back to the history", "More", "Reopen the last sheet"] { tab.click(target) }
  expect tab.has_text(css("dialog"), "No correction can be signed while the tram has bogie 2,")
  tab.click("Cancel")

  take_off_to(tab, 1)
  for target in ["More", "Reopen the last sheet"] { tab.click(target) }
  expect tab.is_visible("It keeps its readings, and can be signed again as a correction.")
}

test "a reopened sheet still gives its day of measuring, on the card and on the form to sign" {
  first = open_new_tram()
  pass(first, "620")
  second = come_back(first, 20)
  second.click("Start an inspection")
  pass(second, "619")
  tab = come_back(second, 10)
  reopen(tab)

  tab.click("Fleet")
  expect tab.texts(css(".fleet .badge, .summary, .summary + small"))[..3]
    == ["Sheet open", "Ready to sign: no work needed", "Last measured Mar 21, 2027"]
  for target in ["Tram 7", "Plan"] { tab.click(target) }
  expect tab.has_text(css("form"), "this one keeps its day of measuring, Mar 21, 2027.")
}
