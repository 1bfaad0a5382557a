import test_tabs { css, open_tab, wait }
import ./fitter { choose, enter, measure, open_new_tram, sign }

with test_tabs

test "a tram is cut, measured again and passed" {
  tab = open_new_tram()
  measure(tab, ["623", "620", "620", "620"])
  sign(tab, "Order the work")
  expect tab.texts(css("header .badge")) == ["Awaiting work"]
  expect tab.texts(css(".stamp")) == ["Work order"]

  tab.click("Measure after the work")
  expect tab.value("1L diameter") == ""
  measure(tab, ["623", "620", "620", "620"])
  expect tab.texts(css(".question p")) == [
    "623.0 is 2.0 mm larger than the 621.0 expected after the last work order. Was the work done as ordered?",
  ]
  enter(tab, "1L diameter", "621")
  sign(tab, "Pass this tram")
  tab.reload()
  expect tab.texts(css("header .badge, .stamp")) == ["Passed", "Passed"]
}

test "a sheet needs a name, and keeps its remarks, its rechecks and the day it was signed" {
  tab = open_new_tram()
  measure(tab, ["661", "660", "660", "660"])
  tab.click("I measured it again: 1L diameter")
  tab.click("Plan")
  tab.type("Remarks", "New tires")
  tab.click("Pass this tram")
  expect tab.is_visible("Write your name to sign.")

  wait(24h)
  sign(tab, "Pass this tram")
  expect tab.texts(css(".certificate p"))
    == ["Signed by Ana on Mar 2, 2027.", "Questioned and measured again: 1L diameter.", "New tires"]
}

test "a wheel that's cleared in another tab takes the pass away" {
  (signer, other) = (open_new_tram(), open_tab("/trams/7"))
  measure(signer, ["620", "620", "620", "620"])
  signer.click("Plan")
  expect signer.is_visible("Pass this tram")
  other.type("2R flat", "")
  expect not signer.is_visible("Pass this tram")
  expect signer.is_visible("Still to measure: 2R.")
}

test "swapped sides and a vanished flat are questioned" {
  tab = open_new_tram()
  measure(tab, ["621", "620", "620", "620"])
  enter(tab, "2L flat", "15")
  sign(tab, "Pass this tram")
  tab.click("Start an inspection")
  measure(tab, ["620", "621", "620", "620"])
  expect tab.texts(css(".question p")) == [
    "621.0 is 1.0 mm larger than the 620.0 at the last visit. Are left and right swapped?",
    "This wheel had a 15.0 mm flat, and wasn't to be cut. Has it gone?",
  ]
}

test "a sheet that's opened by mistake can be discarded, and a signed one reopened" {
  tab = open_tab("/trams/3108")
  tab.click("Start an inspection")
  choose(tab, "Discard the open sheet", "Cancel")
  expect tab.is_visible("Sheet open")
  choose(tab, "Discard the open sheet", "Discard")
  expect tab.is_visible("Awaiting work")
  choose(tab, "Reopen the last sheet", "Reopen")
  expect tab.value("5L flat") == "84.0"
}

test "tighter limits question a reopened reading that was never measured again" {
  tab = open_new_tram()
  measure(tab, ["661", "660.4", "660", "660"])
  tab.click("I measured it again: 1L diameter")
  sign(tab, "Pass this tram")
  tab.click("Depot limits")
  tab.type("Gauge error", "0.2")
  tab.click("Save the limits")
  tab.visit("/trams/7")
  choose(tab, "Reopen the last sheet", "Reopen")
  expect tab.texts(css("#hint-0-diameter")) == ["✓ rechecked"]
  expect tab.count(css("label small", text: "✓ rechecked")) == 1
  expect tab.texts(css(".question p")) == ["660.4 is larger than a new wheel's 660.0."]
}

test "discarding a reopened work order doesn't bring back an older pass" {
  tab = open_tab("/trams/3108")
  choose(tab, "Reopen the last sheet", "Reopen")
  choose(tab, "Discard the open sheet", "Discard")
  expect tab.texts(css("header .badge")) == ["Awaiting work"]
}

test "a removed tram is gone from the fleet, and from another tab" {
  (tab, other) = (open_tab("/trams/2041"), open_tab("/trams/2041"))
  choose(tab, "Remove this tram", "Remove")
  expect tab.count(css(".fleet li")) == 3
  expect other.is_visible("There's no tram 2041 here")
}

test "a condemned axle that reads just as it did isn't passed without a question" {
  tab = open_new_tram()
  measure(tab, ["624", "624", "620", "620"])
  tab.click("Condemn axle 1")
  sign(tab, "Order the work")
  tab.click("Measure after the work")
  measure(tab, ["624", "624", "620", "620"])
  question = "624.0 could be the old wheel, which measured 624.0. Was its axle replaced?"
  expect tab.texts(css(".question p")) == [question, question]

  tab.type("New axle's serial number: axle 1", "AX-5531")
  expect tab.count(css(".question")) == 2
  for wheel in ["1L", "1R"] { tab.click("I measured it again: {wheel} diameter") }
  sign(tab, "Pass this tram")
  expect tab.is_visible("Questioned and measured again: 1L diameter and 1R diameter.")
}
