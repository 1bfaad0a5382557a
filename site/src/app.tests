import json { Json }
import test_tabs { BrowserTab, css, open_tab }
import time
import ./rules/layout { BogieCount }
import ./rules/limits { Limits }
import ./rules/plan { Survey }
import ./rules/reading { Reading }
import ./rules/sheet { Sheet }
import ./rules/surveys { day, sound_survey }
import ./rules/visit { Visit }
import ./views/fitter { choose, measure, open_new_tram, targets }

with test_tabs

const screens: List<Text> = [
  "/", "/limits", "/trams/2057", "/trams/2041?show=plan", "/trams/3108?show=plan",
  "/trams/3108?show=history",
]

// Types each number and then Enter, as a fitter would, from the first box on.
fn type_readings(tab: BrowserTab, numbers: Str) {
  tab.focus("1L diameter")
  for number in numbers.words() {
    tab.type(css("input:focus"), number)
    tab.press("enter")
  }
}

test "the README's example runs as it's shown" {
  tab = open_new_tram(length: "1 bogie, 4 wheels")
  type_readings(tab, "620 17 0  620 20 0  620 20 0  620 20 0")
  tab.click("See the plan")
  expect tab.texts(css(".verdict")) == ["Cut 4 wheels"] and not tab.is_visible("Window")
  expect tab.texts(css(".target, .why")).chunks(2).map(row => row.join(" ")) == [
    "610.0 To restore its flange",
    "611.0 To match 1L, within the axle's 1.0 mm",
    "614.0 To match 1L, within the bogie's 4.0 mm",
    "614.0 To match 1L, within the bogie's 4.0 mm",
  ]
  tab.type("Fitter's name", "Ana")
  tab.click("Order the work")
  expect tab.texts(css("header .badge")) == ["Awaiting work"] and tab.is_visible("Print")

  tab.click("Measure after the work")
  type_readings(tab, "610 21 0  611 20 0  614 20 0  614 20 0")
  tab.click("See the plan")
  expect tab.texts(css(".verdict")) == ["No work needed"]
  tab.type("Fitter's name", "Ana")
  tab.click("Pass this tram")
  expect tab.texts(css("header .badge")) == ["Passed"]
  tab.click("History")
  expect tab.count(css("td a")) == 2 and tab.count(css(".chart polyline")) == 1
}

test "every screen fits a phone" {
  set_time_limit(120s)
  tab = open_tab("/")
  tab.resize(360, 740)
  for screen in screens {
    tab.visit(screen)
    expect not tab.overflows_horizontally(css("html"))
  }
}

test "the longest tram has a target for each of its 24 wheels" {
  set_time_limit(120s)
  tab = open_tab("/")
  tab.click("Add a tram")
  tab.type("Fleet number", "9")
  tab.type("Bogies (wheel assemblies)", "6 bogies, 24 wheels")
  tab.click("Add and inspect")
  measure(tab, List.filled_by(24, wheel => if wheel == 23 { "600" } else { "640" }))
  tab.click("Plan")
  expect targets(tab) == "612.0 ".repeat(20) + "604.0 604.0 601.0 600.0"
}

test "clicking and typing at random never breaks the page" {
  set_time_limit(120s)
  open_tab(screens[each(0..6)]).run_random_steps(60)
}

test "when another tab changes a tram's length, each screen shows what a reload would" {
  set_time_limit(120s)
  var tram = Tram("2041", each(BogieCount(1), 6))
  if each(true, false) { tram.open_sheet() }

  tab = open_tab("/trams/2041")
  tab.type("6R flat", "0")
  stage = Stage.all[each(0..3)]
  if stage != :readings { tab.click(stage.label) }
  tab.store_file("trams/2041", json.encode(tram))

  shown = tab.screen()
  tab.reload()
  expect shown == tab.screen()
}

data SavedTram { number: Text = "7", bogies: Int = 1, visits: List<Visit>, sheet: Sheet }
SavedTram is Json

// A backup may hold any of these. The screens' indexes and sums are only guarded, not proved.
test "any tram that can be loaded can be shown" (
  readings: ([Reading; 4], [Reading; 4]),
  limits: Limits,
  condemned: List<Int>,
  days: (time.Date, time.Date),
) {
  set_time_limit(300s)
  survey = Survey { readings: readings.0, condemned, limits, rules: :windows_and_ranges }
  first = Visit { day: days.0, fitter: "Ana", survey }
  second = Visit { ..first, day: days.1, survey: Survey { ..survey, readings: readings.1 } }
  saved = SavedTram { visits: [first, second], sheet: Sheet.from_visit(first) }

  tab = open_tab("/trams/7")
  tab.store(:unsent, "limits", json.encode(limits))
  tab.store_file("trams/7", json.encode(saved))
  for stage in Stage.all { tab.click(stage.label) }
  tab.visit("/trams/7/visits/1")
  expect tab.count(css(".target")) == 4
}

// The end axles are ordered replaced and every wheel is questioned, so that each screen looks back.
test "a tram can be shown whatever the lengths of its sheets" {
  set_time_limit(300s)
  (first, second, bogies) = (each(1, 6), each(1, 3), each(1, 2, 6))
  visits = [first, second].map(length => {
    survey = Survey { ..sound_survey(List.filled(length * 4, 670)), condemned: [0, length * 2 - 1] }
    Visit { day: day("2027-01-01"), fitter: "Ana", survey }
  })

  var sheet = Sheet.blank(bogies * 4)
  for field in sheet.fields() {
    sheet.enter(field, if field.measure == :diameter { "700" } else { "0" })
  }

  tab = open_tab("/trams/7")
  tab.store_file("trams/7", json.encode(SavedTram { bogies, visits, sheet }))
  expect tab.count(css(".wheel")) == bogies * 4
  for has_sheet in [true, false] {
    for stage in Stage.all { tab.click(stage.label) }
    expect tab.count(css(".legend li")) == max(first, second)
    for target in ["Fleet", "Tram 7"] { tab.click(target) }
    if has_sheet { choose(tab, "Discard the open sheet", "Discard") }
  }

  expect tab.count(css(".target")) == second * 4
}
