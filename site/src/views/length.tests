// A tram whose length has changed since some of its sheets were signed.
import json
import test_tabs { BrowserTab, css, open_tab }
import ../rules/layout { BogieCount }
import ../rules/reading { Diameter }
import ../rules/sheet { Sheet }
import ../rules/surveys { day, sound_survey }
import ../rules/tram { Tram }
import ../rules/visit { Visit }

with test_tabs

// Tram 7 has a sheet for each list of diameters, signed ten days apart, and now has this length.
fn open_with_history(sheets: [List<Diameter>], bogies: BogieCount) -> BrowserTab {
  var tram = Tram("7", 1)
  for index, diameters in sheets {
    today = day("2027-01-{index}1")
    tram.change_length(BogieCount(diameters.size / 4))
    tram.open_sheet()
    tram.update_sheet(Sheet.from_visit(Visit {
      day: today,
      fitter: "",
      survey: sound_survey(diameters),
    }))

    tram.sign("Ana", today, none)
  }

  tram.change_length(bogies)
  tab = open_tab("/")
  tab.store_file("trams/7", json.encode(tram))
  tab.type("Find a tram", "7")
  tab
}

// Each axle's mark on the first card, from the front.
fn axles_drawn(tab: BrowserTab) -> List<Text> {
  axles = ".fleet li:first-child .tram > .axle"
  count = tab.count(css(axles))
  List.filled_by(
    count,
    axle => tab.attribute(css("{axles}:nth-last-of-type({count - axle})"), "data-mark") else "",
  )
}

test "a tram that's longer than its pass isn't shown as passed" {
  tab = open_with_history([List.filled(4, 620)], 2)
  expect tab.texts(css(".fleet .badge, .summary"))[..2]
    == ["Not inspected", "Lengthened since it passed"]
  expect axles_drawn(tab) == ["sound", "sound", "unmeasured", "unmeasured"]
  tab.click("Tram 7")
  for place in [".standing", ".card:has(.targets)"] {
    expect tab.has_text(css(place), "It's for 1 bogie, and the tram now has 2.")
  }

  tab.click("Start an inspection")
  expect tab.is_visible("0 of 8 wheels measured")
}

test "a shortened tram is drawn as it is now, and its order says what it was for" {
  tab = open_with_history([[622, 620, 620, 620, 620, 620, 620, 620]], 1)
  expect tab.texts(css(".fleet .badge, .summary"))[..2] == ["Awaiting work", "Cut 1 wheel"]
  expect axles_drawn(tab) == ["cut", "sound"]
  tab.click("Tram 7")
  expect tab.has_text(css(".card:has(.targets)"), "It's for 2 bogies, and the tram now has 1.")
  tab.click("Measure after the work")
  expect tab.has_text(css(".ordered"), "cut 1 wheel. The tram had 2 bogies then.")
}

// The scale runs from 626 at y = 30 to 616 at y = 290, and the days are at x = 70, 403, 736 and
// 1070.
test "the chart has each bogie that was measured, with a gap where a sheet lacks it" {
  tab = open_with_history(
    [
      List.filled(4, 620) + List.filled(4, 625),
      List.filled(4, 619) + List.filled(4, 624),
      List.filled(4, 618),
      List.filled(4, 617) + List.filled(4, 621),
    ],
    each(1, 2, 6),
  )
  tab.visit("/trams/7?show=history")
  expect tab.texts(css(".legend li")) == ["Bogie 1", "Bogie 2"]
  expect tab.attribute(css(".series-1 polyline"), "points") == "70,186 403,212 736,238 1070,264"
  expect tab.attribute(css(".series-2 polyline:first-of-type"), "points") == "70,56 403,82"
  expect tab.attribute(css(".series-2 polyline:last-of-type"), "points") == "1070,160"
  expect tab.count(css(".series-2 circle")) == 3
}
