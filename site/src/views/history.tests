import json
import test_tabs { css, open_tab }
import ../rules/sheets { sign_sheet, sound_sheet }
import ./fitter { choose, measure, open_new_tram, sign }

with test_tabs

test "the history lists the latest visit first, and opens an older one" {
  tab = open_tab("/trams/2041")
  sign(tab, "Order the work")
  tab.click("History")
  expect tab.texts(css("td"))[..10] == [
    "Mar 1, 2027", "Ana", "588.9", "17.1", "Cut 8 wheels and replace axle 6",
    "Dec 28, 2026", "J. Lindqvist", "591.3", "18.0", "Passed",
  ]
  tab.click("Dec 28, 2026")
  expect tab.is_visible("Sheet 5 of 6. A later one has taken its place.")
  expect tab.texts(css(".target"))[11] == "591.3"
}

// Bogie 3 measured 598.9, 596.5, 595.1, 592.7 and 591.3. The scale runs from 615 at y = 30 to 585
// at y = 290.
test "the chart follows each bogie's smallest wheel" {
  tab = open_tab("/trams/2041?show=history")
  expect tab.texts(css(".tick")).join(" ") == "585 590 595 600 605 610 615"
  expect tab.attribute(css(".series-3 polyline"), "points")
    == "70,169 320,190 570,202 820,223 1070,235"
  expect tab.texts(css(".day")) == ["Apr 20, 2026", "Dec 28, 2026"]
}

test "a history may be empty, or all on one day" {
  tab = open_new_tram()
  tab.click("History")
  expect tab.is_visible("No sheet has been signed for this tram yet.")
  tab.click("Readings")
  for _ in 0..2 {
    measure(tab, ["620", "620", "620", "620"])
    sign(tab, "Pass this tram")
    tab.click("Start an inspection")
  }

  tab.click("History")
  expect tab.attribute(css(".chart polyline"), "points") == "570,160 570,160"
}

test "an address for a sheet that isn't there says so" {
  tab = open_tab("/trams/2041/visits/{each(0, 6)}")
  expect tab.is_visible("There's no such sheet here")
}

test "an older pass doesn't look like the latest sheet while a work order is reopened" {
  tab = open_tab("/trams/3108")
  choose(tab, "Reopen the last sheet", "Reopen")
  tab.visit("/trams/3108/visits/5")
  expect tab.texts(css("main > hgroup p, .stamp"))
    == ["Sheet 5 of 6. A later one has taken its place.", "Passed"]
}

type Step = start | sign | reopen | discard

test "a signed sheet goes without a caution only if nothing has been signed or opened since" {
  set_time_limit(120s)
  var tram = Tram("7", 1), corrected = List<Bool>(), is_correction = false
  for count in 0..each(6, 7) {
    step: Step = match tram.sheet {
      none => if count == 0 { :start } else { each(:start, :reopen) }
      some(_) => if count == 1 { :sign } else { each(:sign, :discard) }
    }

    match step {
      :start => tram.open_sheet()
      :reopen => tram.reopen()
      :sign => {
        sign_sheet(edit tram, sound_sheet([620; 4]))
        if is_correction { corrected[corrected.size - 1] = true }
        corrected.push(false)
      }
      :discard => tram.discard_sheet()
    }

    is_correction = step == :reopen
  }

  tab = open_tab("/")
  tab.store_file("trams/7", json.encode(tram))
  signatures = corrected.size
  for position in 1..=signatures {
    caution = match (position < signatures, tram.sheet) {
      _ if corrected[position - 1] => " It was corrected, and a later one has taken its place."
      (true, _) => " A later one has taken its place."
      (false, some(_)) if is_correction => " It has been reopened."
      (false, some(_)) => " A later one is open."
      (false, none) => ""
    }

    tab.visit("/trams/7/visits/{position}")
    expect tab.texts(css("main > hgroup p")) == ["Sheet {position} of {signatures}.{caution}"]
  }
}
