// golden/2027-01/ has what the page saved in January 2027, byte for byte. Depots have data like it,
// so never edit those files, or the figures that are read from them here. If the saved form
// changes, add a folder beside it.
//
// The sheets were signed with limits of 0.5, 3 and 8, a scrap size of 600, flats to 30, and flanges
// restored from below 17 to 20 at a cost of 1.7. The axle's limit was then cut to 0.2, and the
// scrap size raised to 605.
//
// golden/2027-01-corrections/ has a tram from the first release with corrections, serial numbers
// and the mark for example limits. golden/2027-01-windows/ has one from the first with windows and
// ranges, and golden/2027-01-lengths/ one from the first in which a tram's length could change.
// golden/2027-01-added-bogies/ has one from the first that recorded a bogie being put back.
import test_tabs { BrowserTab, css, open_blank_tab, open_tab }
import ./rules/settings { Setting }
import ./views/fitter { choose, correct, offer, targets }

with test_tabs

const old_limits: [u8] = embed "golden/2027-01/limits.json"
const old_backup: [u8] = embed "golden/2027-01/backup.json"
const old_trams = embed "golden/2027-01/trams/"
const corrected_tram: [u8] = embed "golden/2027-01-corrections/trams/7.json"
const tram_with_windows: [u8] = embed "golden/2027-01-windows/trams/7.json"
const tram_of_three_lengths: [u8] = embed "golden/2027-01-lengths/trams/7.json"
const tram_with_bogie_put_back: [u8] = embed "golden/2027-01-added-bogies/trams/7.json"

type Source = storage | backup

fn open_old_depot(source: Source) -> BrowserTab {
  tab = open_blank_tab()
  tab.store(:local, "has-had-samples", "true")
  tab.visit("/")
  match source {
    :storage => {
      tab.store(:unsent, "limits", old_limits.utf8_lossy())
      for (name, bytes) in old_trams { tab.store_file("trams/{name.replace(".json", "")}", bytes) }
    }
    :backup => {
      offer(tab, old_backup)
      tab.click("Restore")
    }
  }

  tab.reload()
  tab
}

fn verdict(tab: BrowserTab) -> List<Text> { tab.texts(css(".stamp, .verdict, .replacement")) }

test "an old depot keeps its trams and its limits" {
  tab = open_old_depot(each(:storage, :backup))
  expect tab.count(css(".damage")) == 0
  expect tab.texts(css(".fleet h2, .fleet .badge")) == [
    "Tram 11", "Passed", "Tram 12", "Awaiting work", "Tram 13", "Sheet open", "Tram 14",
    "Sheet open",
  ]
  tab.click("Depot limits")
  expect Setting.all.map(setting => tab.value(setting.label)).join(" ")
    == "0.2 3.0 8.0 680.0 605.0 30.0 17.0 20.0 1.7 0.3 2.0 0.4 0.0 0.0"
}

test "an old pass that was right on every limit is still a pass" {
  tab = open_old_depot(each(:storage, :backup))
  tab.click("Tram 11")
  expect verdict(tab) == ["Passed", "No work needed"]
  expect targets(tab) == "600.0 600.5 603.0 602.5 608.0 607.5 605.0 605.5"
}

// 1L's flange costs 5.95 from 606, which leaves just the scrap size, and 4L's would leave 599.9.
// 3L's flat of 61 leaves 603.93. 5R's flat leaves 601.30, and is deeper than its flange. Axle 6 is
// condemned. Every other cut is for matching, and bogie 4 is held down by the tram's limit alone.
test "an old work order has the targets that were signed" {
  tab = open_old_depot(each(:storage, :backup))
  tab.click("Tram 12")
  expect verdict(tab) == [
    "Work order",
    "Cut 9 wheels and replace axles 4 and 6",
    "Replace axle 4, on bogie 2. Fit one with both wheels at 606.9 mm.",
    "Replace axle 6, on bogie 3. Fit one with both wheels at 604.3 mm.",
  ]
  expect targets(tab)
    == "600.0 600.5 603.0 602.8 603.9 604.4 Replace Replace "
      + "601.8 601.3 Replace Replace 608.0 608.0 608.0 607.9"
  expect tab.texts(css(".figure"))[0] == "40.3 mm"
  expect tab.texts(css(".certificate p")) == ["Signed by Ana on Mar 1, 2027.", "Axle 6 is cracked"]
}

test "an old order keeps its targets and its one size, whatever the lathe's limits become" {
  tab = open_old_depot(each(:storage, :backup))
  tab.click("Tram 12")
  signed = tab.screen()
  expect not signed.contains("Lathe tolerance") and not tab.is_visible("Window")

  tab.click("Depot limits")
  for (box, text) in [("On one axle", "1"), ("Lathe tolerance", "0.2"), ("Least cut", "1")] {
    tab.type(box, text)
  }

  tab.click("Save the limits")
  expect tab.is_visible("The new limits apply.")
  tab.visit("/trams/12?show=plan")
  expect tab.screen() == signed
}

test "an old open sheet keeps its boxes, and saving it again doesn't alter the history" {
  tab = open_old_depot(each(:storage, :backup))
  tab.click("Tram 13")
  expect (tab.value("1L diameter"), tab.value("1R diameter")) == ("670,5", "67o")
  expect tab.is_visible("✓ rechecked") and tab.is_checked("Condemn axle 2")
  tab.type("1R diameter", "679.8")

  tab.visit("/trams/13/visits/1")
  expect verdict(tab) == ["Work order", "Cut 1 wheel"]
  expect targets(tab) == "680.3 679.8 679.8 679.8"
  expect tab.is_visible("Questioned and measured again: 1L diameter.")
  tab.visit("/trams/13/visits/2")
  expect verdict(tab) == ["Passed", "No work needed"]
}

test "an old order that was reopened stands again when its sheet is discarded" {
  tab = open_old_depot(each(:storage, :backup))
  tab.click("Tram 14")
  choose(tab, "Discard the open sheet", "Discard")
  tab.click("Plan")
  expect verdict(tab) == [
    "Work order",
    "Replace axle 1",
    "Replace axle 1, on bogie 1. Fit one with both wheels at 613.0 mm.",
  ]
  expect tab.texts(css(".why"))[0] == "Worn below the scrap size of 600.0"
}

test "an old order that was reopened is kept when it's corrected, by the present limits" {
  tab = open_old_depot(each(:storage, :backup))
  tab.click("Tram 14")
  fitter.enter(tab, "2R diameter", "610.5")
  correct(tab, "Order the work")
  expect targets(tab) == "Replace Replace 610.0 610.2"
  expect tab.has_text(css(".replacement"), "both wheels from 607.2 to 613.0 mm")
  tab.visit("/trams/14/visits/1")
  expect targets(tab) == "Replace Replace 610.0 610.0"
  expect tab.has_text(css(".replacement"), "both wheels at 613.0 mm")
  expect tab.has_text(css(".limits"), "scrap size 600.0")
}

test "the sheet after an old order asks for a number for each axle that it replaced" {
  tab = open_old_depot(each(:storage, :backup))
  for target in ["Tram 12", "Measure after the work"] { tab.click(target) }
  expect tab.count(css(".serial")) == 2
  for axle in [4, 6] {
    expect tab.value("New axle's serial number: axle {axle}") == ""
  }
}

// Until serial numbers were asked for, a pass could follow such an order without one.
test "an old pass with no serial number is still a pass, but a correction of it needs one" {
  wheels = List.filled(4, `{"diameter":620,"flange":20,"flat":0}`).join(",")
  start = `{"day":"2027-01-04","fitter":"Ana","survey":{"limits":{},"readings":[` + wheels + "]"
  tab = open_tab("/trams/7?show=plan")
  tab.store_file(
    "trams/7",
    `{"number":"7","bogies":1,"visits":[` + start + `,"condemned":[0]}},` + start + "}}]}",
  )
  expect verdict(tab) == ["Passed", "No work needed"]

  // It has the examples' values, but nothing recorded whose limits those were.
  expect not tab.screen().contains("Example limits")
  choose(tab, "Reopen the last sheet", "Reopen")
  expect tab.value("New axle's serial number: axle 1") == ""
}

test "a saved correction, serial number and mark are as they were signed" {
  tab = open_tab("/trams/7")
  tab.store_file("trams/7", corrected_tram)
  expect tab.value("New axle's serial number: axle 1") == "AX-5531"
  tab.visit("/trams/7/visits/1")
  expect tab.has_text(css(".certificate"), "Example limits")
  tab.visit("/trams/7/visits/2")
  expect targets(tab) == "Replace Replace 620.0 620.0"
  expect tab.texts(css(".why"))[0] == "Ordered replaced before, and no serial number is given"
  tab.visit("/trams/7/visits/3")
  expect tab.texts(css(".stamp, .caution, .certificate p"))[..4] == [
    "Passed",
    "Measured on Mar 1, 2027.",
    "Corrected by Ana on Mar 2, 2027: Left out the number",
    "Axle 1 is new, with serial number AX-5531.",
  ]
}

// It has a tolerance of 0.2 and a least cut of 1.0. 3L's flat of 60 leaves 627.14.
test "a saved order has the windows and the range that were signed" {
  tab = open_tab("/trams/7?show=plan")
  tab.store_file("trams/7", tram_with_windows)
  expect targets(tab) == "620.1 620.0 623.0 623.0 626.9 627.5 Replace Replace"
  expect tab.texts(css(".window"))
    == ["619.9 to 620.3", "622.8 to 623.2", "622.8 to 623.2", "626.7 to 627.1", "627.3 to 627.7"]
  expect tab.has_text(css(".replacement"), "both wheels from 623.7 to 630.7 mm")
}

test "a saved tram has its own length, and each sheet the one that it was signed with" {
  tab = open_tab("/trams/7?show=plan")
  tab.store_file("trams/7", tram_of_three_lengths)
  expect tab.texts(css("header .badge, .caveat")) == [
    "Not inspected",
    "Sheet 2 of 2. It's for 1 bogie, and the tram now has 3. "
      + "A bogie has been added since, so this pass doesn't cover bogies 2 and 3.",
  ]
  expect targets(tab) == "620.0 620.0 620.0 620.0"
  tab.visit("/trams/7/visits/1")
  expect targets(tab) == "620.0 620.0 620.0 620.0 620.0 620.0 Replace Replace"
}

test "an old order stands for an axle that the sheet after it lacked" {
  tab = open_tab("/trams/7")
  tab.store_file("trams/7", tram_of_three_lengths)
  tab.click("Start an inspection")
  expect tab.texts(css(".ordered a")) == ["replace axle 4"]
  expect tab.count(css(".serial")) == 1 and tab.is_visible("New axle's serial number: axle 4")
}

// A sheet of March 1st as an earlier release saved it, with every wheel at 620.
fn old_visit(bogies: Int, condemned: Str = "", is_correction: Bool = false) -> Text {
  wheels = List.filled(bogies * 4, `{"diameter":620,"flange":20,"flat":0}`).join(",")
  survey = `{"limits":{},"condemned":[` + condemned + `],"readings":[` + wheels + "]}"
  correction = if is_correction {
    `,"correction":{"day":"2027-06-09","reason":"A slip"}`
  } else {
    ""
  }

  `{"day":"2027-03-01","fitter":"Ana","survey":` + survey + correction + "}"
}

fn open_old_tram(bogies: Int, visits: [Text]) -> BrowserTab {
  tab = open_tab("/trams/7?show=plan")
  tab.store_file("trams/7", `{"number":"7","bogies":` + "{bogies},\"visits\":[{visits.join(",")}]}")
  tab
}

test "an old pass doesn't cover a bogie that was off the tram when it was saved" {
  tab = open_old_tram(1, [old_visit(2)])
  expect tab.texts(css("header .badge")) == ["Passed"]
  fitter.choose_length(tab, 2)
  expect tab.texts(css("header .badge, .stamp")) == ["Not inspected", "Passed"]
}

test "an old correction that took in a bogie keeps its day and verdict, but can't be signed again" {
  tab = open_old_tram(2, [old_visit(1), old_visit(2, is_correction: true)])
  expect tab.texts(css("header .badge, .stamp, .certificate p"))[..3]
    == ["Passed", "Passed", "Measured on Mar 1, 2027."]
  choose(tab, "Reopen the last sheet", "Reopen")
  expect tab.has_text(css(".no-correction"), "while the tram has bogie 2")
}

test "an old pass of an axle that came back is still a pass, but a correction of it needs a number" {
  tab = open_old_tram(2, [old_visit(2, condemned: "3"), old_visit(1), old_visit(2)])
  expect tab.texts(css("header .badge, .stamp")) == ["Passed", "Passed"]
  choose(tab, "Reopen the last sheet", "Reopen")
  expect tab.value("New axle's serial number: axle 4") == ""
}

test "a saved tram remembers a bogie that was put back" {
  tab = open_tab("/trams/7?show=plan")
  tab.store_file("trams/7", tram_with_bogie_put_back)
  expect tab.texts(css("header .badge, .stamp")) == ["Not inspected", "Passed"]
  expect tab.has_text(css(".caveat"), "this pass doesn't cover bogie 2.")
}

test "an old open sheet keeps its boxes when its tram is lengthened" {
  tab = open_old_depot(each(:storage, :backup))
  tab.click("Tram 13")
  fitter.choose_length(tab, 6)
  tab.reload()
  expect (tab.value("1L diameter"), tab.value("1R diameter")) == ("670,5", "67o")
  expect tab.is_visible("✓ rechecked") and tab.is_checked("Condemn axle 2")
  expect tab.value("12R flat") == ""
}

const failure_notice = "Your changes couldn't be saved on this device."

test "a signature that can't be saved says so, and the saved sheet isn't harmed" {
  tab = open_tab("/trams/2041")
  tab.set_storage_full(true)
  fitter.sign(tab, "Order the work")
  expect tab.screen().contains(failure_notice)
  tab.click("Dismiss")
  expect tab.has_text(css(".unsaved"), "The latest changes to the trams aren't saved.")

  tab.reload()
  expect tab.browser_messages() == ["Leave site?"]
  expect tab.texts(css("header .badge, .verdict"))
    == ["Sheet open", "Cut 8 wheels and replace axle 6"]
}

test "what couldn't be saved goes in a backup, and is saved with the next change that has room" {
  tab = open_tab("/trams/2041")
  tab.set_storage_full(true)
  fitter.sign(tab, "Order the work")
  for target in ["Fleet", "Save a backup"] { tab.click(target) }

  tablet = open_tab("/", browser: "tablet")
  offer(tablet, tab.downloads()[0].body)
  tablet.click("Restore")
  expect tablet.texts(css(".fleet .badge"))[0] == "Awaiting work"

  tab.set_storage_full(false)
  tab.click("Tram 2057")
  expect tab.count(css(".unsaved")) == 1
  fitter.enter(tab, "4R flat", "0")
  expect tab.count(css(".unsaved")) == 0
  tab.visit("/")
  expect tab.texts(css(".fleet .badge"))[0] == "Awaiting work"
}

// Its change to tram 2041 couldn't be saved, and the device now has room again.
fn open_unsaved_tab() -> BrowserTab {
  tab = open_tab("/trams/2041")
  tab.set_storage_full(true)
  fitter.enter(tab, "1L flat", "43")
  tab.set_storage_full(false)
  tab
}

test "a change that couldn't be saved doesn't later undo another tab's signature" {
  (tab, other) = (open_unsaved_tab(), open_tab("/trams/2041"))
  fitter.sign(other, "Order the work")
  if tab.is_visible("1R flat") { fitter.enter(tab, "1R flat", "5") }
  other.reload()
  expect other.texts(css("header .badge")) == ["Awaiting work"]

  expect tab.has_text(css(".unsaved"), "Another tab has saved since")
  tab.click("Save a backup")
  expect tab.downloads()[0].text().contains(`"text":"43"`)
}

test "whatever a tab with unsaved changes does next, what another tab has saved stays" {
  set_time_limit(120s)
  steps: List<Text> = each(
    ["Condemn axle 1"],
    ["More", "Discard the open sheet", "Discard"],
    ["More", "Remove this tram", "Remove"],
    ["Fleet", "Tram 3112", "Start an inspection"],
    ["Fleet", "Remove the samples", "Remove"],
  )
  (tab, other) = (open_unsaved_tab(), open_tab("/trams/2041"))

  // The other tab saves before the first step, or else just before the last.
  pause = each(0, steps.size - 1)
  for step in steps[..pause] { tab.click(step) }
  if each(true, false) {
    fitter.sign(other, "Order the work")
  } else {
    fitter.enter(other, "2L flat", "9")
  }

  saved = other.stored_file("trams/2041")
  for step in steps[pause..] {
    if tab.is_visible(step) { tab.click(step) }
  }

  expect other.stored_file("trams/2041") == saved
}

test "limits that can't be saved aren't reported as a success" {
  tab = open_tab("/limits")
  tab.set_storage_full(true)
  tab.type("Scrap size", "586")
  tab.click("Save the limits")
  expect tab.screen().contains(failure_notice) and not tab.is_visible("The new limits apply.")
  tab.click("Dismiss")
  expect tab.has_text(css(".unsaved"), "The new limits aren't saved")

  tab.set_storage_full(false)
  tab.click("Save the limits")
  expect tab.is_visible("The new limits apply.") and tab.count(css(".unsaved")) == 0
  tab.reload()
  expect tab.value("Scrap size") == "586.0"
}

test "a restore that can't be saved says so, and loses nothing that was" {
  tab = open_tab("/")
  tab.set_storage_full(true)
  offer(tab, old_backup)
  tab.click("Restore")
  expect tab.count(css(".unsaved")) == 2
  tab.reload()
  expect tab.texts(css(".fleet h2")) == ["Tram 2041", "Tram 2057", "Tram 3108", "Tram 3112"]
}

test "a tram that can't be read is reported, and isn't written over" {
  tab = open_tab("/")
  tab.store_file("trams/7", `{"number":"7","bogies":1,"visits":[{`)
  tab.reload()
  expect tab.texts(css(".damage")) == ["What's saved for tram 7 can't be read."]
  tab.click("Add a tram")
  tab.type("Fleet number", "7")
  tab.click("Add and inspect")
  expect tab.is_visible("There's already a tram 7.")
  expect tab.stored_file("trams/7")?.text() == `{"number":"7","bogies":1,"visits":[{`
}

test "a tram that can't be read can be removed, which frees its number" {
  tab = open_tab("/")
  tab.store_file("trams/7", `{"number":"7","bogies":1,"visits":[{`)
  fleet = tab.texts(css(".fleet li"))
  for target in ["Remove tram 7", "Cancel"] { tab.click(target) }
  expect tab.texts(css(".damage")) == ["What's saved for tram 7 can't be read."]

  for target in ["Remove tram 7", "Remove"] { tab.click(target) }
  expect tab.count(css(".damage")) == 0
  tab.reload()
  expect tab.count(css(".damage")) == 0 and tab.texts(css(".fleet li")) == fleet
  expect fitter.open_new_tram().is_visible("0 of 4 wheels measured")
}

test "however a tram is damaged, a yes removes it alone, unless it has been mended meanwhile" {
  set_time_limit(120s)
  damaged: List<u8> = each(
    [],
    [0xff, 0xfe],
    concat(["null"]),
    concat([`{"number":"7","bogies":0}`]),
    concat([`{"number":"7","bogies":2,"sheet":{"rows":[{},{},{},{}]}}`]),
  )
  tab = open_tab(each("/", "/trams/7"))
  for number in [7, 8] { tab.store_file("trams/{number}", damaged) }
  tab.click("Remove tram 7")
  is_mended = each(false, true)
  if is_mended { tab.store_file("trams/7", `{"number":"7","bogies":1}`) }
  tab.click("Remove")

  expect (tab.stored_file("trams/7") is not none) == is_mended
  expect tab.screen().contains("Tram 7 has changed") == is_mended
  expect tab.texts(css(".damage")) == ["What's saved for tram 8 can't be read."]
}
