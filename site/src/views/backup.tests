import test_tabs { css, open_tab }
import ../rules/sheets { sign_sheet, sound_sheet }
import ../rules/tram { Tram }
import ./fitter { choose, measure, offer, open_new_tram, sign }

with test_tabs

test "a backup takes the trams and the limits to another browser" {
  tab = open_new_tram()
  measure(tab, ["623", "620", "620", "620"])
  sign(tab, "Order the work")
  tab.click("Depot limits")
  tab.type("Scrap size", "575")
  for target in ["Save the limits", "Fleet", "Save a backup"] { tab.click(target) }

  tablet = open_tab("/", browser: "tablet")
  offer(tablet, tab.downloads()[0].body)
  expect tablet.is_visible("Restore 5 trams?")
    and tablet.has_text(css("dialog"), "and 4 of the trams")
  tablet.click("Restore")
  expect tablet.texts(css(".fleet h2, .summary"))[..2] == ["Tram 7", "Cut 1 wheel"]
  tablet.click("Depot limits")
  expect tablet.value("Scrap size") == "575.0"
}

test "a restore puts back the trams that are in the backup, and leaves the others alone" {
  tab = open_tab("/")
  tab.click("Save a backup")
  backup = tab.downloads()[0].body

  // Since the backup, one tram has been signed, one removed and one added.
  tab.visit("/trams/2041")
  sign(tab, "Order the work")
  tab.visit("/trams/3112")
  choose(tab, "Remove this tram", "Remove")
  other = open_new_tram()
  measure(other, ["623", "620", "620", "620"])
  sign(other, "Order the work")
  added = tab.stored_file("trams/7") else panic("the new tram wasn't saved")

  offer(tab, backup)
  expect tab.has_text(css("dialog"), "and 3 of the trams")
  tab.click("Restore")
  tab.reload()
  expect tab.texts(css(".fleet h2, .fleet .badge")) == [
    "Tram 7", "Awaiting work", "Tram 2041", "Sheet open", "Tram 2057", "Sheet open",
    "Tram 3108", "Awaiting work", "Tram 3112", "Passed",
  ]
  expect tab.stored_file("trams/7")?.body == added.body
}

test "a restore that's declined, or that has no trams, loses none" {
  tab = open_tab("/")
  offer(tab, `{"limits":{"scrap_diameter":575},"trams":[]}`)
  answer = each("Cancel", "Restore")
  tab.click(answer)
  tab.reload()
  expect tab.count(css(".fleet li")) == 4
  tab.click("Depot limits")
  expect tab.value("Scrap size") == if answer == "Cancel" { "580.0" } else { "575.0" }
}

test "a file that isn't a backup changes nothing" {
  tab = open_tab("/")
  offer(tab, each("", `{}`, `{"limits":{},"trams":[{"number":"7","bogies":0}]}`))
  expect tab.is_visible("That file can't be read as a backup, so nothing has changed.")
  expect tab.count(css(".fleet li")) == 4
}

test "a backup that's made while the limits are damaged doesn't spread the examples" {
  tab = open_tab("/")
  tab.store(:unsent, "limits", `{"scrap_diameter":586,`)
  tab.click("Save a backup")

  tablet = open_tab("/limits", browser: "tablet")
  tablet.type("Scrap size", "586")
  for target in ["Save the limits", "Fleet"] { tablet.click(target) }
  offer(tablet, tab.downloads()[0].body)
  for target in ["Restore", "Depot limits"] { tablet.click(target) }
  expect tablet.value("Scrap size") == "586.0"
}

test "a backup that leaves out a damaged tram says so" {
  tab = open_tab("/")
  tab.store_file("trams/7", `{"number":"7","bogies":1,"visits":[{`)
  tab.click("Save a backup")
  expect tab.is_visible("This backup leaves out what can't be read: tram 7.")
}

type Saved = nothing | sound | damaged

test "a backup carries just what was saved and can be read, and names what can't" {
  (limits, tram) = (Saved.all[each(0..3)], Saved.all[each(0..3)])
  tab = open_tab("/")
  if limits == :sound { tab.store(:unsent, "limits", `{"scrap_diameter":575}`) }
  if limits == :damaged { tab.store(:unsent, "limits", `{"scrap_diameter":575`) }
  if tram == :sound { tab.store_file("trams/7", `{"number":"7","bogies":1}`) }
  if tram == :damaged { tab.store_file("trams/7", `{"number":"7","bogies":1`) }
  tab.click("Save a backup")
  file = tab.downloads()[0]

  tablet = open_tab("/", browser: "tablet")
  tablet.store(:unsent, "limits", `{"scrap_diameter":586}`)
  offer(tablet, file.body)
  question = tablet.texts(css("dialog")).join("")
  tablet.click("Restore")
  expect tablet.count(css(".fleet li")) == if tram == :sound { 5 } else { 4 }
  tablet.click("Depot limits")
  expect tablet.value("Scrap size") == if limits == :sound { "575.0" } else { "586.0" }
  expect question.contains("It replaces the limits") == (limits == :sound)

  warning = tab.screen().lines().first_where(line => line.contains("leaves out")) else ""
  expect warning.contains("the limits") == (limits == :damaged)
  expect warning.contains("tram 7") == (tram == :damaged)
  expect file.name.contains("incomplete") == (limits == :damaged or tram == :damaged)
}

test "a restore says so before it puts an old pass over a later work order" {
  tab = open_new_tram()
  measure(tab, ["620", "620", "620", "620"])
  sign(tab, "Pass this tram")
  for target in ["Fleet", "Save a backup", "Tram 7", "Start an inspection"] { tab.click(target) }
  measure(tab, ["620", "620", "620", "620"])
  tab.click("Condemn axle 1")
  sign(tab, "Order the work")

  tab.click("Fleet")
  offer(tab, tab.downloads()[0].body)
  expect tab.has_text(
    css("dialog"),
    "Signed sheets that aren't in the backup will be lost from tram 7.",
  )
}

// Each letter is a sheet that a fitter of that name signed. A star reopens the last one, so a
// letter after a star is a correction.
fn tram_with(history: Str) -> Tram {
  var tram = Tram("7", 1)
  for name in history.chars {
    if name == '*' {
      tram.reopen()
    } else {
      sign_sheet(edit tram, sound_sheet([620; 4]), fitter: "{name}")
    }
  }

  tram
}

test "a restore names a tram exactly when it would lose a signed sheet" {
  set_time_limit(120s)
  histories: List<Text> = ["", "A", "A*", "AA", "AB", "AB*", "AC", "A*B", "C*B"]
  (here, saved) = (histories[each(0..9)], histories[each(0..9)])
  tab = open_tab("/")
  tab.store_file("trams/7", json.encode(tram_with(here)))
  offer(tab, json.encode(Backup { limits: none, trams: [tram_with(saved)] }))

  is_lost = not saved.trim_chars("*").starts_with(here.trim_chars("*"))
  expect tab.has_text(css("dialog"), "will be lost from tram 7.") == is_lost
}
