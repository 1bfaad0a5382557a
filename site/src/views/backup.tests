import test_tabs { BrowserTab, css, open_tab }
import ./fitter { measure, open_new_tram, sign }

with test_tabs

fn offer(tab: BrowserTab, bytes: [u8]) {
  tab.add_file("backup.json", "application/json", bytes)
  tab.type(css("input[type=file]"), "backup.json")
}

test "a backup takes the trams and the limits to another browser" {
  tab = open_new_tram()
  measure(tab, ["623", "620", "620", "620"])
  sign(tab, "Order the work")
  tab.click("Depot limits")
  tab.type("Scrap size", "575")
  for target in ["Save the limits", "Fleet", "Save a backup"] { tab.click(target) }

  tablet = open_tab("/", browser: "tablet")
  offer(tablet, tab.downloads()[0].body)
  expect tablet.is_visible("Restore 5 trams?")
    and tablet.has_text(css("dialog"), "and 4 of the trams")
  tablet.click("Restore")
  expect tablet.texts(css(".fleet h2, .summary"))[..2] == ["Tram 7", "Cut 1 wheel"]
  tablet.click("Depot limits")
  expect tablet.value("Scrap size") == "575.0"
}

test "a file that isn't a backup changes nothing" {
  tab = open_tab("/")
  offer(tab, each("", `{}`, `{"limits":{},"trams":[{"number":"7","bogies":0}]}`))
  expect tab.is_visible("That file can't be read as a backup, so nothing has changed.")
  expect tab.count(css(".fleet li")) == 4
}
