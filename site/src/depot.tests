// golden/2027-01/ has what the page saved in January 2027, byte for byte. Depots have data like it,
// so never edit those files, or the figures that are read from them here. If the saved form
// changes, add a folder beside it.
//
// The sheets were signed with limits of 0.5, 3 and 8, a scrap size of 600, flats to 30, and flanges
// restored from below 17 to 20 at a cost of 1.7. The axle's limit was then cut to 0.2, and the
// scrap size raised to 605.
import test_tabs { BrowserTab, css, open_blank_tab }
import ./rules/settings { Setting }
import ./views/fitter { choose, offer }

with test_tabs

const old_limits: [u8] = embed "golden/2027-01/limits.json"
const old_backup: [u8] = embed "golden/2027-01/backup.json"
const old_trams = embed "golden/2027-01/trams/"

type Source = storage | backup

fn open_old_depot(source: Source) -> BrowserTab {
  tab = open_blank_tab()
  tab.store(:local, "has-had-samples", "true")
  tab.visit("/")
  match source {
    :storage => {
      tab.store(:unsent, "limits", old_limits.utf8_lossy())
      for (name, bytes) in old_trams { tab.store_file("trams/{name.replace(".json", "")}", bytes) }
    }
    :backup => {
      offer(tab, old_backup)
      tab.click("Restore")
    }
  }

  tab.reload()
  tab
}

fn verdict(tab: BrowserTab) -> List<Text> { tab.texts(css(".stamp, .verdict, .replacement")) }

fn targets(tab: BrowserTab) -> Text { tab.texts(css(".target")).join(" ") }

test "an old depot keeps its trams and its limits" {
  tab = open_old_depot(each(:storage, :backup))
  expect tab.count(css(".damage")) == 0
  expect tab.texts(css(".fleet h2, .fleet .badge")) == [
    "Tram 11", "Passed", "Tram 12", "Awaiting work", "Tram 13", "Sheet open", "Tram 14",
    "Sheet open",
  ]
  tab.click("Depot limits")
  expect Setting.all.map(setting => tab.value(setting.label)).join(" ")
    == "0.2 3.0 8.0 680.0 605.0 30.0 17.0 20.0 1.7 0.3 2.0 0.4"
}

test "an old pass that was right on every limit is still a pass" {
  tab = open_old_depot(each(:storage, :backup))
  tab.click("Tram 11")
  expect verdict(tab) == ["Passed", "No work needed"]
  expect targets(tab) == "600.0 600.5 603.0 602.5 608.0 607.5 605.0 605.5"
}

// 1L's flange costs 5.95 from 606, which leaves just the scrap size, and 4L's would leave 599.9.
// 3L's flat of 61 leaves 603.93. 5R's flat leaves 601.30, and is deeper than its flange. Axle 6 is
// condemned. Every other cut is for matching, and bogie 4 is held down by the tram's limit alone.
test "an old work order has the targets that were signed" {
  tab = open_old_depot(each(:storage, :backup))
  tab.click("Tram 12")
  expect verdict(tab) == [
    "Work order",
    "Cut 9 wheels and replace axles 4 and 6",
    "Replace axle 4, on bogie 2. Fit one with both wheels at 606.9 mm.",
    "Replace axle 6, on bogie 3. Fit one with both wheels at 604.3 mm.",
  ]
  expect targets(tab)
    == "600.0 600.5 603.0 602.8 603.9 604.4 Replace Replace "
      + "601.8 601.3 Replace Replace 608.0 608.0 608.0 607.9"
  expect tab.texts(css(".figure"))[0] == "40.3 mm"
  expect tab.texts(css(".certificate p")) == ["Signed by Ana on Mar 1, 2027.", "Axle 6 is cracked"]
}

test "an old open sheet keeps its boxes, and saving it again doesn't alter the history" {
  tab = open_old_depot(each(:storage, :backup))
  tab.click("Tram 13")
  expect (tab.value("1L diameter"), tab.value("1R diameter")) == ("670,5", "67o")
  expect tab.is_visible("✓ rechecked") and tab.is_checked("Condemn axle 2")
  tab.type("1R diameter", "679.8")

  tab.visit("/trams/13/visits/1")
  expect verdict(tab) == ["Work order", "Cut 1 wheel"]
  expect targets(tab) == "680.3 679.8 679.8 679.8"
  expect tab.is_visible("Questioned and measured again: 1L diameter.")
  tab.visit("/trams/13/visits/2")
  expect verdict(tab) == ["Passed", "No work needed"]
}

test "an old order that was reopened stands again when its sheet is discarded" {
  tab = open_old_depot(each(:storage, :backup))
  tab.click("Tram 14")
  choose(tab, "Discard the open sheet", "Discard")
  tab.click("Plan")
  expect verdict(tab) == [
    "Work order",
    "Replace axle 1",
    "Replace axle 1, on bogie 1. Fit one with both wheels at 613.0 mm.",
  ]
  expect tab.texts(css(".why"))[0] == "Worn below the scrap size of 600.0"
}
