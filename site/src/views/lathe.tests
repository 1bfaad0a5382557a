// Work that a lathe can carry out: windows, the least cut, and ranges for replacements.
import test_tabs { BrowserTab, css }
import ./fitter { enter, measure, open_new_tram }

with test_tabs

fn set_lathe(tab: BrowserTab, tolerance: Str, least_cut: Str) {
  tab.click("Depot limits")
  tab.type("Lathe tolerance", tolerance)
  tab.type("Least cut", least_cut)
  for target in ["Save the limits", "Fleet", "Tram 7"] { tab.click(target) }
}

// A new tram with these diameters entered, at a depot whose tolerance is 0.2.
fn open_measured(diameters: [Text], least_cut: Str = "1") -> BrowserTab {
  tab = open_new_tram(
    length: if diameters.size == 4 { "1 bogie, 4 wheels" } else { "2 bogies, 8 wheels" }
  )
  set_lathe(tab, "0.2", least_cut)
  measure(tab, diameters)
  tab
}

fn targets(tab: BrowserTab) -> Text { tab.texts(css(".target")).join(" ") }

test "a reason says when the least cut set the target" {
  tab = open_measured(["621.1", "620", "624", "624"])
  tab.click("Plan")
  expect targets(tab) == "620.1 620.0 623.0 623.0"
  expect tab.texts(css(".why"))[..3] == [
    "To match 1R, within the axle's 1.0 mm. The least cut of 1.0 mm sets its target",
    "Sound and matched, so leave it",
    "To match 1L, within the bogie's 4.0 mm. The least cut of 1.0 mm sets its target",
  ]

  set_lathe(tab, "0.2", "2")
  tab.click("Plan")
  expect targets(tab) == "618.6 618.0 621.6 621.6"
  expect tab.texts(css(".why"))[..3] == [
    "To match 1R, within the axle's 1.0 mm",
    "To match 1L, within the axle's 1.0 mm. The least cut of 2.0 mm sets its target",
    "To match 1R, within the bogie's 4.0 mm",
  ]
}

test "a reason says when the least cut gave way" {
  tab = open_measured(["581.1", "580", "580", "580"], least_cut: "2")
  tab.click("Plan")
  expect targets(tab) == "580.2 580.0 580.0 580.0"
  expect tab.texts(css(".why"))[0]
    == "To match 1R, within the axle's 1.0 mm. The least cut gave way to the scrap size of 580.0"
}

test "an axle that's lost to the tolerance is marked at once, and the plan says why" {
  tab = open_measured(["590.3", "590.4", "584", ""])
  enter(tab, "1L flange", "17")
  expect tab.texts(css(".outcome")) == ["Replace axle", "Replace axle", "Sound", "Not measured"]
  enter(tab, "2R diameter", "584")
  tab.click("Plan")
  expect targets(tab) == "Replace Replace 584.0 584.0"
  expect tab.texts(css(".why"))[0]
    == "To restore its flange could leave 579.9 with the lathe's tolerance, and scrap is 580.0"
}
