// Work that a lathe can carry out: windows, the least cut, and ranges for replacements.
import test_tabs { BrowserTab, css, open_tab }
import ./fitter { enter, is_questioned, measure, open_new_tram, sign, targets }

with test_tabs

fn set_lathe(tab: BrowserTab, tolerance: Str, least_cut: Str) {
  tab.click("Depot limits")
  tab.type("Lathe tolerance", tolerance)
  tab.type("Least cut", least_cut)
  for target in ["Save the limits", "Fleet", "Tram 7"] { tab.click(target) }
}

// A new tram with these diameters entered, at a depot whose tolerance is 0.2.
fn open_measured(diameters: [Text], least_cut: Str = "1") -> BrowserTab {
  tab = open_new_tram(
    length: if diameters.size == 4 { "1 bogie, 4 wheels" } else { "2 bogies, 8 wheels" }
  )
  set_lathe(tab, "0.2", least_cut)
  measure(tab, diameters)
  tab
}

fn windows(tab: BrowserTab) -> List<Text> { tab.texts(css(".window")) }

// Just the sizes from each axle's notice.
fn ranges(tab: BrowserTab) -> List<Text> {
  tab.texts(css(".replacement"))
    .map(notice => (notice.cut_text("wheels ").1 else "").cut_text(" mm").0)
}

test "a reason says when the least cut set the target" {
  tab = open_measured(["621.1", "620", "624", "624"])
  tab.click("Plan")
  expect targets(tab) == "620.1 620.0 623.0 623.0"
  expect tab.texts(css(".why"))[..3] == [
    "To match 1R, within the axle's 1.0 mm. The least cut of 1.0 mm sets its target",
    "Sound and matched, so leave it",
    "To match 1L, within the bogie's 4.0 mm. The least cut of 1.0 mm sets its target",
  ]

  set_lathe(tab, "0.2", "2")
  tab.click("Plan")
  expect targets(tab) == "618.6 618.0 621.6 621.6"
  expect tab.texts(css(".why"))[..3] == [
    "To match 1R, within the axle's 1.0 mm",
    "To match 1L, within the axle's 1.0 mm. The least cut of 2.0 mm sets its target",
    "To match 1R, within the bogie's 4.0 mm",
  ]
}

test "a reason says when the least cut gave way" {
  tab = open_measured(["581.1", "580", "580", "580"], least_cut: "2")
  tab.click("Plan")
  expect targets(tab) == "580.2 580.0 580.0 580.0" and windows(tab) == ["580.0 to 580.4"]
  expect tab.texts(css(".why"))[0]
    == "To match 1R, within the axle's 1.0 mm. The least cut gave way to the scrap size of 580.0"
}

test "an axle that's lost to the tolerance is marked at once, and the plan says why" {
  tab = open_measured(["590.3", "590.4", "584", ""])
  enter(tab, "1L flange", "17")
  expect tab.texts(css(".outcome")) == ["Replace axle", "Replace axle", "Sound", "Not measured"]
  enter(tab, "2R diameter", "584")
  tab.click("Plan")
  expect targets(tab) == "Replace Replace 584.0 584.0" and ranges(tab) == ["from 580.0 to 588.0"]
  expect tab.texts(css(".why"))[0]
    == "To restore its flange could leave 579.9 with the lathe's tolerance, and scrap is 580.0"
}

test "each replacement has its own range" {
  tab = open_measured(["630", "630", "630", "630", "630", "630", "622", "622"])
  for target in ["Condemn axle 1", "Condemn axle 3", "Plan"] { tab.click(target) }
  expect tab.texts(css(".verdict")) == ["Replace axles 1 and 3"]
  expect ranges(tab) == ["from 626.0 to 634.0", "from 622.0 to 626.0"]
  expect not tab.is_visible("Window")
}

test "a range allows for the windows beside it, and the mismatches go by its top" {
  tab = open_measured(["630", "630", "620", "620"])
  enter(tab, "2L flat", "40")
  for target in ["Condemn axle 1", "Plan"] { tab.click(target) }
  expect targets(tab) == "Replace Replace 618.5 619.0" and ranges(tab) == ["from 615.2 to 622.3"]
  expect tab.is_visible("Window") and windows(tab) == ["618.3 to 618.7", "618.8 to 619.2"]
  expect tab.texts(css(".figure")) == ["2.5 mm", "0.0 → 0.5 mm", "10.0 → 3.8 mm", "10.0 → 3.8 mm"]
}

test "while there's no tolerance, only an unsigned plan with cuts says so, and no window is shown" {
  tab = open_new_tram()
  measure(tab, ["620", "620", "620", "620"])
  for target in ["Condemn axle 1", "Plan"] { tab.click(target) }
  expect tab.count(css(".no-tolerance")) == 0

  tab.click("Readings")
  enter(tab, "2L flange", "17")
  tab.click("Plan")
  expect tab.has_text(css(".no-tolerance"), "This plan allows nothing for the lathe")
  expect windows(tab).is_empty() and not tab.is_visible("Window")

  // Another tab sets a tolerance, and takes it back.
  tab.store(:unsent, "limits", `{"lathe_tolerance":0.1}`)
  expect tab.count(css(".no-tolerance")) == 0
    and windows(tab) == ["609.8 to 610.0", "610.6 to 610.8"]
  tab.store(:unsent, "limits", `{"least_cut":1}`)
  expect windows(tab).is_empty()

  tab.click("Set a lathe tolerance")
  expect tab.value("Lathe tolerance") == "0.0"
  tab.back()
  sign(tab, "Order the work")
  expect tab.count(css(".no-tolerance")) == 0
}

fn questions(tab: BrowserTab) -> List<Text> { tab.texts(css(".question p")) }

// The windows are 609.6 to 610.0, 610.2 to 610.6, and 613.2 to 613.6 twice.
fn open_flange_order() -> BrowserTab {
  tab = open_measured(["620", "620", "620", "620"])
  enter(tab, "1L flange", "17")
  sign(tab, "Order the work")
  tab
}

test "wheels that finish at the far ends of their windows pass, unquestioned" {
  tab = open_flange_order()
  tab.click("Measure after the work")
  measure(tab, ["609.6", "610.6", "613.6", "613.6"])
  enter(tab, "1L flange", "21")
  expect questions(tab).is_empty()
  sign(tab, "Pass this tram")
  expect tab.texts(css(".stamp")) == ["Passed"]
}

test "the order and the next sheet go by the window that was signed" {
  tab = open_flange_order()
  tab.reload()
  signed = tab.screen()
  set_lathe(tab, "0", "1")
  tab.reload()
  expect tab.screen() == signed
  expect windows(tab)[0] == "609.6 to 610.0"

  tab.click("Measure after the work")
  expect tab.texts(css("#hint-0-diameter")) == ["expect 609.6 to 610.0"]
  for text in ["610.5", "607.6"] { expect not is_questioned(tab, "1L diameter", text) }
  expect not is_questioned(tab, "1L flange", "21.7")
  for (text, finding) in [("610.6", "0.6 mm larger"), ("607.5", "2.1 mm smaller")] {
    enter(tab, "1L diameter", text)
    expect questions(tab) == [
      "{text} is {finding} than the 609.6 to 610.0 expected after the last work order. Was the work done as ordered?",
    ]
  }

  expect is_questioned(tab, "1L flange", "21.8")
}

test "a replacement may be anywhere in its range, unless it could be the old wheel" {
  tab = open_measured(["624", "624", "620", "621"])
  tab.click("Condemn axle 1")
  sign(tab, "Order the work")
  expect ranges(tab) == ["from 617.0 to 624.0"]

  tab.click("Measure after the work")
  expect tab.texts(css("#hint-0-diameter")) == ["expect 617.0 to 624.0"]
  tab.type("New axle's serial number: axle 1", "AX-1")
  for text in ["619", "615"] { expect not is_questioned(tab, "1L diameter", text) }
  expect is_questioned(tab, "1L diameter", "614.9")
  enter(tab, "1L diameter", "623")
  expect questions(tab)
    == ["623.0 could be the old wheel, which measured 624.0. Was its axle replaced?"]

  measure(tab, ["619", "619", "620", "621"])
  sign(tab, "Pass this tram")
  expect tab.texts(css(".stamp")) == ["Passed"]
}

test "on a phone, each wheel's entry is short, and begins with its target and window" {
  set_time_limit(120s)
  tab = open_tab("/trams/2041?show=plan")
  tab.store(:unsent, "limits", `{"lathe_tolerance":0.2,"least_cut":2}`)
  tab.resize(each(360, 768), 740)
  expect tab.bounding_box(css(".targets")).height < 2 * 740
  expect not tab.overflows_horizontally(css("html"))
    and not tab.overflows_horizontally(css(".targets"))

  cells = tab.bounding_boxes(css(".targets tbody tr:first-child td"))
  [wheel, flange, flat, diameter, cut, target, window, why] = cells else panic("a cell is missing")
  expect wheel.x < target.x < window.x and window.y < target.y + target.height
  for cell in [flange, flat, diameter, cut, why] { expect cell.y >= target.y + target.height }
}
