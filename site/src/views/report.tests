import test_tabs { css, open_tab }
import ./fitter { enter, measure, open_new_tram, targets }

with test_tabs

// 3R's flange lacks 3.4 mm, which costs 8.5 and leaves 585.0. So its axle may be 586, its bogie 589
// and the rest 597. 1L's flat asks a tenth more than that.
test "the plan shows each wheel's target, and why" {
  tab = open_tab("/trams/2041")
  tab.click("See the plan")
  expect tab.texts(css(".verdict")) == ["Cut 8 wheels and replace axle 6"]
  expect targets(tab)
    == "596.9 597.0 597.0 597.0 586.0 585.0 589.0 589.0 589.7 590.2 Replace Replace"
  expect tab.texts(css(".cut")).join(" ") == "−1.5 −1.9 −3.2 −2.6 −8.1 −8.5 −3.8 −4.3 – – – –"
  expect tab.texts(css(".targets td"))[..4] == ["1L", "19.0", "42.0", "598.4"]

  why = tab.texts(css(".why"))
  expect [0, 1, 4, 5, 6, 8, 10, 11].map(wheel => why[wheel]) == [
    "To remove its flat",
    "To match 3R, within the tram's 12.0 mm",
    "To match 3R, within the axle's 1.0 mm",
    "To restore its flange",
    "To match 3R, within the bogie's 4.0 mm",
    "Sound and matched, so leave it",
    "On the same axle as 6R",
    "To restore its flange would leave 579.1, and scrap is 580.0",
  ]
}

test "the plan adds up its cuts, and sizes the replacement to match" {
  tab = open_tab("/trams/2041?show=plan")
  expect tab.texts(css(".figure")) == ["33.9 mm", "0.6 → 1.0 mm", "1.8 → 4.0 mm", "11.3 → 12.0 mm"]
  expect tab.texts(css(".figures .muted"))
    == ["from 8 of 12 wheels", "limit 1.0", "limit 4.0", "limit 12.0"]
  expect tab.texts(css(".replacement")) == [
    "Replace axle 6, on bogie 3. Fit one with both wheels from 586.2 to 593.7 mm, and within 1.0 mm of each other.",
  ]
}

test "there's no plan until every wheel is measured and every question answered" {
  tab = open_tab("/trams/2057?show=plan")
  expect tab.texts(css(".empty p")) == ["Still to measure: 4R.", "Still questioned: 2R diameter."]
  tab.click("Finish the readings")
  expect tab.is_focused("2R diameter")
  enter(tab, "4R diameter", "635.9")
  enter(tab, "4R flange", "19.1")
  enter(tab, "4R flat", "0")
  tab.click("Plan")
  expect tab.texts(css(".empty p")) == ["Still questioned: 2R diameter."]
  expect tab.count(css(".target")) == 0
}

// Without axle 3, only 1L is cut for its flat, and 1R to match it.
test "the fitter can take the advice to replace an axle, and take it back" {
  tab = open_tab("/trams/2041?show=plan")
  expect tab.texts(css(".choice p"))
    == ["Replacing axle 3 would spare the other wheels 14.8 mm of cuts."]
  tab.click("Replace axle 3")
  expect tab.texts(css(".verdict")) == ["Cut 2 wheels and replace axles 3 and 6"]
  expect tab.texts(css(".figure"))[0] == "2.5 mm"
  tab.click("Keep axle 3")
  expect tab.texts(css(".figure"))[0] == "33.9 mm"
}

test "a double click on the advice doesn't take it back" {
  tab = open_tab("/trams/2041?show=plan")
  tab.double_click("Replace axle 3")
  expect tab.is_visible("Keep axle 3")
}

test "only a mismatch that's over its limit is marked" {
  tab = open_new_tram()
  measure(tab, ["624", "620", "620", "620"])
  tab.click("Plan")
  expect tab.count(css(".before")) == 3
  expect tab.texts(css(".figures .card:has(.danger) dt")) == ["Widest axle mismatch"]
}
