// The serial number of an axle that was ordered replaced.
import test_tabs { BrowserTab, css }
import ./fitter { measure, open_new_tram, sign }

with test_tabs

// Axle 1 was condemned. The next sheet reads just the same, and its questions are answered.
fn open_after_order() -> BrowserTab {
  tab = open_new_tram()
  measure(tab, ["624", "624", "620", "620"])
  tab.click("Condemn axle 1")
  sign(tab, "Order the work")
  tab.click("Measure after the work")
  measure(tab, ["624", "624", "620", "620"])
  for wheel in ["1L", "1R"] { tab.click("I measured it again: {wheel} diameter") }
  tab
}

test "measuring a condemned axle again doesn't pass it" {
  tab = open_after_order()
  tab.click("Plan")
  expect tab.texts(css(".replacement"))
    == ["Replace axle 1, on bogie 1. Fit one with both wheels at 624.0 mm."]
  expect tab.is_visible("Order the work") and not tab.is_visible("Pass this tram")
}
