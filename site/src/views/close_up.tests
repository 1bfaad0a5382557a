import test_tabs { css, open_tab }
import ./fitter { open_new_tram }

with test_tabs

test "the close-up follows the focus, and draws that wheel's cut" {
  tab = open_tab("/trams/2041")
  tab.focus("3R flat")
  expect tab.texts(css(".close-up h2, .on-steel, .close-up p"))
    == ["Axle 3, right wheel", "593.5 → 585.0", "To restore its flange."]
  expect tab.texts(css(".close-up dd")) == ["13.5 to spare", "0.4 past its limit", "25.0 to spare"]

  // With these limits, the tread drops a unit for each millimeter below 660.
  expect (tab.attribute(css(".removed"), "d") else "").contains(" 136H")
  expect (tab.attribute(css(".kept"), "d") else "").contains(" 145H")
}

test "an unmeasured wheel has only its outline" {
  tab = open_new_tram()
  expect tab.texts(css(".close-up dd")) == ["–", "–", "–"]
  expect tab.count(css(".kept")) == 0
}
