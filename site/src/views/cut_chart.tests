import test_tabs { css, open_tab }
import ./fitter { measure, open_new_tram }

with test_tabs

// The scale runs from 578 at y = 290 to 598 at y = 30, which is 13 units to the millimeter. The
// four wheels are at x = 176, 440, 704 and 968.
test "the chart draws each cut, band and pull at its own size" {
  tab = open_new_tram()
  measure(tab, ["596", "583.5", "580", "581"])
  tab.click("Plan")
  expect tab.attribute(css(".tick", text: "578"), "y") == "290"
  expect tab.attribute(css(".tick", text: "598"), "y") == "30"
  expect tab.attribute(css(".drop"), "d") == "M176 56V212"
  expect tab.attribute(css(".measured"), "cy") == "56"
  expect tab.attribute(css("[data-mark=cut] .size"), "cy") == "212"
  expect tab.attribute(css(".pull"), "d") == "M704 264Q176 264 176 212"
  expect tab.attribute(css(".scrap-line"), "d") == "M44 264H1100"
  expect tab.attribute(css(".bogie-band"), "y") == "212"
  expect tab.attribute(css(".bogie-band"), "height") == "52"
  expect tab.attribute(css(".tram-band"), "y") == "108"
}

test "the chart labels cuts and replacements, and only a forced cut has a pull" {
  tab = open_tab("/trams/2041?show=plan")
  expect tab.texts(css(".amount")).join(" ") == "−1.5 −1.9 −3.2 −2.6 −8.1 −8.5 −3.8 −4.3 new new"
  expect tab.count(css(".pull")) == 6
}

test "the chart's keys leave the word window to the lathe" {
  tab = open_tab("/trams/2041?show=plan")
  expect tab.texts(css(".legend li")) == [
    "Measured", "Cut to", "Left as it is", "Replacement", "Forces a cut",
    "Within the bogie's limit", "Within the tram's limit",
  ]
}
