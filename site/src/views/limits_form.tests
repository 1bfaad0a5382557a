import test_tabs { css, open_tab, role }
import ./fitter { sign }

with test_tabs

test "new limits replan an open sheet, and leave a signed one as it was" {
  tab = open_tab("/limits")
  tab.type("Scrap size", "586")
  tab.type("Longest flat", "100")
  tab.click("Save the limits")
  tab.reload()
  expect tab.value("Scrap size") == "586.0"
  tab.click("Fleet")
  summaries = tab.texts(css(".summary"))
  expect (summaries[0], summaries[2]) == ("Ready to sign: replace axles 3 and 6", "Cut 4 wheels")
}

test "limits that don't fit together are refused whole" {
  tab = open_tab("/limits")
  tab.type("On one axle", "5")
  tab.type("Scrap size", "590")
  tab.click("Save the limits")
  expect tab.has_text(role(:alert), "This can't be tighter than the axle's limit.")
  expect tab.is_focused("On one bogie")
  tab.click("Undo changes")
  expect (tab.value("On one axle"), tab.value("Scrap size")) == ("1.0", "580.0")
}

test "damaged limits aren't swapped for the examples in silence" {
  tab = open_tab("/limits")
  tab.store(:unsent, "limits", `{"axle": 50}`)
  expect tab.has_text(css(".damage"), "The saved limits can't be read")
  tab.click("Save the limits")
  expect tab.count(css(".damage")) == 0
}

test "a sheet is signed under the depot's own limits" {
  tab = open_tab("/limits")
  tab.type("Scrap size", "586")
  tab.click("Save the limits")
  tab.visit("/trams/2041")
  sign(tab, "Order the work")
  expect tab.texts(css(".certificate .verdict")) == ["Cut 2 wheels and replace axles 3 and 6"]
  expect tab.has_text(css(".limits"), "scrap size 586.0, longest flat 25.0, thinnest flange 18.0,")
}
