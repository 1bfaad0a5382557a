// Reopening a signed sheet, and signing it again.
import test_tabs { BrowserTab, css, wait }
import ./fitter { choose, measure, open_new_tram, sign }

with test_tabs

// The clock starts on March 1st. The tab is away meanwhile, or its timers would run all that time.
fn come_back(tab: BrowserTab, days: Int) -> BrowserTab {
  tab.close()
  wait(24h * days)
  test_tabs.open_tab("/trams/7")
}

fn reopen(tab: BrowserTab) { choose(tab, "Reopen the last sheet", "Reopen") }

test "a correction leaves the first sheet in the history, and doesn't redate its readings" {
  march = open_new_tram()
  measure(march, ["624", "624", "620", "620"])
  march.click("Condemn axle 1")
  sign(march, "Order the work")

  tab = come_back(march, 100)
  reopen(tab)
  tab.click("Condemn axle 1")
  sign(tab, "Pass this tram")
  tab.click("History")
  expect tab.texts(css("td a")) == ["Mar 1, 2027", "Mar 1, 2027"]
}
