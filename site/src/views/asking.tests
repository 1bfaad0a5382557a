// The questions that are asked before something is thrown away, while another tab is at work.
import test_tabs { css, open_tab }
import ./fitter { enter, measure, open_new_tram, sign }

with test_tabs

test "a yes to discarding one sheet doesn't discard the next" {
  (tab, other) = (open_new_tram(), open_tab("/trams/7"))
  measure(tab, ["620", "620", "620", "620"])
  for target in ["More", "Discard the open sheet"] { tab.click(target) }
  sign(other, "Pass this tram")
  other.click("Start an inspection")
  enter(other, "1L diameter", "619")

  tab.click("Discard")
  expect other.texts(css("header .badge")) == ["Sheet open"] and other.value("1L diameter") == "619"
  expect tab.is_visible("Tram 7 has changed since you were asked, so nothing was done.")
}
