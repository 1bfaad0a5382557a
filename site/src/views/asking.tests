// The questions that are asked before something is thrown away, while another tab is at work.
import test_tabs { BrowserTab, css, open_tab }
import ./fitter { choose, choose_length, correct, enter, measure, offer, open_new_tram, sign }

with test_tabs

test "a yes to discarding one sheet doesn't discard the next" {
  (tab, other) = (open_new_tram(), open_tab("/trams/7"))
  measure(tab, ["620", "620", "620", "620"])
  for target in ["More", "Discard the open sheet"] { tab.click(target) }
  sign(other, "Pass this tram")
  other.click("Start an inspection")
  enter(other, "1L diameter", "619")

  tab.click("Discard")
  expect other.texts(css("header .badge")) == ["Sheet open"] and other.value("1L diameter") == "619"
  expect tab.is_visible("Tram 7 has changed since you were asked, so nothing was done.")
}

table Request    | answer: Str {
  discard        | "Discard"
  reopen         | "Reopen"
  remove         | "Remove"
  remove_samples | "Remove"
  restore        | "Restore"
  shorten        | "Take off"
}

type Meanwhile = nothing | other_tram | typing | signing | damage | removal

fn all_saved(tab: BrowserTab) -> List<Text?> {
  trams =
    ["7", "2041", "2057", "3108", "3112"].map(number => tab.stored_file("trams/{number}")?.text())
  trams + [tab.stored(:unsent, "limits")]
}

test "whatever was asked, a yes is carried out exactly when its tram hasn't changed" {
  set_time_limit(300s)
  (request, meanwhile) = (Request.all[each(0..6)], Meanwhile.all[each(0..6)])
  (other, tab) = (open_new_tram(), open_tab("/trams/3112"))
  if request != :reopen { choose(tab, "Reopen the last sheet", "Reopen") }
  match request {
    :discard => for target in ["More", "Discard the open sheet"] { tab.click(target) }
    :reopen => for target in ["More", "Reopen the last sheet"] { tab.click(target) }
    :remove => for target in ["More", "Remove this tram"] { tab.click(target) }
    :remove_samples => for target in ["Fleet", "Remove the samples"] { tab.click(target) }
    :shorten => choose_length(tab, 2)
    :restore => {
      tab.click("Fleet")
      offer(
        tab,
        `{"limits":{},"trams":[{"number":"2041","bogies":1},{"number":"3112","bogies":1}]}`,
      )
    }
  }

  if meanwhile != :other_tram { other.visit("/trams/3112") }
  if request == :reopen and meanwhile is :typing | :signing {
    choose(other, "Reopen the last sheet", "Reopen")
  }

  match meanwhile {
    :nothing => {}
    :other_tram | :typing => enter(other, "1L flat", "5")
    :signing => correct(other, "Pass this tram")
    :damage => tab.store_file("trams/3112", `{"number":`)
    :removal => choose(other, "Remove this tram", "Remove")
  }

  before = all_saved(tab)
  has_changed = meanwhile is not :nothing | :other_tram
  tab.click(request.answer)
  expect (all_saved(tab) == before) == has_changed
  expect tab.is_visible("Tram 3112 has changed since you were asked, so nothing was done.")
    == has_changed
}

test "a yes to a restore doesn't write over a tram that was added meanwhile" {
  tab = open_tab("/")
  offer(tab, `{"trams":[{"number":"7","bogies":2}]}`)
  other = open_new_tram()
  tab.click("Restore")
  expect other.is_visible("0 of 4 wheels measured")
  expect tab.is_visible("Tram 7 has changed since you were asked, so nothing was done.")
}
