import json
import test_tabs { css, open_tab, role }
import ../rules/limits { Limits }
import ../rules/tram { Tram }
import ./fitter { choose, correct, enter, measure, open_new_tram, sign }

with test_tabs

test "new limits replan an open sheet, and leave a signed one as it was" {
  tab = open_tab("/limits")
  tab.type("Scrap size", "586")
  tab.type("Longest flat", "100")
  tab.click("Save the limits")
  tab.reload()
  expect tab.value("Scrap size") == "586.0"
  tab.click("Fleet")
  summaries = tab.texts(css(".summary"))
  expect (summaries[0], summaries[2]) == ("Ready to sign: replace axles 3 and 6", "Cut 4 wheels")
}

test "limits that don't fit together are refused whole" {
  tab = open_tab("/limits")
  tab.type("On one axle", "5")
  tab.type("Scrap size", "590")
  tab.click("Save the limits")
  expect tab.has_text(role(:alert), "This can't be tighter than the axle's limit.")
  expect tab.is_focused("On one bogie")
  tab.click("Undo changes")
  expect (tab.value("On one axle"), tab.value("Scrap size")) == ("1.0", "580.0")
}

test "a limit that's refused says why" {
  (box, text, refusal) = each(
    ("Scrap size", "660", "This has to be less than the new diameter."),
    ("Restored flange", "17.9", "This can't be less than the thinnest."),
    ("On the whole tram", "3.9", "This can't be tighter than the bogie's limit."),
    ("Least cut", "20.1", "Enter 0.0 to 20.0, with one decimal at most."),
  )
  tab = open_tab("/limits")
  tab.type(box, text)
  tab.click("Save the limits")
  expect tab.texts(role(:alert)) == [refusal] and tab.is_focused(box)
}

test "the tolerance is at most half the axle's limit, whichever of them is changed" {
  tab = open_tab("/limits")
  expect (tab.value("Lathe tolerance"), tab.value("Least cut")) == ("0.0", "0.0")
  tab.type("Lathe tolerance", "0.5")
  tab.click("Save the limits")

  (box, text) = each(("Lathe tolerance", "0.6"), ("On one axle", "0.9"))
  tab.type(box, text)
  tab.click("Save the limits")
  expect tab.has_text(role(:alert), "This can't be more than half the axle's limit.")
  tab.click("Undo changes")
  tab.reload()
  expect (tab.value("Lathe tolerance"), tab.value("On one axle")) == ("0.5", "1.0")
}

test "damaged limits aren't swapped for the examples in silence" {
  tab = open_tab("/limits")
  tab.store(:unsent, "limits", `{"axle": 50}`)
  expect tab.has_text(css(".damage"), "The saved limits can't be read")
  tab.click("Save the limits")
  expect tab.count(css(".damage")) == 0
}

test "a sheet is signed under the depot's own limits" {
  tab = open_tab("/limits")
  tab.type("Scrap size", "586")
  tab.click("Save the limits")
  tab.visit("/trams/2041")
  sign(tab, "Order the work")
  expect tab.texts(css(".certificate .verdict")) == ["Cut 2 wheels and replace axles 3 and 6"]
  expect tab.has_text(css(".limits"), "scrap size 586.0, longest flat 25.0, thinnest flange 18.0,")
}

test "the form, the fleet and the signature all question by the depot's own limits" {
  tab = open_new_tram()
  measure(tab, ["620", "620", "620", "620"])
  sign(tab, "Pass this tram")
  tab.click("Start an inspection")
  measure(tab, ["620.3", "620", "616.8", "616.8"])
  expect tab.count(css(".question")) == 2

  tab.click("Depot limits")
  tab.type("Gauge error", "0.2")
  tab.type("Diameter lost in a month", "3")
  for target in ["Save the limits", "Fleet"] { tab.click(target) }
  expect tab.texts(css(".summary"))[0] == "4 of 4 wheels measured, 1 reading questioned"
  tab.click("Tram 7")
  expect tab.texts(css(".question p"))
    == ["620.3 is 0.3 mm larger than the 620.0 at the last visit. Steel doesn't grow back."]

  enter(tab, "1L diameter", "620.2")
  sign(tab, "Pass this tram")
  expect tab.texts(css(".stamp")) == ["Passed"]
}

test "each box of the form sets the limit that it names" {
  tab = open_tab("/limits")
  for (label, text) in [
    ("On one axle", "1.1"), ("On one bogie", "2.2"), ("On the whole tram", "3.3"),
    ("New diameter", "700"), ("Scrap size", "500"), ("Longest flat", "30"),
    ("Thinnest flange", "16"), ("Restored flange", "22"), ("Cut per mm of flange", "4.4"),
    ("Gauge error", "0.1"), ("Diameter lost in a month", "5.5"), ("Flange lost in a month", "0.6"),
    ("Lathe tolerance", "0.3"), ("Least cut", "7.7"),
  ] {
    tab.type(label, text)
  }

  tab.click("Save the limits")
  expect json.try_decode<Limits>(tab.stored(:unsent, "limits") else "") == Limits {
    axle: 1.1,
    bogie: 2.2,
    tram: 3.3,
    new_diameter: 700,
    scrap_diameter: 500,
    longest_flat: 30,
    thinnest_flange: 16,
    restored_flange: 22,
    flange_cost: 4.4,
    gauge_error: 0.1,
    monthly_tread_wear: 5.5,
    monthly_flange_wear: 0.6,
    lathe_tolerance: 0.3,
    least_cut: 7.7,
  }
}

test "a sheet can't be signed until damaged limits have been set again" {
  tab = open_tab("/trams/2041")
  tab.store(:unsent, "limits", `{"scrap_diameter":586,`)
  sign(tab, "Order the work")
  expect tab.texts(css("header .badge")) == ["Sheet open"]
  expect tab.has_text(css(".signature + p"), "Set the depot's limits again first.")

  tab.click("Depot limits")
  tab.type("Scrap size", "586")
  for target in ["Save the limits", "Fleet", "Tram 2041"] { tab.click(target) }
  sign(tab, "Order the work")
  expect tab.texts(css(".certificate .verdict")) == ["Cut 2 wheels and replace axles 3 and 6"]
}

test "whatever is left of the saved limits, a sheet is signed by them or not at all" {
  set_time_limit(120s)
  limits = Limits { scrap_diameter: 586 }
  whole = json.encode(limits)
  saved = each(
    whole,
    whole.first_bytes(whole.size * each(0..4) / 4),
    whole.replace("586.0", each("660.0", "58.6", `"x"`)),
  )
  (number, button) = each(("2041", "Order the work"), ("3112", "Pass this tram"))

  tab = open_tab("/trams/{number}")
  if number == "3112" { choose(tab, "Reopen the last sheet", "Reopen") }
  tab.store(:unsent, "limits", saved)
  if number == "3112" { correct(tab, button) } else { sign(tab, button) }

  file = tab.stored_file("trams/{number}") else panic("the tram isn't saved")
  tram = json.decode<Tram>(file.text())
  new_visit = tram.signed_sheet(if number == "3112" { 6 } else { 5 })
  expect new_visit.map(visit => visit.survey.limits) == if saved == whole { limits } else { none }
}
