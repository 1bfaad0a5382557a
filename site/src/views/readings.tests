import test_tabs { css, open_tab, wait }
import ./fitter { enter, measure, offer, open_new_tram, sign }

with test_tabs

test "faults show at once, and targets when the last wheel is in" {
  tab = open_new_tram()
  measure(tab, ["620", "620", "620"])
  enter(tab, "1L flange", "17")
  expect tab.texts(css(".outcome")) == ["Needs a cut", "Sound", "Sound", "Not measured"]
  expect tab.is_visible("3 of 4 wheels measured")

  tab.click("Go to what's left")
  expect tab.is_focused("2R diameter")
  enter(tab, "2R diameter", "613,5")
  expect tab.is_focused("2R flange")
  enter(tab, "2R flange", "20")
  expect tab.is_visible("3 of 4 wheels measured")
  enter(tab, "2R flat", "0")
  expect tab.texts(css(".outcome")) == ["Cut to 610.0", "Cut to 611.0", "Cut to 614.0", "Sound"]
}

test "a scrap wheel or a tick condemns the whole axle" {
  tab = open_new_tram()
  measure(tab, ["579.9", "585", "580"])
  expect tab.texts(css(".outcome")) == ["Replace axle", "Replace axle", "Sound", "Not measured"]
  tab.click("Condemn axle 2")
  expect tab.texts(css(".outcome"))[2] == "Replace axle"
  tab.click("Condemn axle 2")
  expect tab.texts(css(".outcome"))[2] == "Sound"
}

test "a slip over a good reading leaves the wheel unmeasured, even after a reload" {
  tab = open_tab("/trams/2041")
  enter(tab, "1L diameter", "5984")
  enter(tab, "1R flange", "19.55")
  tab.reload()
  expect tab.value("1L diameter") == "5984"
  expect tab.texts(css("small.danger")) == ["200 to 1200 mm", "A number, to 0.1"]
  expect tab.is_visible("10 of 12 wheels measured")
}

test "a diameter with an exponent leaves the wheel unmeasured" {
  tab = open_tab("/trams/2041")
  enter(tab, "1L diameter", "5.984e2")
  expect tab.texts(css("small.danger")) == ["A number, to 0.1"]
  expect tab.is_visible("11 of 12 wheels measured")
}

test "a question goes when the reading is corrected or rechecked, and returns if it changes" {
  tab = open_tab("/trams/2057")
  expect tab.texts(css(".question p"))
    == ["613.4 is 20.4 mm smaller than the 633.8 at the last visit. Are two digits swapped?"]
  tab.click("I measured it again: 2R diameter")
  expect tab.count(css(".question")) == 0 and tab.is_visible("✓ rechecked")
  enter(tab, "2R diameter", "640")
  expect tab.texts(css(".question p"))
    == ["640.0 is 6.2 mm larger than the 633.8 at the last visit. Steel doesn't grow back."]
  enter(tab, "2R diameter", "631.4")
  expect tab.count(css(".question")) == 0 and tab.is_visible("last 633.8")
}

test "a half-typed number isn't questioned until the fitter pauses" {
  tab = open_tab("/trams/2041")
  tab.type("1L flange", "1")
  expect tab.count(css(".question")) == 0
  wait(2s)
  expect tab.texts(css(".question p"))
    == ["1.0 is 18.9 mm thinner than the 19.9 at the last visit. That's more than wear explains."]
}

test "a doubtful number counts as not measured until the pause, and then as questioned" {
  tab = open_new_tram()
  measure(tab, List.filled(4, "620"))
  enter(tab, "1L flange", "17")
  sign(tab, "Order the work")
  tab.click("Measure after the work")
  measure(tab, ["610", "611", "614", "614"])
  enter(tab, "1L flange", "21")

  tab.type("2R diameter", "641")
  wait(1.9s)
  expect tab.count(css(".question, .questions")) == 0 and tab.is_visible("3 of 4 wheels measured")
  wait(200ms)
  expect tab.is_visible("4 of 4 wheels measured") and tab.is_visible("1 questioned")
  expect tab.texts(css(".question p")) == [
    "641.0 is 27.0 mm larger than the 614.0 expected after the last work order. Was the work done as ordered?",
  ]
}

test "two tabs can fill in one sheet" {
  (left, right) = (open_new_tram(), open_tab("/trams/7"))
  left.type("1L diameter", "620")
  right.type("1R diameter", "621")
  left.type("1L flange", "20")
  expect (left.value("1R diameter"), right.value("1L diameter")) == ("621", "620")
}

test "a sheet that follows a work order says what was ordered" {
  tab = open_tab("/trams/3108")
  tab.click("Start an inspection")
  expect tab.texts(css(".ordered"))
    == ["Check that the order of Feb 27, 2027 was carried out: cut 4 wheels."]
  expect tab.texts(css("#hint-0-diameter, #hint-8-diameter")) == ["last 618.0", "expect 614.7"]
  tab.visit("/trams/2041")
  expect tab.count(css(".ordered")) == 0
}

test "the form survives a shorter tram being restored in another tab" {
  tab = open_tab("/trams/2041")
  enter(tab, "6L diameter", "589.3")
  other = open_tab("/")
  offer(other, `{"trams":[{"number":"2041","bogies":1,"sheet":{"rows":[{},{},{},{}]}}]}`)
  other.click("Restore")
  expect tab.is_visible("0 of 4 wheels measured") and tab.is_visible("Axle 1, left wheel")
}

test "a cut wheel's flat is only expected to go if it was over the limit" {
  (diameter, flat, targets, hint) =
    each(("621.1", "20", "621.0 620.0", "last 20.0"), ("620", "40", "618.7 619.7", "expect 0.0"))
  tab = open_new_tram()
  measure(tab, [diameter, "620", "620", "620"])
  enter(tab, "1L flat", flat)
  sign(tab, "Order the work")
  expect tab.texts(css(".target"))[..2].join(" ") == targets
  tab.click("Measure after the work")
  expect tab.texts(css("#hint-0-flat, #hint-1-flat")) == [hint, "last 0.0"]
}

test "a short flat isn't questioned if a cut took it out, and is expected to go with its axle" {
  tab = open_new_tram()
  measure(tab, ["621.1", "620", "620", "620"])
  for wheel in ["1L", "2L"] { enter(tab, "{wheel} flat", "20") }
  tab.click("Condemn axle 2")
  sign(tab, "Order the work")

  // It's the order's own limit that says whether a flat was to be cut out.
  tab.store(:unsent, "limits", `{"longest_flat":10}`)
  tab.click("Measure after the work")
  measure(tab, ["621"])
  expect tab.texts(css("#hint-0-diameter, #hint-0-flat, #hint-2-flat"))
    == ["expect 621.0", "last 20.0", "expect 0.0"]
  expect tab.count(css(".question")) == 0
}
