// What's printed for the lathe. These run in Chromium, with the page's print styles.
import test_tabs { BrowserTab, css, open_tab }
import ./fitter {
  choose, choose_length, correct, enter, measure, open_new_tram, sign, take_off_to, targets,
}

with test_tabs

// An A4 page has about this many pixels between its margins.
const paper_width = 700

// A Letter page, which is the shorter, has about this many from top to bottom.
const paper_height = 970

fn print(tab: BrowserTab) {
  tab.resize(paper_width, 1000)
  tab.set_printing(true)
}

// Paper doesn't scroll, so a cell that's outside its card is lost.
fn fits_on_paper(tab: BrowserTab) -> Bool {
  card = tab.bounding_box(css(".card:has(.targets)"))
  not tab.overflows_horizontally(css("html"))
    and tab.bounding_boxes(css(".targets td")).all(cell => {
      card.x <= cell.x
        and cell.x + cell.width <= card.x + card.width
        and cell.y + cell.height <= card.y + card.height
    })
}

// The figures are worked out in report.tests.
test "a printed work order has the tram, the signature, each target and the axle to replace" {
  set_time_limit(120s)
  tab = open_tab("/trams/2041?show=plan")
  tab.type("Remarks", "Bogie 2 first")
  sign(tab, "Order the work")
  expect tab.is_visible("Print") and tab.is_visible("Depot limits")
  print(tab)

  expect tab.texts(css("h1, .stamp, .verdict, .certificate p, .replacement")) == [
    "Tram 2041",
    "Work order",
    "Cut 8 wheels and replace axle 6",
    "Signed by Ana on Mar 1, 2027.",
    "Bogie 2 first",
    "Replace axle 6, on bogie 3. Fit one with both wheels from 586.2 to 593.7 mm, and within 1.0 mm of each other.",
  ]
  expect tab.is_visible("Target diameters for tram 2041, in mm")
  expect tab.texts(css(".targets th")).join(" ") == "Wheel Flange Flat Diameter Cut Target Why"
  expect tab.texts(css(".targets td")).chunks(7).map(row => row.join(" ")) == [
    "1L 19.0 42.0 598.4 −1.5 596.9 To remove its flat",
    "1R 19.7 0.0 598.9 −1.9 597.0 To match 3R, within the tram's 12.0 mm",
    "2L 19.2 0.0 600.2 −3.2 597.0 To match 3R, within the tram's 12.0 mm",
    "2R 19.9 0.0 599.6 −2.6 597.0 To match 3R, within the tram's 12.0 mm",
    "3L 19.4 0.0 594.1 −8.1 586.0 To match 3R, within the axle's 1.0 mm",
    "3R 17.6 0.0 593.5 −8.5 585.0 To restore its flange",
    "4L 19.6 0.0 592.8 −3.8 589.0 To match 3R, within the bogie's 4.0 mm",
    "4R 19.1 0.0 593.3 −4.3 589.0 To match 3R, within the bogie's 4.0 mm",
    "5L 19.8 0.0 589.7 – 589.7 Sound and matched, so leave it",
    "5R 19.3 0.0 590.2 – 590.2 Sound and matched, so leave it",
    "6L 20.0 0.0 589.3 – Replace On the same axle as 6R",
    "6R 17.1 0.0 588.9 – Replace To restore its flange would leave 579.1, and scrap is 580.0",
  ]
  expect tab.has_text(css(".limits"), "scrap size 580.0")
  expect fits_on_paper(tab)
  expect not tab.is_visible("Print") and not tab.is_visible("Depot limits")
}

test "the longest tram's order is printed whole" {
  set_time_limit(120s)
  tab = open_new_tram(length: "6 bogies, 24 wheels")
  measure(tab, List.filled_by(24, wheel => if wheel == 23 { "600" } else { "640" }))
  sign(tab, "Order the work")
  print(tab)
  expect targets(tab) == "612.0 ".repeat(20) + "604.0 604.0 601.0 600.0"
  expect fits_on_paper(tab)
}

test "the longest table fits one page with its cautions, even if the least cut is in each reason" {
  set_time_limit(120s)
  tab = open_new_tram(length: "6 bogies, 24 wheels")
  tab.store(:unsent, "limits", `{"lathe_tolerance":0.5,"least_cut":20}`)
  measure(tab, List.filled_by(24, wheel => if wheel == 23 { "581.1" } else { "599" }))
  tab.click("Plan")
  print(tab)
  expect tab.texts(css(".why")).count(why => why.contains("The least cut gave way")) == 24
  expect fits_on_paper(tab) and tab.bounding_box(css(".card:has(.targets)")).height < paper_height
}

test "the longest pass fits one page, with the most that it can have to say" {
  set_time_limit(120s)
  tab = open_new_tram(length: "6 bogies, 24 wheels")
  measure(tab, List.filled(24, "620"))
  sign(tab, "Pass this tram")
  take_off_to(tab, 1)
  choose_length(tab, 5)
  tab.click("Start an inspection")
  tab.visit("/trams/7/visits/1")
  print(tab)
  expect table_page(tab).contains(
    "A later one is open. It's for 6 bogies, and the tram now has 5. "
      + "A bogie has been added since, so this pass doesn't cover bogies 2, 3, 4 and 5."
  )
  expect fits_on_paper(tab) and tab.bounding_box(css(".card:has(.targets)")).height < paper_height
}

test "a printed order has each window and range, and the lathe's limits" {
  set_time_limit(120s)
  tab = open_new_tram()
  tab.store(:unsent, "limits", `{"lathe_tolerance":0.2,"least_cut":1}`)
  measure(tab, ["620", "620", "620", "620"])
  enter(tab, "1L flange", "17")
  sign(tab, "Order the work")
  print(tab)
  expect tab.texts(css(".targets th")).join(" ")
    == "Wheel Flange Flat Diameter Cut Target Window Why"
  expect tab.texts(css(".targets td")).chunks(8).map(row => row[5..7].join(": ")) == [
    "609.8: 609.6 to 610.0",
    "610.4: 610.2 to 610.6",
    "613.4: 613.2 to 613.6",
    "613.4: 613.2 to 613.6",
  ]
  expect tab.texts(css(".figure")) == ["33.0 mm", "0.0 → 0.6 mm", "0.0 → 3.6 mm", "0.0 → 3.6 mm"]
  expect table_page(tab).contains("Lathe tolerance 0.2 mm. Least cut 1.0 mm.")
  expect fits_on_paper(tab)

  tab.set_printing(false)
  tab.visit("/trams/2041")
  sign(tab, "Order the work")
  print(tab)
  expect tab.has_text(css(".replacement"), "from 586.2 to 593.7 mm") and fits_on_paper(tab)
}

test "a plan that's unsigned, or has been superseded, says so on paper" {
  set_time_limit(120s)
  tab = open_tab("/trams/2041?show=plan")
  print(tab)
  expect tab.is_visible("This plan isn't signed yet.") and tab.count(css(".stamp")) == 0
  tab.visit("/trams/3108/visits/5")
  expect not tab.is_visible("Print")
  expect tab.is_visible("Sheet 5 of 6. A later one has taken its place.")
}

// All that's printed with the table, which may reach the lathe on a page by itself.
fn table_page(tab: BrowserTab) -> Text { tab.texts(css(".card:has(.targets)")).join("") }

test "the paper says if it's unsigned, signed by the example limits or for a sample tram" {
  set_time_limit(120s)
  tab = open_new_tram()
  measure(tab, ["620", "620", "620", "620"])
  enter(tab, "1L flange", "17")
  tab.click("Plan")
  print(tab)
  expect tab.texts(css(".target")) == ["610.0", "611.0", "614.0", "614.0"]
  expect table_page(tab).contains("This plan isn't signed yet.")

  tab.set_printing(false)
  sign(tab, "Order the work")
  print(tab)
  expect tab.has_text(css(".certificate"), "Example limits")
  expect table_page(tab).contains("Example limits") and not table_page(tab).contains("isn't signed")

  tab.set_printing(false)
  for target in ["Depot limits", "Save the limits", "Fleet", "Tram 7"] { tab.click(target) }
  expect tab.has_text(css(".certificate"), "Example limits")
  tab.click("Measure after the work")
  measure(tab, ["610", "611", "614", "614"])
  enter(tab, "1L flange", "21")
  sign(tab, "Pass this tram")
  expect not tab.screen().contains("Example limits") and not tab.screen().contains("Sample tram")

  tab.visit("/trams/3112?show=plan")
  print(tab)
  expect tab.has_text(css(".certificate"), "Sample tram")
    and table_page(tab).contains("Sample tram")
}

test "an order says that the tram has another length, even while a sheet is open" {
  set_time_limit(120s)
  tab = open_new_tram(length: "2 bogies, 8 wheels")
  measure(tab, List.filled(8, "620"))
  tab.click("Condemn axle 1")
  sign(tab, "Order the work")
  tab.click("Measure after the work")
  take_off_to(tab, 1)

  length = "It's for 2 bogies, and the tram now has 1."
  expect_caution(tab, "Sheet 1 of 1. A later one is open. {length}")
  choose(tab, "Discard the open sheet", "Discard")
  expect_caution(tab, "Sheet 1 of 1. {length}")
  choose(tab, "Reopen the last sheet", "Reopen")
  expect_caution(tab, "Sheet 1 of 1. It has been reopened. {length}")
}

// Opens the only signed sheet from History, and reads it on the screen and on paper.
fn expect_caution(tab: BrowserTab, caution: Text) {
  for target in ["History", "Mar 1, 2027"] { tab.click(target) }
  for is_printing in [true, false] {
    tab.set_printing(is_printing)
    expect tab.texts(css("main > hgroup p, .card:has(.targets) > .danger")) == [caution, caution]
  }

  tab.click("Back to the history")
}

type Fate = unsigned | latest | followed | superseded | reopened | corrected

test "whatever becomes of a plan, its top and its table give just the cautions that are true" {
  set_time_limit(300s)
  (fate, is_sample, has_limits) = (Fate.all[each(0..6)], each(true, false), each(true, false))
  tab = open_tab("/trams/7")
  tab.store_file("trams/7", `{"number":"7","bogies":1,"is_sample":` + "{is_sample}}")
  if has_limits { tab.store(:unsent, "limits", `{}`) }
  tab.click("Start an inspection")
  measure(tab, ["620", "620", "620", "620"])
  tab.click("Plan")

  if fate != :unsigned {
    sign(tab, "Pass this tram")
    tab.store(:unsent, "limits", `{"scrap_diameter":575}`)
    if fate is :followed | :superseded { tab.click("Start an inspection") }
    if fate is :reopened | :corrected { choose(tab, "Reopen the last sheet", "Reopen") }
    if fate == :superseded {
      measure(tab, ["620", "620", "620", "620"])
      sign(tab, "Pass this tram")
    }

    if fate == :corrected { correct(tab, "Pass this tram") }
    if fate != :latest { tab.visit("/trams/7/visits/1") }
  }

  top = tab.texts(css("hgroup, header, .certificate")).join(" ")
  for (caution, is_true) in [
    ("Sample tram", is_sample),
    ("Example limits", not has_limits),
    ("isn't signed", fate == :unsigned),
    ("later one is open", fate == :followed),
    ("has taken its place", fate is :superseded | :corrected),
    ("has been reopened", fate == :reopened),
    ("was corrected", fate == :corrected),
  ] {
    expect (caution, top.contains(caution), table_page(tab).contains(caution))
      == (caution, is_true, is_true)
  }
}
