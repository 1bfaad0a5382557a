// Clicks and taps on the sheet just after typing. These run in Chromium, with a press and a release
// at one spot, since a box that moves between the two loses the click.
import json
import test_tabs { BoundingBox, BrowserTab, css, open_tab, wait }
import ../rules/sheets { fill_sheet, sign_sheet, sound_sheet }
import ../rules/tram { Tram }
import ./fitter { enter, measure, open_new_tram, sign }

with test_tabs

type Pointer = mouse | finger

fn press(tab: BrowserTab, target: Str, pointer: Pointer) {
  match pointer {
    :mouse => {
      tab.point_at(target, 8.0, 8.0)
      tab.pointer_down()
    }
    :finger => tab.finger_down(target, 8.0, 8.0)
  }
}

fn release(tab: BrowserTab, pointer: Pointer) {
  match pointer {
    :mouse => tab.pointer_up()
    :finger => tab.finger_up()
  }
}

// The tram passed at 620, and reads the same again but for 1R, which is still being typed.
fn click_after_typing(target: Str, pointer: Pointer) -> BrowserTab {
  tab = open_new_tram()
  if pointer == :finger { tab.resize(390, 800) }
  measure(tab, List.filled(4, "620"))
  sign(tab, "Pass this tram")
  tab.click("Start an inspection")
  measure(tab, List.filled(4, "620"))
  tab.type("1R diameter", "617")

  press(tab, target, pointer)
  wait(80ms)
  release(tab, pointer)
  wait(500ms)
  tab
}

test "Condemn takes a click just after a reading that's questioned" {
  set_time_limit(120s)
  tab = click_after_typing("Condemn axle 2", each(:mouse, :finger))
  expect tab.is_checked("Condemn axle 2")
  expect tab.is_visible("I measured it again: 1R diameter")

  enter(tab, "1R diameter", "619.7")
  tab.click("Plan")
  expect tab.texts(css(".replacement")) == [
    "Replace axle 2, on bogie 1. Fit one with both wheels from 616.0 to 623.7 mm, and within 1.0 mm of each other.",
  ]
  expect tab.is_visible("Order the work") and not tab.is_visible("Pass this tram")
}

test "another wheel's box takes a click just after a questioned reading, and gets the next key" {
  set_time_limit(120s)
  tab = click_after_typing("2R flange", each(:mouse, :finger))
  expect tab.is_focused("2R flange") and tab.is_visible("I measured it again: 1R diameter")
  for key in ["end", "."] { tab.press(key) }
  expect tab.value("2R flange") == "20."
}

// Axle 2 was ordered replaced, and its wheels read as they did. So below axle 1, the sheet has a
// control of every kind.
fn open_with_every_control(pointer: Pointer) -> BrowserTab {
  var tram = Tram("7", 1)
  sign_sheet(edit tram, sound_sheet([620; 4], condemned: [1]), on_day: "2027-03-01")
  fill_sheet(edit tram, sound_sheet([620; 4]))

  tab = open_tab("/trams/7")
  tab.resize(if pointer == :finger { 390 } else { 900 }, 2400)
  tab.store_file("trams/7", json.encode(tram))
  tab
}

// A button shrinks a little while it's pressed, so it's placed by what's around it.
fn layout(tab: BrowserTab) -> List<BoundingBox> {
  tab.bounding_boxes(css(".readings :is(input, :has(> button))"))
}

test "whatever is pressed, and whenever, nothing moves until it has taken the click" {
  set_time_limit(300s)
  pointer = each(Pointer.mouse, :finger)
  (typed, complaint) = each(("617", "I measured it again: 1R diameter"), ("6170", "200 to 1200 mm"))

  // The longer pause ends during the press.
  pause = each(0s, 1.96s)
  tab = open_with_every_control(pointer)
  serial_box = "New axle's serial number: axle 2"
  for (target, shows_click) in [
    ("Condemn axle 2", css(".axle :checked")),
    (css(".axle label:has([aria-label$='2'])"), css(".bogies:not(:has(:checked))")),
    (serial_box, css("#serial-1:focus")),
    (css("label:has(#box-2-flat) span"), css("#box-2-flat:focus")),
    ("I measured it again: 2R diameter", css("#hint-3-diameter", text: "✓ rechecked")),
    ("Go to what's left", css("#box-1-diameter:focus")),
  ] {
    tab.type("1R diameter", typed)
    wait(pause)
    places = layout(tab)
    press(tab, target, pointer)
    wait(80ms)
    expect layout(tab) == places
    release(tab, pointer)
    wait(500ms)
    expect (target, tab.count(shows_click), tab.is_visible(complaint)) == (target, 1, true)
  }
}

test "both halves of a double click go to the box that it began on" {
  set_time_limit(120s)
  tab = open_with_every_control(:mouse)
  tab.type("1L diameter", "617")
  press(tab, "1R flange", :mouse)
  tab.pointer_up()
  wait(200ms)
  tab.pointer_down()
  tab.pointer_up()
  expect tab.is_focused("1R flange")
}

test "a press that ends with no click doesn't keep a question back" {
  set_time_limit(120s)
  tab = open_with_every_control(:finger)
  tab.type("1R diameter", "617")
  press(tab, "Condemn axle 2", :finger)
  tab.cancel_touch()
  wait(2s)
  expect tab.is_visible("I measured it again: 1R diameter") and not tab.is_checked("Condemn axle 2")
}
