// Clicks and taps on the sheet just after typing. These run in Chromium, with a press and a release
// at one spot, since a box that moves between the two loses the click.
import test_tabs { BrowserTab, css, wait }
import ./fitter { enter, measure, open_new_tram, sign }

with test_tabs

type Pointer = mouse | finger

fn press(tab: BrowserTab, target: Str, pointer: Pointer) {
  match pointer {
    :mouse => {
      tab.point_at(target, 8.0, 8.0)
      tab.pointer_down()
    }
    :finger => tab.finger_down(target, 8.0, 8.0)
  }
}

fn release(tab: BrowserTab, pointer: Pointer) {
  match pointer {
    :mouse => tab.pointer_up()
    :finger => tab.finger_up()
  }
}

// The tram passed at 620, and reads the same again but for 1R, which is still being typed.
fn click_after_typing(target: Str, pointer: Pointer) -> BrowserTab {
  tab = open_new_tram()
  if pointer == :finger { tab.resize(390, 800) }
  measure(tab, List.filled(4, "620"))
  sign(tab, "Pass this tram")
  tab.click("Start an inspection")
  measure(tab, List.filled(4, "620"))
  tab.type("1R diameter", "617")

  press(tab, target, pointer)
  wait(80ms)
  release(tab, pointer)
  wait(500ms)
  tab
}

test "Condemn takes a click just after a reading that's questioned" {
  set_time_limit(120s)
  tab = click_after_typing("Condemn axle 2", each(:mouse, :finger))
  expect tab.is_checked("Condemn axle 2")
  expect tab.is_visible("I measured it again: 1R diameter")

  enter(tab, "1R diameter", "619.7")
  tab.click("Plan")
  expect tab.texts(css(".replacement")) == [
    "Replace axle 2, on bogie 1. Fit one with both wheels from 616.0 to 623.7 mm, and within 1.0 mm of each other.",
  ]
  expect tab.is_visible("Order the work") and not tab.is_visible("Pass this tram")
}

test "so does another wheel's box, which gets the next key" {
  set_time_limit(120s)
  tab = click_after_typing("2R flange", each(:mouse, :finger))
  expect tab.is_focused("2R flange") and tab.is_visible("I measured it again: 1R diameter")
  for key in ["end", "."] { tab.press(key) }
  expect tab.value("2R flange") == "20."
}
