// When the fitter has finished typing a number. "21" begins as "2", so until then it isn't
// questioned.
import ../rules/measure { Field }

// A number is finished after this long with no key, or as soon as the fitter leaves its box.
const pause_after_number = 2s

// A tap's click comes just after the finger lifts, and a double click has a second press.
const time_to_finish_click = 300ms

pub helper watch_typing() {
  var being_typed: Field? = none

  // A question moves all that's below it, and a box that moves during a click loses it. So the box
  // that was unfinished at a press stays so until the click is over.
  var unfinished_at_press: Field? = none

  // The box whose number isn't finished.
  pub live unfinished = @unfinished_at_press else @being_typed

  pub action note_key(field: Field) {
    restart if running

    @being_typed = field
    @unfinished_at_press = none
    await sleep(pause_after_number)
    @being_typed = none
  }

  pub fn note_leaving() { @being_typed = none }

  pub action note_press() {
    restart if running

    @unfinished_at_press = @unfinished
    await Window.wait_for(["pointerup", "pointercancel", "contextmenu"])
    await sleep(time_to_finish_click)
    @unfinished_at_press = none
  }
}
