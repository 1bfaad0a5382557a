// The things that are seldom done to a tram. Each asks first if it would lose something.
import icons { Icon }
import router
import widgets/menus
import ../depot
import ../rules/tram { Tram }
import ./asking { ask_about }
import ./length { ChangeLength }

pub view TramMenu(tram: Tram, on.reopen) {
  var is_changing_length = false

  action reopen(number: Text) {
    skip if running

    if await ask_about(
      [number],
      "Reopen the last sheet?",
      "It keeps its readings, and can be signed again as a correction.",
      "Reopen",
    ) {
      depot.reopen(number)
      await on.reopen()
    }
  }

  <menus.Menu aria-label="More" class="ghost screen-only">
    view label() { <Icon name={icons.ellipsis}/> }
    if tram.sheet is not none {
      <menus.MenuItem on.click={discard(tram.number)}>"Discard the open sheet"</menus.MenuItem>
    } else if not tram.visits.is_empty() {
      <menus.MenuItem on.click={reopen(tram.number)}>"Reopen the last sheet"</menus.MenuItem>
    }
    <menus.MenuItem on.click={@is_changing_length = true}>"Change the length"</menus.MenuItem>
    <menus.MenuItem on.click={remove(tram.number)}>"Remove this tram"</menus.MenuItem>
  </menus.Menu>
  if @is_changing_length { <ChangeLength tram={tram} on.close={@is_changing_length = false}/> }
}

action discard(number: Text) {
  skip if running

  if await ask_about(
    [number],
    "Discard the open sheet?",
    "The tram goes back to how it was last signed.",
    "Discard",
  ) {
    depot.discard_sheet(number)
  }
}

action remove(number: Text) {
  skip if running

  if await ask_about([number], "Remove tram {number}?", "All of its sheets go too.", "Remove") {
    depot.remove_tram(number)
    router.replace("/")
  }
}
