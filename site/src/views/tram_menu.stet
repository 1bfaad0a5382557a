// The things that are seldom done to a tram. Each asks first if it would lose something.
import icons { Icon }
import router
import widgets/menus
import ../depot
import ../rules/layout { bogies_between }
import ../rules/tram { Tram }
import ./asking { ask_about }
import ./cautions { why_no_correction }
import ./length { ChangeLength }
import ./wording { bogie_list }

pub view TramMenu(tram: Tram, on.reopen) {
  var is_changing_length = false

  action reopen(number: Text) {
    skip if running

    if await ask_about([number], "Reopen the last sheet?", what_reopening_keeps(tram), "Reopen") {
      depot.reopen(number)
      await on.reopen()
    }
  }

  <menus.Menu aria-label="More" class="ghost screen-only">
    view label() { <Icon name={icons.ellipsis}/> }
    if tram.sheet is not none {
      <menus.MenuItem on.click={discard(tram.number, what_discarding_keeps(tram))}>
        "Discard the open sheet"
      </menus.MenuItem>
    } else if tram.latest_sheet() is not none {
      <menus.MenuItem on.click={reopen(tram.number)}>"Reopen the last sheet"</menus.MenuItem>
    }
    <menus.MenuItem on.click={@is_changing_length = true}>"Change the length"</menus.MenuItem>
    <menus.MenuItem on.click={remove(tram.number)}>"Remove this tram"</menus.MenuItem>
  </menus.Menu>
  if @is_changing_length {
    <ChangeLength tram={tram} on.close={@is_changing_length = false}/>
  }
}

// The length that the tram was last signed with, or its present one if it never was.
fn signed_length(tram: Tram) -> Int { tram.latest_sheet()?.bogies() else tram.bogies }

fn what_reopening_keeps(tram: Tram) -> Text {
  if tram.backdating() is some(backdating) { return why_no_correction(backdating) }

  signed = signed_length(tram)
  difference = if signed > tram.bogies {
    gone = bogies_between(tram.bogies, signed)
    " The correction leaves out {bogie_list(gone)}, which the tram no longer has."
  } else {
    ""
  }

  "It keeps its readings, and can be signed again as a correction.{difference}"
}

fn what_discarding_keeps(tram: Tram) -> Text {
  added = tram.added_bogies()
  difference = if signed_length(tram) != tram.bogies {
    ", but keeps its new length"
  } else if not added.is_empty() {
    ", but {bogie_list(added)} will still need measuring"
  } else {
    ""
  }

  "The tram goes back to how it was last signed{difference}."
}

action discard(number: Text, detail: Text) {
  skip if running

  if await ask_about([number], "Discard the open sheet?", detail, "Discard") {
    depot.discard_sheet(number)
  }
}

action remove(number: Text) {
  skip if running

  if await ask_about([number], "Remove tram {number}?", "All of its sheets go too.", "Remove") {
    depot.remove_tram(number)
    router.replace("/")
  }
}
