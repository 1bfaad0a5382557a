// An inspection sheet for tram wheels, which works out the smallest cuts that keep them matched.
import calls { CallError }
import router
import widgets/dialog
import widgets/toasts
import ./depot
import ./rules/tram { Tram }
import ./views/asking { ask_about }
import ./views/backup { SaveBackup }
import ./views/fleet { Fleet }
import ./views/history { PastVisit }
import ./views/limits_form { LimitsForm }
import ./views/tram_page { Stage, TramPage }

// No sheet, signature, bogie or tram is thrown away without a yes to a question about that tram.
claim before depot.discard_sheet(number) { was_agreed(number) }
claim before depot.remove_tram(number) { was_agreed(number) }
claim before depot.reopen(number) { was_agreed(number) }
claim before depot.shorten(number, _) { was_agreed(number) }
claim before depot.restore(_) { dialog.confirm returned true }

claim before depot.restore(backup) {
  every tram in backup.trams { was_agreed(tram.number) }
}

spec fn was_agreed(number: Str) -> Bool {
  any ask_about(numbers, _, _, _) returned true { numbers.has(number) }
}

// Nor can other code discard a sheet, reopen one or take off a bogie.
claim never uses Tram.discard_sheet except [depot.discard_sheet]
claim never uses Tram.reopen except [depot.reopen]
claim never uses Tram.change_length except [depot.lengthen, depot.shorten]

view Frame(children: view()) {
  <header class="bar">
    <a class="name" href="/"><img src="/icon.svg" alt=""/>"Wheel Sheet"</a>
    <nav>
      <a href="/" aria-current={if router.segments().is_empty() { "page" }}>
        "Fleet"
      </a>
      <a href="/limits" aria-current={if router.segments() == ["limits"] { "page" }}>
        "Depot limits"
      </a>
    </nav>
  </header>
  <main class="screen" aria-busy={depot.is_loading}>
    if depot.is_overtaken {
      <Overtaken/>
    } else if depot.are_trams_unavailable {
      <Unavailable/>
    } else if not depot.is_loading {
      <Damage/>
      <Unsaved/>
      children()
    }
  </main>
  <dialog.ConfirmDialog/>
  <toasts.ToastList/>
}

view Damage() {
  if depot.are_limits_unreadable {
    <p class="alert danger damage">
      "The saved limits can't be read, so the examples apply. Set them again before you sign."
    </p>
  }
  for number in depot.unreadable_trams {
    <div class="alert danger row">
      <p class="damage">"What's saved for tram {number} can't be read."</p>
      <button class="small end screen-only" on.click={remove_damaged(number)}>
        "Remove tram {number}"
      </button>
    </div>
  }
}

action remove_damaged(number: Text) {
  skip if running

  detail = "What's saved for it goes for good, and its number can be used again. If you have a backup, restore that instead."
  if await ask_about([number], "Remove tram {number}?", detail, "Remove") {
    depot.remove_tram(number)
  }
}

// Stet's own notice of a failed save doesn't come back once it's dismissed. These stay.
view Unsaved() {
  if depot.are_limits_unsaved {
    <p class="alert danger unsaved">
      "The new limits aren't saved, and only apply until this page is closed or reloaded. "
      "Make room on this device, and save them again."
    </p>
  }
  if depot.are_trams_unsaved {
    <p class="alert danger unsaved">
      "The latest changes to the trams aren't saved. Save a backup before you close this page."
    </p>
  }
}

view Overtaken() {
  <p class="alert danger unsaved" role="alert">
    "This tab's latest changes aren't saved. Another tab has saved since, so this one has stopped. "
    "To keep its changes, save a backup. Then reload the page."
  </p>
  <p><SaveBackup/></p>
}

view Unavailable() {
  <p class="alert danger" role="alert">
    "This browser wouldn't read the saved trams. "
    "Check that it lets this site store data, and reload the page."
  </p>
  <Unsaved/>
  if depot.are_trams_unsaved { <p><SaveBackup/></p> }
}

view FleetScreen() at "/" in Frame {
  <title>"Tram Wheel Inspection Sheet"</title>
  <Fleet/>
}

view LimitsScreen() at "/limits" in Frame {
  <title>"Depot limits · Wheel Sheet"</title>
  <LimitsForm/>
}

view TramScreen(number: Text, edit show: Stage = :readings) at "/trams/{number}" in Frame {
  <title>"Tram {number} · Wheel Sheet"</title>
  if depot.find(number) is some(tram) {
    <TramPage tram={tram} stage={edit @show}/>
  } else {
    <NotFound message="There's no tram {number} here"/>
  }
}

view VisitScreen(number: Text, position: u32) at "/trams/{number}/visits/{position}" in Frame {
  <title>"Tram {number}, sheet {position} · Wheel Sheet"</title>
  if depot.find(number) is some(tram) and tram.signed_sheet(Int(position) - 1) is some(visit) {
    <PastVisit tram={tram} index={Int(position) - 1} visit={visit}/>
  } else {
    <NotFound message="There's no such sheet here"/>
  }
}

view ErrorScreen(error: CallError) at else in Frame { <NotFound message={error.message}/> }

view NotFound(message: Str) {
  <div class="empty"><h1>{message}</h1><a href="/">"Back to the fleet"</a></div>
}
