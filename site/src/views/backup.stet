// Saves the whole depot to a file and reads it back, since a browser's storage can be cleared.
import browser
import icons { Icon }
import json
import uploads
import widgets/toasts
import ../depot { Backup }
import ../rules/tram { Tram }
import ./asking { ask_about }
import ./wording { listed }

pub view BackupButtons() {
  var opened: Backup? = none

  action open(file: File) {
    skip if running

    text = await Files.read_text(file)
    @opened = json.try_decode<Backup>(text else "")
    if @opened is none {
      toasts.show("That file can't be read as a backup, so nothing has changed.", kind: :error)
    }
  }

  // A task asks, because a question that's asked from the file button's own event is withdrawn.
  task ask {
    run while @opened is not none

    if @opened is some(backup) { await ask_to_restore(backup) }
    @opened = none
  }

  <SaveBackup/>
  <uploads.FileButton
    class="small"
    accept=".json"
    multiple={false}
    on.files={for file in value { open(file) }}
  >
    <Icon name={icons.upload}/>"Restore a backup"
  </uploads.FileButton>
}

pub view SaveBackup() {
  <button class="small" on.click={download()}><Icon name={icons.download}/>"Save a backup"</button>
}

fn download() {
  var left_out = depot.unreadable_trams.map(number => "tram {number}")
  if depot.are_trams_unavailable { left_out.push("any trams that haven't loaded") }
  if depot.are_limits_unreadable { left_out.push("the limits") }

  // The file's name still gives the warning on the day that it's restored.
  name = "wheel-sheets-{depot.today}{if left_out.is_empty() { "" } else { "-incomplete" }}.json"
  Files.download(File([json.encode(depot.backup())], name))
  if not left_out.is_empty() {
    toasts.show("This backup leaves out what can't be read: {listed(left_out)}.", kind: :error)
  }
}

fn ask_to_restore(backup: Backup) {
  question = "Restore {backup.trams.size.with_noun("tram")}?"
  replaced = backup.trams.count(tram => depot.is_taken(tram.number))
  limits = if backup.limits is none { "none of the limits" } else { "the limits" }
  var detail = "It replaces {limits}, and {replaced} of the trams here with all their sheets."
  losing = backup.trams.filter(would_lose_signatures).map(tram => "tram {tram.number}")
  if not losing.is_empty() {
    detail.add(" Signed sheets that aren't in the backup will be lost from {listed(losing)}.")
  }

  numbers = backup.trams.map(tram => tram.number)
  if await ask_about(numbers, question, detail, "Restore") { depot.restore(backup) }
}

// Without its latest work order, a tram could go back to an older pass.
fn would_lose_signatures(saved: Tram) -> Bool {
  depot.find(saved.number) is some(here)
    and not saved.signed_sheets().starts_with(here.signed_sheets())
}
