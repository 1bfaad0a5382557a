// Saves the whole depot to a file and reads it back, since a browser's storage can be cleared.
import browser
import icons { Icon }
import json
import uploads
import widgets/dialog
import widgets/toasts
import ../depot { Backup }

pub view BackupButtons() {
  var opened: Backup? = none

  action open(file: File) {
    skip if running

    text = await Files.read_text(file)
    @opened = json.try_decode<Backup>(text else "")
    if @opened is none {
      toasts.show("That file can't be read as a backup, so nothing has changed.", kind: :error)
    }
  }

  // A task asks, because a question that's asked from the file button's own event is withdrawn.
  task ask {
    run while @opened is not none

    if @opened is some(backup) { await ask_to_restore(backup) }
    @opened = none
  }

  <button class="small" on.click={download()}><Icon name={icons.download}/>"Save a backup"</button>
  <uploads.FileButton
    class="small"
    accept=".json"
    multiple={false}
    on.files={for file in value { open(file) }}
  >
    <Icon name={icons.upload}/>"Restore a backup"
  </uploads.FileButton>
}

fn download() {
  Files.download(File([json.encode(depot.backup())], "wheel-sheets-{depot.today}.json"))
}

fn ask_to_restore(backup: Backup) {
  question = "Restore {backup.trams.size.with_noun("tram")}?"
  replaced = backup.trams.count(tram => depot.is_taken(tram.number))
  detail = "It replaces the limits, and {replaced} of the trams here with all their sheets."
  if await dialog.confirm(question, detail: detail, accept: "Restore", is_destructive: true) {
    depot.restore(backup)
  }
}
