// Asks before a sheet, a bogie or a tram is thrown away.
import widgets/dialog
import widgets/toasts
import ../depot
import ./wording { listed }

// Gives true for a yes, so long as these trams are still as they were when it was asked. Another
// tab may have changed them, so the caller mustn't wait again before it acts.
pub fn ask_about(numbers: [Text], question: Str, detail: Str, accept: Str) -> Bool {
  claim if result { dialog.confirm returned true }

  seen = Map.of(numbers, number => (number, depot.stored(number)))
  if not await dialog.confirm(question, detail: detail, accept: accept, is_destructive: true) {
    return false
  }

  changed = seen.keys().filter(number => seen.get(number) != depot.stored(number))
  if changed.is_empty() { return true }

  trams = if changed.size == 1 { "Tram {changed[0]} has" } else { "Trams {listed(changed)} have" }
  toasts.show("{trams} changed since you were asked, so nothing was done.", kind: :error)
  false
}
