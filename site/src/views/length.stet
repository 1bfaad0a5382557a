// Choosing how many bogies a tram has.
import widgets/dialog
import ../depot
import ../rules/layout { BogieCount, bogies_between }
import ../rules/marks { Mark }
import ../rules/tram { Tram }
import ./asking { ask_about }
import ./tram_drawing { TramDrawing }
import ./wording { bogie_list }

pub view LengthChoice(edit bogies: BogieCount) {
  <label>
    "Bogies (wheel assemblies)"
    <select value={edit @bogies}>
      for count in 1..=6 {
        <option value="{count}">"{count.with_noun("bogie")}, {count * 4} wheels"</option>
      }
    </select>
  </label>
}

pub view ChangeLength(tram: Tram, on.close) {
  var bogies = tram.bogies

  fn change() {
    if @bogies > tram.bogies { depot.lengthen(tram.number, @bogies) }
    if @bogies < tram.bogies { shorten(tram.number, tram.bogies, @bogies) }
    on.close()
  }

  <dialog.Dialog aria-label="Tram {tram.number}'s length" on.close={on.close()}>
    <form on.submit={change()}>
      <h2>"Tram {tram.number}'s length"</h2>
      <div style.--tram-height="6.5rem">
        <TramDrawing marks={List.filled(@bogies * 4, Mark.unmeasured)}/>
      </div>
      <LengthChoice bogies={edit @bogies}/>
      <p class="muted">
        "Bogies are added or taken off at the rear, so the other wheels keep their names."
      </p>
      <footer>
        <button type="button" on.click={on.close()}>"Cancel"</button>
        <button class="primary">"Change"</button>
      </footer>
    </form>
  </dialog.Dialog>
}

action shorten(number: Text, from: BogieCount, to: BogieCount) {
  skip if running

  detail = "Anything that an open sheet has for those wheels and axles goes for good. Signed sheets keep all their wheels."
  question = "Take off {bogie_list(bogies_between(to, from))}?"
  if await ask_about([number], question, detail, "Take off") { depot.shorten(number, to) }
}
