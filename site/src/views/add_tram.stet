import router
import widgets/dialog
import ../depot
import ../rules/layout { BogieCount }
import ../rules/marks { Mark }
import ../rules/tram { TramNumber }
import ./length { LengthChoice }
import ./tram_drawing { TramDrawing }

pub view AddTram(on.close) {
  var typed = ""
  var bogies: BogieCount = 3
  var problem: Text? = none

  fn add() {
    match TramNumber.of(@typed.trim().upper_ascii()) {
      none => @problem = "Use 1 to 12 digits, dashes or letters from A to Z."
      some(number) if depot.is_taken(number) => @problem = "There's already a tram {number}."
      some(number) => {
        depot.add_tram(number, @bogies)
        router.push("/trams/{number}")
      }
    }
  }

  <dialog.Dialog aria-label="New tram" on.close={on.close()}>
    <form on.submit={add()}>
      <h2>"New tram"</h2>
      <div style.--tram-height="6.5rem">
        <TramDrawing marks={List.filled(@bogies * 4, Mark.unmeasured)}/>
      </div>
      <label>
        "Fleet number"
        <input autofocus autocomplete="off" value={edit @typed} on.input={@problem = none}/>
      </label>
      if @problem is some(message) { <p class="danger" role="alert">{message}</p> }
      <LengthChoice bogies={edit @bogies}/>
      <footer>
        <button type="button" on.click={on.close()}>"Cancel"</button>
        <button class="primary">"Add and inspect"</button>
      </footer>
    </form>
  </dialog.Dialog>
}
