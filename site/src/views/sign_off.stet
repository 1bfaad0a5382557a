// The foot of a finished sheet.
import icons { Icon }
import ../depot
import ../rules/plan { Plan }
import ../rules/sheet { Refusal }
import ../rules/visit { is_pass }

pub view SignOff(number: Str, plan: Plan, remarks: Str) {
  var fitter = ""
  var refusal: Refusal? = none
  live will_pass = is_pass(plan.survey)

  fn sign() {
    depot.sign(number, @fitter) catch reason {
      @refusal = reason
      return
    }

    Window.focus("top")
  }

  <form class="card" on.submit={sign()}>
    <hgroup>
      <h2>"Sign the sheet"</h2>
      if @will_pass {
        <p>"Every wheel is measured, sound and matched, so the tram can go back into service."</p>
      } else {
        <p>
          "This makes a work order. The tram can pass once the work is done and it's measured again."
        </p>
      }
    </hgroup>
    <label>
      "Remarks"
      <textarea value={remarks} on.input={depot.set_remarks(number, value)}></textarea>
    </label>
    <div class="signature">
      <label>
        "Fitter's name" <input autocomplete="name" value={edit @fitter} on.input={@refusal = none}/>
      </label>
      <button class="primary">
        <Icon name={icons.pen_line}/>
        if @will_pass { "Pass this tram" } else { "Order the work" }
      </button>
    </div>
    if @refusal is some(reason) { <p class="danger" role="alert">{explain(reason)}</p> }
  </form>
}

table explain(refusal: Refusal) -> Str {
  :unmeasured => "Every wheel has to be measured first."
  :questioned => "A reading is still questioned."
  :unsigned   => "Write your name to sign."
  :no_limits  => "Set the depot's limits again first."
}
