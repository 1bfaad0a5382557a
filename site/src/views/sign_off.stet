// The foot of a finished sheet.
import icons { Icon }
import locale
import ../depot
import ../rules/plan { Plan }
import ../rules/sheet { Refusal }
import ../rules/tram { Tram }
import ../rules/visit { is_pass }

pub view SignOff(tram: Tram, plan: Plan, remarks: Str) {
  var fitter = ""
  var reason = ""
  var refusal: Refusal? = none
  live will_pass = is_pass(plan.survey)

  fn sign() {
    depot.sign(tram.number, @fitter, @reason) catch cause {
      @refusal = cause
      return
    }

    Window.focus("top")
  }

  <form class="card" on.submit={sign()}>
    <hgroup>
      <h2>"Sign the sheet"</h2>
      if @will_pass {
        <p>"Every wheel is measured, sound and matched, so the tram can go back into service."</p>
      } else {
        <p>
          "This makes a work order. The tram can pass once the work is done and it's measured again."
        </p>
      }
    </hgroup>
    <label>
      "Remarks"
      <textarea value={remarks} on.input={depot.set_remarks(tram.number, value)}></textarea>
    </label>
    if tram.reopened is some(earlier) {
      <label>
        "Reason for the correction"
        <input
          aria-label="Reason for the correction"
          autocomplete="off"
          value={edit @reason}
          on.input={@refusal = none}
        />
        <small>
          "The earlier sheet stays in the history, and this one keeps its day of measuring, {locale.date(earlier.day)}."
        </small>
      </label>
    }
    <div class="signature">
      <label>
        "Fitter's name" <input autocomplete="name" value={edit @fitter} on.input={@refusal = none}/>
      </label>
      <button class="primary">
        <Icon name={icons.pen_line}/>
        if @will_pass { "Pass this tram" } else { "Order the work" }
      </button>
    </div>
    if @refusal is some(cause) { <p class="danger" role="alert">{explain(cause)}</p> }
  </form>
}

table explain(refusal: Refusal) -> Str {
  :unmeasured  => "Every wheel has to be measured first."
  :questioned  => "A reading is still questioned."
  :unsigned    => "Write your name to sign."
  :no_reason   => "Give a reason for the correction."
  :added_bogie => "A bogie has been added since the sheet was signed, so a new inspection is needed."
  :no_limits   => "Set the depot's limits again first."
}
