// The plan for an open sheet, or what stands in its way.
import icons { Icon }
import ../depot
import ../rules/advice { worth_replacing }
import ../rules/layout { wheel_name }
import ../rules/plan { Plan }
import ../rules/reasons { reason_for }
import ../rules/sheet { Sheet }
import ../rules/tram { Tram }
import ./cautions { CautionMarks, Cautions }
import ./inspection { Inspection }
import ./report { Report }
import ./sign_off { SignOff }
import ./tram_drawing { TramDrawing }
import ./wheel_row { field_name, focus_field, focus_serial }
import ./wording { listed, work_summary }

const unsigned = "This plan isn't signed yet."

pub view DraftPlan(tram: Tram, sheet: Sheet, on.back) {
  live inspection = Inspection(tram, sheet, depot.today, depot.limits)
  live cautions = Cautions {
    is_sample: tram.is_sample,
    has_example_limits: depot.has_example_limits,
    caveat: unsigned,
  }

  if @inspection.plan is some(plan) {
    <header class="row">
      <hgroup>
        <h2 class="verdict">{work_summary(plan)}</h2>
        <p>{unsigned}</p>
      </hgroup>
      <CautionMarks cautions={@cautions}/>
    </header>
    <Report number={tram.number} plan={plan} cautions={@cautions}>
      for axle in sheet.axles_without_serial(@inspection.baseline) {
        <NoSerial axle={axle} on.back={on.back()}/>
      }
      <Choices number={tram.number} plan={plan}/>
      if plan.survey.limits.lathe_tolerance == 0 and plan.wheels_cut() > 0 { <NoTolerance/> }
    </Report>
    if tram.backdating() is none {
      <SignOff tram={tram} plan={plan} remarks={sheet.remarks}/>
    }
  } else {
    <Unfinished inspection={@inspection} on.back={on.back()}/>
  }
}

view NoSerial(axle: Int, on.back) {
  fn go_back() {
    on.back()
    focus_serial(axle)
  }

  <div class="notice choice">
    <Icon name={icons.circle_question_mark}/>
    <p>
      "Axle {axle + 1} counts as condemned: it was ordered replaced, and no serial number is given for the new one."
    </p>
    <button on.click={go_back()}>"Enter axle {axle + 1}'s number"</button>
  </div>
}

view NoTolerance() {
  <p class="notice no-tolerance" data-mark="cut">
    <Icon name={icons.triangle_alert}/>
    <span>
      "This plan allows nothing for the lathe, so a wheel that misses its target may need another cut. "
      <a href="/limits">"Set a lathe tolerance"</a>
      "."
    </span>
  </p>
}

// The replacements that are up to the fitter.
view Choices(number: Str, plan: Plan) {
  for axle in plan.replaced_axles() if reason_for(plan, axle * 2) == :condemned {
    <div class="notice choice">
      <Icon name={icons.undo_2}/>
      <p>"Axle {axle + 1} is condemned by choice. Its readings would let it stay."</p>
      <button on.click={depot.condemn(number, axle, false)}>"Keep axle {axle + 1}"</button>
    </div>
  }
  if worth_replacing(plan) is some(advice) {
    <div class="notice choice">
      <Icon name={icons.lightbulb}/>
      <p>
        "Replacing axle {advice.axle + 1} would spare the other wheels {advice.saving} mm of cuts."
      </p>
      <button on.click={depot.condemn(number, advice.axle, true)}>
        "Replace axle {advice.axle + 1}"
      </button>
    </div>
  }
}

view Unfinished(inspection: Inspection, on.back) {
  live unmeasured = inspection.judged_sheet.unmeasured_wheels().map(wheel_name)

  fn go_back() {
    on.back()
    if inspection.next_to_do() is some(field) { focus_field(field) }
  }

  <section class="card empty">
    <TramDrawing marks={inspection.marks}/>
    <h2>"This tram can't be planned or passed yet"</h2>
    if not @unmeasured.is_empty() { <p>"Still to measure: {listed(@unmeasured)}."</p> }
    if not inspection.questions.is_empty() {
      <p>"Still questioned: {listed(inspection.questions.map(field_name))}."</p>
    }
    <button class="primary" on.click={go_back()}>"Finish the readings"</button>
  </section>
}
