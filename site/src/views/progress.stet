// How far an inspection has got, and the way on from there.
import ./inspection { Inspection }
import ./tram_drawing { TramDrawing }
import ./wheel_row { focus_field }

pub view Progress(inspection: Inspection, on.finish) {
  sheet = inspection.judged_sheet
  (measured, total) = (sheet.wheels_measured(), sheet.rows.size)

  <section class="card stack">
    <TramDrawing marks={inspection.marks}/>
    <div class="row" role="status">
      <b>"{measured} of {total} wheels measured"</b>
      if not inspection.questions.is_empty() {
        <span class="end questions">"{inspection.questions.size} questioned"</span>
      }
    </div>
    <progress aria-label="Wheels measured" value={measured} max={total}></progress>
    if inspection.next_to_do() is some(field) {
      <button id="next-step" on.click={focus_field(field)}>"Go to what's left"</button>
    } else {
      <button id="next-step" class="primary" on.click={on.finish()}>"See the plan"</button>
    }
  </section>
}
