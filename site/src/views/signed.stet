// A signed sheet, which is also what's printed for the lathe.
import icons { Icon }
import locale
import ../rules/limits { Limits }
import ../rules/marks { job_mark }
import ../rules/tram { Tram }
import ../rules/visit { Visit, is_pass }
import ./cautions { CautionMarks, Cautions, caveat_for }
import ./report { Report }
import ./tram_drawing { TramDrawing }
import ./wheel_row { field_name }
import ./wording { listed, work_summary }

// `index` is the visit's place among the tram's signed sheets. The children go beside the Print
// button.
pub view Signed(tram: Tram, index: Int, visit: Visit, children: view()) {
  live plan = visit.plan()
  live has_passed = is_pass(visit.survey)
  live cautions = Cautions {
    is_sample: tram.is_sample,
    has_example_limits: visit.has_example_limits,
    caveat: caveat_for(tram, index),
  }

  <section class="card certificate">
    <div class="stack">
      <b class="stamp" class.passed={@has_passed}>
        if @has_passed { "Passed" } else { "Work order" }
      </b>
      <h2 class="verdict">{work_summary(@plan)}</h2>
      <CautionMarks cautions={@cautions}/>
      if visit.correction is some(correction) {
        <p>"Measured on {locale.date(visit.day)}."</p>
        <p>"Corrected by {visit.fitter} on {locale.date(correction.day)}: {correction.reason}"</p>
      } else {
        <p>"Signed by {visit.fitter} on {locale.date(visit.day)}."</p>
      }
      for axle in 0..@plan.jobs.size / 2 {
        serial = visit.serials.get(axle) else continue
        <p>"Axle {axle + 1} is new, with serial number {serial}."</p>
      }
      if not visit.rechecked.is_empty() {
        <p>"Questioned and measured again: {listed(visit.rechecked.map(field_name))}."</p>
      }
      if not visit.remarks.is_empty() { <p class="remarks">{visit.remarks}</p> }
      <div class="row screen-only">
        <button on.click={Window.print()}><Icon name={icons.printer}/>"Print"</button>
        children()
      </div>
    </div>
    <TramDrawing marks={@plan.jobs.map(job_mark)}/>
  </section>
  <Report number={tram.number} plan={@plan} cautions={@cautions}/>
  <small class="muted limits">{describe(visit.survey.limits)}</small>
}

fn describe(limits: Limits) -> Text {
  "Wear limits when signed, in mm: scrap size {limits.scrap_diameter}, "
    + "longest flat {limits.longest_flat}, thinnest flange {limits.thinnest_flange}, "
    + "restored flange {limits.restored_flange}."
}
