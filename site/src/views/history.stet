// A tram's signed visits.
import fields
import locale
import time
import extra/data_table { column }
import ../depot
import ../rules/measure { Measure }
import ../rules/reading { Mm }
import ../rules/tram { Tram }
import ../rules/visit { Visit, is_pass }
import ./cautions { caveat_for, sheet_name }
import ./signed { Signed }
import ./wear_chart { WearChart }
import ./wording { work_summary }

data VisitRow {
  number: Int,
  day: time.Date,
  fitter: Text,
  smallest: Mm,
  thinnest: Mm,
  outcome: Text,
  note: Text,
}

VisitRow is fields.Fields

pub view History(tram: Tram) {
  live columns = [
    column("day", "Measured"),
    column("number", "Sheet", hidden: true),
    column("fitter", "Fitter"),
    column("smallest", "Smallest wheel", numeric: true),
    column("thinnest", "Thinnest flange", numeric: true),
    column("outcome", "Outcome"),
  ]
  live signed = tram.signed_sheets()
  live uncorrected = tram.uncorrected_sheets()
  live rows = List.filled_by(
    @signed.size,
    index => visit_row(index + 1, @signed[index], tram.was_corrected(index)),
  )
  live table = data_table.table(@rows, row => "{row.number}", @columns, default_sort: "-number")

  if @uncorrected.size > 1 {
    <section class="card stack">
      <h2>"Each bogie's smallest wheel, in mm"</h2>
      <WearChart visits={@uncorrected} scrap={depot.limits.scrap_diameter}/>
    </section>
  }
  <section class="card stack">
    <h2>"Signed sheets"</h2>
    <data_table.Table
      table={@table}
      label="Signed sheets"
      empty="No sheet has been signed for this tram yet."
    >
      view cell(row, field) {
        match field {
          "day" => <a class="row-link" href="/trams/{tram.number}/visits/{row.number}">
            {locale.date(row.day)}
          </a>
          "fitter" => "{row.fitter}"
          "smallest" => "{row.smallest}"
          "thinnest" => "{row.thinnest}"
          else => <div>
            "{row.outcome}"
            if not row.note.is_empty() { <div><small class="muted note">{row.note}</small></div> }
          </div>
        }
      }
    </data_table.Table>
    if @signed.size > 10 { <data_table.Footer table={@table}/> }
  </section>
}

fn visit_row(number: Int, visit: Visit, was_corrected: Bool) -> VisitRow {
  var notes = List<Text>()
  if visit.correction is some(correction) {
    notes.push("A correction, signed on {locale.date(correction.day)}.")
  }

  if was_corrected { notes.push("This sheet was corrected.") }

  readings = visit.survey.readings
  VisitRow {
    number,
    day: visit.day,
    fitter: visit.fitter,
    smallest: Measure.diameter.least_in(readings),
    thinnest: Measure.flange.least_in(readings),
    outcome: if is_pass(visit.survey) { "Passed" } else { work_summary(visit.plan()) },
    note: notes.join(" "),
  }
}

pub view PastVisit(tram: Tram, index: Int, visit: Visit) {
  <hgroup>
    <h1>"Tram {tram.number}"</h1>
    <p>{caveat_for(tram, index) else sheet_name(tram, index)}</p>
  </hgroup>
  <Signed tram={tram} index={index} visit={visit}>
    <a class="button" href="/trams/{tram.number}?show=history">"Back to the history"</a>
  </Signed>
}
