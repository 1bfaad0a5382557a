// The table of every wheel's readings and target.
import fields
import extra/data_table { column }
import ../rules/layout { partner_of, wheel_name }
import ../rules/marks { job_mark }
import ../rules/matching { scope_of }
import ../rules/plan { Job, Plan }
import ../rules/reading { Mm }
import ../rules/reasons { least_cut_effect, reason_for }
import ../rules/span { span_of }
import ../rules/wear { Fault, lowest_finish }
import ./wording { span_text }

// A wheel that's replaced has no target or window. Its replacement's range is listed with the axle.
data TargetRow {
  wheel: Text,
  flange: Mm,
  flat: Mm,
  diameter: Mm,
  target: Mm?,
  window: Text?,
  cut: Mm,
  job: Job,
  why: Text,
}

TargetRow is fields.Fields

pub view Targets(plan: Plan) {
  live rows = target_rows(plan)
  live columns = [
    column("wheel", "Wheel", sortable: false),
    column("flange", "Flange", numeric: true),
    column("flat", "Flat", numeric: true),
    column("diameter", "Diameter", numeric: true),
    column("cut", "Cut", numeric: true),
    column("target", "Target", numeric: true),
    column("window", "Window", sortable: false, hidden: @rows.all(row => row.window is none)),
    column("why", "Why", sortable: false),
  ]
  live table = data_table.table(@rows, row => row.wheel, @columns)

  <data_table.Table table={@table} label="Targets" class="targets">
    view cell(row, field) {
      match field {
        "wheel" => <b class="wheel-chip" data-mark={job_mark(row.job)}>{row.wheel}</b>
        "flange" => "{row.flange}"
        "flat" => "{row.flat}"
        "diameter" => "{row.diameter}"
        "cut" => <span class="cut">
          if row.job == :cut { "−{row.cut}" } else { "–" }
        </span>
        "target" => <b class="target" data-mark={job_mark(row.job)}>
          if row.target is some(size) { "{size}" } else { "Replace" }
        </b>
        "window" => match row.window {
          some(sizes) => <span class="window">{sizes}</span>
          none => <span class="no-window">"–"</span>
        }
        else => <span class="why">{row.why}</span>
      }
    }
  </data_table.Table>
}

fn target_rows(plan: Plan) -> List<TargetRow> {
  List.filled_by(plan.jobs.size, wheel => {
    (reading, job) = (plan.survey.readings[wheel], plan.jobs[wheel])
    span = span_of(plan, wheel)
    TargetRow {
      wheel: wheel_name(wheel),
      flange: reading.flange,
      flat: reading.flat,
      diameter: reading.diameter,
      target: if job == :replace { none } else { plan.sizes[wheel] },
      window: if job == :cut and span.has_width() { span_text(span) } else { none },
      cut: plan.cut(wheel),
      job,
      why: explanation(plan, wheel),
    }
  })
}

pub fn explanation(plan: Plan, wheel: Int) -> Text {
  limits = plan.survey.limits
  cause = cause_of_job(plan, wheel)
  match least_cut_effect(plan, wheel) {
    none => cause
    some(:set_target) => "{cause}. The least cut of {limits.least_cut} mm sets its target"
    some(:gave_way) =>
      "{cause}. The least cut gave way to the scrap size of {limits.scrap_diameter}"
  }
}

fn cause_of_job(plan: Plan, wheel: Int) -> Text {
  limits = plan.survey.limits
  match reason_for(plan, wheel) {
    :sound => "Sound and matched, so leave it"
    :restoring(fault) => "To {remedy(fault)}"
    :matching(other) => {
      scope = scope_of(wheel, other)
      "To match {wheel_name(other)}, within the {scope.name}'s {scope.limit(limits)} mm"
    }
    :worn_out => "Worn below the scrap size of {limits.scrap_diameter}"
    :no_room_for(fault) => {
      size = lowest_finish(plan.survey.readings[wheel], limits)
      outcome = if limits.lathe_tolerance == 0 {
        "would leave {size}"
      } else {
        "could leave {size} with the lathe's tolerance"
      }

      "To {remedy(fault)} {outcome}, and scrap is {limits.scrap_diameter}"
    }
    :with_partner => "On the same axle as {wheel_name(partner_of(wheel))}"
    :no_serial => "Ordered replaced before, and no serial number is given"
    :condemned => "Condemned by the fitter"
  }
}

table remedy(fault: Fault) -> Str {
  :flat_spot   => "remove its flat"
  :thin_flange => "restore its flange"
}
