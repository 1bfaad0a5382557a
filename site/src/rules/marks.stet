// Sums up each wheel's state, for the drawings to color.
import ./layout { axle_of, bogie_of, partner_of }
import ./limits { Limits }
import ./plan { Job, Plan }
import ./questions { Baseline }
import ./sheet { Sheet }
import ./tram { Tram }
import ./wear { is_scrap, worst_fault }

// They're in order of how much attention they need.
pub table Mark | label: Str {
  sound        | "Sound"
  unmeasured   | "Not measured"
  cut          | "Needs a cut"
  replace      | "Replace axle"
  questioned   | "Questioned"
}

pub table job_mark(job: Job) -> Mark {
  :leave   => :sound
  :cut     => :cut
  :replace => :replace
}

pub fn tram_marks(tram: Tram, baseline: Baseline?, limits: Limits) -> List<Mark> {
  if tram.sheet is some(sheet) { return sheet_marks(sheet, baseline, limits) }
  added = tram.added_bogies()
  List.filled_by(tram.wheel_count(), wheel => {
    job = baseline?.plan.jobs.get(wheel) else return Mark.unmeasured

    // Work that was ordered stands for a bogie that's put back, but nobody has found it sound.
    if added.has(bogie_of(wheel)) and job == :leave { :unmeasured } else { job_mark(job) }
  })
}

pub fn sheet_marks(sheet: Sheet, baseline: Baseline?, limits: Limits) -> List<Mark> {
  var marks = match sheet.survey(baseline, limits) {
    some(survey) => Plan(survey).jobs.map(job_mark)
    none => List.filled_by(sheet.rows.size, wheel => early_mark(sheet, wheel, baseline, limits))
  }

  for field in sheet.open_questions(baseline, limits) { marks[field.wheel] = :questioned }
  marks
}

// What can be said of a wheel while others are unmeasured, and so before it can be matched.
fn early_mark(sheet: Sheet, wheel: Int, baseline: Baseline?, limits: Limits) -> Mark {
  readings = [wheel, partner_of(wheel)].filter_map(end => sheet.rows[end].reading())
  has_scrap_wheel = readings.any(end => is_scrap(end, limits))

  reading = sheet.rows[wheel].reading() else return :unmeasured
  condemned = sheet.condemned + sheet.axles_without_serial(baseline)
  if has_scrap_wheel or condemned.has(axle_of(wheel)) { return :replace }
  if worst_fault(reading, limits) is none { :sound } else { :cut }
}
