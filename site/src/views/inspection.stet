// An open sheet, with all that the screens work out from it.
import time
import ../rules/limits { Limits }
import ../rules/marks { Mark, sheet_marks }
import ../rules/measure { Field }
import ../rules/plan { Job, Plan }
import ../rules/questions { Baseline, Question }
import ../rules/reading { Mm }
import ../rules/sheet { Sheet, is_beyond_doubt, is_measured, is_survey_of }
import ../rules/tram { Tram }

pub data Inspection {
  // The sheet that the rest is worked out from. It may have a box blanked, by `while_typing`, so
  // don't fill the boxes from it.
  judged_sheet: Sheet,

  limits: Limits,
  baseline: Baseline?,
  questions: List<Field>,
  marks: List<Mark>,

  // There's no plan while a reading that it would rest on is missing or in doubt.
  plan: Plan?,
}

pub fn Inspection.new(tram: Tram, sheet: Sheet, today: time.Date, limits: Limits) -> Inspection {
  // The screens get a plan for just the sheets whose readings could be signed, and it's the one
  // that would be.
  claim (result.plan is not none)
    == (is_measured(sheet) and is_beyond_doubt(sheet, tram.baseline(today), limits))
  claim if result.plan is some(plan) {
    is_survey_of(plan.survey, sheet, tram.baseline(today))
      and plan.survey.limits == limits
      and plan == Plan(plan.survey)
  }

  baseline = tram.baseline(today)
  questions = sheet.open_questions(baseline, limits)
  Inspection {
    judged_sheet: sheet,
    limits,
    baseline,
    questions,
    marks: sheet_marks(sheet, baseline, limits),
    plan: if questions.is_empty() {
      sheet.survey(baseline, limits).map(survey => Plan(survey))
    } else {
      none
    },
  }
}

// An unfinished number that would be questioned is judged as if its box were still blank. So it
// gets no question yet, and its wheel isn't counted as measured.
pub fn Inspection.while_typing(
  unfinished: Field?,
  tram: Tram,
  sheet: Sheet,
  today: time.Date,
  limits: Limits,
) -> Inspection {
  var judged = copy sheet
  if unfinished is some(field) and sheet.question(field, tram.baseline(today), limits) is not none {
    judged.enter(field, "")
  }

  Inspection(tram, judged, today, limits)
}

pub fn Inspection.open_question(self, field: Field) -> Question? {
  if @questions.has(field) { @judged_sheet.question(field, @baseline, @limits) } else { none }
}

// The first box that's blank, can't be read or is questioned.
pub fn Inspection.next_to_do(self) -> Field? {
  @judged_sheet.fields()
    .first_where(field => @judged_sheet.value(field) is none or @questions.has(field))
}

// The size that a wheel is to be cut to, if there's a plan and it cuts that wheel.
pub fn Inspection.target(self, wheel: Int) -> Mm? {
  plan = try @plan
  if plan.jobs[wheel] == :cut { plan.sizes[wheel] } else { none }
}

// What the last visit ordered for a wheel.
pub fn Inspection.last_job(self, wheel: Int) -> Job {
  if @baseline is some(last) and last.has_wheel(wheel) { last.plan.jobs[wheel] } else { :leave }
}
