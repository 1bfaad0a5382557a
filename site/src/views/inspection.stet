// An open sheet, with all that the screens work out from it.
import time
import ../rules/limits { Limits }
import ../rules/marks { Mark, sheet_marks }
import ../rules/measure { Field }
import ../rules/plan { Plan }
import ../rules/questions { Baseline, Question }
import ../rules/sheet { Sheet }
import ../rules/tram { Tram }

pub data Inspection {
  sheet: Sheet,
  limits: Limits,
  baseline: Baseline?,
  questions: List<Field>,
  marks: List<Mark>,
  plan: Plan?,
}

pub fn Inspection.new(tram: Tram, sheet: Sheet, today: time.Date, limits: Limits) -> Inspection {
  baseline = tram.baseline(today)
  Inspection {
    sheet,
    limits,
    baseline,
    questions: sheet.open_questions(baseline, limits),
    marks: sheet_marks(sheet, baseline, limits),
    plan: sheet.survey(limits).map(survey => Plan(survey)),
  }
}

pub fn Inspection.open_question(self, field: Field) -> Question? {
  if @questions.has(field) { @sheet.question(field, @baseline, @limits) } else { none }
}

// The first box that's blank, can't be read or is questioned.
pub fn Inspection.next_to_do(self) -> Field? {
  @sheet.fields().first_where(field => @sheet.value(field) is none or @questions.has(field))
}
