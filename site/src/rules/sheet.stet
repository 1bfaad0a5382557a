// An inspection that's being filled in.
import time
import ./layout { is_whole_tram }
import ./limits { Limits }
import ./measure { Field, Measure }
import ./plan { Survey }
import ./questions {
  Baseline, Question, axles_awaiting_replacement, is_believable, question_for, was_ordered_replaced,
}
import ./reading { Mm, Reading }
import ./visit { Visit }

// A box keeps the text as it was typed, so a slip can't leave an older number standing behind it.
pub data Entry { text: Text = "", is_rechecked: Bool = false }

pub data Row { diameter: Entry = Entry {}, flange: Entry = Entry {}, flat: Entry = Entry {} }

// `serials` has what's typed in each new axle's box.
pub data Sheet {
  rows: List<Row>,
  condemned: List<Int> = [],
  serials: Map<Int, Text> = Map(),
  remarks: Text = "",
} where is_whole_tram(rows.size)

pub type Refusal = unmeasured | questioned | unsigned | no_reason | added_bogie | no_limits

pub fn Row.entry(self, measure: Measure) -> edit Entry {
  match measure {
    :diameter => @diameter
    :flange => @flange
    :flat => @flat
  }
}

// A wheel counts as measured once all three of its boxes can be read. A blank flat isn't a 0.
pub fn Row.reading(self) -> Reading? {
  claim if @diameter.text.is_blank() or @flange.text.is_blank() or @flat.text.is_blank() {
    result is none
  }

  // Each number comes from its own box, and three good boxes are enough.
  claim match (
    Measure.diameter.read(@diameter.text),
    Measure.flange.read(@flange.text),
    Measure.flat.read(@flat.text),
  ) {
    (some(diameter), some(flange), some(flat)) => result == Reading { diameter, flange, flat }
    else => result is none
  }

  Reading {
    diameter: try Measure.diameter.read(@diameter.text),
    flange: try Measure.flange.read(@flange.text),
    flat: try Measure.flat.read(@flat.text),
  }
}

pub fn Sheet.blank(wheel_count: Size) -> Sheet { Sheet { rows: List.filled(wheel_count, Row {}) } }

// A sheet with these readings typed in, and nothing else.
pub fn Sheet.from_readings(readings: [Reading]) -> Sheet {
  rows = readings.map(reading => {
    Row {
      diameter: Entry { text: "{reading.diameter}" },
      flange: Entry { text: "{reading.flange}" },
      flat: Entry { text: "{reading.flat}" },
    }
  })

  Sheet { rows }
}

// Every box, in the order that they're filled in.
pub fn Sheet.fields(self) -> List<Field> {
  claim every field: Field { result.has(field) == (field.wheel < @rows.size) }
  claim every field in result { field.wheel < @rows.size }

  var fields = List<Field>()
  for wheel in 0..@rows.size {
    for measure in Measure.all { fields.push(Field { wheel, measure }) }
  }

  fields
}

// What's in a box, or none if the sheet has no such wheel. Claims use this in place of `entry`, so
// that they'd notice two boxes being mixed up.
pub spec fn box_at(sheet: Sheet, field: Field) -> Entry? {
  row = try sheet.rows.get(field.wheel)
  match field.measure {
    :diameter => row.diameter
    :flange => row.flange
    :flat => row.flat
  }
}

pub fn Sheet.entry(self, field: Field) -> Entry { @rows[field.wheel].entry(field.measure) }

pub fn Sheet.value(self, field: Field) -> Mm? { field.measure.read(@entry(field).text) }

// A recheck vouches for one number, so it lapses when the number changes.
pub fn Sheet.enter(edit self, field: Field, text: Str) {
  claim box_at(old self, field) is some(was)
    and box_at(self, field) is some(now)
    and now.text == text
    and now.is_rechecked
      == (was.is_rechecked and field.measure.read(text) == field.measure.read(was.text))
  claim differs_only_at(field, self, old self)

  is_rechecked = @entry(field).is_rechecked and field.measure.read(text) == @value(field)
  @rows[field.wheel].entry(field.measure) = Entry { text, is_rechecked }
}

pub fn Sheet.recheck(edit self, field: Field) {
  claim box_at(old self, field) is some(was)
    and box_at(self, field) == Entry { text: was.text, is_rechecked: true }
  claim differs_only_at(field, self, old self)

  @rows[field.wheel].entry(field.measure).is_rechecked = true
}

spec fn differs_only_at(field: Field, sheet: Sheet, earlier: Sheet) -> Bool {
  sheet.rows.size == earlier.rows.size
    and sheet.condemned == earlier.condemned
    and sheet.serials == earlier.serials
    and sheet.remarks == earlier.remarks
    and every other: Field {
      other == field or box_at(sheet, other) == box_at(earlier, other)
    }
}

pub fn Sheet.condemn(edit self, axle: Int, is_condemned: Bool) {
  claim every other: Int {
    @condemned.has(other) == if other == axle { is_condemned } else { (old @condemned).has(other) }
  }

  claim @rows == old @rows and @serials == old @serials and @remarks == old @remarks

  @condemned.retain(other => other != axle)
  if is_condemned { @condemned.push(axle) }
}

// Adds blank wheels at the rear, or drops the rear ones with all that's entered for their axles.
pub fn Sheet.resize(edit self, wheel_count: Size) {
  require is_whole_tram(wheel_count)
  claim @rows.size == wheel_count and is_resized_from(self, old self)

  if wheel_count == @rows.size { return }
  axles_kept = min(wheel_count, @rows.size) / 2
  @rows = List.filled_by(wheel_count, wheel => @rows.get(wheel) else Row {})
  @condemned.retain(axle => axle < axles_kept)
  @serials.retain((axle, _) => axle < axles_kept)
}

// Whether the sheet has the earlier one's remarks, and all that it had for the wheels and axles
// that they share, and nothing else.
pub spec fn is_resized_from(sheet: Sheet, earlier: Sheet) -> Bool {
  if sheet.rows.size == earlier.rows.size { return sheet == earlier }

  sheet.remarks == earlier.remarks
    and every wheel, row in sheet.rows {
      row == if wheel < earlier.rows.size { earlier.rows[wheel] } else { Row {} }
    }
    and every axle: Int {
      is_shared = axle * 2 < sheet.rows.size and axle * 2 < earlier.rows.size
      sheet.condemned.has(axle) == (is_shared and earlier.condemned.has(axle))
        and sheet.serials.get(axle) == if is_shared { earlier.serials.get(axle) } else { none }
    }
}

// Gives none while the axle's box is blank.
pub fn Sheet.serial(self, axle: Int) -> Text? {
  claim result
    == if @serials.get(axle) is some(typed) and not typed.trim().is_blank() {
      some(typed.trim())
    } else {
      none
    }

  serial = (try @serials.get(axle)).trim()
  if serial.is_blank() { none } else { serial }
}

// An axle that the tram no longer has needs no serial number, even if it was ordered replaced.
fn Sheet.axles_needing_serial(self, baseline: Baseline?) -> List<Int> {
  claim every axle: Int { result.has(axle) == needs_serial(self, axle, baseline) }

  axles_awaiting_replacement(baseline).filter(axle => axle < @rows.size / 2)
}

spec fn needs_serial(sheet: Sheet, axle: Int, baseline: Baseline?) -> Bool {
  was_ordered_replaced(axle, baseline) and axle < sheet.rows.size / 2
}

// These count as condemned, since nobody has said that they were changed.
pub fn Sheet.axles_without_serial(self, baseline: Baseline?) -> List<Int> {
  claim every axle: Int { result.has(axle) == lacks_serial(self, axle, baseline) }

  @axles_needing_serial(baseline).filter(axle => @serial(axle) is none)
}

spec fn lacks_serial(sheet: Sheet, axle: Int, baseline: Baseline?) -> Bool {
  needs_serial(sheet, axle, baseline) and sheet.serial(axle) is none
}

pub fn Sheet.question(self, field: Field, baseline: Baseline?, limits: Limits) -> Question? {
  question_for(field, try @value(field), baseline, limits)
}

pub spec fn is_in_doubt(sheet: Sheet, field: Field, baseline: Baseline?, limits: Limits) -> Bool {
  box_at(sheet, field) is some(entry)
    and field.measure.read(entry.text) is some(value)
    and not is_believable(field, value, baseline, limits)
}

pub spec fn is_vouched_for(sheet: Sheet, field: Field) -> Bool {
  box_at(sheet, field) is some(entry) and entry.is_rechecked
}

// Whether each reading that's hard to believe has been measured again.
pub spec fn is_beyond_doubt(sheet: Sheet, baseline: Baseline?, limits: Limits) -> Bool {
  every field: Field {
    if is_in_doubt(sheet, field, baseline, limits) { is_vouched_for(sheet, field) }
  }
}

// The readings that are hard to believe, whether or not they've been rechecked.
fn Sheet.questioned(self, baseline: Baseline?, limits: Limits) -> List<Field> {
  claim every field: Field {
    result.has(field) == is_in_doubt(self, field, baseline, limits)
  }

  @fields().filter(field => @question(field, baseline, limits) is not none)
}

pub fn Sheet.open_questions(self, baseline: Baseline?, limits: Limits) -> List<Field> {
  claim every field: Field {
    result.has(field)
      == (is_in_doubt(self, field, baseline, limits) and not is_vouched_for(self, field))
  }

  claim result.is_empty() == is_beyond_doubt(self, baseline, limits)

  @questioned(baseline, limits).filter(field => not @entry(field).is_rechecked)
}

pub fn Sheet.wheels_measured(self) -> Int { @rows.count(row => row.reading() is not none) }

pub fn Sheet.unmeasured_wheels(self) -> List<Int> {
  List.filled_by(@rows.size, wheel => wheel).filter(wheel => @rows[wheel].reading() is none)
}

pub spec fn is_measured(sheet: Sheet) -> Bool {
  every row in sheet.rows { row.reading() is not none }
}

// Whether the survey has just what's written on the sheet, wheel for wheel.
pub spec fn is_copy_of(survey: Survey, sheet: Sheet) -> Bool {
  survey.readings.size == sheet.rows.size
    and every wheel, row in sheet.rows { row.reading() == survey.readings[wheel] }
    and every axle: Int {
      sheet.condemned.has(axle)
        == (survey.condemned.has(axle) and not survey.without_serial.has(axle))
    }
}

// Whether it's a copy that condemns the axles that are ticked or lack a serial number, and no
// others. It goes by the present rules, even for a correction.
pub spec fn is_survey_of(survey: Survey, sheet: Sheet, baseline: Baseline?) -> Bool {
  is_copy_of(survey, sheet) and survey.rules == :windows_and_ranges and every axle: Int {
    survey.condemned.has(axle) == (sheet.condemned.has(axle) or lacks_serial(sheet, axle, baseline))
  }
}

pub fn Sheet.survey(self, baseline: Baseline?, limits: Limits) -> Survey? {
  claim (result is not none) == is_measured(self)
  claim if result is some(survey) {
    is_survey_of(survey, self, baseline) and survey.limits == limits
  }

  var readings = List<Reading>()
  for row in @rows { readings.push(try row.reading()) }
  without_serial = @axles_without_serial(baseline).filter(axle => not @condemned.has(axle))
  Survey {
    readings,
    condemned: @condemned + without_serial,
    without_serial,
    limits,
    rules: :windows_and_ranges,
  }
}

// Whether the visit has the serial number that was written for each new axle, and no others.
pub spec fn has_serials_of(visit: Visit, sheet: Sheet, baseline: Baseline?) -> Bool {
  every axle: Int {
    visit.serials.get(axle)
      == if needs_serial(sheet, axle, baseline) { sheet.serial(axle) } else { none }
  }
}

pub fn Sheet.signed(
  self,
  fitter: Str,
  day: time.Date,
  baseline: Baseline?,
  limits: Limits,
) -> Visit {
  claim succeeds
    == (is_measured(self) and is_beyond_doubt(self, baseline, limits) and not fitter.is_blank())
  claim if succeeds {
    is_survey_of(result.survey, self, baseline)
      and has_serials_of(result, self, baseline)
      and result.survey.limits == limits
  }

  claim if succeeds {
    result.day == day and result.fitter == fitter.trim() and result.remarks == @remarks.trim()
  }

  claim if succeeds { result.correction is none }

  // It lists each reading that was questioned, and never says of one that it was measured again
  // unless the fitter did.
  claim if succeeds {
    every field: Field {
      result.rechecked.has(field) == is_in_doubt(self, field, baseline, limits)
        and if result.rechecked.has(field) { is_vouched_for(self, field) }
    }
  }

  survey = @survey(baseline, limits) else fail Refusal.unmeasured
  if not @open_questions(baseline, limits).is_empty() { fail Refusal.questioned }
  if fitter.is_blank() { fail Refusal.unsigned }
  rechecked = @questioned(baseline, limits)
  var serials = Map<Int, Text>()
  for axle in @axles_needing_serial(baseline) {
    if @serial(axle) is some(serial) { serials[axle] = serial }
  }

  Visit { day, fitter: fitter.trim(), survey, rechecked, remarks: @remarks.trim(), serials }
}

// Whether the sheet has what was signed, and vouches for just the readings that were measured
// again.
pub spec fn is_reopened_from(sheet: Sheet, visit: Visit) -> Bool {
  is_copy_of(visit.survey, sheet)
    and sheet.serials == visit.serials
    and sheet.remarks == visit.remarks
    and every field: Field {
      is_vouched_for(sheet, field) == (field.wheel < sheet.rows.size and visit.rechecked.has(field))
    }
}

// The sheet that a visit was signed from.
pub fn Sheet.from_visit(visit: Visit) -> Sheet {
  claim is_reopened_from(result, visit)

  rows = List.filled_by(visit.survey.readings.size, wheel => {
    Row {
      diameter: signed_entry(visit, Field { wheel, measure: :diameter }),
      flange: signed_entry(visit, Field { wheel, measure: :flange }),
      flat: signed_entry(visit, Field { wheel, measure: :flat }),
    }
  })

  condemned = visit.survey.condemned.filter(axle => not visit.survey.without_serial.has(axle))
  Sheet { rows, condemned, serials: visit.serials, remarks: visit.remarks }
}

fn signed_entry(visit: Visit, field: Field) -> Entry {
  value = field.measure.in_reading(visit.survey.readings[field.wheel])
  Entry { text: "{value}", is_rechecked: visit.rechecked.has(field) }
}
