// A tram's signed sheets, and what they say of it. They're indexed in the order of signing, so a
// correction comes just after the sheet that it corrects. A sheet that has been reopened is always
// among them, and is still the latest.
part of tram

// The signed sheets, for claims to speak of.
spec fn Tram.record(self) -> [Visit] { all_signed(@visits, @reopened) }

pub fn Tram.signed_sheets(self) -> List<Visit> {
  claim result == @record()

  var signed = copy @visits
  if @reopened is some(visit) { signed.push(visit) }
  signed
}

pub fn Tram.signed_sheet(self, index: Int) -> read Visit? {
  claim result == @record().get(index)

  if index == @visits.size and @reopened is some(visit) { return visit }
  @visits.get(index)
}

pub fn Tram.signed_count(self) -> Int {
  claim result == @record().size

  if @reopened is none { @visits.size } else { @visits.size + 1 }
}

pub fn Tram.latest_index(self) -> Int? {
  claim result == if @record().is_empty() { none } else { some(@record().size - 1) }

  if @signed_count() == 0 { none } else { @signed_count() - 1 }
}

pub fn Tram.latest_sheet(self) -> read Visit? {
  claim result == @record().last()

  @signed_sheet(try @latest_index())
}

// For an index that's known to be a signed sheet's.
fn Tram.sheet_at(self, index: Int) -> read Visit {
  claim identical(result, @record()[index])

  @signed_sheet(index) else panic("it's one of the signed sheets")
}

pub fn Tram.was_corrected(self, index: Int) -> Bool {
  claim result == (@record().get(index + 1) is some(next) and next.correction is not none)

  @signed_sheet(index + 1) is some(next) and next.correction is not none
}

// The signed sheets that still count, which is one for each time that the tram was measured.
pub fn Tram.uncorrected_sheets(self) -> List<Visit> {
  var kept = List<Visit>()
  for index, visit in @signed_sheets() {
    if not @was_corrected(index) { kept.push(visit) }
  }

  kept
}

// Which signed sheet gave the latest one its day of measuring: the last that isn't a correction.
pub fn Tram.first_signature(self) -> Int {
  claim result == 0 or (0 < result < @record().size and @record()[result].correction is none)
  claim every later in result + 1..@record().size { @record()[later].correction is not none }

  for index in reverse 1..@signed_count() {
    if not @was_corrected(index - 1) { return index }
  }

  0
}

// Which signed sheet the open sheet follows, or the next one will. A correction follows the same
// one as the sheet that it corrects.
pub fn Tram.sheet_before(self) -> Int? {
  // A reopened sheet doesn't follow itself.
  spec candidates = if @reopened is none { @record().size } else { @record().size - 1 }
  claim if result is some(index) { 0 <= index < candidates and not @was_corrected(index) }
  claim every later in 0..candidates { later <= (result else -1) or @was_corrected(later) }

  if @reopened is none { return @latest_index() }
  first = @first_signature()
  if first == 0 { none } else { first - 1 }
}

// A reopened sheet's wheels were measured on the day that it was first signed.
pub fn Tram.day_of_measuring(self, today: time.Date) -> time.Date {
  claim result == if @reopened is some(visit) { visit.day } else { today }

  @reopened?.day else today
}

pub fn Tram.status(self) -> Status {
  claim (result == :passed)
    == (@sheet is none
      and @record().last() is some(last)
      and is_pass(last.survey)
      and @bogies_kept_since(@record().size - 1) == @bogies)

  // A tram with an unmeasured wheel isn't passed, even if the wheel was added after its pass.
  claim if result == :passed {
    every wheel in 0..@wheel_count() { @record().last()?.survey.readings.get(wheel) is not none }
  }

  // No change of length makes a work order go away.
  claim (result == :work_ordered)
    == (@sheet is none and @record().last() is some(last) and not is_pass(last.survey))

  if @sheet is not none { return :in_progress }
  latest = @latest_sheet() else return :uninspected
  if not is_pass(latest.survey) { return :work_ordered }
  if @added_bogies().is_empty() { :passed } else { :uninspected }
}

// It goes by the order of signing, even if the clock was wrong on an earlier visit.
pub fn Tram.baseline(self, today: time.Date) -> Baseline? {
  claim never panics
  claim (result is none) == (@sheet_before() is none)
  claim if result is some(baseline) and @sheet_before() is some(index) {
    is_baseline_from(baseline, @record()[index], @day_of_measuring(today)) and every axle: Int {
      baseline.awaiting_replacement.has(axle) == any order: Int { @order_stands(order, axle) }
    }
  }

  Baseline(@sheet_at(try @sheet_before()), @day_of_measuring(today), @awaiting_replacement())
}
