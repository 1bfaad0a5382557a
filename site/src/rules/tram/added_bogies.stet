// Which of a tram's bogies were added after a sheet was signed. Such a bogie may be another one
// than the sheet measured, even if it has the same name.
part of tram

// What a correction would falsely say: that these bogies were measured on this day.
pub data Backdating { bogies: List<Int>, day: time.Date }

pub fn Tram.bogies_added_since(self, index: Int) -> List<Int> {
  require index >= 0
  claim every bogie: Int {
    result.has(bogie) == (@bogies_kept_since(index) <= bogie < @bogies)
  }

  claim result.is_empty() == (@bogies_kept_since(index) == @bogies)

  bogies_between(@bogies_kept_since(index), @bogies)
}

// Those that were added since the latest sheet. A tram that has never been signed has none.
pub fn Tram.added_bogies(self) -> List<Int> { @bogies_added_since(@latest_index() else return []) }

// Why a correction is refused, if it is. That's the one that's open, or the one that reopening
// would start. A new sheet backdates nothing.
pub fn Tram.backdating(self) -> Backdating? {
  if @sheet is not none and @reopened is none { return none }
  first = @first_signature()
  (day, bogies) = (try @signed_sheet(first)?.day, @bogies_added_since(first))
  if bogies.is_empty() { none } else { Backdating { bogies, day } }
}

// How many bogies, from the front, have stayed on the tram ever since a sheet was signed. The
// sheets' lengths count too, since they're all that a tram from an earlier release has.
fn Tram.bogies_kept_since(self, index: Int) -> Int {
  require index >= 0
  claim result <= @bogies
  claim every later in index..@signed_count() { result <= fewest_under(self, later) }
  claim result == @bogies
    or any later in index..@signed_count() { result == fewest_under(self, later) }

  var kept: Int = @bogies
  for later in index..@signed_count() {
    kept = min(kept, @sheet_at(later).bogies())
    if @lengthened_from.get(later) is some(shortest) { kept = min(kept, shortest) }
  }

  kept
}

// A signed sheet's length, or the shortest that the tram was lengthened from before the next one.
spec fn fewest_under(tram: Tram, index: Int) -> Int {
  signed = tram.record()[index].survey.readings.size / 4
  if tram.lengthened_from.get(index) is some(shortest) { min(signed, shortest) } else { signed }
}
