// A tram, with its signed sheets and the sheet that's open on it. This file has all that changes a
// tram, and its parts only look back through the signed sheets.
part tram/record, tram/added_bogies, tram/orders

import json { Json }
import time
import ./layout { BogieCount, bogies_between }
import ./limits { Limits }
import ./questions { Baseline, is_baseline_from, was_ordered_replaced }
import ./sheet {
  Refusal, Row, Sheet, has_serials_of, is_beyond_doubt, is_measured, is_reopened_from,
  is_resized_from, is_survey_of,
}
import ./visit { Correction, Visit, is_pass }

// A tram's number is also part of its address and of its files' names.
pub type TramNumber = Text
  where 1 <= it.size <= 12 and it.bytes.all(c => c is '0'..='9' | 'A'..='Z' | '-')

pub type Status = uninspected | in_progress | work_ordered | passed

// Other files can only give a tram a new signed sheet by calling `sign`. Each has the length that
// the tram had then, and the open sheet has the present one.
pub type Tram {
  pub readonly number: TramNumber,
  pub readonly bogies: BogieCount,

  // The signed sheets as they're saved, which is without `reopened`. So read them by `signed_sheet`
  // and its neighbors in tram/record.stet, which have them all.
  visits: List<Visit> = [],

  pub readonly sheet: Sheet? = none,
  pub is_sample: Bool = false,

  // The latest signed sheet, if the open sheet is a correction of it.
  pub readonly reopened: Visit? = none,

  // This is how a bogie that was taken off and put back is told from one that stayed, since both
  // leave the length as it was signed. For each signed sheet, by its index, it has the shortest
  // that the tram was lengthened from while that sheet was the latest.
  lengthened_from: Map<Int, BogieCount> = Map(),
}
  claim if @sheet is some(open) { open.rows.size == @bogies * 4 }
  claim @reopened is none or @sheet is not none
  claim every method except [change_length] {
    @bogies == old @bogies and @lengthened_from == old @lengthened_from
  }
  // A correction has the day of the sheet that it corrects, and so of the first signature.
  claim every index, visit in @visits {
    visit.correction is none or (index > 0 and visit.day == @visits[index - 1].day)
  }
  claim if @reopened is some(visit) { visit.correction is none or @visits.last()?.day == visit.day }
  // No signed sheet is ever lost or altered.
  claim every method {
    keeps_all(all_signed(old @visits, old @reopened), all_signed(@visits, @reopened))
  }
  // Nothing but a signature adds one, whatever is done to the open sheet.
  claim every method except [sign] {
    all_signed(@visits, @reopened) == all_signed(old @visits, old @reopened)
  }
  claim every index, _ in @lengthened_from { index < all_signed(@visits, @reopened).size }

pub Tram is Json

spec fn all_signed(visits: [Visit], reopened: Visit?) -> [Visit] {
  if reopened is some(visit) { visits + [visit] } else { visits }
}

spec fn keeps_all(earlier: [Visit], later: [Visit]) -> Bool {
  earlier.size <= later.size and every index, visit in earlier { later[index] == visit }
}

pub fn Tram.new(number: TramNumber, bogies: BogieCount) -> Tram { Tram { number, bogies } }

pub fn Tram.wheel_count(self) -> Size { @bogies * 4 }

pub fn Tram.open_sheet(edit self) {
  // A sheet that's open is kept. A new one is blank, so no old reading or serial number can stand
  // in for a new one.
  claim @sheet is some(open)
    and if old @sheet is some(kept) {
      open == kept
    } else {
      open.serials.is_empty() and every row in open.rows { row == Row {} }
    }

  if @sheet is none { @sheet = Sheet.blank(@wheel_count()) }
}

// It does nothing if the sheet has been closed meanwhile, as it may have been in another tab.
pub fn Tram.update_sheet(edit self, take updated: Sheet) {
  require updated.rows.size == @bogies * 4

  if @sheet is not none { @sheet = updated }
}

// Bogies are added or taken off at the rear, so the other wheels keep their names.
pub fn Tram.change_length(edit self, bogies: BogieCount) {
  claim identical(self, Tram {
    ..old self,
    bogies,
    sheet: @sheet,
    lengthened_from: @lengthened_from,
  })

  claim if bogies == old @bogies { identical(self, old self) }
  claim match old @sheet {
    none => @sheet is none
    some(earlier) => @sheet is some(open) and is_resized_from(open, earlier)
  }

  // Nobody has measured a bogie that has just been added, whatever it's called.
  claim if bogies > old @bogies { @status() != :passed }

  // Nor does any signed sheet ever cover it, though each still covers the bogies that remain.
  claim every index in 0..@signed_count() {
    @bogies_kept_since(index) == min(bogies, (old self).bogies_kept_since(index))
  }

  // The fitter never has to enter anything again for a wheel that remains, or for its axle.
  claim if old @sheet is some(earlier) {
    @sheet is some(open) and every wheel in 0..min(bogies, old @bogies) * 4 {
      open.rows[wheel] == earlier.rows[wheel]
        and open.condemned.has(wheel / 2) == earlier.condemned.has(wheel / 2)
        and open.serials.get(wheel / 2) == earlier.serials.get(wheel / 2)
    }
  }

  if bogies > @bogies and @latest_index() is some(latest) {
    @lengthened_from[latest] = min(@bogies, @lengthened_from.get(latest) else @bogies)
  }

  @bogies = bogies
  if edit @sheet is some(open) { open.resize(bogies * 4) }
}

pub fn Tram.discard_sheet(edit self) {
  claim @sheet is none and @visits == all_signed(old @visits, old @reopened)

  if @reopened.take() is some(visit) { @visits.push(visit) }
  @sheet = none
}

// Signing a reopened sheet makes a correction, which needs a reason. If the depot has no limits,
// the examples apply.
pub fn Tram.sign(
  edit self,
  fitter: Str,
  today: time.Date,
  depot_limits: Limits?,
  reason: Str = "",
) {
  spec applied = depot_limits else Limits {}
  claim never panics

  // A good sheet is accepted, and no other. It's judged against the sheet before it.
  claim succeeds
    == (old @sheet is some(written)
      and is_measured(written)
      and is_beyond_doubt(written, (old self).baseline(today), applied)
      and not fitter.is_blank()
      and (old @reopened is none
        or (not reason.is_blank()
          and (old self).bogies_kept_since((old self).first_signature()) == @bogies)))

  // A tram with an unmeasured wheel can't be signed off, and what's signed is what was written.
  claim if succeeds {
    old @sheet is some(written)
      and is_measured(written)
      and @visits.last() is some(visit)
      and is_survey_of(visit.survey, written, (old self).baseline(today))
      and has_serials_of(visit, written, (old self).baseline(today))
      and visit.survey.readings.size == @bogies * 4
      and visit.survey.limits == applied
      and visit.has_example_limits == (depot_limits is none)
      and visit.fitter == fitter.trim()
      and @visits == all_signed(old @visits, old @reopened) + [visit]
  }

  // No tram is passed while it has an axle that was ordered replaced, with no serial number. That
  // goes for any order, however many sheets and corrections have since lacked the axle.
  claim if succeeds and @status() == :passed and (old self).sheet_before() is some(before) {
    every order in 0..=before {
      every axle in (old @visits)[order].plan().replaced_axles() {
        axle >= @bogies * 2
          or (any later in order + 1..=before { axle < (old @visits)[later].bogies() * 2 })
          or (@visits.last()?.serials.get(axle) is some(serial) and not serial.is_blank())
      }
    }
  }

  // Old readings can't be passed off as today's.
  claim if succeeds and @visits.last() is some(visit) {
    match old @reopened {
      none => visit.day == today and visit.correction is none
      some(earlier) => visit.day == earlier.day
        and visit.correction == Correction { day: today, reason: reason.trim() }
    }
  }

  // Nor can new readings be passed off as old ones. A correction has only bogies that were on the
  // sheet that it corrects, and have been on the tram ever since.
  claim if succeeds and old @reopened is some(earlier) {
    earlier.bogies() >= @bogies and (old self).bogies_kept_since((old @visits).size) == @bogies
  }

  // It covers every bogie that the tram has.
  claim if succeeds { @bogies_kept_since(@visits.size - 1) == @bogies }

  // The sheet is closed, and a visit that it was reopened from can't come back over it.
  claim if succeeds { @sheet is none and @reopened is none }

  claim if fails { identical(self, old self) }

  open = @sheet else fail Refusal.unmeasured
  if @backdating() is not none { fail Refusal.added_bogie }

  // The baseline has each axle that the claim about serial numbers speaks of.
  baseline = @baseline(today)
  spec last = @sheet_before() else -1
  prove every order in 0..=last {
    every axle in 0..@bogies * 2 {
      not @visits[order].survey.replaces(axle)
        or (any later in order + 1..=last { axle < @visits[later].bogies() * 2 })
        or (@order_stands(order, axle) and was_ordered_replaced(axle, baseline))
    }
  }

  var visit = open.signed(fitter, @day_of_measuring(today), baseline, depot_limits else Limits {})
  visit.has_example_limits = depot_limits is none
  if @reopened is not none and reason.is_blank() { fail Refusal.no_reason }
  if @reopened.take() is some(earlier) {
    visit.correction = Correction { day: today, reason: reason.trim() }
    @visits.push(earlier)
  }

  @visits.push(visit)
  @sheet = none
}

// Opens a copy of the latest signed sheet, so that a mistake can be put right. The copy has the
// tram's present length.
pub fn Tram.reopen(edit self) {
  claim if old @sheet is none and (old @visits).last() is some(latest) {
    @sheet is some(open)
      and is_resized_from(open, Sheet.from_visit(latest))
      and (latest.survey.readings.size != @bogies * 4 or is_reopened_from(open, latest))
      and @visits + [latest] == old @visits
  } else {
    identical(self, old self)
  }

  if @sheet is none and @visits.pop() is some(visit) {
    var open = Sheet.from_visit(visit)
    open.resize(@bogies * 4)
    @sheet = open
    @reopened = visit
  }
}

// Otherwise a work order could be wiped out, leaving an older pass to speak for the tram.
pub proof fn reopening_can_be_undone(tram: Tram) {
  require tram.sheet is none

  claim if reopened_and_discarded(tram) returns restored { restored.visits == tram.visits }
}

fn reopened_and_discarded(tram: Tram) -> Tram {
  var changed = tram
  changed.reopen()
  changed.discard_sheet()
  changed
}
