// The depot's trams and limits, which are saved in the browser. Other files can read them, and can
// change them only by calling the functions here.
import json { Json }
import locale
import storage
import time
import ./rules/layout { BogieCount }
import ./rules/limits { Limits }
import ./rules/measure { Field }
import ./rules/sheet { Refusal, Sheet }
import ./rules/tram { Tram, TramNumber }
import ./samples { sample_trams }

// It has no limits unless the depot has set some, so that the examples never replace real ones.
pub data Backup { limits: Limits?, trams: List<Tram> }
pub Backup is Json { is_saved = true }

// What's kept under a tram's number.
pub type Stored = nothing | unreadable | tram(Tram)

// The default is none, so that saving the example limits still replaces damaged ones.
live saved_limits = storage.slot<Limits?>("limits", none, area: :unsent)
live has_had_samples = storage.slot("has-had-samples", false)
live records = storage.records<Tram>("trams", on.outside_change: note_outside_change())

pub var today = local_today()

// Whether another tab has saved while this one had changes that it couldn't. Those would go out
// with its next change, over the other tab's work, so it makes no more.
pub var is_overtaken = false

pub live limits = @saved_limits.value else Limits {}
pub live has_example_limits = @saved_limits.value is none
pub live are_limits_unreadable = @saved_limits.is_unreadable
pub live unreadable_trams = @records.unreadable
pub live are_limits_unsaved = @saved_limits.has_failed
pub live are_trams_unsaved = @records.has_failed
pub live is_loading = @records.is_loading
pub live are_trams_unavailable = @records.is_unavailable

// A tab that doesn't know what's saved could write over it.
live can_write = not @is_loading and not @are_trams_unavailable and not @is_overtaken

// Shorter numbers come first, so that 99 is before 100.
pub live trams = @records.all.values().sorted_by(tram => (tram.number.size, tram.number[..]))

fn local_today() -> time.Date {
  locale.local_date(Clock.now()) else panic("the clock is outside the calendar")
}

// A night shift keeps the page open past midnight.
task follow_the_date {
  loop {
    await sleep(1m)
    @today = local_today()
  }
}

task offer_samples {
  run while @can_write

  if @has_had_samples.value { return }
  @has_had_samples.set(true)
  if @trams.is_empty() { add_samples() }
}

fn note_outside_change() {
  if @records.has_failed { @is_overtaken = true }
}

// Every write to the trams goes through these three.
fn put(take tram: Tram) {
  if @can_write { @records.set(tram.number, tram) }
}

fn change_tram<E>(number: Str, change: fn(edit Tram) fails E) {
  if @can_write { @records.change(number, change) }
}

fn remove(number: Str) {
  if @can_write { @records.remove(number) }
}

pub fn set_limits(revised: Limits) { @saved_limits.set(revised) }

pub fn find(number: Str) -> Tram? { @records.all.get(number) }

pub fn stored(number: Str) -> Stored {
  if find(number) is some(tram) { return :tram(tram) }
  if @records.unreadable.has(number) { :unreadable } else { :nothing }
}

// A record that can't be read still holds its number, so that it isn't written over.
pub fn is_taken(number: Str) -> Bool { @records.all.has(number) or @records.unreadable.has(number) }

fn add(take tram: Tram) {
  if not is_taken(tram.number) { put(tram) }
}

pub fn add_tram(number: TramNumber, bogies: BogieCount) {
  var tram = Tram(number, bogies)
  tram.open_sheet()
  add(tram)
}

pub fn add_samples() {
  for tram in sample_trams(@today) { add(tram) }
}

pub fn open_sheet(number: Str) { change_tram(number, tram => tram.open_sheet()) }

fn change_sheet(number: Str, change: fn(edit Sheet)) {
  change_tram(number, tram => {
    var sheet = tram.sheet else return
    change(edit sheet)
    tram.update_sheet(sheet)
  })
}

pub fn enter(number: Str, field: Field, text: Str) {
  change_sheet(number, sheet => sheet.enter(field, text))
}

pub fn recheck(number: Str, field: Field) { change_sheet(number, sheet => sheet.recheck(field)) }

pub fn condemn(number: Str, axle: Int, is_condemned: Bool) {
  change_sheet(number, sheet => sheet.condemn(axle, is_condemned))
}

pub fn set_serial(number: Str, axle: Int, text: Str) {
  change_sheet(number, sheet => sheet.serials[axle] = text)
}

pub fn set_remarks(number: Str, remarks: Str) {
  change_sheet(number, sheet => sheet.remarks = remarks)
}

pub fn sign(number: Str, fitter: Str, reason: Str) {
  // The examples stand in for damaged limits, and their scrap size may be below the depot's.
  if @are_limits_unreadable { fail Refusal.no_limits }

  @today = local_today()
  (day, depot_limits) = (@today, @saved_limits.value)
  change_tram(number, tram => tram.sign(fitter, day, depot_limits, reason: reason))
}

// It never takes a bogie off, so it needs no question.
pub fn lengthen(number: Str, bogies: BogieCount) {
  claim before Tram.change_length(tram, length) { length > tram.bogies }

  change_tram(number, tram => if bogies > tram.bogies { tram.change_length(bogies) })
}

pub fn shorten(number: Str, bogies: BogieCount) {
  change_tram(number, tram => tram.change_length(bogies))
}

pub fn discard_sheet(number: Str) { change_tram(number, tram => tram.discard_sheet()) }

pub fn reopen(number: Str) { change_tram(number, tram => tram.reopen()) }

pub fn remove_tram(number: Str) { remove(number) }

pub fn backup() -> Backup { Backup { limits: @saved_limits.value, trams: @trams } }

// A tram that isn't in the backup stays as it is.
pub fn restore(saved: Backup) {
  if saved.limits is some(restored) { set_limits(restored) }
  for tram in saved.trams { put(tram) }
}
