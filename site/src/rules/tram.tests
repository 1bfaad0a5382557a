import ./measure { Field, Measure }
import ./plan { Survey }
import ./reading { Diameter }
import ./sheets { fill_sheet, sign_sheet, sound_sheet, vouched_for }
import ./surveys { day, sound_survey }

const first_diameter = Field { wheel: 0, measure: :diameter }

test "any one box that's blank or unreadable stops the signature" {
  var tram = Tram("1", 1), written = sound_sheet([620, 620, 620, 620])
  written.enter(Field { wheel: each(0..4), measure: Measure.all[each(0..3)] }, each("", "x", "-1"))
  expect sign_sheet(edit tram, written) fails :unmeasured
  expect tram.status() == :in_progress
}

test "a tram that needs a cut passes only once it's been cut and measured again" {
  var tram = Tram("1", 1)
  expect tram.status() == :uninspected
  expect sign_sheet(edit tram, sound_sheet([622, 620, 620, 620]), fitter: " ") fails :unsigned
  sign_sheet(edit tram, sound_sheet([622, 620, 620, 620]))
  expect tram.status() == :work_ordered
  sign_sheet(edit tram, sound_sheet([621, 620, 620, 620]))
  expect tram.status() == :passed
}

test "a recheck answers a question until the number changes" {
  var tram = Tram("1", 1), written = sound_sheet([621, 620, 620, 620])
  sign_sheet(edit tram, sound_sheet([620, 620, 620, 620]))
  expect sign_sheet(edit tram, written) fails :questioned

  written.recheck(first_diameter)
  written.enter(first_diameter, "622")
  expect sign_sheet(edit tram, written) fails :questioned

  written.recheck(first_diameter)
  written.enter(first_diameter, "622.0")
  sign_sheet(edit tram, written)
  expect tram.visits[1].rechecked == [first_diameter]
}

test "a sheet is judged against the visit that was signed last, whatever the dates say" {
  var tram = Tram("1", 1)
  sign_sheet(edit tram, sound_sheet([620, 620, 620, 620]), on_day: each("2026-12-01", "2099-01-01"))
  sign_sheet(edit tram, sound_sheet([618, 618, 618, 618]))
  expect sign_sheet(edit tram, sound_sheet([620, 620, 620, 620])) fails :questioned
  expect sign_sheet(edit tram, sound_sheet([616, 616, 616, 616])) succeeds
}

test "a sheet can't be signed twice" {
  var tram = Tram("1", 1)
  sign_sheet(edit tram, sound_sheet([620, 620, 620, 620]))
  expect tram.sign("Bo", day("2027-01-01"), Limits {}) fails :unmeasured
  expect tram.visits.map(visit => visit.fitter) == ["Ana"]
}

test "reopening brings back the latest sheet, and doing it twice loses nothing" {
  var tram = Tram("1", 1)
  written = Sheet { ..sound_sheet([619, 620, 620, 620]), condemned: [1], remarks: "Cracked" }
  sign_sheet(edit tram, sound_sheet([620, 620, 620, 620]))
  sign_sheet(edit tram, written)
  tram.reopen()
  tram.reopen()
  tram.open_sheet()
  expect tram.sheet == written and tram.visits.size == 1
}

test "a reopened sheet vouches only for the reading that was measured again" {
  var tram = Tram("1", 1), written = sound_sheet([621, 620, 620, 620])
  sign_sheet(edit tram, sound_sheet([620, 620, 620, 620]))
  written.recheck(first_diameter)
  sign_sheet(edit tram, written)
  tram.reopen()
  expect tram.sheet == written

  tram.sign("Bo", day("2027-01-02"), Limits {}, reason: "A slip")
  expect tram.visits.map(visit => visit.rechecked) == [[], [first_diameter], [first_diameter]]
}

test "a saved tram isn't loaded if its visit has part of a bogie, or its open sheet another length" {
  var tram = Tram("1", 1)
  sign_sheet(edit tram, sound_sheet([621, 620, 620, 620]))
  tram.open_sheet()
  saved = json.encode(tram)
  expect json.try_decode<Tram>(saved) == tram
  expect json.try_decode<Tram>(saved.replace(`"bogies":1`, `"bogies":2`)) is none
  expect json.try_decode<Tram>(saved.replace(`{"diameter":621.0,"flange":20.0,"flat":0.0},`, ""))
    is none
}

test "a saved correction isn't loaded unless it has the day of the sheet that it corrects" {
  var tram = Tram("1", 1)
  sign_sheet(edit tram, sound_sheet([620, 620, 620, 620]))
  tram.reopen()
  tram.sign("Bo", day("2027-06-09"), Limits {}, reason: "A slip")
  if each(true, false) { tram.reopen() }
  saved = json.encode(tram)
  expect json.try_decode<Tram>(saved) == tram
  expect json.try_decode<Tram>(saved.replace(`01-01","fitter":"Bo`, `06-09","fitter":"Bo`)) is none
}

test "a sheet that was saved without its rules has the first ones, and its correction the present" {
  var tram = Tram("1", 1)
  sign_sheet(edit tram, sound_sheet([620, 620, 620, 620]))
  saved = json.encode(tram).replace(`,"rules":"windows_and_ranges"`, "")
  tram = json.decode<Tram>(saved)
  tram.reopen()
  tram.sign("Bo", day("2027-01-02"), Limits {}, reason: "A slip")
  expect tram.visits.map(visit => visit.survey.rules) == [:exact_sizes, :windows_and_ranges]

  // The first rules had neither of the lathe's limits.
  name = each("lathe_tolerance", "least_cut")
  expect json.try_decode<Tram>(saved.replace("{name}\":0.0", "{name}\":0.2")) is none
}

test "whatever an axle was to be replaced for, sound readings alone never pass it" {
  var faulty = sound_survey([582; 8])
  wheel = each(0..8)
  match each(0..4) {
    0 => faulty.condemned = [wheel / 2]
    1 => faulty.readings[wheel].diameter = 579.9
    2 => faulty.readings[wheel].flange = 17
    else => faulty.readings[wheel].flat = 60
  }

  var tram = Tram("1", 2)
  ordered = Sheet { ..Sheet.from_readings(faulty.readings), condemned: faulty.condemned }
  sign_sheet(edit tram, vouched_for(ordered))
  written = vouched_for(sound_sheet([each(Diameter(582), 586, 660); 8]))

  // Nor does a second try, whether it's a new sheet or a correction.
  for _ in 0..2 {
    sign_sheet(edit tram, written)
    expect tram.status() == :work_ordered
    expect tram.visits.last()?.plan().replaced_axles() == [wheel / 2]
    if each(true, false) { tram.reopen() }
  }
}

test "of the axles that were ordered replaced, only those on the sheet need a serial number" {
  today = day("2027-01-01")
  survey = Survey { ..sound_survey([620; 8]), condemned: [1, 2] }
  baseline = Baseline(Visit { day: today, fitter: "Ana", survey }, today, [1, 2])
  var written = vouched_for(sound_sheet([620; 4]))
  expect written.signed("Ana", today, baseline, Limits {}).survey.condemned == [1]

  written.serials[1] = "AX-2"
  expect is_pass(written.signed("Ana", today, baseline, Limits {}).survey)
}

test "from any length to any other and back, a sheet keeps just what's on the bogies that stayed" {
  (from, to) = (BogieCount(each(1..=6)), BogieCount(each(1..=6)))
  var tram = Tram("1", from)
  fill_sheet(edit tram, entered_on(from, from))
  tram.change_length(to)
  expect tram.sheet == entered_on(min(from, to), to)
  tram.change_length(from)
  expect tram.sheet == entered_on(min(from, to), from)
}

// A sheet of this length with remarks, on which the first bogies have something of every kind.
fn entered_on(first_bogies: Int, length: Int) -> Sheet {
  var written = Sheet { ..Sheet.blank(length * 4), remarks: "Noisy" }
  for field in Sheet.blank(first_bogies * 4).fields() {
    written.enter(field, "{field.wheel} {field.measure.name}")
    written.recheck(field)
    written.condemn(field.wheel / 2, true)
    written.serials[field.wheel / 2] = "AX-{field.wheel / 2}"
  }

  written
}

test "a pass covers a shorter tram but not a longer one, and a work order stands for both" {
  var passed = Tram("1", 2), ordered = Tram("2", 2)
  sign_sheet(edit passed, sound_sheet([620; 8]))
  sign_sheet(edit ordered, sound_sheet([620; 8], condemned: [3]))
  bogies = BogieCount(each(1..=3))
  passed.change_length(bogies)
  ordered.change_length(bogies)
  expect passed.status() == if bogies == 3 { :uninspected } else { :passed }
  expect ordered.status() == :work_ordered
  expect json.try_decode<Tram>(json.encode(ordered)) == ordered
}

test "a reopened sheet has the present length, whether that changed before or after" {
  var tram = Tram("1", 2)
  sign_sheet(edit tram, sound_sheet([620; 8], condemned: [3]))
  (order, bogies) = (tram.visits[0], each(BogieCount(1), 3))
  if each(true, false) { tram.reopen() }
  tram.change_length(bogies)
  tram.reopen()

  if bogies == 1 {
    expect tram.sheet == sound_sheet([620; 4])
    tram.sign("Bo", day("2027-01-02"), Limits {}, reason: "It has one bogie")
    expect tram.status() == :passed
  } else {
    expect tram.sheet?.unmeasured_wheels() == [8, 9, 10, 11] and tram.sheet?.condemned == [3]
    expect tram.sign("Bo", day("2027-01-02"), Limits {}, reason: "It has three") fails :added_bogie
    tram.discard_sheet()
    expect tram.bogies == 3
  }

  expect tram.visits[0] == order
}
