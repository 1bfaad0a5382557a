import ../rules/layout { BogieCount }
import ../rules/plan { Survey }
import ../rules/sheet { Sheet }
import ../rules/surveys { day, sound_survey }
import ../rules/visit { Visit }

type Fate = latest | followed | superseded | reopened | corrected

fn sign_two_bogies(edit tram: Tram, condemned: List<Int>) {
  (today, survey) = (day("2027-03-01"), Survey { ..sound_survey([620; 8]), condemned })
  tram.open_sheet()
  var written = Sheet.from_visit(Visit { day: today, fitter: "", survey })
  for field in written.fields() { written.recheck(field) }
  tram.update_sheet(written)
  tram.sign("Ana", today, none, reason: "A slip")
}

test "at any length, a signed sheet gives each caution that's true, and no other" {
  (fate, is_order) = (Fate.all[each(0..5)], each(true, false))
  var tram = Tram("7", 2)
  sign_two_bogies(edit tram, if is_order { [0] } else { [] })
  if fate is :followed | :superseded { tram.open_sheet() }
  if fate is :reopened | :corrected { tram.reopen() }
  if fate is :superseded | :corrected { sign_two_bogies(edit tram, []) }

  bogies = BogieCount(each(1..=3))
  was_shortened = each(true, false)
  if was_shortened { tram.change_length(1) }
  tram.change_length(bogies)
  standing = standing_of(tram, 0) else ""
  for (caution, is_true) in [
    ("later one is open", fate == :followed),
    ("has taken its place", fate is :superseded | :corrected),
    ("has been reopened", fate == :reopened),
    ("was corrected", fate == :corrected),
    ("It's for 2 bogies, and the tram now has {bogies}.", bogies != 2 and tram.signed_count() == 1),
    ("A bogie has been added", not is_order and bogies > if was_shortened { 1 } else { 2 }),
  ] {
    expect (caution, standing.contains(caution)) == (caution, is_true)
  }
}
