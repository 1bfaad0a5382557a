import ../rules/layout { BogieCount }
import ../rules/sheets { sign_sheet, sound_sheet, vouched_for }

type Fate = latest | followed | superseded | reopened | corrected

test "at any length, a signed sheet gives each caution that's true, and no other" {
  (fate, is_order) = (Fate.all[each(0..5)], each(true, false))
  var tram = Tram("7", 2)
  sign_sheet(edit tram, sound_sheet([620; 8], condemned: if is_order { [0] } else { [] }))
  if fate is :followed | :superseded { tram.open_sheet() }
  if fate is :reopened | :corrected { tram.reopen() }
  if fate is :superseded | :corrected { sign_sheet(edit tram, vouched_for(sound_sheet([620; 8]))) }

  bogies = BogieCount(each(1..=3))
  was_shortened = each(true, false)
  if was_shortened { tram.change_length(1) }
  tram.change_length(bogies)
  caveat = caveat_for(tram, 0) else ""
  for (caution, is_true) in [
    ("later one is open", fate == :followed),
    ("has taken its place", fate is :superseded | :corrected),
    ("has been reopened", fate == :reopened),
    ("was corrected", fate == :corrected),
    ("It's for 2 bogies, and the tram now has {bogies}.", bogies != 2 and tram.signed_count() == 1),
    ("A bogie has been added", not is_order and bogies > if was_shortened { 1 } else { 2 }),
  ] {
    expect (caution, caveat.contains(caution)) == (caution, is_true)
  }
}
