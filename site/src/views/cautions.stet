// What someone should know about a plan before working from it.
import locale
import ../rules/tram { Backdating, Tram }
import ../rules/visit { is_pass }
import ./wording { bogie_list }

// `caveat` says why the plan may not speak for the tram as it is now. It may be unsigned, or have
// been reopened or followed by another sheet. It may be for another length, or be a pass that
// doesn't cover a bogie that was added since.
pub data Cautions { is_sample: Bool, has_example_limits: Bool, caveat: Text? }

pub fn caveat_for(tram: Tram, index: Int) -> Text? {
  var cautions = List<Text>()
  is_latest = index == tram.latest_index()
  if tram.was_corrected(index) {
    cautions.push("It was corrected, and a later one has taken its place.")
  } else if not is_latest {
    cautions.push("A later one has taken its place.")
  } else if tram.reopened is not none {
    cautions.push("It has been reopened.")
  } else if tram.sheet is not none {
    cautions.push("A later one is open.")
  }

  visit = try tram.signed_sheet(index)
  if is_latest and visit.bogies() != tram.bogies {
    cautions.push(
      "It's for {visit.bogies().with_noun("bogie")}, and the tram now has {tram.bogies}."
    )
  }

  added = tram.bogies_added_since(index)
  if not added.is_empty() and is_pass(visit.survey) {
    cautions.push("A bogie has been added since, so this pass doesn't cover {bogie_list(added)}.")
  }

  if cautions.is_empty() { none } else { "{sheet_name(tram, index)} {cautions.join(" ")}" }
}

pub fn why_no_correction(backdating: Backdating) -> Text {
  "No correction can be signed while the tram has {bogie_list(backdating.bogies)}, added since the sheet was signed. "
    + "The new readings would be backdated to {locale.date(backdating.day)}. A new inspection is needed."
}

pub fn sheet_name(tram: Tram, index: Int) -> Text { "Sheet {index + 1} of {tram.signed_count()}." }

pub view CautionMarks(cautions: Cautions) {
  if cautions.is_sample or cautions.has_example_limits {
    <div class="row">
      if cautions.is_sample { <b class="caution">"Sample tram"</b> }
      if cautions.has_example_limits { <b class="caution">"Example limits"</b> }
    </div>
  }
}
