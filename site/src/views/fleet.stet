// The first screen, which has a card for each tram.
import icons { Icon }
import locale
import ../depot
import ../rules/marks { Mark, tram_marks }
import ../rules/plan { Plan }
import ../rules/questions { Baseline }
import ../rules/sheet { Sheet }
import ../rules/tram { Tram }
import ./add_tram { AddTram }
import ./asking { ask_about }
import ./backup { BackupButtons }
import ./status_badge { StatusBadge }
import ./tram_drawing { TramDrawing }
import ./tram_page { Stage }
import ./wording { work_summary }

pub view Fleet() {
  var is_adding = false
  var search = ""
  live found = depot.trams.filter(tram => tram.number.contains(@search.trim().upper_ascii()))

  <header>
    <hgroup>
      <h1>"Every wheel matched, with the least steel cut"</h1>
      <p>"Enter a tram's wheel readings. Get a target for each wheel, and the axles to replace."</p>
    </hgroup>
    <div class="tools">
      <input type="search" aria-label="Find a tram" placeholder="Find a tram" value={edit @search}/>
      <button class="primary" on.click={@is_adding = true}>
        <Icon name={icons.plus}/>"Add a tram"
      </button>
    </div>
  </header>
  if depot.trams.is_empty() {
    <div class="empty">
      <p>"There are no trams yet. Add one to begin its first inspection."</p>
      <button on.click={depot.add_samples()}>"Show me some samples"</button>
    </div>
  } else if @found.is_empty() {
    <p class="empty">"No tram has “{@search.trim()}” in its number."</p>
  }
  <ul class="fleet">
    for tram in @found key tram.number { <TramCard tram={tram}/> }
  </ul>
  if not @found.is_empty() {
    <ul class="legend" aria-label="Wheel colors">
      for mark in Mark.all { <li data-mark={mark}>{mark.label}</li> }
    </ul>
  }
  <footer class="row">
    <p class="muted">"Everything is kept in this browser, and nothing is sent anywhere."</p>
    <BackupButtons/>
    if depot.trams.any(tram => tram.is_sample) {
      <button class="small" on.click={remove_samples()}>"Remove the samples"</button>
    }
  </footer>
  if @is_adding { <AddTram on.close={@is_adding = false}/> }
}

action remove_samples() {
  skip if running

  detail = "Anything that you've entered on them goes too. Your own trams stay."
  numbers = depot.trams.filter(tram => tram.is_sample).map(tram => tram.number)
  if await ask_about(numbers, "Remove the sample trams?", detail, "Remove") {
    for number in numbers { depot.remove_tram(number) }
  }
}

view TramCard(tram: Tram) {
  stage = if tram.sheet is none { Stage.plan } else { Stage.readings }
  baseline = tram.baseline(depot.today)

  <li class="card">
    <div class="row">
      <h2><a href="/trams/{tram.number}?show={stage.name}">"Tram {tram.number}"</a></h2>
      if tram.is_sample { <small class="muted">"Sample"</small> }
      <StatusBadge status={tram.status()} class="end"/>
    </div>
    <TramDrawing marks={tram_marks(tram, baseline, depot.limits)}/>
    <div class="row">
      <p class="summary">{summary(tram, baseline)}</p>
      if tram.latest_sheet() is some(last) {
        <small class="muted end">"Last measured {locale.date(last.day)}"</small>
      }
    </div>
  </li>
}

fn summary(tram: Tram, baseline: Baseline?) -> Text {
  if tram.sheet is some(sheet) { return progress(tram, sheet, baseline) }
  last = tram.latest_sheet() else return "No readings yet"
  if tram.status() == :uninspected { return "Lengthened since it passed" }
  work_summary(last.plan())
}

fn progress(tram: Tram, sheet: Sheet, baseline: Baseline?) -> Text {
  if tram.backdating() is not none { return "Can't be corrected, so it needs a new inspection" }

  questions = sheet.open_questions(baseline, depot.limits).size
  measured = "{sheet.wheels_measured()} of {sheet.rows.size} wheels measured"
  if questions > 0 {
    return "{measured}, {questions.with_noun("reading")} questioned"
  }

  survey = sheet.survey(baseline, depot.limits) else return measured
  "Ready to sign: {work_summary(Plan(survey)).lower_ascii()}"
}
