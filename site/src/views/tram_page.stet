// One tram's screen.
import icons { Icon }
import locale
import widgets/tabs
import ../depot
import ../rules/marks { tram_marks }
import ../rules/tram { Tram }
import ../rules/visit { is_pass }
import ./cautions { caveat_for, why_no_correction }
import ./draft_plan { DraftPlan }
import ./history { History }
import ./readings { Readings }
import ./signed { Signed }
import ./status_badge { StatusBadge }
import ./tram_drawing { TramDrawing }
import ./tram_menu { TramMenu }
import ./wording { axle_list, work_summary }

pub table Stage | label: Str {
  readings      | "Readings"
  plan          | "Plan"
  history       | "History"
}

pub view TramPage(tram: Tram, edit stage: Stage) {
  fn start() {
    depot.open_sheet(tram.number)
    @stage = :readings
  }

  <header>
    <div class="row">
      <h1 id="top" tabindex="-1">"Tram {tram.number}"</h1><StatusBadge status={tram.status()}/>
    </div>
    <TramMenu tram={tram} on.reopen={@stage = :readings}/>
  </header>
  <tabs.Tabs
    id="stages"
    aria-label="Inspection"
    items={Stage.all}
    selected={@stage}
    on.select={@stage = value}
  >
    view label(tab) { {tab.label} }
  </tabs.Tabs>
  <tabs.Panel id="stages" class="screen">
    if tram.sheet is not none and @stage != :history {
      if tram.backdating() is some(backdating) {
        <p class="alert danger no-correction" role="alert">
          "{why_no_correction(backdating)} Discard this sheet to start one."
        </p>
      }
      <OrderedWork tram={tram}/>
    }
    match (@stage, tram.sheet) {
      (:readings, some(sheet)) => <Readings
        // It remembers a wheel and a box. A change of length or a restore may take those away, so
        // it starts afresh at each length.
        key={tram.bogies}
        tram={tram}
        sheet={sheet}
        on.finish={
          @stage = :plan
          Window.focus("top")
        }
      />
      (:plan, some(sheet)) => <DraftPlan tram={tram} sheet={sheet} on.back={@stage = :readings}/>
      (:plan, none)
          if tram.latest_index() is some(index) and tram.latest_sheet() is some(visit) => {
        if caveat_for(tram, index) is some(caveat) {
          <p class="alert danger caveat">{caveat}</p>
        }
        <Signed tram={tram} index={index} visit={visit}>
          <button class="primary" on.click={start()}>
            if tram.status() == :work_ordered {
              "Measure after the work"
            } else {
              "Start an inspection"
            }
          </button>
        </Signed>
      }
      (:history, _) => <History tram={tram}/>
      else => <NoSheet tram={tram} on.start={start()}/>
    }
  </tabs.Panel>
}

// Readings can't show that a cracked axle is still on the tram, so the next fitter is told.
view OrderedWork(tram: Tram) {
  before = tram.sheet_before() else return
  last = tram.signed_sheet(before) else return

  // The sheet before's reminder has all of its work, and an older one's just the axles.
  if not is_pass(last.survey) {
    <Reminder tram={tram} index={before} work={work_summary(last.plan()).lower_ascii()}/>
  }
  for index, axles in tram.standing_orders() if index != before {
    <Reminder tram={tram} index={index} work="replace {axle_list(axles)}"/>
  }
}

view Reminder(tram: Tram, index: Int, work: Str) {
  order = tram.signed_sheet(index) else return

  <p class="notice ordered" data-mark="cut">
    <Icon name={icons.wrench}/>
    <span>
      "Check that the order of {locale.date(order.day)} was carried out: "
      <a href="/trams/{tram.number}/visits/{index + 1}">{work}</a>
      "."
      if order.bogies() != tram.bogies { " The tram had {order.bogies().with_noun("bogie")} then." }
    </span>
  </p>
}

view NoSheet(tram: Tram, on.start) {
  <div class="card empty">
    <TramDrawing marks={tram_marks(tram, tram.baseline(depot.today), depot.limits)}/>
    <p>"No sheet is open on this tram."</p>
    <button class="primary" on.click={on.start()}>"Start an inspection"</button>
  </div>
}
