// One tram's screen.
import widgets/tabs
import ../depot
import ../rules/marks { tram_marks }
import ../rules/tram { Tram }
import ./draft_plan { DraftPlan }
import ./readings { Readings }
import ./status_badge { StatusBadge }
import ./tram_drawing { TramDrawing }

pub table Stage | label: Str {
  readings      | "Readings"
  plan          | "Plan"
}

pub view TramPage(tram: Tram, edit stage: Stage) {
  fn start() {
    depot.open_sheet(tram.number)
    @stage = :readings
  }

  <header>
    <div class="row">
      <h1 id="top">"Tram {tram.number}"</h1><StatusBadge status={tram.status()}/>
    </div>
  </header>
  <tabs.Tabs
    id="stages"
    aria-label="Inspection"
    items={Stage.all}
    selected={@stage}
    on.select={@stage = value}
  >
    view label(tab) { {tab.label} }
  </tabs.Tabs>
  <tabs.Panel id="stages" class="screen">
    match (@stage, tram.sheet) {
      (:readings, some(sheet)) => <Readings
        tram={tram}
        sheet={sheet}
        on.finish={
          @stage = :plan
          Window.scroll_to("top")
        }
      />
      (:plan, some(sheet)) => <DraftPlan tram={tram} sheet={sheet} on.back={@stage = :readings}/>
      else => <NoSheet tram={tram} on.start={start()}/>
    }
  </tabs.Panel>
}

view NoSheet(tram: Tram, on.start) {
  <div class="card empty">
    <TramDrawing marks={tram_marks(tram, tram.baseline(depot.today), depot.limits)}/>
    <p>"No sheet is open on this tram."</p>
    <button class="primary" on.click={on.start()}>"Start an inspection"</button>
  </div>
}
