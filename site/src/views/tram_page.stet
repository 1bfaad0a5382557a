// One tram's screen.
import ../depot
import ../rules/tram { Tram }
import ./readings { Readings }
import ./status_badge { StatusBadge }

pub view TramPage(tram: Tram) {
  <header>
    <div class="row"><h1>"Tram {tram.number}"</h1><StatusBadge status={tram.status()}/></div>
  </header>
  if tram.sheet is some(sheet) {
    <Readings tram={tram} sheet={sheet}/>
  } else {
    <NoSheet on.start={depot.open_sheet(tram.number)}/>
  }
}

view NoSheet(on.start) {
  <div class="card empty">
    <p>"No sheet is open on this tram."</p>
    <button class="primary" on.click={on.start()}>"Start an inspection"</button>
  </div>
}
