// A line for each bogie, which shows its wheels shrinking from visit to visit.
import locale
import time
import ../rules/measure { Measure }
import ../rules/reading { Mm }
import ../rules/visit { Visit }
import ./scale { Gridlines, Scale, chart_width, plot_bottom }

const first_x = 70
const last_x = 1070

pub view WearChart(visits: [Visit], scrap: Mm) {
  live scale = Scale.around(visits.flat_map(smallest_by_bogie))
  live days = visits.map(visit => visit.day).sorted()

  first = @days.first() else return
  last = @days.last() else return
  bogies = visits.map(visit => visit.bogies()).max() else return

  <div class="chart" tabindex="0">
    <svg
      viewBox="0 0 {chart_width} 320"
      role="img"
      aria-label="Each bogie's smallest wheel at each visit"
    >
      <Gridlines scale={@scale} scrap={scrap}/>
      for bogie in 0..bogies {
        <g class="series-{bogie + 1}">
          for number, run in runs_of(bogie, visits) key number {
            points = run.map(((day, size)) => (x_for(day, first, last), @scale.y(size)))
            <polyline points={points.map(((x, y)) => "{x},{y}").join(" ")}/>
            for index, point in points key index { <circle cx={point.0} cy={point.1} r="5"/> }
          }
        </g>
      }
      <text class="day" x={first_x} y={plot_bottom + 22}>{locale.date(first)}</text>
      <text class="day" x={last_x} y={plot_bottom + 22} text-anchor="end">{locale.date(last)}</text>
    </svg>
  </div>
  <ul class="legend">
    for bogie in 1..=bogies { <li class="series-{bogie}">"Bogie {bogie}"</li> }
  </ul>
}

// A bogie's smallest wheel on each day. A visit that lacks the bogie ends a run, since the next one
// in its place may have other wheels.
fn runs_of(bogie: Int, visits: [Visit]) -> List<List<(time.Date, Mm)>> {
  var runs = List<List<(time.Date, Mm)>>()
  for index, visit in visits {
    size = smallest_by_bogie(visit).get(bogie) else continue
    if index == 0 or visits[index - 1].bogies() <= bogie { runs.push([]) }
    runs[runs.size - 1].push((visit.day, size))
  }

  runs
}

fn smallest_by_bogie(visit: Visit) -> List<Mm> {
  readings = visit.survey.readings
  List.filled_by(
    readings.size / 4,
    bogie => Measure.diameter.least_in(readings[bogie * 4..bogie * 4 + 4]),
  )
}

fn x_for(day: time.Date, first: time.Date, last: time.Date) -> Int {
  if first == last { return (first_x + last_x) / 2 }
  first_x + (last_x - first_x) * time.days_between(first, day) / time.days_between(first, last)
}
