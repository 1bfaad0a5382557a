// Draws each wheel falling from its diameter to its target, inside the bands that the limits
// allow.
import ../rules/layout { wheel_name }
import ../rules/marks { job_mark }
import ../rules/plan { Plan }
import ../rules/reading { Diameter, Mm }
import ../rules/reasons { reason_for }
import ./scale { Gridlines, Scale, chart_width, plot_bottom, plot_left }

pub view CutChart(plan: Plan) {
  live scale = Scale.around(sizes_drawn(plan))
  live column = (chart_width - plot_left) / plan.jobs.size
  live limits = plan.survey.limits

  fn x(wheel: Int) -> Int { plot_left + wheel * @column + @column / 2 }

  <div class="chart" tabindex="0">
    <svg
      viewBox="0 0 {chart_width} 320"
      role="img"
      aria-label="Each wheel's cut, as in the table of targets"
    >
      tram_top = smallest(plan.sizes) + @limits.tram
      <Band
        class="tram-band"
        scale={@scale}
        from={smallest(plan.sizes)}
        to={tram_top}
        x={plot_left}
        width={chart_width - plot_left}
      />
      for bogie in 0..plan.jobs.size / 4 {
        bottom = smallest(plan.sizes[bogie * 4..bogie * 4 + 4])
        left = plot_left + bogie * 4 * @column
        <Band
          class="bogie-band"
          scale={@scale}
          from={bottom}
          to={min(bottom + @limits.bogie, tram_top)}
          x={left + 4}
          width={4 * @column - 8}
        />
        <text class="bogie" x={left + 2 * @column} y="14">"Bogie {bogie + 1}"</text>
      }
      <Gridlines scale={@scale} scrap={@limits.scrap_diameter}/>
      for wheel in 0..plan.jobs.size {
        if reason_for(plan, wheel) is :matching(other) {
          (from_y, to_y) = (@scale.y(plan.sizes[other]), @scale.y(plan.sizes[wheel]))
          <path class="pull" d="M{x(other)} {from_y}Q{x(wheel)} {from_y} {x(wheel)} {to_y}"/>
        }
      }
      for wheel in 0..plan.jobs.size {
        <WheelColumn plan={plan} wheel={wheel} x={x(wheel)} scale={@scale}/>
      }
    </svg>
  </div>
  <ul class="legend">
    <li class="key-measured">"Measured"</li>
    <li class="key-solid" data-mark="cut">"Cut to"</li>
    <li class="key-solid" data-mark="sound">"Left as it is"</li>
    <li class="key-solid" data-mark="replace">"Replacement"</li>
    <li class="key-pull">"Forces a cut"</li>
    <li class="key-bogie">"Within the bogie's limit"</li>
    <li class="key-tram">"Within the tram's limit"</li>
  </ul>
}

view Band(scale: Scale, from: Mm, to: Mm, ...rect) {
  <rect y={scale.y(to)} height={scale.y(from) - scale.y(to)} rx="4" .../>
}

view WheelColumn(plan: Plan, wheel: Int, x: Int, scale: Scale) {
  (job, target_y) = (plan.jobs[wheel], scale.y(plan.sizes[wheel]))
  measured_y = scale.y(plan.survey.readings[wheel].diameter)

  <g data-mark={job_mark(job)}>
    if job == :cut {
      <path class="drop" d="M{x} {measured_y}V{target_y}"/>
      <circle class="measured" cx={x} cy={measured_y} r="6.5"/>
      <text class="amount" x={x} y={measured_y - 13}>"−{plan.cut(wheel)}"</text>
    } else if job == :replace {
      <text class="amount" x={x} y={target_y - 13}>"new"</text>
    }
    <circle class="size" cx={x} cy={target_y} r="7.5"/>
    <text class="name" x={x} y={plot_bottom + 22}>{wheel_name(wheel)}</text>
  </g>
}

fn sizes_drawn(plan: Plan) -> List<Mm> {
  var sizes = List<Mm>()
  for wheel, size in plan.sizes { sizes.extend([size, size + plan.cut(wheel)]) }
  sizes
}

fn smallest(sizes: [Diameter]) -> Mm { sizes.min() else panic("every bogie has wheels") }
