// The wheel that the fitter is at: a section through its tire, and each reading against its limit.
import ../rules/layout { axle_of, is_left }
import ../rules/limits { Limits }
import ../rules/measure { Field, Measure }
import ../rules/reading { Mm }
import ./inspection { Inspection }
import ./targets { explanation }

const new_y = 70
const scrap_y = 150

pub view CloseUp(wheel: Size, inspection: Inspection) {
  live limits = inspection.limits

  fn reading(measure: Measure) -> Mm? { inspection.judged_sheet.value(Field { wheel, measure }) }

  <section class="card stack close-up">
    <h2>"Axle {axle_of(wheel) + 1}, {if is_left(wheel) { "left" } else { "right" }} wheel"</h2>
    <Tire
      diameter={reading(:diameter)}
      flange={reading(:flange) else @limits.restored_flange}
      target={inspection.target(wheel)}
      limits={@limits}
    />
    <dl>
      for measure in Measure.all {
        <div>
          <dt>{measure.label}</dt>
          match reading(measure).map(value => room_left(measure, value, @limits)) {
            none => <dd class="muted">"–"</dd>
            some(room) if room < 0 => <dd class="danger">"{room.abs()} past its limit"</dd>
            some(room) => <dd>"{room} to spare"</dd>
          }
        </div>
      }
    </dl>
    if inspection.plan is some(plan) { <p class="muted">"{explanation(plan, wheel)}."</p> }
  </section>
}

fn room_left(measure: Measure, value: Mm, limits: Limits) -> Mm {
  match measure {
    :diameter => value - limits.scrap_diameter
    :flange => value - limits.thinnest_flange
    :flat => limits.longest_flat - value
  }
}

// The steel that's kept is drawn over the whole tire, so what still shows of that is the cut.
view Tire(diameter: Mm?, flange: Mm, target: Mm?, limits: Limits) {
  <svg viewBox="0 0 400 180" role="img" aria-label="A section through the tire, not to scale">
    <path class="when-new" d={profile(new_y, limits.restored_flange)}/>
    if diameter is some(measured) {
      <path
        class="removed"
        class.is-cut={target is not none}
        d={profile(tread_y(measured, limits), flange)}
      />
      kept_y = tread_y(target else measured, limits)
      <path class="kept" d={profile(kept_y, flange)}/>
      <text class="on-steel" x="190" y={kept_y + 17}>
        if target is some(size) { "{measured} → {size}" } else { "{measured}" }
      </text>
    }
    <path class="scrap" d="M10 {scrap_y}H100M280 {scrap_y}H310"/>
    <text x="22" y="20">"Flange"</text>
    <text x="170" y={new_y - 8}>"Tread"</text>
    <text x="316" y={new_y + 4}>"New {limits.new_diameter}"</text>
    <text x="316" y={scrap_y + 4} class="scrap-size">"Scrap {limits.scrap_diameter}"</text>
  </svg>
}

// A wheel that's far outside the limits is kept inside the picture.
fn tread_y(diameter: Mm, limits: Limits) -> Int {
  worn = (limits.new_diameter - diameter).units
  life = (limits.new_diameter - limits.scrap_diameter).units
  (new_y + worn * (scrap_y - new_y) / life).clamp(new_y - 5, scrap_y + 10)
}

fn profile(tread: Int, flange: Mm) -> Text {
  (half, tip) = (flange.units / 9, tread - 42)
  "M20 180V{tip + 22}Q20 {tip} {20 + half} {tip}"
    + "T{20 + 2 * half} {tip + 22}Q{23 + 2 * half} {tread} {46 + 2 * half} {tread}"
    + "H292l8 8V180Z"
}
