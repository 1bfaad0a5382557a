// A plan in full, as it's shown both before and after it's signed.
import icons { Icon }
import ../rules/matching { Scope }
import ../rules/plan { Plan }
import ../rules/reasons { widest_gap }
import ../rules/span { span_of }
import ./cautions { CautionMarks, Cautions }
import ./cut_chart { CutChart }
import ./targets { Targets }
import ./wording { span_text }

// The children go after the axles to replace.
pub view Report(number: Str, plan: Plan, cautions: Cautions, children: view()) {
  <dl class="figures">
    <div class="card">
      <dt>"Diameter to cut, in all"</dt>
      <dd class="figure">"{plan.total_cut()} mm"</dd>
      <dd class="muted">"from {plan.wheels_cut()} of {plan.jobs.size} wheels"</dd>
    </div>
    for scope in Scope.all { <Gap plan={plan} scope={scope}/> }
  </dl>
  for axle in plan.replaced_axles() {
    <p class="notice replacement" data-mark="replace">
      <Icon name={icons.wrench}/>
      <span>
        <b>"Replace axle {axle + 1}, on bogie {axle / 2 + 1}. "</b>
        {what_to_fit(plan, axle)}
      </span>
    </p>
  }
  children()
  <section class="card stack">
    <h2>"How the wheels line up"</h2>
    <CutChart plan={plan}/>
  </section>
  <section class="card stack">
    // It names the tram and repeats the cautions, since it may be printed on a page by itself.
    <h2>"Target diameters for tram {number}, in mm"</h2>
    <CautionMarks cautions={cautions}/>
    if cautions.caveat is some(caveat) { <p class="danger"><b>{caveat}</b></p> }
    if plan.survey.rules != :exact_sizes {
      limits = plan.survey.limits
      <p class="muted lathe">
        "Lathe tolerance {limits.lathe_tolerance} mm. Least cut {limits.least_cut} mm."
      </p>
    }
    <Targets plan={plan}/>
  </section>
}

fn what_to_fit(plan: Plan, axle: Int) -> Text {
  range = span_of(plan, axle * 2)
  if not range.has_width() { return "Fit one with both wheels at {range.top} mm." }
  "Fit one with both wheels from {span_text(range)} mm, and within {plan.survey.limits.axle} mm of each other."
}

view Gap(plan: Plan, scope: Scope) {
  limit = scope.limit(plan.survey.limits)
  before = widest_gap(plan.survey.readings.map(reading => reading.diameter), scope)
  after = widest_gap(plan.sizes, scope)

  <div class="card">
    <dt>"Widest {scope.name} mismatch"</dt>
    <dd class="figure">
      if before != after {
        <span class="before" class.danger={before > limit}>"{before} → "</span>
      }
      "{after} mm"
    </dd>
    <dd class="muted">"limit {limit}"</dd>
  </div>
}
