// The form for the depot's limits.
import router
import widgets/toasts
import ../depot
import ../rules/settings { Problem, Setting, revise }

table Group | title: Str  | settings: List<Setting> {
  matching  | "Matching"  | [:axle, :bogie, :tram]
  tread     | "Tread"     | [:new_diameter, :scrap_diameter, :longest_flat]
  flange    | "Flange"    | [:thinnest_flange, :restored_flange, :flange_cost]
  lathe     | "Lathe"     | [:lathe_tolerance, :least_cut]
  questions | "Questions" | [:gauge_error, :monthly_tread_wear, :monthly_flange_wear]
}

table about(group: Group) -> Str {
  :matching  => "The most that any two wheels' diameters may differ."
  :tread     => "No wheel is cut below the scrap size. A longer flat is cut out completely."
  :flange    => "A thinner flange is restored by cutting the wheel smaller."
  :lathe     => "How far either side of its target a cut wheel may finish, and the least diameter that a cut takes off."
  :questions => "A reading is questioned if it has changed by more than these explain."
}

pub view LimitsForm() {
  var typed = Map<Setting, Text>()
  var problem: Problem? = none

  task keep_unsaved_changes {
    run while not @typed.is_empty()

    await router.ask_before_leaving("Leave without saving the limits?")
  }

  fn start_over() {
    @typed.clear()
    @problem = none
  }

  fn save() {
    limits = revise(depot.limits, @typed) catch found {
      Window.focus("limit-{found.setting.name}")
      @problem = found
      return
    }

    depot.set_limits(limits)
    start_over()
    if not depot.are_limits_unsaved { toasts.show("The new limits apply.", kind: :success) }
  }

  <hgroup>
    <h1>"Depot limits"</h1>
    <p>
      "They start as examples, so set them from your maintenance manual. A signed sheet keeps the limits of its day."
    </p>
  </hgroup>
  <form on.submit={save()}>
    for group in Group.all {
      <section class="card">
        <hgroup><h2>{group.title}</h2><p>{about(group)}</p></hgroup>
        for setting in group.settings {
          <LimitBox
            setting={setting}
            text={@typed.get(setting) else "{setting.in_limits(depot.limits)}"}
            problem={if @problem?.setting == setting { @problem?.message } else { none }}
            on.enter={
              @typed[setting] = value
              @problem = none
            }
          />
        }
      </section>
    }
    <footer>
      <button type="button" disabled={@typed.is_empty()} on.click={start_over()}>
        "Undo changes"
      </button>
      <button class="primary">"Save the limits"</button>
    </footer>
  </form>
}

view LimitBox(setting: Setting, text: Text, problem: Text?, on.enter: Text) {
  <label>
    {setting.label}
    <span class="input">
      <input
        id="limit-{setting.name}"
        aria-label={setting.label}
        aria-invalid={problem is not none}
        inputmode="decimal"
        autocomplete="off"
        value={text}
        on.input={on.enter(value)}
      />
      <span>"mm"</span>
    </span>
    if problem is some(message) { <small class="danger" role="alert">{message}</small> }
  </label>
}
