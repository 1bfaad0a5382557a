// The form where the fitter enters each wheel's readings.
import ../depot
import ../rules/measure { Field }
import ../rules/questions { axles_awaiting_replacement }
import ../rules/sheet { Sheet }
import ../rules/tram { Tram }
import ./close_up { CloseUp }
import ./inspection { Inspection }
import ./progress { Progress }
import ./typing { watch_typing }
import ./wheel_row { WheelRow, focus_field }

pub view Readings(tram: Tram, sheet: Sheet, on.finish) {
  var current_wheel: Size = 0
  live typing = watch_typing()
  live inspection =
    Inspection.while_typing(@typing.unfinished, tram, sheet, depot.today, depot.limits)

  fn enter(field: Field, text: Str) {
    @typing.note_key(field)
    depot.enter(tram.number, field, text)
  }

  <div class="readings" on.pointerdown={@typing.note_press()}>
    <div class="bogies">
      <p class="muted">
        "All readings are in mm. Flange is the guiding lip's thickness. "
        "Flat is the length of the longest flat spot, or 0 for none. Enter moves to the next box."
      </p>
      for bogie in 0..tram.bogies {
        <section class="card">
          <h2>"Bogie {bogie + 1}"</h2>
          for axle in bogie * 2..bogie * 2 + 2 {
            <AxleHeading
              axle={axle}
              is_condemned={sheet.condemned.has(axle)}
              on.condemn={depot.condemn(tram.number, axle, value)}
            />
            if axles_awaiting_replacement(@inspection.baseline).has(axle) {
              <SerialBox
                axle={axle}
                sheet={sheet}
                on.enter={depot.set_serial(tram.number, axle, value)}
              />
            }
            for wheel in axle * 2..axle * 2 + 2 {
              <WheelRow
                wheel={wheel}
                row={sheet.rows[wheel]}
                inspection={@inspection}
                unfinished={@typing.unfinished}
                on.enter={enter(value.0, value.1)}
                on.arrive={@current_wheel = wheel}
                on.leave={@typing.note_leaving()}
                on.recheck={depot.recheck(tram.number, value)}
              />
            }
          }
        </section>
      }
    </div>
    <aside>
      <Progress inspection={@inspection} on.finish={on.finish()}/>
      <CloseUp wheel={@current_wheel} inspection={@inspection}/>
    </aside>
  </div>
}

view AxleHeading(axle: Int, is_condemned: Bool, on.condemn: Bool) {
  <div class="axle">
    <h3>"Axle {axle + 1}"</h3>
    <label>
      <input
        type="checkbox"
        aria-label="Condemn axle {axle + 1}"
        checked={is_condemned}
        on.change={on.condemn(checked)}
      />
      "Condemn"
    </label>
  </div>
}

view SerialBox(axle: Int, sheet: Sheet, on.enter: Text) {
  <label class="serial">
    "New axle's serial number"
    <input
      id="serial-{axle}"
      aria-label="New axle's serial number: axle {axle + 1}"
      aria-describedby="serial-hint-{axle}"
      enterkeyhint="next"
      autocomplete="off"
      value={sheet.serials.get(axle) else ""}
      on.input={on.enter(value)}
      on.keydown.enter.prevent={focus_field(Field { wheel: axle * 2, measure: :diameter })}
    />
    <small id="serial-hint-{axle}">
      "This axle was ordered replaced. While the box is blank, it counts as condemned."
    </small>
  </label>
}
