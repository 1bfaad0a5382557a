// One wheel's line on the sheet: its three boxes, its outcome, and any questions about it.
import icons { Icon }
import ../rules/layout { axle_of, wheel_name }
import ../rules/measure { Field, Measure, read_length }
import ../rules/questions { axles_awaiting_replacement }
import ../rules/sheet { Entry, Row }
import ./inspection { Inspection }
import ./question_text { question_text }
import ./wording { span_text }

pub fn focus_field(field: Field) { Window.focus("box-{field.wheel}-{field.measure.name}") }

pub fn focus_serial(axle: Int) { Window.focus("serial-{axle}") }

pub fn field_name(field: Field) -> Text { "{wheel_name(field.wheel)} {field.measure.name}" }

pub view WheelRow(
  wheel: Size,
  row: Row,
  inspection: Inspection,
  unfinished: Field?,
  on.enter: (Field, Text),
  on.arrive,
  on.leave,
  on.recheck: Field,
) {
  <div class="wheel" data-mark={inspection.marks[wheel]} on.focusin={on.arrive()}>
    <b class="wheel-chip">{wheel_name(wheel)}</b>
    for measure in Measure.all {
      field = Field { wheel, measure }
      <EntryBox
        field={field}
        entry={row.entry(measure)}
        inspection={inspection}
        is_unfinished={unfinished == field}
        on.enter={on.enter((field, value))}
        on.leave={on.leave()}
      />
    }
    <span class="outcome">
      if inspection.target(wheel) is some(size) {
        "Cut to {size}"
      } else {
        {inspection.marks[wheel].label}
      }
    </span>
  </div>
  <div aria-live="polite">
    for measure in Measure.all {
      field = Field { wheel, measure }
      question = inspection.open_question(field) else continue
      <div class="notice question" data-mark="questioned">
        <Icon name={icons.circle_question_mark}/>
        <p>{question_text(question, field, inspection)}</p>
        <button
          class="small"
          aria-label="I measured it again: {field_name(field)}"
          on.click={
            on.recheck(field)
            focus_field(field)
          }
        >
          "I measured it again"
        </button>
      </div>
    }
  </div>
}

view EntryBox(
  field: Field,
  entry: Entry,
  inspection: Inspection,
  is_unfinished: Bool,
  on.enter: Text,
  on.leave,
) {
  live problem = if is_unfinished { none } else { problem_with(entry.text, field.measure) }

  fn move_on() {
    fields = inspection.judged_sheet.fields()
    position = fields.find(field) else return
    next = fields.get(position + 1) else return Window.focus("next-step")
    axle = axle_of(next.wheel)
    if axle != axle_of(field.wheel) and axles_awaiting_replacement(inspection.baseline).has(axle) {
      focus_serial(axle)
    } else {
      focus_field(next)
    }
  }

  <label>
    <span>{field.measure.label}</span>
    <input
      id="box-{field.wheel}-{field.measure.name}"
      aria-label={field_name(field)}
      aria-describedby="hint-{field.wheel}-{field.measure.name}"
      aria-invalid={@problem is not none}
      class.questioned={inspection.questions.has(field)}
      inputmode="decimal"
      enterkeyhint="next"
      autocomplete="off"
      maxlength="10"
      value={entry.text}
      on.input={on.enter(value)}
      on.blur={on.leave()}
      on.keydown.enter.prevent={move_on()}
    />
    <small id="hint-{field.wheel}-{field.measure.name}" class.danger={@problem is not none}>
      if @problem is some(message) {
        {message}
      } else if entry.is_rechecked {
        "✓ rechecked"
      } else if inspection.baseline?.expected(field) is some(last) {
        if inspection.baseline?.is_set_by_work(field) == true {
          "expect {span_text(last)}"
        } else {
          "last {span_text(last)}"
        }
      }
    </small>
  </label>
}

fn problem_with(text: Str, measure: Measure) -> Text? {
  if text.is_blank() or measure.read(text) is not none { return none }
  if read_length(text) is none { return "A number, to 0.1" }
  "{measure.least.to_int(:down)} to {measure.most.to_int(:down)} mm"
}
