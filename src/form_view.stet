// Draws the open form as a dialog.
import extra/term_ui as ui
import extra/tui
import ./app { App }
import ./forms { Form, Refusal }
import ./rules { Table }
import ./wording

const dialog_width = 72
const max_label_width = 24

// What the dialog takes for its border, two separators and the line of keys.
const frame_rows = 5

// A trial spells its case out, but the fields have all of it too.
const max_case_rows = 4

fn input_name(field: Size) -> Text { "field {field}" }

// Returns the field in which Enter was pressed.
fn draw_fields(edit form: Form) -> Size? {
  longest =
    form.fields.map(field => tui.display_width(field.label)).max() else panic("a form has a field")
  var entered: Size? = none
  for at in 0..form.fields.size {
    edit field = form.fields[at]
    name = input_name(at)
    ui.row(gap: 2, () => {
      style = if ui.has_focus(name) { ui.theme().focus } else { tui.Style {} }
      ui.label(field.label, style: style, width: :fixed(min(longest, max_label_width)))
      if ui.text_input(name, edit field.text, placeholder: field.placeholder) { entered = at }
    })

    if ui.has_changed(name, field.text) { form.refusal = none }
  }

  ui.autofocus(input_name(form.first_field))
  entered
}

fn focused_field(form: Form) -> Size? {
  for at in 0..form.fields.size {
    if ui.has_focus(input_name(at)) { return at }
  }

  none
}

fn draw_refusal(form: Form, refusal: Refusal) {
  subject: Text = if refusal.field is some(at) { form.fields[at].label } else { "Refused" }
  ui.text("{subject}: {refusal.message}", style: ui.theme().error)
}

// A trial is answered as it's typed.
fn draw_trial(form: Form, table: Table) {
  case = form.case(table.columns) catch refusal { return draw_refusal(form, refusal) }
  ui.text(wording.trial(table, case).join("\n"), style: tui.Style { bold: true })
  ui.column(height: :at_most(max_case_rows), () => {
    ui.text("{wording.case_text(table.columns, case)}.")
  })
}

// A new name starts from the top, so a new reply is never scrolled out of sight.
fn guidance_name(form: Form, field: Size) -> Text {
  "guidance {field} {form.refusal is none} {form.fields[field].text}"
}

// The reply comes before the hint, which can be a long list of choices.
fn draw_guidance(form: Form, table: Table, field: Size, rows: Size) {
  ui.separator()
  name = guidance_name(form, field)
  ui.scroll(name, takes_focus: false, height: :at_most(rows), () => {
    if form.refusal is some(refusal) { draw_refusal(form, refusal) }
    if form.purpose == :try_case { draw_trial(form, table) }
    ui.text(form.fields[field].hint, style: ui.theme().muted)
  })

  ui.separator()
  enter = if form.is_accepted_at(field) { "accept" } else { "next" }
  ui.label("Enter {enter}   ↑↓ field   Ctrl-U clear   Esc close")
}

pub fn show(edit app: App, screen_rows: Size) {
  some(:form(form)) = edit app.dialog else panic("a form is open")

  // The fields get at most half of the room, so that the reply stays on the screen.
  room = max(screen_rows - frame_rows, 2)
  field_rows = min(form.fields.size, room.ceil_div(2))
  guidance_rows = room - field_rows

  var entered: Size? = none, is_closed = false
  ui.dialog("form", copy form.title, width: :fixed(dialog_width), () => {
    field = focused_field(form) else form.first_field

    // The fields' own scroll would take these keys.
    if ui.is_pressed(:page_up) { ui.scroll_by(guidance_name(form, field), -guidance_rows) }
    if ui.is_pressed(:page_down) { ui.scroll_by(guidance_name(form, field), guidance_rows) }

    ui.scroll("fields", takes_focus: false, height: :fixed(field_rows), () => {
      entered = draw_fields(edit form)
    })

    draw_guidance(form, app.sheet.table(), field, guidance_rows)
    is_closed = ui.is_pressed(:escape)
  })

  if is_closed {
    app.dialog = none
  } else if entered is some(field) {
    if not form.is_accepted_at(field) { return ui.focus(input_name(field + 1)) }
    app.submit_form()
    if app.dialog is some(:form(refused)) and refused.refusal?.field is some(at) {
      ui.focus(input_name(at))
    }
  }
}
