// Draws the open form as a dialog.
import extra/term_ui as ui
import extra/tui
import ./app { App }
import ./forms { Form, Refusal }
import ./rules { Table }
import ./wording

const dialog_width = 72
const max_label_width = 24

fn input_name(field: Size) -> Text { "field {field}" }

// Returns the field in which Enter was pressed.
fn draw_fields(edit form: Form) -> Size? {
  longest =
    form.fields.map(field => tui.display_width(field.label)).max() else panic("a form has a field")
  var entered: Size? = none
  for at in 0..form.fields.size {
    edit field = form.fields[at]
    name = input_name(at)
    ui.row(gap: 2, () => {
      style = if ui.has_focus(name) { ui.theme().focus } else { tui.Style {} }
      ui.label(field.label, style: style, width: :fixed(min(longest, max_label_width)))
      if ui.text_input(name, edit field.text, placeholder: field.placeholder) { entered = at }
    })

    if ui.has_changed(name, field.text) { form.refusal = none }
  }

  ui.autofocus(input_name(form.first_field))
  entered
}

fn focused_field(form: Form) -> Size? {
  for at in 0..form.fields.size {
    if ui.has_focus(input_name(at)) { return at }
  }

  none
}

fn draw_refusal(form: Form, refusal: Refusal) {
  subject: Text = if refusal.field is some(at) { form.fields[at].label } else { "Refused" }
  ui.text("{subject}: {refusal.message}", style: ui.theme().error)
}

// A trial is answered as it's typed.
fn draw_trial(form: Form, table: Table) {
  ui.separator()
  case = form.case(table.columns) catch refusal { return draw_refusal(form, refusal) }
  ui.text(wording.trial(table, case).join("\n"), style: tui.Style { bold: true })
}

fn draw_guidance(form: Form, table: Table, field: Size) {
  ui.separator()
  ui.text(form.fields[field].hint, style: ui.theme().muted)
  if form.refusal is some(refusal) { draw_refusal(form, refusal) }
  if form.purpose == :try_case { draw_trial(form, table) }
  ui.separator()
  enter = if form.is_accepted_at(field) { "accept" } else { "next" }
  ui.label("Enter {enter}   ↑↓ field   Ctrl-U clear   Esc close")
}

pub fn show(edit app: App) {
  sheet = app.sheet
  edit form = app.form else return
  var entered: Size? = none, is_closed = false
  ui.dialog("form", copy form.title, width: :fixed(dialog_width), () => {
    entered = draw_fields(edit form)
    draw_guidance(form, sheet.review.table, focused_field(form) else form.first_field)
    is_closed = ui.is_pressed(:escape)
  })

  if is_closed {
    app.form = none
  } else if entered is some(field) {
    if not form.is_accepted_at(field) { return ui.focus(input_name(field + 1)) }
    app.submit_form()
    if app.form?.refusal?.field is some(at) { ui.focus(input_name(at)) }
  }
}
