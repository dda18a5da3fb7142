// What the screen shows, and what each key does. This runs again after every key, so it changes the
// state only inside a handler.
import extra/term_ui as ui
import extra/tui { Color, Run, Style }
import ./app { App }
import ./form_view
import ./grid
import ./help
import ./review { Finding }
import ./wording

fn finding_color(finding: Finding) -> Color {
  match finding {
    :conflict(conflict) => if conflict.is_meant() { :cyan } else { :red }
    :hidden(_, _) => :red
    :gap(_) | :more_gaps => :yellow
    :merge(_) => :green
  }
}

// Only the selected finding takes more than a line, if it needs to. The list would cut one that's
// taller than `rows` without a "…", and a gap would seem to have fewer conditions.
fn draw_finding(app: App, at: Size, rows: Size) {
  finding = app.sheet.findings[at]
  style = Style { color: finding_color(finding), bold: true }
  runs: List<Run> = [
    Run { text: wording.kind_name(finding).pad_end(10), style },
    Run { text: wording.headline(app.sheet.table(), finding) },
  ]
  ui.column(height: :at_most(rows), () => ui.styled_text(runs, wraps: at == app.cursor.finding))
}

fn offer_remedy(edit app: App) {
  finding: Finding = app.selected_finding() else return
  match finding {
    :conflict(_) | :hidden(_, _) => if ui.is_pressed(:enter, help: "go to row") {
      app.go_to_finding()
      ui.focus("rules")
    }
    :gap(gap) => if ui.is_pressed(:enter, help: "add a row for it") {
      app.start_filling_gap(gap.cells)
    }
    :merge(merge) => if ui.is_pressed(:enter, help: "merge") { app.accept_merge(merge) }
    :more_gaps => {}
  }

  :conflict(conflict) = finding else return
  if pressed('m', help: if conflict.is_meant() { "unmark" } else { "mark" }) {
    app.toggle_mark(conflict)
  }
}

fn list_findings(edit app: App) {
  ui.with_size((_, rows) => {
    selected = ui.list("findings", app.sheet.findings.size, app.cursor.finding, at => {
      draw_finding(app, at, rows)
    })

    app.select_finding(selected)
  })
}

fn findings_panel(edit app: App) {
  ui.panel("Findings: {wording.summary(app.sheet.review)}", height: :percent(42), () => {
    finding = app.selected_finding()
      else return ui.text("Every case has one outcome, and every row is used.", style: Style {
        color: :green,
      })

    evidence = wording.evidence(app.sheet.table(), finding)
    ui.with_size((_, rows) => {
      list_findings(edit app)
      ui.separator()

      // The list and the separator keep a row each.
      ui.column(height: :at_most(max(rows - 2, 0)), () => ui.text(evidence.join("\n")))
    })

    offer_remedy(edit app)
  })
}

fn pressed(key: Char, help: Str = "") -> Bool { ui.is_pressed(:char(key), help: help) }

// Shows all of the selected finding, which its panel may not have room for.
fn finding_dialog(edit app: App) {
  finding: Finding = app.selected_finding() else panic("the table can't change behind a dialog")
  lines =
    [wording.headline(app.sheet.table(), finding)] + wording.evidence(app.sheet.table(), finding)
  title = "{wording.kind_name(finding)} (↑↓ scroll, Esc closes)"
  ui.dialog("finding", title, width: :fill, height: :fill, () => {
    ui.scroll("whole finding", () => ui.text(lines.join("\n\n")))
    if ui.is_pressed(:escape) or pressed('v') or pressed('q') { app.dialog = none }
  })
}

fn rules_panel(edit app: App, file_name: Str) {
  ui.panel("Rules: {file_name}", height: :fill, () => {
    grid.show(edit app)
    if app.has_rows() and ui.is_pressed(:enter, help: "edit") { app.start_editing_row() }
    if pressed('a', help: "add") { app.start_new_row() }
    if app.has_rows() and pressed('y') { app.start_copy_of_row() }
    if app.has_rows() and pressed('d', help: "delete") { app.delete_row() }
    if app.has_rows() and pressed('K') { app.move_row(-1) }
    if app.has_rows() and pressed('J') { app.move_row(1) }
    if app.has_rows() and pressed('M') { app.start_marking_row() }
    if app.has_rows() and pressed('R') { app.start_renaming_outcome() }
    if pressed('n') { app.start_new_column(:number) }
    if pressed('c') { app.start_new_column(:choice) }
    if app.is_on_condition() and pressed('e') { app.start_editing_column() }
    if app.is_on_condition() and pressed('D') { app.delete_column() }
  })
}

fn draw(edit app: App, file_name: Str, screen_rows: Size) {
  claim identical(app.sheet.table(), (old app).sheet.table())

  ui.intercept_keys(_ => {
    app.notice.clear()
    false
  })

  rules_panel(edit app, file_name)
  findings_panel(edit app)
  if not app.sheet.table().columns.is_empty() and pressed('t', help: "try") {
    app.start_trial(ui.has_focus("findings"))
  }

  if app.selected_finding() is not none and pressed('v', help: "view") { app.dialog = :finding }

  if pressed('u', help: "undo") { app.undo() }
  if pressed('r') { app.redo() }
  if pressed('?', help: "all keys") { app.dialog = :help }
  if pressed('q', help: "quit") { ui.quit() }
  if not app.warning.is_empty() {
    ui.text(app.warning, style: Style { color: :red, bold: true })
  }

  ui.label(app.notice)
  ui.key_help()
  match app.dialog {
    some(:form(_)) => form_view.show(edit app, screen_rows)
    some(:finding) => finding_dialog(edit app)
    some(:help) => help.show(edit app)
    none => {}
  }
}

pub fn show(edit app: App, file_name: Str) {
  claim identical(app.sheet.table(), (old app).sheet.table())

  ui.with_size((_, rows) => draw(edit app, file_name, rows))
}
