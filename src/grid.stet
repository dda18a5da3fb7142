// Draws the table, with a cursor on one cell. It scrolls sideways a whole column at a time.
import extra/term_ui as ui
import extra/tui { Style }
import ./app { App }
import ./notation
import ./sheet { Status }

const max_cell_width = 30

// Each cell begins with room for the cursor's arrow, and each row's number with room for the dot of
// a highlighted row. Those show even where there are no colors.
const pointer_width = 1
const status_width = 8

// What the list takes for itself: a space between columns, and a scroll bar.
const column_gap = 1
const scroll_bar_width = 2

table status_text(status: Status) -> Str {
  :fine     => ""
  :conflict => "conflict"
  :hidden   => "hidden"
}

// Returns the first column to show and the one after the last, which take in the cursor's.
fn visible_columns(widths: [Size], cursor: Size, room: Int) -> (Size, Size) {
  var first = cursor, end = cursor + 1, used = widths[cursor] + column_gap
  while first > 0 and used + widths[first - 1] + column_gap <= room {
    first -= 1
    used += widths[first] + column_gap
  }

  while end < widths.size and used + widths[end] + column_gap <= room {
    used += widths[end] + column_gap
    end += 1
  }

  (first, end)
}

fn draw_cell(app: App, row: Size, column: Size) {
  is_at_cursor = row == app.cursor.row and column == app.cursor.column
  is_hidden = app.sheet.statuses[row] == :hidden
  style = if is_at_cursor { Style { color: :cyan, bold: true } } else { Style { dim: is_hidden } }
  ui.label("{if is_at_cursor { "▸" } else { " " }}{app.sheet.texts[row][column]}", style: style)
}

fn draw_number(app: App, row: Size) {
  is_highlighted =
    ui.has_focus("findings") and app.selected_finding() is some(finding) and finding.rows().has(row)
  style = if is_highlighted { Style { color: :yellow, bold: true } } else { Style { dim: true } }
  ui.label("{if is_highlighted { "●" } else { "" }}{row + 1}", style: style, align: :right)
}

fn draw_rows(edit app: App, room: Size) {
  count = app.sheet.table().rows.size
  number_width = "{count}".size + pointer_width
  cell_room = room - number_width - column_gap - status_width - scroll_bar_width
  widest = max(min(max_cell_width, cell_room - pointer_width - column_gap), 1)
  widths = app.sheet.widths.map(width => Size(min(width, widest) + pointer_width))
  (first, end) = visible_columns(widths, app.cursor.column, cell_room)

  titles = List.filled_by(widths.size, at => {
    "{if at == app.cursor.column and count == 0 { "▸" } else { " " }}{app.sheet.titles[at]}"
  })

  var headings: List<ui.TableColumn> = [
    ui.TableColumn {
      title: if first > 0 { "←" } else { "#" },
      width: :fixed(number_width),
      align: :right,
    },
  ]
  for at in first..end {
    headings.push(ui.TableColumn { title: titles[at], width: :fixed(widths[at]) })
  }

  headings.push(ui.TableColumn {
    title: if end < widths.size { "more →" } else { "" },
    align: :right,
  })

  selected = ui.table_list("rules", headings, count, app.cursor.row, (row, heading) => {
    if heading == 0 {
      draw_number(app, row)
    } else if heading == headings.size - 1 {
      ui.label(status_text(app.sheet.statuses[row]), style: Style { color: :red }, align: :right)
    } else {
      draw_cell(app, row, first + heading - 1)
    }
  })

  app.cursor.row = selected
}

// Says what the cursor's column takes, or what to do next while the table is empty.
fn hint(app: App) -> Text {
  if app.sheet.table().columns.is_empty() {
    return "Press n to add a column of numbers, or c for one of choices."
  }

  if not app.has_rows() { return "Press a to add a row, or n or c for another column." }
  column = app.sheet.table().columns.get(app.cursor.column)
    else return "The first row that matches a case decides its outcome."
  "{column.name} takes {notation.kind_text(column)}."
}

pub fn show(edit app: App) {
  ui.with_size((columns, _) => draw_rows(edit app, columns))
  ui.label(hint(app), style: ui.theme().muted)
  if ui.is_pressed(:left) { app.step_column(-1) }
  if ui.is_pressed(:right) { app.step_column(1) }
}
