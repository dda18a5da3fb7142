import random
import ./editor { Editor, clear, down, right }
import ./helpers { choice_column, marked, refunds, row_of, table_of }
import ./rules { outcome }
import ./samples { Heading, Sample, draw_heading, exact, steps_text }
import ./table_file

fn with_one_row() -> Editor { Editor(refunds(["< 30 | <= 9.50 | damaged, late | refund"])) }

fn first_row(editor: Editor) -> Text { editor.app.sheet.texts[0].join(" | ") }

test "a table is built from nothing" {
  var editor = Editor(Table {})
  expect editor.shows("Press n to add a column")
  editor.press("nDays\r\r>=0\rnAmount\r2\r>=0\rcReason\rdamaged,late, unwanted\r")
  expect editor.table() == refunds([]) and editor.shows("Press a to add a row")
}

test "a new column accepts anything, and a deleted one comes back with undo" {
  var editor = with_one_row()
  editor.press("cOpened\ryes, no\r")
  expect first_row(editor) == "< 30 | * | <= 9.50 | damaged, late | refund"
  editor.press("DDDDD")
  expect first_row(editor) == "< 30 | refund"
  editor.press("uuuu")
  expect editor.table() == with_one_row().table()
}

test "two columns can't share a name" {
  var editor = with_one_row()
  editor.press("e{clear}amount\r")
  expect editor.shows("Name: another column is called amount")
}

test "ends keep their values when the decimal places change, or the change is refused" {
  var editor = with_one_row()
  editor.press("{right}e{down}{clear}3\r")
  expect first_row(editor) == "< 30 | <= 9.500 | damaged, late | refund"
  editor.press("e{down}{clear}0\r")
  expect editor.shows("change row 1 first: 9.500 isn't a whole number")
}

test "a column can't be narrowed until a row matches nothing" {
  var editor = with_one_row()
  editor.press("e{down}{down}{clear}>= 30\r")
  expect editor.shows("change row 1 first: no value fits < 30")
}

fn reasons_after(choices: Str) -> Text {
  var editor = with_one_row()
  editor.press("{right}{right}e{down}{clear}{choices}\r")
  if editor.form()?.refusal is some(refusal) { return refusal.message }
  expect table_file.decode(table_file.encode(editor.table())).table == editor.table()
  editor.app.sheet.texts[0][2]
}

test "rows keep their choices when the list changes" {
  expect reasons_after("unwanted, Late, lost, damaged") == "Late, damaged"
  expect reasons_after("damaged, late") == "damaged, late"
  expect reasons_after("broken, late, unwanted") == "broken, late"
  expect reasons_after("late, unwanted") == "change row 1 first: it uses damaged"
  expect reasons_after("late, unwanted, lost") == "change row 1 first: it uses damaged"
}

test "a name that's still in the list keeps its rows, though a new one has its place" {
  var editor = Editor(table_of([choice_column("Tier", ["Gold", "Silver"])], ["Gold | top"]))
  editor.press("e{down}{clear}Platinum, Gold\r")
  expect editor.app.notice == "Changed the column Tier." and first_row(editor) == "Gold | top"
  expect editor.shows("0 hidden rows, 1 gap") and editor.shows("No row covers Tier: Platinum.")
}

fn editor_at(sample: Sample, column: Size) -> Editor {
  var editor = Editor(sample.table())
  editor.press(right.repeat(column))
  editor
}

fn redefine(edit editor: Editor, heading: Heading) {
  places: Text = if heading.places is some(count) { "{clear}{count}{down}" } else { "" }
  editor.press("e{down}{places}{clear}{heading.allowed}\r")
}

// Returns the values to try in a changed column, each with what it was before the change. A new
// choice was nothing, and "" fits only a cell that takes anything.
fn values_after(before: Heading, after: Heading) -> List<(Text, Text)> {
  if after.places is some(places) {
    near = before.probes.flat_map(value => List.filled_by(3, step => {
      steps_text(after.count_of(value) + step - 1, places)
    }))

    return (near + after.probes).filter(value => after.allows(value)).map(value => (value, value))
  }

  List.filled_by(after.probes.size, at => {
    name = after.probes[at]
    if before.probes.has(name.lower_ascii()) { return (name, name.lower_ascii()) }
    is_renamed = before.probes.size == after.probes.size
      and not after.probes.any(other => other.lower_ascii() == before.probes[at])
    (name, if is_renamed { before.probes[at] } else { "" })
  })
}

// A cell can be kept if all that it names is still there, and some value fits it.
fn can_keep(cell: Str, before: Heading, after: Heading) -> Bool {
  values = values_after(before, after)
  if cell == "*" { return true }
  places = after.places
    else return cell.split_text(", ").all(name => values.any(((_, was)) => was == name))
  numbers = cell.replace("..", " ")
    .words()
    .filter(word => word.bytes.any(byte => byte.is_digit()))
    .map(word => copy word)
  numbers.all(number => exact(steps_text(after.count_of(number), places)) == exact(number))
    and values.any(((value, _)) => before.fits(value, cell))
}

test "a changed column keeps each case's outcome, or is refused for a cell" (seed: u64) {
  sample = Sample(seed)
  var rng = random.new(seed)
  for at, before in sample.headings {
    var after = draw_heading(edit rng, before.name, before.places is not none)
    if after.places is none and rng.chance(0.3) {
      after = samples.choice_heading(after.name, after.probes.map(name => name.upper_ascii()))
    }

    var editor = editor_at(sample, at)
    redefine(edit editor, after)
    if sample.lines.find_where(line => not can_keep(line.cells[at], before, after)) is some(row) {
      expect editor.shows("change row {row + 1} first") and editor.table() == sample.table()
      continue
    }

    var changed = Sample { headings: sample.headings, lines: [] }
    changed.headings[at] = after
    expect editor.form() is none and editor.table().columns == changed.table().columns
    for (value, was) in values_after(before, after) {
      for row, line in sample.lines {
        expect editor.table().rows[row].cells[at].accepts(after.count_of(value))
          == before.fits(was, line.cells[at])
      }

      for case in sample.some_cases(seed).first_items(5) {
        var earlier = copy case, counts = sample.counts_of(case)
        (earlier[at], counts[at]) = (was, after.count_of(value))
        expect outcome(editor.table().rows, counts) == sample.outcome(earlier)
      }
    }
  }
}

test "a new column changes no outcome, and a deleted one takes only its own cells" (seed: u64) {
  sample = Sample(seed)
  at = Size(random.new(seed).below(sample.headings.size))
  var editor = editor_at(sample, at)
  editor.press("nNew\r\r\r")
  for case in sample.some_cases(seed) {
    var counts = sample.counts_of(case)
    counts.insert(at + 1, 7)
    expect outcome(editor.table().rows, counts) == sample.outcome(case)
  }

  var rest = copy sample
  _ = rest.headings.remove(at)
  for edit line in rest.lines { _ = line.cells.remove(at) }
  editor.press("uD")
  expect editor.table() == rest.table()
}

test "an end that gets too long for more decimal places is refused" {
  var editor = Editor(refunds(["< 100000000000000000 | * | * | refund"]))
  editor.press("e{down}{clear}{each(1, 2, 18)}\r")
  expect editor.shows("change row 1 first: 100000000000000000 is too large")
}

// The rows share "< 30 | * | late".
fn with_one_mark() -> Editor {
  Editor(marked(["< 30 | * | * | refund", "* | * | late | deny"], [(1, 2, "Agreed")]))
}

fn marked_cells(editor: Editor) -> Text {
  table = editor.table()
  notation.cell_texts(table.columns, table.marks[(0, 1)].cells).join(" | ")
}

test "a mark's conditions follow a new place, a renamed or moved choice and a new column" {
  var editor = with_one_mark()
  editor.press("e{down}{clear}1\r{right}{right}e{down}{clear}damaged, delayed, unwanted\r")
  editor.press("e{down}{clear}delayed, fraud\rnWeight\r\r\r")
  expect marked_cells(editor) == "< 30 | * | delayed | *"
  expect editor.shows("0 conflicts") and editor.shows("1 meant") and not editor.shows("went")
}

test "a mark takes in a new choice only where it says *" {
  (cell, counts) = each(("*", "1 meant"), ("damaged, late, unwanted", "1 conflict"))
  var table = marked(["1 | * | {cell} | refund", "* | * | * | deny"], [(1, 2, "")])
  table.rows[0].cells[2] = :anything
  var editor = Editor(table)
  editor.press("{right}{right}e{down}, fraud\r")
  expect editor.shows(counts)
}

test "a deleted column takes the marks that have a condition on it" {
  var editor = with_one_mark()
  editor.press("{right}D")
  expect marked_cells(editor) == "< 30 | late" and not editor.shows("went")
  editor.press("D")
  expect editor.table().marks.is_empty()
  expect editor.shows("1 mark went. Deleted the column Reason.")
  editor.press("uu")
  expect editor.table() == with_one_mark().table()
}

test "a mark that can't be kept goes, and doesn't stop the change" {
  var table = marked(["< 30 | > 9.50 | late | refund", "* | * | * | deny"], [(1, 2, "")])
  table.rows[0] = row_of(table.columns, "* | * | * | refund")
  var editor = Editor(table)
  editor.press(
    each(
      "e{down}{down}{clear}>= 30\r",
      "{right}e{down}{clear}0\r",
      "{right}{right}e{down}{clear}damaged, unwanted\r",
    )
  )
  expect editor.shows("1 mark went. Changed the column") and editor.table().marks.is_empty()
  editor.press("u")
  expect editor.table() == table
}
