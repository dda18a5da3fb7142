import random
import ./editor { Editor, clear, down, escape, left, page_down, right }
import ./helpers { marked, refunds }
import ./review { Review }
import ./rules { Table }
import ./samples { Sample, by_country }
import ./table_file
import ./wording

fn flawed() -> Table {
  refunds(["<= 30 | * | * | refund", "30..60 | * | * | credit", "5 | * | late | refund"])
}

test "the screen shows the rows, their faults and the first example" {
  editor = Editor(flawed())
  expect editor.shows("1 ▸<= 30 * * refund conflict") and editor.shows("3 5 * late refund hidden")
  expect editor.shows("2 30..60 * * credit conflict")
  expect editor.shows("1 conflict, 1 hidden row, 1 gap")
  expect editor.shows("Example: Days = 30, Amount = 0.00, Reason = damaged.")
}

test "choosing a finding shows its example, and highlights its rows" {
  var editor = Editor(flawed())
  editor.press("\t{down}")
  expect editor.shows("Example: Days = 5, Amount = 0.00, Reason = late.") and editor.shows("●3")
  editor.press(down)
  expect editor.shows("No row covers Days >= 61.") and not editor.shows("●")
}

test "only an open conflict is named beside its rows" {
  var editor =
    Editor(marked(["1 | * | * | a", "2 | * | * | b", "* | * | * | c"], [(1, 3, "Agreed")]))
  expect editor.shows("1 ▸1 * * a 2 2 * * b conflict 3 * * * c conflict")
  expect editor.shows("1 conflict, 0 hidden rows, 0 gaps, 1 meant")
  editor.press("\t{down}")
  expect editor.shows(`Meant Row 1 says "a" where row 3`) and editor.shows("Reason given: Agreed")
}

const roomy = (320, 40)

// Returns the text of each cell in a line of the grid. The first line has the titles.
fn grid_line(editor: Editor, line: Size) -> List<Text> {
  text = editor.screen.lines()[line + 1].replace("│", " ").replace("▸", " ")
  text.split_text("  ").map(cell => copy cell.trim()).filter(cell => not cell.is_empty())
}

test "the grid shows each row as it was typed, with its status" (seed: u64) {
  sample = Sample(seed)
  editor = Editor(sample.table(), roomy)
  expect grid_line(editor, 0) == ["#"] + sample.headings.map(heading => heading.name) + ["Outcome"]
  for row, line in sample.lines {
    shown = grid_line(editor, row + 1)
    expect shown[0] == "{row + 1}"
    for at, heading in sample.headings {
      expect heading.is_same_cell(shown[at + 1], line.cells[at])
    }

    is_hidden = editor.app.sheet.findings.any(found => found is :hidden(at, _) and at == row)
    is_in_conflict = sample.lines.any(other => {
      other.outcome != line.outcome and sample.share_a_case(other.cells, line.cells)
    })

    status = if is_hidden { " hidden" } else if is_in_conflict { " conflict" } else { "" }
    expect shown[sample.headings.size + 1..].join(" ") == "{line.outcome}{status}"
  }
}

test "a grid that's scrolled sideways keeps each cell under its title" (seed: u64) {
  sample = Sample(seed)
  var editor = Editor(sample.table(), (50, 40))
  editor.press(right.repeat(sample.headings.size - 1))
  for place, title in grid_line(editor, 0) {
    at = sample.headings.find_where(heading => heading.name == title) else continue
    for row, line in sample.lines {
      expect sample.headings[at].is_same_cell(grid_line(editor, row + 1)[place], line.cells[at])
    }
  }
}

test "deleting, copying, moving and editing act on the cursor's row alone" (seed: u64) {
  sample = Sample(seed)
  at = Size(random.new(seed).below(sample.lines.size))
  var editor = Editor(sample.table()), changed = copy sample
  editor.press(down.repeat(at))
  key = each("d", "y", "J", "K", "\r")
  editor.press(key)
  to_outcome = down.repeat(sample.headings.size)
  match key {
    "d" => _ = changed.lines.remove(at)
    "J" => changed.lines.swap(at, min(at + 1, sample.lines.size - 1))
    "K" => changed.lines.swap(at, max(at - 1, 0))
    "y" => {
      editor.press("{to_outcome}\r")
      changed.lines.insert(at + 1, sample.lines[at])
    }
    else => {
      editor.press("{to_outcome}{clear}ask\r")
      changed.lines[at].outcome = "ask"
    }
  }

  expect editor.table() == changed.table()
}

test "each finding in turn has its own example, and highlights the rows it names" (seed: u64) {
  table = Sample(seed).table()
  var editor = Editor(table, roomy)
  editor.press("\t")
  for finding in Review(table).findings().first_items(12) {
    headline = wording.headline(table, finding)
    expect editor.shows("{wording.kind_name(finding)} {headline}")
    expect wording.evidence(table, finding).all(line => editor.shows(line))
    for row in 1..=table.rows.size {
      expect editor.shows("●{row} ") == (not finding is :gap(_) and headline.contains(" {row} "))
    }

    editor.press(down)
  }
}

test "a gap that's too long for its panel says so, and can be read in full" {
  var editor = Editor(by_country())
  editor.press("\t")
  expect editor.screen.cut_text("Findings").1 is some(panel) and panel.contains("…")
  editor.press("v{page_down}")
  expect editor.shows("<= 100.")
}

test "on any screen a finding is whole or shown to be cut, and v shows all of it" (seed: u64) {
  var table = Sample(seed).with_long_names().table(), rng = random.new(seed)

  // With these, a finding can be longer than the whole screen.
  terms = List.filled_by(rng.below(80), at => " term{at}").join("")
  for edit row in table.rows { row.outcome.add(terms) }

  var editor = Editor(table, (rng.between(50, 100), rng.between(14, 30)))
  if editor.app.sheet.findings.is_empty() { return }
  at = Size(rng.below(editor.app.sheet.findings.size))
  editor.press("\t{down.repeat(at)}")
  finding = editor.app.sheet.findings[at]
  (headline, evidence) = (wording.headline(table, finding), wording.evidence(table, finding))
  panel = editor.screen.cut_text("Findings").1 else panic("there's a panel")
  (list, some(below)) = panel.cut_text("│─") else panic("a line divides it")
  expect editor.shows(headline) or list.contains("…")
  expect editor.shows(evidence.join(" ")) or below.contains("…")

  editor.press("v")
  words = "{headline} {evidence.join(" ")}".words().map(word => copy word)
  for first in 0..words.size - 3 {
    while not editor.shows(words[first..first + 4].join(" ")) {
      before = copy editor.screen
      editor.press(down)
      expect editor.screen != before and editor.app.cursor.finding == at
    }
  }
}

test "a table with no faults says so" {
  expect Editor(refunds(["* | * | * | refund"])).shows("Every case has one outcome")
}

test "a narrow screen scrolls sideways to keep the cursor in view" {
  var editor = Editor(flawed(), (34, 24))
  expect editor.shows("more →") and not editor.shows("Outcome")
  editor.press(right.repeat(9))
  expect editor.shows("▸refund") and editor.shows("←")
  editor.press(left.repeat(3))
  expect editor.shows("▸<= 30")
}

test "a screen of any size can be drawn" {
  rows = each(1, 5, 9)
  expect Editor(flawed(), (each(1, 9, 20), rows)).screen.lines().size <= rows
}

test "deleting a row brings the findings up to date, and so do undo and redo" {
  var editor = Editor(flawed())
  editor.press("{down}d")
  expect editor.shows("Deleted row 2.") and editor.shows("0 conflicts, 1 hidden row, 1 gap")
  editor.press("u")
  expect editor.table() == flawed() and editor.shows("1 conflict, 1 hidden row")
  editor.press("r")
  expect editor.shows("Redone: Deleted row 2.") and editor.shows("0 conflicts")
  editor.press("r")
  expect editor.shows("nothing to redo")
}

test "moving a hidden row up brings it out, and the cursor goes with it" {
  var editor = Editor(flawed())
  editor.press("{down}{down}KKK")
  expect editor.shows("1 ▸5 * late refund") and editor.shows("0 hidden rows")
  editor.press("JJJ")
  expect editor.table() == flawed()
}

test "a new change can't be followed by a redo, and every row can be deleted" {
  var editor = Editor(flawed())
  editor.press("duddddJKr")
  expect not editor.app.has_rows() and editor.shows("nothing to redo")
  editor.press("uuuu")
  expect editor.table() == flawed() and editor.shows("nothing to undo")
}

test "Enter on a conflict goes to its later row" {
  var editor = Editor(flawed())
  editor.press("\t\r")
  expect editor.session.focused_name() == "rules" and editor.shows("2 ▸30..60")
}

test "Enter on a gap adds a row for just that gap" {
  var editor = Editor(refunds(["<= 30 | * | * | refund", "> 30 | > 100 | * | deny"]))
  editor.press("\t\rcredit\r")
  expect editor.shows("3 ▸>= 31 <= 100 * credit") and editor.shows("Every case has one outcome")
  expect editor.session.focused_name() == "rules"
}

test "Enter on a merge makes it, and undo takes it back" {
  table = refunds(["< 30 | * | * | refund", "> 60 | * | * | deny", "30..60 | * | * | refund"])
  var editor = Editor(table)
  editor.press("\t\r")
  expect editor.table() == refunds(["<= 60 | * | * | refund", "> 60 | * | * | deny"])
  editor.press("u")
  expect editor.table() == table
}

test "the help opens and closes, and keys don't edit behind it" {
  var editor = Editor(flawed())
  editor.press("?d")
  expect editor.shows("move the row up") and editor.table() == flawed()
  editor.press("q")
  expect not editor.shows("move the row up") and not editor.session.has_quit()
}

const typing = [
  "0", "30", "<= 30", "> 9.5", "1..", "l", "damaged, un", ",x", "*", "\x15", "\r\r\r\r",
]

// Each step is a key or a click that the screen listens for, or some text that suits a form.
test "whatever is pressed, the findings are those of the table, and undo restores it" (
  choices: List<u8>,
) {
  var editor = Editor(flawed())
  for choice in choices.first_items(60) {
    events = editor.session.active_events()
    if editor.form() is not none and choice % 2 == 0 {
      editor.press(typing[choice / 2 % typing.size])
    } else {
      editor.session.send_event(events[choice % events.size])
      editor.press("")
    }

    if editor.session.has_quit() { return }
    reopened = table_file.decode(table_file.encode(editor.table())).table
    expect reopened == editor.table()
    expect editor.app.sheet.findings == Review(reopened).findings()
  }

  editor.press(escape)
  editor.press("u".repeat(editor.changes))
  expect editor.table() == flawed()
}
