// These tests run the real main on a simulated machine, where programs share a disk that can fail.
import extra/tui
import server/scenarios {
  HostProcess, becomes_true, power_loss, read_file, start_command, wait, write_file,
}
import ./editor { Editor, clear, down }
import ./helpers { refunds }
import ./main
import ./report
import ./review { Review }
import ./table_file

const three_rows = ["1 | * | * | a", "2 | * | * | b", "3 | * | * | c"]

fn saved(rows: [Str]) -> Text { table_file.encode(refunds(rows)) }

fn screen(editor: HostProcess) -> Text {
  var pane = tui.Pane.new(80, 24, 0)
  _ = pane.push(editor.terminal_output().bytes)
  pane.frame(0).text()
}

fn press(editor: HostProcess, keys: Str, expected: Str) {
  editor.type_text(keys)
  expect becomes_true(5s, () => screen(editor).contains(expected))
}

fn open_editor(arguments: Str = "rules.json") -> HostProcess {
  editor = start_command(arguments, has_terminal: true)
  press(editor, "", "Findings")
  editor
}

test "an edit that's on the screen survives a power cut" with scenarios {
  scenarios.run(main.main, autostart: false, () => {
    write_file("rules.json", saved(three_rows))
    press(open_editor(), "d", "Deleted row 1")
    power_loss()
    expect read_file("rules.json") == saved(three_rows[1..])
  })
}

// The keys for one change of each kind, in an order that works, and the notice that each gives.
const every_change: [(Str, Str)] = [
  ("d", "Deleted row 1"),
  ("J", "Swapped rows 1 and 2"),
  ("K", "Swapped rows 2 and 1"),
  ("\r{clear}< 3\r", "Changed row 1"),
  ("a4\r\r\rc\r", "Added row 2"),
  ("y{clear}9\r\r\r{clear}d\r", "Added row 3"),
  ("nWeight\r1\r\r", "Added the column Weight"),
  ("e{down}{clear}2\r", "Changed the column Weight"),
  ("cOpened\ryes, no\r", "Added the column Opened"),
  ("D", "Deleted the column Opened"),
  ("\t\re\r", "Added row 5"),
  ("{down}\r", "Merged rows 2 and 4"),
]

// A twin with no disk gets the same keys, and says which table is on the screen.
test "the file holds the table on the screen after each change, undo and redo" with scenarios {
  scenarios.run(main.main, autostart: false, () => {
    write_file("rules.json", saved(three_rows))
    editor = open_editor()
    var twin = Editor(refunds(three_rows))
    for (change, notice) in every_change {
      for (keys, prefix) in [(change, ""), ("u", "Undone: "), ("r", "Redone: ")] {
        before = read_file("rules.json")
        twin.press(keys)
        press(editor, keys, "{prefix}{notice}")
        expect read_file("rules.json") == table_file.encode(twin.app.table())
        expect read_file("rules.json") != before
      }
    }
  })
}

test "of two editors on one file, the second overwrites only when asked to" with scenarios {
  scenarios.run(main.main, autostart: false, () => {
    write_file("rules.json", saved(three_rows))
    (first, second) = (open_editor(), open_editor())
    press(first, "d", "Deleted row 1")
    press(second, "dd", "another program changed the file")
    expect read_file("rules.json") == saved(three_rows[1..])

    second.type_text("Sq")
    expect second.wait_for_exit(5s) == 0 and read_file("rules.json") == saved(three_rows[2..])
  })
}

test "if two editors save at once, one wins and the other is told" with scenarios {
  scenarios.run(main.main, autostart: false, () => {
    write_file("rules.json", saved(three_rows))
    (first, second) = (open_editor(), open_editor())
    first.type_text("d")
    second.type_text("J")
    wait(5s)
    has_first_won = screen(second).contains("Not saved")
    expect screen(first).contains("Not saved") != has_first_won
    swapped = [three_rows[1], three_rows[0], three_rows[2]]
    expect read_file("rules.json") == saved(if has_first_won { three_rows[1..] } else { swapped })
  })
}

test "x exports the table as it is now, over any earlier export" with scenarios {
  scenarios.run(main.main, autostart: false, () => {
    write_file("rules.json", saved(three_rows))
    editor = open_editor()
    press(editor, "x", "Exported to ./rules.json.md")
    press(editor, "d", "Deleted")
    press(editor, "dx", "Exported")
    expect read_file("rules.json.md")
      == report.markdown(Review(refunds(three_rows[2..])), "rules.json")
  })
}

test "an export replaces neither the table nor another document" with scenarios {
  scenarios.run(main.main, autostart: false, () => {
    write_file("rules.json", saved(three_rows))
    write_file("notes.md", "my notes")
    press(open_editor("rules.json --export {each("rules.json", "notes.md")}"), "x", "Not exported")
    expect read_file("rules.json") == saved(three_rows) and read_file("notes.md") == "my notes"
  })
}
