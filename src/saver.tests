// When the table reaches its file, and what happens if the disk fails or another program writes.
import random
import server/scenarios {
  HostProcess, becomes_true, power_loss, read_file, set_disk_fault, wait, write_file,
}
import ./editor { Editor, clear, down, escape, up }
import ./helpers { marked, refunds }
import ./machine { open_editor, open_three_rows, press, saved, screen, three_rows }
import ./main
import ./table_file

test "an edit that's on the screen survives a power cut" with scenarios {
  scenarios.run(main.main, autostart: false, () => {
    press(open_three_rows(), "d", "Deleted row 1")
    power_loss()
    expect read_file("rules.json") == saved(three_rows[1..])
  })
}

test "I'm told of marks that went on opening, and the file is left alone" with scenarios {
  scenarios.run(main.main, autostart: false, () => {
    table = marked(["1 | * | * | a", "* | * | * | b"], [(1, 2, "Agreed")])
    text = table_file.encode(table).replace(`"name":"Days"`, `"name":"Weeks"`)
    write_file("rules.json", text)
    editor = open_editor()
    press(editor, "", "1 mark went.")
    editor.type_text("q")
    expect editor.wait_for_exit(5s) == 0 and read_file("rules.json") == text
  })
}

// The keys for one change of each kind, in an order that works, and the notice that each gives.
const every_change: [(Str, Str)] = [
  ("d", "Deleted row 1"),
  ("J", "Swapped rows 1 and 2"),
  ("K", "Swapped rows 2 and 1"),
  ("\r{clear}< 3\r", "Changed row 1"),
  ("a4\r\r\rc\r", "Added row 2"),
  ("y{clear}9\r\r\r{clear}d\r", "Added row 3"),
  ("nWeight\r1\r\r", "Added the column Weight"),
  ("e{down}{clear}2\r", "Changed the column Weight"),
  ("cOpened\ryes, no\r", "Added the column Opened"),
  ("D", "Deleted the column Opened"),
  ("\t\re\r", "Added row 5"),
  ("{down}\r", "Merged rows 2 and 4"),
  ("\t{up.repeat(9)}a{"\r".repeat(4)}f\r", "Added row 2"),
  ("MAgreed\r", "Marked 4 conflicts as meant"),
  ("\t{down.repeat(9)}m", "Removed the mark of rows 2 and 5"),
  ("\tR{clear}g\r", "Renamed \"e\" to \"g\" in 1 row"),
]

// A twin with no disk gets the same keys, and says which table is on the screen.
test "the file holds the table on the screen after each change, undo and redo" with scenarios {
  scenarios.run(main.main, autostart: false, () => {
    editor = open_three_rows()
    var twin = Editor(refunds(three_rows))
    for (change, notice) in every_change {
      for (keys, prefix) in [(change, ""), ("u", "Undone: "), ("r", "Redone: ")] {
        before = read_file("rules.json")
        twin.press(keys)
        press(editor, keys, "{prefix}{notice}")
        expect read_file("rules.json") == table_file.encode(twin.table())
        expect read_file("rules.json") != before
      }
    }
  })
}

test "of two editors on one file, the second overwrites only when asked to" with scenarios {
  scenarios.run(main.main, autostart: false, () => {
    (first, second) = (open_three_rows(), open_editor())
    press(first, "d", "Deleted row 1")
    press(second, "dd", "another program changed the file")
    expect read_file("rules.json") == saved(three_rows[1..])

    wait(2s)
    second.type_text("Oq")
    expect second.wait_for_exit(5s) == 0 and read_file("rules.json") == saved(three_rows[2..])
  })
}

test "if a sync fails I'm told, and a power cut leaves a whole table" with scenarios {
  scenarios.run(main.main, autostart: false, () => {
    editor = open_three_rows()
    set_disk_fault(:error_after(each(0, 1)))  // the file's sync, or its folder's
    press(editor, "d", "Not saved")
    power_loss()
    expect [saved(three_rows), saved(three_rows[1..])].any(text => read_file("rules.json") == text)
  })
}

test "S saves after a failed sync, and blames no other program" with scenarios {
  scenarios.run(main.main, autostart: false, () => {
    editor = open_three_rows()
    set_disk_fault(:error_after(each(0, 1)))
    press(editor, "d", "Press S to try again")
    set_disk_fault(:ok)
    editor.type_text("S")
    wait(2s)
    expect warning_on(editor) == :no_warning
    power_loss()
    expect read_file("rules.json") == saved(three_rows[1..])
  })
}

const theirs = "another program's work"

// Returns an editor whose save has failed, of a file that another program has changed since.
fn failed_and_overtaken() -> HostProcess {
  editor = open_three_rows()
  set_disk_fault(:full)
  press(editor, "d", "Press S to try again")
  set_disk_fault(:ok)
  write_file("rules.json", theirs)
  editor
}

test "keys that come with the warning of another's change don't overwrite it" with scenarios {
  scenarios.run(main.main, autostart: false, () => {
    editor = failed_and_overtaken()
    wait(5s)
    for keys in each(["S", ""], ["SS", ""], ["S", "S"], ["dS", ""], ["OSO", ""], ["d", "O"]) {
      editor.type_text(keys)
      wait(300ms)
    }

    wait(5s)
    expect read_file("rules.json") == theirs
    expect screen(editor).contains("another program changed the file")
  })
}

fn overtaken() -> HostProcess {
  editor = open_three_rows()
  write_file("rules.json", theirs)
  editor
}

test "S starts the wait for O again" with scenarios {
  scenarios.run(main.main, autostart: false, () => {
    editor = overtaken()
    for (key, pause) in [("d", 800ms), ("S", 400ms), ("O", 2s)] {
      editor.type_text(key)
      wait(pause)
    }

    expect read_file("rules.json") == theirs
    editor.type_text("O")
    expect becomes_true(5s, () => read_file("rules.json") == saved(three_rows[1..]))
  })
}

test "time in the help or in a trial doesn't count toward the wait for O" with scenarios {
  scenarios.run(main.main, autostart: false, () => {
    editor = overtaken()
    press(editor, "d", "another program changed the file")
    (key, title) = each(("?", "Help"), ("t", "Try a case"))
    press(editor, key, title)
    wait(2s)
    editor.type_text(escape)
    expect becomes_true(5s, () => not screen(editor).contains(title))
    editor.type_text("O")
    wait(2s)
    expect read_file("rules.json") == theirs

    editor.type_text("O")
    expect becomes_true(5s, () => read_file("rules.json") == saved(three_rows[1..]))
  })
}

test "holding S down to try again doesn't overwrite another's change" with scenarios {
  scenarios.run(main.main, autostart: false, () => {
    editor = failed_and_overtaken()
    for _ in 0..30 {
      editor.type_text("S")
      wait(50ms)
    }

    expect read_file("rules.json") == theirs
  })
}

test "leaving overwrites nobody's change, and prints the table" with scenarios {
  scenarios.run(main.main, autostart: false, () => {
    editor = failed_and_overtaken()
    if each(false, true) { press(editor, "S", "another program changed the file") }
    wait(5s)
    editor.type_text(each("q", "\x03"))
    expect editor.wait_for_exit(5s) == 1 and read_file("rules.json") == theirs
    expect editor.terminal_output().replace("\r", "").contains(saved(three_rows[1..]))
  })
}

test "leaving saves the table if the disk works again" with scenarios {
  scenarios.run(main.main, autostart: false, () => {
    editor = open_three_rows()
    set_disk_fault(:full)
    press(editor, "d", "Not saved")
    set_disk_fault(:ok)
    match each("q", "signal") {
      "signal" => editor.signal(each(:term, :hup))
      else => editor.type_text("q")
    }

    expect becomes_true(5s, () => read_file("rules.json") == saved(three_rows[1..]))
  })
}

type Action =
  | swap_rows
  | undo
  | do_as_told(is_held: Bool)  // press the key that the warning names

table DiskState     | fault: scenarios.DiskFault {
  working           | :ok
  full              | :full
  file_sync_fails   | :error_after(0)
  folder_sync_fails | :error_after(1)
}

// What happens to the file and the disk, and what I do next.
data Turn { has_another_written: Bool, disk: DiskState, action: Action }
type Turns = List<Turn> where 6 <= it.size <= 12
type Warning = no_warning | try_again | overwrite

fn warning_on(editor: HostProcess) -> Warning {
  text = screen(editor)
  if text.contains("to overwrite it") { return :overwrite }
  if text.contains("Not saved") { :try_again } else { :no_warning }
}

fn key_named_on(editor: HostProcess) -> Text {
  (screen(editor).cut_text("Press ").1 else "S").first_bytes(1)
}

test "whatever happens, my work is saved or I'm told, and theirs goes only if I say so" (
  turns: Turns,
) with scenarios {
  scenarios.run(main.main, autostart: false, () => {
    editor = open_three_rows()
    var twin = Editor(refunds(three_rows))
    var their_text: Text? = none  // what another program wrote, until I choose to overwrite it
    for at, turn in turns {
      set_disk_fault(:ok)
      if turn.has_another_written {
        their_text = "version {at}"
        write_file("rules.json", "version {at}")
      }

      set_disk_fault(turn.disk.fault, optional: true)

      (warning, table) = (warning_on(editor), copy twin.table())
      keys: Text = match turn.action {
        :swap_rows => if twin.app.cursor.row == 0 { "J" } else { "K" }
        :undo => "u"
        :do_as_told(_) => key_named_on(editor)
      }

      twin.press(keys)
      for _ in 0..(if turn.action == :do_as_told(true) { 8 } else { 1 }) {
        editor.type_text(keys)
        wait(400ms)
      }

      wait(2s)
      is_answer = turn.action is :do_as_told(_) and warning != :no_warning
      if is_answer and warning == :overwrite { their_text = none }
      if their_text is not none { expect read_file("rules.json") == their_text }
      if warning_on(editor) == :overwrite { expect their_text is not none }
      if twin.table() != table or is_answer {
        is_saved = turn.disk == :working and their_text is none
        expect (warning_on(editor) == :no_warning) == is_saved
        if is_saved {
          expect read_file("rules.json") == table_file.encode(twin.table())
        }
      } else {
        expect warning_on(editor) == warning
      }
    }
  })
}

table Distraction | keys: Str | restarts_wait: Bool {
  edit_table      | "JK"      | true
  try_again       | "S"       | true
  export          | "x"       | false
  change_panel    | "\t\t"    | false
  view_finding    | "v"       | false
}

// A slow disk freezes the screen, as a slow check does, and a finding's dialog covers the warning.
test "however I time my keys, O counts only once I've had a second to read the warning" (seed: u64)
    with scenarios {
  var rng = random.new(seed)
  scenarios.run(main.main, autostart: false, () => {
    editor = overtaken()
    if rng.chance(0.5) { set_disk_fault(:slow(700ms), optional: true) }
    var seen = 0s  // how long the warning has been on the screen since the last edit or S
    editor.type_text("JK")
    for _ in 0..12 {
      distraction = Distraction.all[rng.below(Distraction.all.size)]
      if distraction.restarts_wait { seen = 0s }
      editor.type_text(distraction.keys)
      for _ in 0..rng.below(13) {
        if seen == 900ms { break }
        wait(100ms)
        if warning_on(editor) == :overwrite { seen += 100ms }
      }

      editor.type_text(if distraction == :view_finding { "vO" } else { "O" })
    }

    wait(30s)
    expect read_file("rules.json") == theirs
    editor.type_text("O")
    expect becomes_true(5s, () => read_file("rules.json") == saved(three_rows))
  })
}

test "if two editors save at once, one wins and the other is told" with scenarios {
  scenarios.run(main.main, autostart: false, () => {
    (first, second) = (open_three_rows(), open_editor())
    first.type_text("d")
    second.type_text("J")
    wait(5s)
    has_first_won = screen(second).contains("Not saved")
    expect screen(first).contains("Not saved") != has_first_won
    swapped = [three_rows[1], three_rows[0], three_rows[2]]
    expect read_file("rules.json") == saved(if has_first_won { three_rows[1..] } else { swapped })
  })
}
