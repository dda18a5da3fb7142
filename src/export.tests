// What x writes, and which files it may replace. The tests of the document are in report.tests.
import server/scenarios { read_file, write_file }
import ./helpers { refunds }
import ./machine { open_editor, open_three_rows, press, saved, three_rows }
import ./main
import ./report
import ./review { Review }

test "x exports the table as it is now, over any earlier export" with scenarios {
  scenarios.run(main.main, autostart: false, () => {
    editor = open_three_rows()
    press(editor, "x", "Exported to ./rules.json.md")
    press(editor, "d", "Deleted")
    press(editor, "dx", "Exported")
    expect read_file("rules.json.md")
      == report.markdown(Review(refunds(three_rows[2..])), "rules.json")
  })
}

test "an export replaces neither the table nor another document" with scenarios {
  scenarios.run(main.main, autostart: false, () => {
    write_file("notes.md", "my notes")
    editor = open_three_rows("rules.json --export {each("rules.json", "notes.md")}")
    press(editor, "x", "Not exported")
    expect read_file("rules.json") == saved(three_rows) and read_file("notes.md") == "my notes"
  })
}

test "an export replaces an empty file, but not one that only quotes an export" with scenarios {
  scenarios.run(main.main, autostart: false, () => {
    notes = "my notes\n{report.banner}\n"
    write_file("rules.json.md", notes)
    editor = open_three_rows()
    press(editor, "x", "Not exported")
    expect read_file("rules.json.md") == notes

    write_file("rules.json.md", "")
    press(editor, "x", "Exported to")
    expect read_file("rules.json.md") == report.markdown(Review(refunds(three_rows)), "rules.json")
  })
}

test "an export doesn't replace notes that begin with a comment of their own" with scenarios {
  scenarios.run(main.main, autostart: false, () => {
    notes = "<!-- My notes -->\nKeep this.\n"
    write_file("t.json", saved(three_rows))
    write_file("t.json.md", notes)
    refusal = "Not exported: ./t.json.md is already there, and isn't an export."
    press(open_editor("t.json"), "x", refusal)
    expect read_file("t.json.md") == notes
  })
}

test "an export replaces that of another table with the same name" with scenarios {
  scenarios.run(main.main, autostart: false, () => {
    write_file("a/t.json", saved(three_rows[..1]))
    write_file("b/t.json", saved(three_rows[1..]))
    for path in ["a/t.json", "b/t.json"] {
      press(open_editor(path), "x", "Exported to ./t.json.md.")
    }

    expect read_file("t.json.md") == report.markdown(Review(refunds(three_rows[1..])), "t.json")
  })
}
