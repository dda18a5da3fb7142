// Follows README.md's example, and checks that the page shows what the program does.
import server/scenarios { read_file, write_file }
import ./editor { clear, down }
import ./machine { open_editor, press, screen }
import ./main

const readme: [u8] = embed "../README.md"
const sample_policy: [u8] = embed "../examples/refunds.json"

test "the README's example runs as it's shown" with scenarios {
  [_, picture, _, excerpt, ..] =
    readme.utf8_lossy().split_text("```\n").map(part => copy part) else panic("it has two blocks")
  scenarios.run(main.main, autostart: false, () => {
    write_file("tmp/refunds.json", sample_policy)
    editor = open_editor("tmp/refunds.json --export tmp/refunds.md")
    press(editor, "\t{down}", "●6")
    expect screen(editor).lines().map(line => copy line.trim_end()).join("\n") == picture.trim_end()

    press(editor, "\r\r{clear}31..90\r", "1 conflict, 1 hidden row, 1 gap")
    press(editor, "x", "Exported to tmp/refunds.md.")
    editor.type_text("q")
    expect editor.wait_for_exit(5s) == 0
    expect read_file("tmp/refunds.json") == sample_policy.utf8_lossy().replace("30..90", "31..90")
    expect read_file("tmp/refunds.md") is some(export) and export.contains(excerpt)
  })
}
