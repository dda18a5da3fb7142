// These tests run the real main on a fake terminal. Time is simulated, so waiting takes no time.
import sockets { FakeSignals }
import system { FakeDisk, FakeEnv, FakeLog, FakeStdin, FakeStdout }
import unix { FakeTerminal }
import ./helpers { refunds }

with Env = FakeEnv { vars: Map(), arguments: ["rules.json"] },
  Fs, Disk = FakeDisk.new(),
  Log = FakeLog.new(),
  Signals = FakeSignals.new(),
  Stdin = FakeStdin { input: [], stays_open: true },
  Stdout, Console = FakeStdout.new(),
  Terminal = FakeTerminal.new()

test "q quits, and the terminal is put back" {
  // If the q were lost, the program would rightly keep running.
  run_as_written()
  Stdin.after(2s, "q")
  expect main() == 0 and Terminal.mode is :normal
  expect Stdout.out.contains("Rules")
}

test "Ctrl-C isn't a success" {
  run_as_written()
  Stdin.after(1s, "\x03")
  expect main() == 130
}

test "the terminal is put back after SIGTERM" {
  run_as_written()  // If the signal were lost, the program would rightly keep running.
  Signals.after(1s, :term)
  _ = main()
  expect Terminal.mode is :normal and Signals.exit_signal == :term
}

test "it says so if there's no terminal" {
  Terminal.attached = false
  expect main() == 1 and Log.lines.any(line => line.contains("can't use the terminal"))
}

test "a file that isn't a table is refused, and left alone" {
  Fs.files["rules.json"] = copy "shopping list".bytes
  Stdin.after(1s, "q")
  expect main() == 1 and Fs.files["rules.json"] == "shopping list"
  expect Log.lines.any(line => line.contains("doesn't hold a valid table"))
}

test "a file's choices aren't completed" {
  text = `{"columns":[{"kind":"choice","name":"Reason","choices":"late, unwanted"}],`
    + `"rows":[{"cells":["un"],"outcome":"refund"}]}`
  Fs.files["rules.json"] = copy text.bytes
  Stdin.after(1s, "q")
  expect main() == 1 and Fs.files["rules.json"] == text
  expect Log.lines.any(line => line.contains(`row 1: Reason: "un" isn't one of: late, unwanted`))
}

test "a file that can't be read isn't taken for a new table" {
  Fs.files["rules.json"] = table_file.encode(refunds([])).into_bytes()
  Fs.denied = ["rules.json"]
  Stdin.after(1s, "q")
  expect main() == 1 and Log.lines.any(line => line.contains("can't read the table"))
}

test "looking at a table doesn't write its file" {
  run_as_written()
  Stdin.after(1s, "q")
  expect main() == 0 and not Fs.files.has("rules.json")
}

test "an edit is saved, even if the key that quits comes with it" {
  run_as_written()
  Fs.files["rules.json"] =
    table_file.encode(refunds(["1 | * | * | a", "2 | * | * | b"])).into_bytes()
  Stdin.after(1s, "d{each("q", "\x03")}")
  _ = main()
  expect table_file.decode(Fs.files["rules.json"]).table == refunds(["2 | * | * | b"])
}

test "a table that can't be saved is printed at the end" {
  run_as_written()
  Fs.free_bytes = 0
  Stdin.after(1s, "arefund\r")
  Stdin.after(2s, "q")
  expect main() == 1
  expect Stdout.out.contains("Not saved") and Stdout.out.contains(`"outcome":"refund"`)
}

test "an empty file is a new table" {
  run_as_written()
  Fs.files["rules.json"] = []
  Stdin.after(1s, "arefund\rq")
  expect main() == 0 and table_file.decode(Fs.files["rules.json"]).table.rows.size == 1
}
