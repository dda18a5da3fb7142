import random
import unicode
import ./editor { Editor, clear, down, escape, page_down, right, up }
import ./forms
import ./helpers { refunds }
import ./rules
import ./samples { Line, Sample, by_country, choice_heading }
import ./wording

const one_row = ["<= 30 | * | * | refund"]

test "a row is added field by field, and blanks mean anything" {
  var editor = Editor(refunds(one_row))
  editor.press("a>30\r\rd, UN\rdeny\r")
  expect editor.table() == refunds([one_row[0], "> 30 | * | damaged, unwanted | deny"])
  expect editor.shows("Added row 2.") and editor.shows("No row covers Days >= 31; Reason: late.")
}

test "Enter edits the cell at the cursor" {
  var editor = Editor(refunds(one_row))
  editor.press("{right}\r< 9.99\r")
  expect editor.table() == refunds(["<= 30 | < 9.99 | * | refund"])
  editor.press("\r{clear}{down}late\r")
  expect editor.table() == refunds(["<= 30 | * | late | refund"])
}

test "a copy of a row starts with its cells" {
  var editor = Editor(refunds(one_row))
  editor.press("y{down}{down}late\r{clear}deny\r")
  expect editor.table() == refunds([one_row[0], "<= 30 | * | late | deny"])
}

test "the hint for an outcome lists the first eight that are in use" {
  (count, hint) =
    each((9, "In use: i, h, g, f, e, d, c, b, …"), (8, "In use: i, h, g, f, e, d, c, b"))
  lines = "ihgfedcba".char_list().map(outcome => "* | * | * | {outcome}")
  var editor = Editor(refunds(lines[..count].map(line => line[..])))
  editor.press("a\r\r\r")
  expect editor.shows(hint) and editor.form()?.fields[3].hint == hint
}

test "a mistake keeps the form open at its field, and the table as it was" {
  var editor = Editor(refunds(one_row))
  editor.press("a\r< 1.005\r\rdeny\r")
  expect editor.shows("Amount: 1.005 has more than 2 decimal places")
  expect editor.table() == refunds(one_row)
  editor.press("\x7f")
  expect not editor.shows("more than 2")
  editor.press("\r\r\r")
  expect editor.table() == refunds([one_row[0], "* | < 1 | * | deny"])
}

test "Esc drops what was typed, and letters in a form aren't commands" {
  var editor = Editor(refunds(one_row))
  editor.press("\r{down}{up}dqu{escape}")
  expect editor.table() == refunds(one_row) and editor.form() is none
  expect not editor.session.has_quit()
}

test "first letters stand for a choice only if they fit just one" {
  column = rules.Column { name: "Tier", kind: :choice(["gold", "golden", "*star"]) }
  var editor = Editor(rules.Table { columns: [column] })
  editor.press("ago\rx\r")
  expect editor.shows(`"go" isn't one of`)
  editor.press("ld\r\ra*\ry\r")
  expect editor.table().rows.map(row => row.cells[0]) == [:one_of([0]), :anything]
}

// A table with these choices, and a row for each.
fn lookup(choices: [Text]) -> rules.Table {
  lines = choices.map(choice => Line { cells: [choice], outcome: "for {choice}" })
  Sample { headings: [choice_heading("Pack", choices)], lines }.table()
}

test "a number isn't completed, in a cell or in a trial" {
  var editor = Editor(lookup(["10", "25", "50"]))
  editor.press(each("\r{clear}5\r", "\r{clear}10, 5\r", "t5"))
  expect editor.shows(`"5" isn't one of: 10, 25, 50`)
  expect editor.table() == lookup(["10", "25", "50"])
  editor.press(escape)
  editor.set_cell(1, 1, "50")
  expect editor.app.sheet.texts[0][0] == "50"
}

test "a choice is completed from letters, and has to be whole once it has a digit" {
  var editor = Editor(lookup(["A1", "A10", "B20", "late", "unwanted"]))
  for (typed, cell) in [("b", "B20"), ("a1", "A1"), ("un", "unwanted")] {
    editor.set_cell(1, 1, typed)
    expect editor.app.sheet.texts[0][0] == cell
  }

  editor.set_cell(1, 1, "B2")
  expect editor.shows(`"B2" isn't one of`)
}

// With so few characters, one code often begins another.
fn draw_code(edit rng: random.Rng) -> Text {
  List.filled_by(rng.between(1, 4), _ => ["0", "5", "9", "a", "É", "-"][rng.below(6)]).join("")
}

test "whatever I type with a digit in it is taken as written, or else refused" (seed: u64) {
  var rng = random.new(seed)
  choices = Set.of(List.filled_by(5, _ => draw_code(edit rng))).keys()
  table = lookup(choices)
  for choice in choices {
    for length in 1..=choice.char_count() {
      start = choice.char_list()[..length].map(char => "{char}").join("")
      if not start.bytes.any(byte => byte.is_digit()) { continue }
      typed = if rng.chance(0.5) { unicode.upper(start) } else { " {unicode.lower(start)} " }
      var row = forms.edit_row(table, 0, 0), trial = forms.try_case(table.columns, [0])
      row.fields[0].text = "{choices[0]},{typed}"
      trial.fields[0].text = typed
      if choices.find(start) is some(at) {
        expect row.row(table.columns).cells == [:one_of(Set.of([0, at]).keys())]
        expect trial.case(table.columns) == [at]
      } else {
        expect row.row(table.columns) fails forms.Refusal { field: some(0), .. }
        expect trial.case(table.columns) fails forms.Refusal { field: some(0), .. }
      }
    }
  }
}

test "a case is answered as it's typed, on either side of an end" {
  var editor = Editor(refunds([one_row[0], "30..60 | * | late | credit"]))
  editor.press("t29")
  expect editor.shows(`Row 1 matches it first, so it gets "refund".`) and not editor.shows("also")
  editor.press("{clear}30\r12.5\rl")
  expect editor.shows("Days = 30, Amount = 12.50, Reason = late.")
  expect editor.shows(`It also matches row 2 ("credit").`)
  editor.press("{up}{up}{clear}61")
  expect editor.shows("No row matches it, so it has no outcome.")
  editor.press(".5")
  expect editor.shows("Days: 61.5 isn't a whole number")
}

test "a trial refuses a list of choices, which it quotes with their first letters spelled out" {
  var editor = Editor(refunds(one_row))
  editor.press("t\r\rd, UN, x")
  expect editor.shows(`Reason: "damaged,unwanted, x" isn't one of: damaged, late, unwanted`)
}

test "a long list of choices hides neither a trial's answer nor a refusal" {
  var editor = Editor(by_country())
  editor.press("tCountry 7")
  expect editor.shows("No row matches it, so it has no outcome.")
  editor.press(escape)
  editor.press("\r{clear}Atlantis\r")
  expect editor.shows(`"Atlantis" isn't one of`)
}

test "a long list of choices scrolls, and leaves the fields and the keys in view" {
  var editor = Editor(by_country())
  editor.press("\rx")
  editor.press(page_down.repeat(3))
  expect editor.shows("Country 119.") and editor.shows("Outcome ask") and editor.shows("Esc close")
  editor.press("\r")
  expect editor.shows(`"Country 1x" isn't one of`)
}

test "fields whose long names begin alike can be told apart" {
  names = ["Number of refunds in the last month", "Number of refunds in the last year"]
  var editor = Editor(rules.Table {})
  editor.press("n{names[0]}\r\r\rn{names[1]}\r\r\r{each("a", "t")}")
  expect editor.shows(names[0])
  editor.press(down)
  expect editor.shows("{names[1]} takes")
}

test "a trial starts from the selected finding's example" {
  var editor = Editor(refunds(one_row))
  editor.press("\tt")
  expect editor.form()?.case(editor.table().columns) == [31, 0, 0]
}

test "a case can be tried before there are rows, and changes nothing" {
  var editor = Editor(refunds([]))
  editor.press("t5\r\r\r")
  expect editor.form() is none and editor.changes == 0
}

test "typing a drawn table's rows gives the table that its file does" (seed: u64) {
  sample = Sample(seed)
  var editor = Editor(Sample { ..sample, lines: [] }.table())
  for line in sample.lines { editor.press("a{line.cells.join("\r")}\r{line.outcome}\r") }
  expect editor.table() == sample.table()
}

test "a form that's accepted as it opened changes no row or column" (seed: u64) {
  sample = Sample(seed)
  var editor = Editor(sample.table())
  editor.press("\r\r{down}".repeat(sample.lines.size) + "e\r{right}".repeat(sample.headings.size))
  expect editor.form() is none and editor.changes == 0
}

test "a case that's tried gets the first row that fits it, and names the others" (seed: u64) {
  sample = Sample(seed)
  var editor = Editor(sample.table(), (80, 40))
  for case in sample.some_cases(seed).first_items(3) {
    editor.press("t{case.join("\r")}")
    match sample.first_fit(case) {
      some(row) => expect editor.shows(
        "Row {row + 1} matches it first, so it gets \"{sample.lines[row].outcome}\""
      )
      none => expect editor.shows("No row matches it")
    }

    typed = editor.form()?.case(editor.table().columns) else panic("the form is open")
    expect typed == sample.counts_of(case)
    answer = wording.trial(editor.table(), typed).join(" ")
    for row, line in sample.lines {
      expect answer.lower_ascii().contains("row {row + 1} ") == sample.fits(case, line.cells)
    }

    editor.press(escape)
  }
}

test "filling a gap gives an outcome to just the cases that it described" (seed: u64) {
  sample = Sample(seed)
  table = sample.table()
  var editor = Editor(table)
  at = editor.app.sheet.findings.find_where(finding => finding is :gap(_)) else return
  headline = wording.headline(table, editor.app.sheet.findings[at])
  cells = sample.read_conditions(headline.trim_prefix("No row covers ").trim_suffix("."))
  editor.press("\t{down.repeat(at)}\rask\r")
  var filled = copy sample
  filled.lines.push(Line { cells, outcome: "ask" })
  expect editor.table() == filled.table()
}

// Up to 30 columns with long names and up to 150 choices, and a row that takes anything.
fn crowded(seed: u64) -> Sample {
  var rng = random.new(seed)
  headings = List.filled_by(rng.between(1, 30), at => {
    choice_heading("C{at + 1}", List.filled_by(rng.between(1, 150), choice => "choice {choice}"))
  })

  Sample {
    lines: [Line { cells: headings.map(_ => "*"), outcome: "pay" }],
    headings,
  }.with_long_names()
}

test "however large a form is, I see which field I'm in, what I type and the reply" (seed: u64) {
  sample = crowded(seed)
  at = Size(random.new(~seed).below(sample.headings.size))
  var editor = Editor(sample.table())
  editor.press("t{down.repeat(at)}CHOICE 0")
  expect editor.shows("{sample.headings[at].name} takes") and editor.shows("CHOICE 0")
  expect editor.shows(`so it gets "pay"`)

  editor.press(escape)
  editor.press("{right.repeat(at)}\rwrong")
  expect editor.shows("{sample.headings[at].name} takes") and editor.shows(" wrong ")
  editor.press("\r")
  expect editor.shows(`"wrong" isn't one of`) and editor.shows(" wrong ")
}

test "a short screen still shows what I type and the answer" (seed: u64) {
  sample = crowded(seed)
  var rng = random.new(~seed)
  var editor = Editor(sample.table(), (80, rng.between(8, 23)))
  editor.press("t{down.repeat(rng.below(sample.headings.size))}CHOICE 0")
  expect editor.shows("CHOICE 0") and editor.shows(`so it gets "pay"`)
}
