// Drawn edits go to the editor, and to a model of marks that's written from their rules. The model
// gives each row an id, and knows a row or a mark only as the set of cases that it takes in.
import random { Rng }
import ./editor { Editor, clear, down, up }
import ./helpers { Colors, Condition, Model, Rule, all_cases }
import ./marks
import ./merge_rows
import ./outcomes
import ./review { Review }
import ./rules { Table }
import ./table_file

type Cases = Set<List<Int>>

data Entry { id: Int, verdict: Text, cases: Cases }
data Signature { ids: (Int, Int), verdicts: (Text, Text), cases: Cases, reason: Text }
data Ledger { entries: List<Entry> = [], signatures: List<Signature> = [] }

fn Ledger.shared(self, a: Size, b: Size) -> Cases {
  @entries[a].cases.intersection(@entries[b].cases)
}

fn Ledger.conflicts(self) -> List<(Size, Size)> {
  var pairs = List<(Size, Size)>()
  for a, one in @entries {
    for b in a + 1..@entries.size {
      if one.verdict != @entries[b].verdict and not @shared(a, b).is_empty() { pairs.push((a, b)) }
    }
  }

  pairs
}

fn Signature.names(self, id: Int) -> Bool { @ids.0 == id or @ids.1 == id }

fn Ledger.signature(self, a: Size, b: Size) -> Signature? {
  @signatures.first_where(signed => signed.names(@entries[a].id) and signed.names(@entries[b].id))
}

fn Ledger.is_meant(self, a: Size, b: Size) -> Bool {
  signed = @signature(a, b) else return false
  @conflicts().has((a, b))
    and signed.ids == (@entries[a].id, @entries[b].id)
    and signed.verdicts == (@entries[a].verdict, @entries[b].verdict)
    and signed.cases.has_all(@shared(a, b))
}

fn Ledger.unsign(edit self, a: Size, b: Size) {
  (one, other) = (@entries[a].id, @entries[b].id)
  @signatures.retain(signed => not (signed.names(one) and signed.names(other)))
}

fn Ledger.sign(edit self, a: Size, b: Size, reason: Str) {
  @unsign(a, b)
  @signatures.push(Signature {
    ids: (@entries[a].id, @entries[b].id),
    verdicts: (@entries[a].verdict, @entries[b].verdict),
    cases: @shared(a, b),
    reason,
  })
}

// The merged row gets a new id, so it has only the marks that are made for it here.
fn Ledger.merge(edit self, first: Size, second: Size, id: Int) {
  before = copy self
  cases = @entries[first].cases.union(@entries[second].cases)
  @entries[first] = Entry { ..@entries[first], id, cases }
  for (a, b) in @conflicts() {
    if a != first and b != first { continue }
    parts = if a == first { [(first, b), (second, b)] } else { [(a, first), (a, second)] }
    meant = parts.filter(((x, y)) => before.is_meant(x, y))
    if @shared(a, b).all(case => meant.any(((x, y)) => before.shared(x, y).has(case))) {
      reasons = meant.filter_map(((x, y)) => before.signature(x, y)?.reason)
      @sign(a, b, Set.of(reasons).keys().filter(reason => reason != "").join("; "))
    }
  }

  _ = @entries.remove(second)
}

// No signature follows a name that another row has. Any other name is followed for the rows that
// are being renamed, where the signature has the old one.
fn Ledger.rename(edit self, from: Str, to: Str) {
  renamed = Set.of(@entries.filter(entry => entry.verdict == from).map(entry => entry.id))
  if not @entries.any(entry => entry.verdict == to and not renamed.has(entry.id)) {
    for edit signed in @signatures {
      if signed.verdicts.0 == from and renamed.has(signed.ids.0) { signed.verdicts.0 = to }
      if signed.verdicts.1 == from and renamed.has(signed.ids.1) { signed.verdicts.1 = to }
    }
  }

  for edit entry in @entries {
    if entry.verdict == from { entry.verdict = to }
  }
}

fn Ledger.check(self, checked: Review) {
  expect checked.table.rows.map(row => row.outcome) == @entries.map(entry => entry.verdict)
  expect checked.conflicts.map(conflict => conflict.pair()) == @conflicts()
  for conflict in checked.conflicts {
    (a, b) = conflict.pair()
    expect @entries[a].cases.has(conflict.example) and @entries[b].cases.has(conflict.example)
    match @signature(a, b) {
      none => expect conflict.standing == :unmarked
      some(signed) if @is_meant(a, b) => expect conflict.standing == :meant(signed.reason)
      some(signed) => {
        expect conflict.standing == :changed(signed.reason)
        expect signed.cases.has_all(@shared(a, b)) or not signed.cases.has(conflict.example)
      }
    }
  }

  // Marks change nothing else that's found.
  plain = Review(Table { ..checked.table, marks: Map() })
  expect (checked.reach, checked.gaps, checked.merges) == (plain.reach, plain.gaps, plain.merges)
}

// With so few shapes, rows often overlap, come back as they were or can be merged.
const counts: List<Condition> = [:whatever, :whatever, :below(2), :at_least(2), :within(1, 2)]

fn draw_rule(edit rng: Rng) -> Rule {
  Rule {
    count: counts[rng.below(counts.size)],
    color: [Colors.any_color, :any_color, :red, :not_red][rng.below(4)],
    weight: if rng.chance(0.8) { :whatever } else { :up_to(1) },
    verdict: if rng.chance(0.5) { :accept } else { :reject },
  }
}

fn draw_name(edit rng: Rng) -> Text { ["accept", "reject", "Accept", "red"][rng.below(4)] }

fn entry_for(rule: Rule, id: Int) -> Entry {
  Entry {
    id,
    verdict: "{rule.verdict}",
    cases: Set.of(all_cases().filter(case => rule.fits(case))),
  }
}

// Fills in a row's form, from its first field.
fn keys_for(rule: Rule) -> Text {
  texts: List<Text> = [rule.count.text(), rule.color.text, rule.weight.text(), "{rule.verdict}"]
  texts.map(text => "{clear}{text}").join(down) + "\r"
}

fn Editor.press_on_finding(edit self, at: Size, keys: Str) {
  @press("\t{up.repeat(@app.cursor.finding)}{down.repeat(at)}{keys}")
  if @session.focused_name() == "findings" { @press("\t") }
}

// Makes one drawn edit in both. `id` is for any row that it makes.
fn step(edit editor: Editor, edit ledger: Ledger, edit rng: Rng, id: Int) {
  (row, rule) = (Size(rng.below(ledger.entries.size)), draw_rule(edit rng))
  reason = ["", "x", "y"][rng.below(3)]
  findings = editor.app.sheet.findings
  editor.press(up.repeat(editor.app.cursor.row) + down.repeat(row))
  match rng.below(12) {
    0 => {
      editor.press("a{keys_for(rule)}")
      ledger.entries.insert(row + 1, entry_for(rule, id))
    }
    1 => {
      editor.press("\r{keys_for(rule)}")
      ledger.entries[row] = entry_for(rule, ledger.entries[row].id)
    }
    2 => if ledger.entries.size > 3 {
      editor.press("d")
      _ = ledger.entries.remove(row)
    } else {
      editor.press("y\r\r\r\r")
      ledger.entries.insert(row + 1, Entry { ..ledger.entries[row], id })
    }
    3 => {
      editor.press("K")
      ledger.entries.swap(row, max(row - 1, 0))
    }
    4 if not findings.is_empty() => {
      at = Size(rng.below(findings.size))
      :conflict(conflict) = findings[at] else return
      (a, b) = conflict.pair()
      editor.press_on_finding(at, if ledger.is_meant(a, b) { "m" } else { "m{reason}\r" })
      if ledger.is_meant(a, b) { ledger.unsign(a, b) } else { ledger.sign(a, b, reason) }
    }
    5 | 6 => {
      at = findings.find_where(finding => finding is :merge(_)) else return
      editor.press_on_finding(at, "\r")
      ledger.merge(findings[at].rows()[0], findings[at].rows()[1], id)
    }
    7 | 8 => {
      name = draw_name(edit rng)
      editor.press("R{clear}{name}\r")
      ledger.rename(ledger.entries[row].verdict, name)
    }
    else => {
      open =
        ledger.conflicts().filter(((a, b)) => (a == row or b == row) and not ledger.is_meant(a, b))
      editor.press(if open.is_empty() { "M" } else { "M{reason}\r" })
      for (a, b) in open { ledger.sign(a, b, reason) }
    }
  }
}

test "after any edits, just the conflicts that my marks cover are meant" (seed: u64) {
  set_time_limit(120s)
  var rng = random.new(seed)
  drawn = List.filled_by(5, _ => draw_rule(edit rng))
  var editor = Editor(Model(drawn).table)
  var ledger = Ledger { entries: List.filled_by(drawn.size, at => entry_for(drawn[at], at)) }
  for id in drawn.size..drawn.size + 24 {
    before = copy editor.table()
    step(edit editor, edit ledger, edit rng, id)
    ledger.check(editor.app.sheet.review)
    table = copy editor.table()
    expect table_file.decode(table_file.encode(table)) == table_file.Contents { table }
    if table != before {
      editor.press("u")
      expect editor.table() == before
      editor.press("r")
    }
  }
}

// Drawn edits seldom merge rows that have marks, so these tables start with two halves of one row.
test "after any merge, just the conflicts that were meant in every case are meant" (seed: u64) {
  var rng = random.new(seed)
  for _ in 0..10 {
    whole = draw_rule(edit rng)
    var drawn = List.filled_by(3, _ => draw_rule(edit rng))
    drawn.push(Rule { ..whole, count: if rng.chance(0.5) { :below(2) } else { :up_to(2) } })
    drawn.push(Rule { ..whole, count: :at_least(2) })
    rng.shuffle(edit drawn)

    var table = Model(drawn).table
    var ledger = Ledger { entries: List.filled_by(drawn.size, at => entry_for(drawn[at], at)) }
    for (a, b) in ledger.conflicts() {
      if rng.chance(0.3) { continue }
      reason = ["", "x", "y"][rng.below(3)]
      marks.add(edit table, (a, b), reason)
      ledger.sign(a, b, reason)
    }

    for merge in Review(table).merges {
      var merged = copy ledger
      merged.merge(merge.first, merge.second, drawn.size)
      merged.check(Review(merge_rows.apply(table, merge)))
    }
  }
}

// Drawn edits seldom rename an outcome whose marks are out of date, so these change only outcomes.
test "through renames and edits of outcomes, just what my marks cover is meant" (seed: u64) {
  var rng = random.new(seed)
  drawn = List.filled_by(5, _ => draw_rule(edit rng))
  var table = Model(drawn).table
  var ledger = Ledger { entries: List.filled_by(drawn.size, at => entry_for(drawn[at], at)) }
  for (a, b) in ledger.conflicts() {
    marks.add(edit table, (a, b), "x")
    ledger.sign(a, b, "x")
  }

  for _ in 0..15 {
    (row, name) = (rng.below(drawn.size), draw_name(edit rng))
    if rng.chance(0.5) {
      table = outcomes.renamed(table, table.rows[row].outcome, name)
      ledger.rename(ledger.entries[row].verdict, name)
    } else {
      table.rows[row].outcome = name
      ledger.entries[row].verdict = name
    }

    ledger.check(Review(table))
  }
}
