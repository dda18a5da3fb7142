import ./helpers {
  Colors, Condition, Model, Rule, Verdict, all_cases, number_column, refunds, table_of,
}
import ./merge_rows { apply }
import ./reach { find_reach }
import ./wording

fn offers(table: Table) -> List<Merge> { find_merges(table, find_reach(table)) }

fn merged(lines: [Str]) -> Table? {
  table = refunds(lines)
  apply(table, try offers(table).first())
}

test "ranges that meet are joined, with their outer ends as written" {
  expect merged(["> 2 and < 30 | * | * | a", "30..60 | * | * | a"])
    == refunds(["> 2 and <= 60 | * | * | a"])
  expect merged(["> 30 | * | late | a", "<= 30 | * | late | a"]) == refunds(["* | * | late | a"])
}

test "choices are joined" {
  expect merged(["5 | * | late | a", "5 | * | damaged | a"])
    == refunds(["5 | * | damaged, late | a"])
}

test "a row is joined with a later one that contains it" {
  expect merged(["5 | 5 | late | a", "< 9 | * | * | a"]) == refunds(["< 9 | * | * | a"])
}

test "a merge that would give an outcome to a new case isn't offered" {
  expect merged(["< 30 | * | * | a", "> 30 | * | * | a"]) is none
  expect merged(["* | <= 30 | * | a", "* | >= 31 | * | a"]) is none
  expect merged(["< 30 | * | late | a", ">= 30 | * | damaged | a"]) is none
}

test "rows with different outcomes aren't merged" {
  expect merged(["< 30 | * | * | a", ">= 30 | * | * | b"]) is none
}

test "a merge may pass a row in between only if it takes no case from it" {
  expect merged(["< 30 | * | * | a", "40 | * | late | b", ">= 30 | * | * | a"]) is none
  expect merged(["< 30 | * | * | a", "20 | * | late | b", ">= 30 | * | * | a"]) is not none

  // The first row has already taken all that the last two share.
  expect merged(["9 | * | late | c", "< 9 | * | * | a", "9 | * | late | b", ">= 9 | * | * | a"])
    is not none
}

test "a row that can't pass another can still be merged with one below that" {
  lines = ["0..10 | a", "15 | b", "21..30 | a", "11..20 | a"]
  table = table_of([number_column("Days", 0, "*")], lines)
  expect offers(table).map(merge => wording.headline(table, :merge(merge)))
    == ["Rows 3 and 4 can be one row."]
}

test "no merge that's offered changes what the model gives any case" (drawn: List<Rule>) {
  model = Model(drawn)
  for merge in offers(model.table) {
    after = apply(model.table, merge)
    expect after.rows.size == model.rules.size - 1
    for case in all_cases() {
      expect outcome(after.rows, case)
        == model.first_fit(case).map(row => "{model.rules[row].verdict}")
    }
  }
}

test "neighbors that differ in their choices alone can be merged" (rule: Rule) {
  model = Model([Rule { ..rule, color: :red }, Rule { ..rule, color: :blue }])
  expect offers(model.table).size == model.rules.size / 2
}

// Whether the narrowest row that matches all the cases of these two would match no other.
fn make_one_row(a: Rule, b: Rule) -> Bool {
  cases = all_cases()
  theirs = cases.filter(case => a.fits(case) or b.fits(case))
  seen = List.filled_by(3, at => Set.of(theirs.map(case => case[at])))
  spanned = cases.count(
    case => seen[1].has(case[1]) and [0, 2].all(at => {
      seen[at].any(value => value <= case[at]) and seen[at].any(value => value >= case[at])
    })
  )

  spanned == theirs.size
}

fn can_merge(model: Model, first: Size, second: Size) -> Bool {
  (a, b) = (model.rules[first], model.rules[second])
  deciders = all_cases().filter_map(case => model.first_fit(case))
  deciders.has(first)
    and deciders.has(second)
    and a.verdict == b.verdict
    and make_one_row(a, b)
    and all_cases().all(case => {
      row = model.first_fit(case) else return true
      row <= first or not b.fits(case) or model.rules[row].verdict == b.verdict
    })
}

// Rules that are drawn apart can seldom be merged, so each of these changes one thing in the last.
type Variation = count(Condition) | color(Colors) | weight(Condition) | verdict(Verdict)

test "the merges that are offered are those that trying every case finds" (
  start: Rule,
  variations: List<(Variation, Bool)>,
) {
  var rule = start, drawn: List<Rule> = [start]
  for (variation, is_kept) in variations.first_items(10) {
    match variation {
      :count(count) => rule.count = count
      :color(color) => rule.color = color
      :weight(weight) => rule.weight = weight
      :verdict(verdict) => rule.verdict = verdict
    }

    if is_kept { drawn.push(rule) }
  }

  model = Model(drawn)
  var pairs = List<(Size, Size)>()
  for first in 0..model.rules.size {
    for second in first + 1..model.rules.size {
      if can_merge(model, first, second) { pairs.push((first, second)) }
    }
  }

  expect offers(model.table).map(merge => (merge.first, merge.second)) == pairs
}
