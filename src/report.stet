// Writes the rules, an example of each and the findings as a Markdown document.
import extra/tui
import ./notation
import ./review { Review }
import ./rules { Table }
import ./sheet { outcome_title }
import ./wording

// The first line of every export, by which the next one knows that it may replace the file.
pub const banner = "<!-- Exported by ruletable. The next export replaces this file. -->"

const special = ascii_set("\\`*_[]|~&$#")

// Keeps the user's words from being read as markup. A lone * and the < of a range can't begin any,
// and are left alone so that the cells are easy to read as plain text too.
fn escape(text: Str) -> Text {
  if text == notation.anything_text { return text }
  var escaped = List<u8>()
  for at, byte in text.bytes {
    starts_tag = byte == '<'
      and not (text.bytes[at + 1..].starts_with(" ") or text.bytes[at + 1..].starts_with("= "))
    if special.has(byte) or starts_tag { escaped.push('\\') }
    escaped.push(byte)
  }

  escaped.into_text() else panic("only ASCII was added, between characters")
}

fn table_line(cells: [Text], widths: [Size]) -> Text {
  padded = List.filled_by(
    cells.size,
    at => cells[at] + " ".repeat(widths[at] - tui.display_width(cells[at])),
  )
  "| {padded.join(" | ")} |\n"
}

// Each row starts with its number, and ends with its outcome.
fn markdown_table(table: Table, rows: [(Size, List<Text>)]) -> Text {
  var lines: List<List<Text>> = [["Row"]]
  lines[0].append(table.columns.map(column => escape(column.name)) + [outcome_title])
  for (at, cells) in rows {
    lines.push(["{at + 1}"])
    lines[lines.size - 1].append(cells.map(cell => escape(cell)) + [escape(table.rows[at].outcome)])
  }

  var widths = List.filled(lines[0].size, Size(1))
  for line in lines {
    for at, cell in line { widths[at] = max(widths[at], tui.display_width(cell)) }
  }

  lines.insert(1, widths.map(width => "-".repeat(width)))
  lines.map(line => table_line(line, widths)).join("")
}

fn rules_section(table: Table) -> Text {
  var text = "## Rules\n\nThe first row that matches a case decides its outcome.\n"
  text.add("`*` means anything, and `5..9` includes both 5 and 9.\n\n")
  text.add(markdown_table(table, List.filled_by(table.rows.size, at => {
    (at, notation.cell_texts(table.columns, table.rows[at].cells))
  })))

  if not table.columns.is_empty() { text.add("\n") }
  for column in table.columns {
    text.add("- **{escape(column.name)}** takes {escape(notation.kind_text(column))}.\n")
  }

  text
}

fn examples_section(checked: Review) -> Text {
  columns = checked.table.columns
  var examples = List<(Size, List<Text>)>()
  for row, reach in checked.reach {
    :decides(case) = reach else continue
    examples.push(
      (row, List.filled_by(columns.size, at => notation.value_text(columns[at], case[at])))
    )
  }

  "## Examples\n\nEach of these cases is decided by the row that it names. A hidden row has none.\n\n"
    + markdown_table(checked.table, examples)
}

fn findings_section(checked: Review) -> Text {
  var text = "## Findings\n\n{wording.summary(checked)}.\n"
  for finding in checked.findings() {
    text.add(
      "\n- **{wording.kind_name(finding)}:** {escape(wording.headline(checked.table, finding))}\n"
    )
    for line in wording.evidence(checked.table, finding) { text.add("  {escape(line)}\n") }
  }

  text
}

pub fn markdown(checked: Review, title: Str) -> Text {
  sections = [rules_section(checked.table), examples_section(checked), findings_section(checked)]
  "{banner}\n# {escape(title)}\n\n{sections.join("\n")}"
}
