// Parts for generated documents. There are few, so that two documents have much in common.

pub table Part     | text: Str {
  space            | " "
  line_break       | "\n"
  blank_line       | "\n\n"
  tab              | "\t"
  heading          | "\n\nSEWING\n"
  markdown_heading | "\n## 2.1 "
  first_item       | "\n1. "
  second_item      | "\n2. "
  tight_item       | "\n2."
  tight_row        | "\n\t3)Sew\t"
  bullet           | "\n- "
  press            | "Press the seams flat. "
  press_open       | "Press the side seams open. "
  fold             | "\n\nFold the shirt in thirds.\n\n"
  hem              | "Hem "
  measurement      | "1.5 cm "
  number           | "12"
  unit             | "mm"
  color            | "19-4052 TCX "
  comma            | ","
  bar              | "|"
  mark             | "[del: a]"
  backslash        | "\\u"
  control          | "\u{1b}"
  quotes           | "\"'"
  nested_item      | "\n   a) "
  tag              | "<b>&amp;"
}

pub fn document(parts: [Part]) -> Text { parts.map(part => part.text).join("") }

pub table RowStyle | opening: Str | divider: Str | closing: Str {
  tabs             | ""           | "\t"         | ""
  bars             | "| "         | " | "        | " |"
  tight_bars       | "|"          | "|"          | "|"
  padded_bars      | "|\t"        | "\t| "       | "\t|"
  inner_bars       | ""           | " | "        | ""
}

pub fn RowStyle.row(self, cells: [Str]) -> Text { "{@opening}{cells.join(@divider)}{@closing}\n" }

// `rows` has a ; between rows, and a ~ between cells.
pub fn RowStyle.table(self, rows: Str) -> Text {
  rows.split(';').map(row => @row(row.split('~').list())).join("")
}
