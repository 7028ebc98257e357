// Parts for generated documents. There are few, so that two documents have much in common.

pub table Part     | text: Str {
  space            | " "
  line_break       | "\n"
  blank_line       | "\n\n"
  tab              | "\t"
  heading          | "\n\nSEWING\n"
  markdown_heading | "\n## 2.1 "
  first_item       | "\n1. "
  second_item      | "\n2. "
  tight_item       | "\n2."
  tight_row        | "\n\t3)Sew\t"
  bullet           | "\n- "
  press            | "Press the seams flat. "
  press_open       | "Press the side seams open. "
  fold             | "\n\nFold the shirt in thirds.\n\n"
  hem              | "Hem "
  measurement      | "1.5 cm "
  number           | "12"
  unit             | "mm"
  color            | "19-4052 TCX "
  comma            | ","
  bar              | "|"
  mark             | "[del: a]"
  backslash        | "\\u"
  control          | "\u{1b}"
  quotes           | "\"'"
  nested_item      | "\n   a) "
  tag              | "<b>&amp;"
}

pub fn document(parts: [Part]) -> Text { parts.map(part => part.text).join("") }

pub table RowStyle | opening: Str | divider: Str | closing: Str {
  tabs             | ""           | "\t"         | ""
  bars             | "| "         | " | "        | " |"
  tight_bars       | "|"          | "|"          | "|"
  padded_bars      | "|\t"        | "\t| "       | "\t|"
  inner_bars       | ""           | " | "        | ""
}

pub fn RowStyle.row(self, cells: [Str]) -> Text { "{@opening}{cells.join(@divider)}{@closing}\n" }

// `rows` has a ; between rows, and a ~ between cells.
pub fn RowStyle.table(self, rows: Str) -> Text {
  rows.split(';').map(row => @row(row.split('~').list())).join("")
}

// Only the first two are common abbreviations.
pub table CodePart | text: Str {
  navy             | "NVY"
  white            | "WHT"
  dark             | "DK"
  sand             | "SND"
  long             | "HEATHERGREY"
  accented         | "ÉCRU"
  numbered         | "B2"
}

pub table Joint       | text: Str {
  slash               | "/"
  hyphen              | "-"
  non_breaking_hyphen | "‑"
}

pub data Code { first: CodePart, more: List<(Joint, CodePart)> }

pub fn Code.written(self) -> Text {
  "{@first.text}{@more.map(((joint, part)) => "{joint.text}{part.text}").join("")}"
}

pub table Divider | text: Str {
  tab             | "\t"
  padded_tab      | " \t "
  two_spaces      | "  "
  wide_gap        | "      "
  no_break        | "\u{a0} \u{a0}"
}

pub const garment_parts: List<Text> = ["Collar", "Cuff", "Yoke", "Placket", "Hem", "Pocket", "Vent"]

pub type Lot = Int where 1 <= it <= 4

pub table Amount | was: Str      | now: Str {
  whole          | "12"          | "14"
  decimal        | "1.25"        | "1.35"
  thousands      | "1 200"       | "1 300"
  fraction       | "1 1/2"       | "1 1/4"
  range          | "10 to 12"    | "10 to 14"
  wide_range     | "50-1250"     | "50-1350"
  size           | "60 x 40"     | "60 x 45"
  tolerance      | "52 +/- 1"    | "52 +/- 2"
  words          | "two hundred" | "six hundred"
}
