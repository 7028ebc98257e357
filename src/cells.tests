test split {
  "| Navy | 100 | |"     => ["| ", "Navy | ", "100 | ", "|", ""]
  "Navy|\t100\t||  a  b" => ["Navy| ", "100 |", "|", " a b"]
  "\tNavy\t\t100\t"      => [" ", "Navy ", " ", "100 ", ""]
}

// Turns all white space but tabs into plain spaces.
fn with_plain_spaces(line: Str) -> Text {
  var text = ""
  for c in line.chars {
    text.push_char(if c.is_space() and c != '\t' { ' ' } else { c })
  }

  text
}

// Another way to the same cells: first at the bars, and then at the tabs.
fn split_in_stages(line: Str) -> List<Text> {
  plain = with_plain_spaces(line)
  parts = plain.split('|').list()
  var cells = List<Text>()
  for at, part in parts {
    (follows_bar, precedes_bar) = (at > 0, at < parts.size - 1)
    var content = part
    if follows_bar { content = content.trim_start() }
    if precedes_bar { content = content.trim_end() }

    // A space after a bar stays with it, unless there may be nothing more in the row.
    var cell = ""
    if follows_bar and part.trim_start() != part {
      if precedes_bar {
        cells[cells.size - 1].push(' ')
      } else if not content.is_empty() {
        cell = " "
      }
    }

    for index, field in content.split('\t').list() {
      if index > 0 { cells.push("{replace(edit cell, "")} ") }
      cell.add(field.words().list().join(" "))
    }

    if precedes_bar {
      cell.add(if part.trim_end() != part and not cell.is_empty() { " |" } else { "|" })
    }

    cells.push(cell)
  }

  cells
}

table Fragment   | text: Str {
  bar            | "|"
  tab            | "\t"
  space          | " "
  no_break_space | "\u{a0}"
  word           | "é"
  number         | "12"
}

test "splitting in one pass agrees with splitting in stages" (fragments: List<Fragment>) {
  line = fragments.map(fragment => fragment.text).join("")
  expect split(line) == split_in_stages(line)
}
