// Splits a table's row into cells, and lines up the cells of its two versions.
//
// A cell's text ends with the bar that closes it, or with a space in place of the tab, so the cells
// spell the row's words. A row that's framed by bars has an empty cell outside each end.
import ./atoms { has_numeral }
import ./tokens

// The cells that the two versions have in one place.
pub data Column { before: Text, after: Text }

// Turns all white space but tabs into plain spaces.
fn with_plain_spaces(line: Str) -> Text {
  var text = ""
  for c in line.chars {
    text.push_char(if c.is_space() and c != '\t' { ' ' } else { c })
  }

  text
}

// Each bar ends a cell, and so does each tab, unless it's only the padding beside a bar.
pub fn split(line: Str) -> List<Text> {
  plain = with_plain_spaces(line)
  parts = plain.split('|').list()
  var cells = List<Text>()
  for at, part in parts {
    (follows_bar, precedes_bar) = (at > 0, at < parts.size - 1)
    var content = part
    if follows_bar { content = content.trim_start() }
    if precedes_bar { content = content.trim_end() }

    // A space after a bar stays with it, unless there may be nothing more in the row.
    var cell = ""
    if follows_bar and part.trim_start() != part {
      if precedes_bar {
        cells[cells.size - 1].push(' ')
      } else if not content.is_empty() {
        cell = " "
      }
    }

    for index, field in content.split('\t').list() {
      if index > 0 { cells.push("{replace(edit cell, "")} ") }
      cell.add(field.words().list().join(" "))
    }

    if precedes_bar {
      cell.add(if part.trim_end() != part and not cell.is_empty() { " |" } else { "|" })
    }

    cells.push(cell)
  }

  cells
}

fn is_framed(row: [Text]) -> Bool {
  row is [first, .., inner, last] and first.starts_with("|") and inner.has('|') and last.is_empty()
}

// The bars of a frame don't add to a row's number of cells.
fn framed_like(row: [Text], other: [Text]) -> List<Text> {
  has_same_bars = row.size == other.size and row[0].has('|')
  if has_same_bars or is_framed(row) or not is_framed(other) { return row }
  outside: List<Text> = [""]
  outside + row + outside
}

// Whether a tab has cut one value in two, as in "52 ⇥ cm", "USD ⇥ 4" or "Pantone ⇥ 186 C".
fn share_value(left: Str, right: Str) -> Bool {
  (head, tail) = tokens.across(left.trim(), right.trim()) else return false
  if has_numeral(tail) { return not has_numeral(head) and not head.has(' ') }

  // A letter after a number, as in "100 ⇥ M", is more often a size than a unit.
  is_color = tokens.tokenize("{head} {tail}")[0].kind is :color
  is_unit = has_numeral(head) and not (tail.size == 1 and atoms.is_all_capitals(tail))
  tail == right.trim() and (is_color or is_unit)
}

// Returns none if the two lines have different numbers of cells.
pub fn line_up(old_line: Str, new_line: Str) -> List<Column>? {
  (was, now) = (split(old_line), split(new_line))
  (olds, news) = (framed_like(was, now), framed_like(now, was))
  if olds.size != news.size { return none }

  var columns = List<Column>()
  for at, before in olds {
    after = news[at]
    if before.trim().is_empty() and after.trim().is_empty() { continue }
    if edit columns.last() is some(last)
        and share_value(last.before, before)
        and share_value(last.after, after) {
      last.before.add(before)
      last.after.add(after)
    } else {
      columns.push(Column { before, after })
    }
  }

  if columns.pop() is some(last) {
    columns.push(Column { before: last.before.trim_end(), after: last.after.trim_end() })
  }

  columns
}

test split {
  "| Navy | 100 | |"     => ["| ", "Navy | ", "100 | ", "|", ""]
  "Navy|\t100\t||  a  b" => ["Navy| ", "100 |", "|", " a b"]
  "\tNavy\t\t100\t"      => [" ", "Navy ", " ", "100 ", ""]
}
