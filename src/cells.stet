// Splits a table's row into cells, and lines up the cells of its two versions.
//
// A cell's text ends with the bar that closes it, or with a space in place of the tab, so the cells
// spell the row's words. A row that's framed by bars has an empty cell outside each end.
part proofs/cells

import ./atoms { has_numeral }
import ./measurements
import ./tokens
import ./wording

// The cells that the two versions have in one place.
pub data Column { before: Text, after: Text }

pub spec fn joined(row: [[u8]]) -> [u8] { row.flat_map(cell => cell) }

// Ends `cell` at the first of some tabs, and adds a blank cell for each of the others.
fn end_at_tabs(edit row: List<Text>, cell: Str, tab_count: Int) {
  require tab_count > 0
  proved require are_blanks_spare(row) and is_utf8(joined(row))
  proved require has_text(cell) or (cell == "" and row.size == 0)
  claim are_blanks_spare(row) and is_utf8(joined(row))
  claim wording.so_far(joined(row)) == wording.of(joined(old row) + cell)

  spec start = joined(row) + cell
  proof wording.around_gap(start, ' ', [])
  row.push("{cell} ")
  prove joined(row) == start + [' ']
  for _ in 1..tab_count {
    invariant are_blanks_spare(row) and is_utf8(joined(row)) and joined(row).ends_with(" ")
    invariant wording.so_far(joined(row)) == wording.of(start)

    proof wording.around_gap(joined(row), ' ', [])
    row.push(" ")
  }
}

// The white space before a character.
data Gap { has_space: Bool = false, tab_count: Size = 0 }

// Gets ready for the next character, `c`, by ending `cell` or adding a space to it.
fn cross_gap(edit row: List<Text>, edit cell: Text, gap: Gap, c: Char, rest: Str) {
  proved require are_blanks_spare(row) and is_utf8(joined(row))
  proved require has_text(cell) or (cell == "" and row.size == 0)
  spec start = joined(old row) + old cell
  claim are_blanks_spare(row) and is_utf8(joined(row))
  claim wording.so_far(joined(row) + cell)
    == if gap.has_space { wording.of(start) } else { wording.so_far(start) }

  proof wording.around_gap(joined(row) + cell, ' ', [])
  if cell.ends_with("|") {
    // A space after a bar stays with it, unless there may be nothing more in the row.
    has_another_bar = c == '|' or rest.has('|')
    if gap.has_space and has_another_bar { cell.push(' ') }
    row.push(replace(edit cell, ""))
    if gap.has_space and not has_another_bar { cell.push(' ') }
  } else if gap.has_space and gap.tab_count > 0 and c != '|' {
    end_at_tabs(edit row, replace(edit cell, ""), gap.tab_count)
  } else if gap.has_space and not cell.is_empty() {
    cell.push(' ')
  }
}

// Each bar ends a cell, and so does each tab, unless it's only the padding beside a bar.
pub fn split(line: Str) -> List<Text> {
  claim wording.of(joined(result)) == wording.of(line)
  claim are_blanks_spare(result)

  var row = List<Text>(), cell = "", gap = Gap {}, rest = line
  spec var at = 0
  while rest.next_char() is some(c) {
    invariant 0 <= at <= line.size and rest.bytes == line.bytes[at..] and line.is_boundary(at)
    invariant wording.so_far(line.bytes[..at])
      == if gap.has_space {
        wording.of(joined(row) + cell)
      } else {
        wording.so_far(joined(row) + cell)
      }

    proof wording.one_more_char(line, at, line.size - rest.size, Int(c))
    spec at = line.size - rest.size
    if c.is_space() {
      gap.has_space = true
      if c == '\t' { gap.tab_count += 1 }
    } else {
      cross_gap(edit row, edit cell, gap, c, rest)
      proof wording.add_char(joined(row) + cell, "{c}", Int(c))
      cell.push_char(c)
      gap = Gap {}
    }
  }

  if cell.ends_with("|") {
    row.push(replace(edit cell, ""))
  } else if gap.tab_count > 0 {
    end_at_tabs(edit row, replace(edit cell, ""), gap.tab_count)
  }

  row.push(cell)
  row
}

pub fn is_framed(row: [Text]) -> Bool {
  row is [first, .., inner, last] and first.starts_with("|") and inner.has('|') and last.is_empty()
}

// Blank cells count, but not those outside a frame.
pub fn count(line: Str) -> Int {
  row = split(line)
  if is_framed(row) { row.size - 2 } else { row.size }
}

// A cell's text, without its bar or padding.
pub fn content(cell: Str) -> Str { cell.cut('|').0.trim() }

// The bytes other than spaces, which are the same however a row is cut up.
pub fn printed_size(text: Str) -> Int { text.bytes.count(b => b != ' ') }

// The bars of a frame don't add to a row's number of cells.
fn framed_like(row: [Text], other: [Text]) -> List<Text> {
  proved require are_blanks_spare(row)
  claim joined(result) == joined(row) and are_blanks_spare(result)
  claim if is_framed(row) == is_framed(other) { result == row }

  has_same_bars = row.size == other.size and row[0].has('|')
  if has_same_bars or is_framed(row) or not is_framed(other) { return row }
  outside: List<Text> = [""]
  outside + row + outside
}

fn are_digits_facing(left: Str, right: Str) -> Bool {
  left.trim_end().bytes.last() is some('0'..='9') and right.get(0) is some('0'..='9')
}

// Whether a tab has cut one value in two, as in "52 ⇥ cm", "USD ⇥ 4" or "Pantone ⇥ 186 C".
fn share_value(left: Str, right: Str) -> Bool {
  // Neither a bar, nor a tab between two digits, is ever inside a value.
  claim if left.has('|') or are_digits_facing(left, right) { not result }

  if left.has('|') or are_digits_facing(left, right) { return false }
  (head, tail) = tokens.across(left.trim(), right.trim()) else return false
  if has_numeral(tail) { return not has_numeral(head) and not head.has(' ') }
  if measurements.starts_with_sure_unit(tail) and not has_numeral(right) { return true }

  // A letter after a number, as in "100 ⇥ M", is more often a size than a unit.
  is_color = tokens.tokenize("{head} {tail}")[0].kind is :color
  is_unit = has_numeral(head) and not (tail.size == 1 and atoms.is_all_capitals(tail))
  tail == right.trim() and (is_color or is_unit)
}

pub spec fn old_text(columns: [Column]) -> [u8] { columns.flat_map(column => column.before.bytes) }

pub spec fn new_text(columns: [Column]) -> [u8] { columns.flat_map(column => column.after.bytes) }

pub fn old_cells(columns: [Column]) -> List<Text> {
  claim joined(result) == old_text(columns)

  row = columns.map(column => column.before)
  proof flat_map_same(row, cell => cell.bytes, columns, column => column.before.bytes)
  row
}

pub fn new_cells(columns: [Column]) -> List<Text> {
  claim joined(result) == new_text(columns)

  row = columns.map(column => column.after)
  proof flat_map_same(row, cell => cell.bytes, columns, column => column.after.bytes)
  row
}

// Each old cell with the new one in its place, unless both are blank.
spec fn by_place(olds: [Text], news: [Text], count: Int) -> [Column] {
  decreases count

  if not (0 < count <= min(olds.size, news.size)) { return [] }
  (before, after) = (olds[count - 1], news[count - 1])
  earlier = by_place(olds, news, count - 1)
  if has_text(before) or has_text(after) { earlier + [Column { before, after }] } else { earlier }
}

fn pair_by_place(olds: [Text], news: [Text]) -> List<Column> {
  require olds.size == news.size
  proved require are_blanks_spare(olds) and are_blanks_spare(news)
  claim result == by_place(olds, news, olds.size)
  claim stands_for(old_text(result), olds, olds.size)
  claim stands_for(new_text(result), news, news.size)

  var columns = List<Column>()
  for at, before in olds {
    invariant stands_for(old_text(columns), olds, at) and stands_for(new_text(columns), news, at)

    proof one_more_cell(old_text(columns), olds, at)
    proof one_more_cell(new_text(columns), news, at)
    after = news[at]
    if before.trim().is_empty() and after.trim().is_empty() { continue }
    columns.push(Column { before, after })
  }

  columns
}

fn are_one_value(left: Column, right: Column) -> Bool {
  share_value(left.before, right.before) and share_value(left.after, right.after)
}

fn join_split_values(columns: [Column]) -> List<Column> {
  claim old_text(result) == old_text(columns) and new_text(result) == new_text(columns)
  spec are_apart = every at in 1..columns.size {
    are_one_value(columns[at - 1], columns[at]) returns false
  }

  claim if are_apart { result == columns }

  var whole = List<Column>()
  for at, column in columns {
    invariant old_text(whole) == old_text(columns[..at])
    invariant new_text(whole) == new_text(columns[..at])
    invariant if are_apart { whole == columns[..at] }

    if edit whole.last() is some(last) and are_one_value(last, column) {
      last.before.add(column.before)
      last.after.add(column.after)
    } else {
      whole.push(column)
    }
  }

  whole
}

spec fn trimmed_at_end(columns: [Column]) -> [Column] {
  last = columns.last() else return []
  columns[..columns.size - 1]
    + [Column { before: last.before.trim_end(), after: last.after.trim_end() }]
}

// Returns none if the two lines have different numbers of cells.
pub fn line_up(old_line: Str, new_line: Str) -> List<Column>? {
  // The columns have the exact words of each line.
  claim if result is some(columns) {
    wording.of(old_text(columns)) == wording.of(old_line)
      and wording.of(new_text(columns)) == wording.of(new_line)
  }

  // Each cell is beside the one in its own place, unless a tab has cut a value in two.
  spec old_row = split(old_line)
  spec new_row = split(new_line)
  spec places = by_place(old_row, new_row, old_row.size)
  claim if old_row.size == new_row.size
      and is_framed(old_row) == is_framed(new_row)
      and (every at in 1..places.size { are_one_value(places[at - 1], places[at]) returns false }) {
    result is some(columns) and columns == trimmed_at_end(places)
  }

  (was, now) = (split(old_line), split(new_line))
  (olds, news) = (framed_like(was, now), framed_like(now, was))
  if olds.size != news.size { return none }

  var columns = join_split_values(pair_by_place(olds, news))
  if columns.pop() is some(last) {
    proof columns_are_text(columns)
    proof wording.without_last_gap(old_text(columns), last.before)
    proof wording.without_last_gap(new_text(columns), last.after)
    columns.push(Column { before: last.before.trim_end(), after: last.after.trim_end() })
  }

  columns
}

// Empties the blank cells, and gives each space to the cell before it.
fn tidied(row: [Text]) -> List<Text> {
  proved require are_blanks_spare(row)
  claim stands_for(joined(result), row, row.size)

  var found = List<Text>()
  for at, cell in row {
    invariant stands_for(joined(found), row, at)

    proof one_more_cell(joined(found), row, at)
    if cell.trim().is_empty() {
      found.push("")
    } else if cell.strip_prefix(" ") is some(rest) and found.pop() is some(last) {
      found.push("{last} ")
      found.push(rest)
    } else {
      found.push(cell)
    }
  }

  found
}

fn fill_to(edit row: List<Text>, size: Int) {
  claim joined(row) == joined(old row)

  while row.size < size { row.push("") }
}

// Returns `size` cells, with the line's own at the positions given, and empty ones between.
pub fn spread(line: Str, positions: [Size], size: Size) -> List<Text> {
  claim wording.of(joined(result)) == wording.of(line)

  own = tidied(split(line))
  var row = List<Text>()
  for at, cell in own {
    invariant joined(row) == joined(own[..at])

    fill_to(edit row, positions[at])
    row.push(cell)
  }

  fill_to(edit row, size)
  row
}

// Whether the row's last text should have a space after it, like the cell beside it in the other
// version, or else like the one before it.
fn needs_padding(row: [Text], other: [Text]) -> Bool {
  at = row.find_last_where(cell => not cell.is_empty()) else return false
  if row[at].ends_with(" ") { return false }
  if other[at].is_empty() {
    return row[..at].last_where(cell => not cell.is_empty())?.ends_with(" ") else true
  }

  other[at].ends_with(" ") or other[at + 1..].all(cell => cell.is_empty())
}

fn pad(edit row: List<Text>) {
  claim wording.of(joined(row)) == wording.of(joined(old row))

  proof row_is_text(row)
  size = row.size
  while row.pop() is some(last) {
    invariant joined(row) == joined(old row)

    if last.is_empty() { continue }
    proof wording.around_gap(joined(old row), ' ', [])
    row.push("{last} ")
    break
  }

  fill_to(edit row, size)
}

// A cell that's last in only one version would otherwise differ from its partner by a space.
pub fn pad_alike(edit olds: List<Text>, edit news: List<Text>) {
  claim wording.of(joined(olds)) == wording.of(joined(old olds))
  claim wording.of(joined(news)) == wording.of(joined(old news))

  (pads_old, pads_new) = (needs_padding(olds, news), needs_padding(news, olds))
  if pads_old { pad(edit olds) }
  if pads_new { pad(edit news) }
}
