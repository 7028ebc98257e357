// Tells a table's rows from other lines, which may have tabs, bars and wide gaps too.
import unicode
import ./atoms
import ./endings
import ./labels
import ./lines { Line }
import ./tokens

// What stands between a line's tabs or wide gaps, apart from sentences.
pub fn columns_of(text: Str) -> List<Text> {
  text.replace("\t", "  ")
    .split_text("  ")
    .map(cell => "{cell.trim()}")
    .filter(cell => { not cell.is_empty() and not endings.ends_sentence(cell) })
}

// A label or a dash isn't a cell. A decimal is one, unless it may number the line, as it does
// before the text in "2.1  Hem" and "Section  2.1  Hems".
fn is_cell(columns: [Text], at: Int, words: [Str]) -> Bool {
  column = columns[at]
  if labels.size([column[..], "Text"]) == 0 { return true }
  if not labels.is_ambiguous(column) and not labels.is_like_date(column) { return false }

  opening = words.first_items(max(1, labels.size(words)))
  if at >= opening.size or not opening.has(column) { return true }
  next = columns.get(at + 1) else return false
  not atoms.has_letter(next) or (labels.starts_with_decimal(next) and is_one_value(next))
}

// A row has cells that are set apart by bars, tabs or wide gaps.
pub fn is_table_row(text: Str, columns: [Text], words: [Str]) -> Bool {
  var cell_count = 0
  for at in 0..columns.size {
    if is_cell(columns, at, words) { cell_count += 1 }
  }

  text.has('|') or cell_count >= 3 or (cell_count == 2 and text.has('\t'))
}

fn is_one_value(cell: Str) -> Bool {
  tokens.tokenize(unicode.words(cell).join(" ")) is [only] and only.kind.is_value
}

// Blank cells can leave too little for `is_table_row` to go by. Such a row has as many tabs as the
// row above it, or has a value in a cell of its own, and more tabs than a field or an item needs.
pub fn is_sparse_row(text: Str, words: [Str], above: read Line?) -> Bool {
  if not text.has('\t') { return false }
  has_label = labels.size(words) > 0
  cells = text.trim_start().split('\t').list()
  is_item = labels.size(words, is_in_table: true) > 0 and cells.size <= 2
  is_indented_prose = cells is [only] and words.size > 1 and not is_one_value(only)
  continues_table =
    above is some(row) and row.is_table_row and row.text.count("\t") == text.count("\t")
  if continues_table and not is_item and not is_indented_prose { return true }

  unlabeled = if has_label { cells[1..] } else { cells[..] }
  (cells.size > 2 or text.ends_with("\t")) and unlabeled.any(cell => is_one_value(cell))
}

// Whether the line has a bar at each end, and at least one between cells.
pub fn is_framed(line: Line) -> Bool {
  line.first_word().starts_with("|")
    and line.last_word().ends_with("|")
    and line.text.count("|") > 2
}

// Wrapped text can have bars and tabs too. So bars only count in a table whose rows are all framed,
// and tabs only in a line where a value fills a cell.
pub fn divider_count(line: Line, is_table_framed: Bool) -> Int {
  if is_table_framed and line.text.has('|') { return line.text.count("|") }
  tab_count = line.text.count("\t")
  if tab_count > 0 and line.text.split('\t').any(cell => is_one_value(cell)) {
    tab_count
  } else {
    0
  }
}
