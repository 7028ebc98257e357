// Why a row keeps its words when its blank cells are left out.
part of cells

spec fn has_text(cell: [u8]) -> Bool {
  any b in cell { b is not ' ' | '\t' | '\n' | '\r' | 12 }
}

// Whether a blank cell never has the only space between two words, so that it can be left out.
spec fn are_blanks_spare(row: [[u8]]) -> Bool {
  every at, cell in row {
    has_text(cell)
      or cell == ""
      or (cell == " " and (joined(row[..at]) == "" or joined(row[..at]).ends_with(" ")))
  }
}

// Whether the text reads like the row's first cells.
spec fn stands_for(text: [u8], row: [Text], count: Int) -> Bool {
  opaque

  0 <= count <= row.size
    and is_utf8(text)
    and is_utf8(joined(row[..count]))
    and wording.so_far(text) == wording.so_far(joined(row[..count]))
}

proof fn one_more_cell(text: [u8], row: [Text], at: Int) {
  require 0 <= at < row.size, stands_for(text, row, at), are_blanks_spare(row)
  claim stands_for(text + row[at], row, at + 1)
  claim if not has_text(row[at]) { stands_for(text, row, at + 1) }

  done = joined(row[..at])
  prove joined(row[..at + 1]) == done + row[at]
  wording.same_start(text, done, row[at])
  wording.around_gap(done, ' ', [])
  if done.ends_with(" ") {
    wording.around_gap(done[..done.size - 1], ' ', [])
    prove done[..done.size - 1] + [' '] == done
  }
}

proof fn columns_are_text(columns: [Column]) {
  claim is_utf8(old_text(columns)) and is_utf8(new_text(columns))
  decreases columns.size

  if columns.last() is some(last) {
    earlier = columns[..columns.size - 1]
    columns_are_text(earlier)
    utf8_join(old_text(earlier), last.before)
  }
}

proof fn row_is_text(row: [Text]) {
  claim is_utf8(joined(row))
  decreases row.size

  if row.last() is some(last) {
    earlier = row[..row.size - 1]
    row_is_text(earlier)
    utf8_join(joined(earlier), last)
  }
}
