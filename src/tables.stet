// Finds a document's tables, which are unbroken runs of lines with bars or tabs, and their
// headings.
import ./blocks { Block }
import ./cells
import ./headings { Heading }
import ./layout { Word }

// With fewer, a table is more likely a list of fields and their values.
const min_columns_for_color = 3

const line_ends = ascii_set("\r\n")
const rule_signs = ascii_set("|-:+= \t")

// `cells` has no bars or padding. A frame's bars make no cells. `ends` has the line's printed size
// up to each cell's end.
pub data Row { line_number: Int, cells: List<Text>, ends: List<Int>, is_framed: Bool }

// `rows` has the heading row, and then each row that has as many cells.
pub data Table { headings: List<Heading>, rows: List<Row>, last_line: Int, is_chart: Bool }

data Line { number: Int, text: Str }

fn Line.is_rule(self) -> Bool {
  @text.has('|') and @text.has('-') and @text.trim_chars(rule_signs).is_empty()
}

// `parts` is a line as `cells.split` cuts it.
pub fn contents(parts: [Text], is_framed: Bool) -> List<Text> {
  inner = if is_framed { parts[1..parts.size - 1] } else { parts }
  inner.map(cell => "{cells.content(cell)}")
}

fn Line.cells(self) -> List<Text> {
  parts = cells.split(@text)
  contents(parts, cells.is_framed(parts))
}

// `unframed_size` is the number of headings, if they have bars only between them. Below
// "POM | S | M", the row " | 52 | " has blank cells, and not a frame.
fn Line.row(self, unframed_size: Int?) -> Row {
  parts = cells.split(@text)
  is_framed = cells.is_framed(parts) and unframed_size != parts.size
  var ends = List<Int>()
  for part in parts { ends.push((ends.last() else 0) + cells.printed_size(part)) }
  Row {
    line_number: @number,
    cells: contents(parts, is_framed),
    ends: if is_framed { ends[1..ends.size - 1] } else { ends },
    is_framed,
  }
}

// Returns none if the headings have no say in how the table is read.
fn read_table(lines: [Line], last_line: Int, is_chart: Bool) -> Table? {
  top = (try lines.first()).row(unframed_size: none)
  titles = headings.read(top.cells)
  if not is_chart and not titles.any(heading => heading.is_color()) { return none }

  has_inner_bars = not top.is_framed and lines[0].text.has('|')
  rows = lines.map(line => line.row(if has_inner_bars { titles.size } else { none }))
  Table {
    rows: rows.filter(row => row.cells.size == titles.size),
    headings: titles,
    last_line,
    is_chart,
  }
}

// The lines above a chart's heading row are a table of their own.
fn tables_in(run: [Line]) -> List<Table> {
  lines = run.filter(line => not line.text.is_blank() and not line.is_rule())
  if lines.size < 2 { return [] }

  last_line = run[run.size - 1].number
  start = lines[..lines.size - 1].find_where(line => {
    headings.may_have_sizes(line.text) and headings.has_sizes(line.cells())
  }) else lines.size

  above_end = if lines.get(start) is some(top) { top.number - 1 } else { last_line }
  [
    read_table(lines[..start], above_end, is_chart: false),
    read_table(lines[start..], last_line, is_chart: true),
  ].filter_map(found => found)
}

// Returns the charts, and the other tables that have a column of colors.
pub fn read(text: Str) -> List<Table> {
  unix_text = text.trim_prefix("\u{feff}").replace("\r\n", "\n")
  var lines = List<Line>()
  for line in unix_text.split_in(line_ends) {
    lines.push(Line { number: lines.size + 1, text: line })
  }

  runs = lines.split_where(line => not line.text.has('|') and not line.text.has('\t'))
  runs.flat_map(run => tables_in(run))
}

// The layout can take a row with many blank cells for text, so this makes a block of each of a
// chart's rows. A line that only starts with tabs may still be wrapped text.
pub fn set_rows_apart(edit words: List<Word>, found: [Table]) {
  claim layout.wording_of(words) == layout.wording_of(old words)
  claim if layout.are_bare(old words) { layout.are_bare(words) }

  lines = chart_lines(found)
  if lines.is_empty() { return }
  var previous_line = 0, was_text = false
  for at in 0..words.size {
    word = words[at]
    is_row = lines.has(word.line_number) and (word.is_in_table or word.line.trim_start().has('\t'))
    is_text = is_row and not word.is_in_table
    starts_block = word.line_number != previous_line and (is_text or was_text)
    (previous_line, was_text) = (word.line_number, is_text)
    if starts_block { words[at].starts_block = true }
    if is_row {
      words[at].is_in_table = true
      words[at].is_in_columns = true
      words[at].is_under_headings = true
    }
  }
}

fn chart_lines(found: [Table]) -> Set<Int> {
  Set.of(found.flat_map(each => if each.is_chart {
    each.rows.map(row => row.line_number)
  } else {
    []
  }))
}

fn says_total(cell: Str) -> Bool {
  cell.upper_ascii().bytes.split_where(b => not b.is_letter()).any(word => word == "TOTAL".bytes)
}

// The positions of the cells to read as colors, among those that `cells.split` gives for each line.
fn color_places(found: [Table]) -> Map<Int, List<Size>> {
  var places = Map<Int, List<Size>>()
  for each in found {
    if each.headings.size < min_columns_for_color { continue }
    for column, heading in each.headings {
      if not heading.is_color() { continue }
      for row in each.rows[1..] {
        if says_total(row.cells[column]) { continue }
        places.get_or_insert(row.line_number, []).push(column + if row.is_framed { 1 } else { 0 })
      }
    }
  }

  places
}

pub fn mark_color_cells(edit version: List<Block>, found: [Table]) {
  claim blocks.have_same_words(version, old version)

  places = color_places(found)
  for at in 0..version.size {
    if places.get(version[at].line_number) is some(own) { version[at].set_color_places(own) }
  }
}
