// Finds a document's tables, which are unbroken runs of lines with bars or tabs, and their
// headings.
import ./blocks { Block }
import ./cells
import ./headings { Heading }
import ./layout { Word }

// With fewer, a table is more likely a list of fields and their values.
const min_columns_for_color = 3

const line_ends = ascii_set("\r\n")
const rule_signs = ascii_set("|-:+= \t")

// `cells` has no bars or padding. A frame's bars make no cells. `ends` has the line's printed size
// up to each cell's end.
pub data Row { line_number: Int, cells: List<Text>, ends: List<Int>, is_framed: Bool }

// `rows` has the heading row, and then each row that has as many cells.
pub data Table { headings: List<Heading>, rows: List<Row>, last_line: Int, is_chart: Bool }

// `parts` is the line as `cells.split` cuts it.
data Line { number: Int, parts: List<Text> }

fn is_rule(line: Str) -> Bool {
  line.has('|') and line.has('-') and line.trim_chars(rule_signs).is_empty()
}

pub fn contents(parts: [Text], is_framed: Bool) -> List<Text> {
  inner = if is_framed { parts[1..parts.size - 1] } else { parts }
  inner.map(cell => "{cells.content(cell)}")
}

fn Line.row(self, is_framed: Bool) -> Row {
  var ends = List<Int>()
  for part in @parts { ends.push((ends.last() else 0) + cells.printed_size(part)) }
  Row {
    line_number: @number,
    cells: contents(@parts, is_framed),
    ends: if is_framed { ends[1..ends.size - 1] } else { ends },
    is_framed,
  }
}

fn Line.own_row(self) -> Row { @row(cells.is_framed(@parts)) }

fn Table.new(lines: [Line], last_line: Int, is_chart: Bool) -> Table {
  top = lines[0].own_row()
  has_inner_bars = not top.is_framed and lines[0].parts[0].has('|')
  rows = lines.map(line => {
    // Below "POM | S | M", the row " | 52 | " has blank cells, and not a frame.
    if has_inner_bars and line.parts.size == top.cells.size {
      line.row(false)
    } else {
      line.own_row()
    }
  })

  Table {
    headings: headings.read(top.cells),
    rows: rows.filter(row => row.cells.size == top.cells.size),
    last_line,
    is_chart,
  }
}

// The lines above a chart's heading row are a table of their own.
fn tables_in(run: [(Int, Str)]) -> List<Table> {
  lines = run.filter_map(((number, text)) => {
    if text.is_blank() or is_rule(text) { none } else { Line { number, parts: cells.split(text) } }
  })

  if lines.size < 2 { return [] }
  last_line = run[run.size - 1].0
  start = lines[..lines.size - 1].find_where(line => headings.has_sizes(line.own_row().cells))
    else return [Table(lines, last_line, is_chart: false)]
  chart = Table(lines[start..], last_line, is_chart: true)
  if start == 0 { return [chart] }
  [Table(lines[..start], lines[start].number - 1, is_chart: false), chart]
}

pub fn read(text: Str) -> List<Table> {
  unix_text = text.trim_prefix("\u{feff}").replace("\r\n", "\n")
  var lines = List<(Int, Str)>()
  for line in unix_text.split_in(line_ends) { lines.push((lines.size + 1, line)) }

  runs = lines.split_where(((_, line)) => not line.has('|') and not line.has('\t'))
  runs.flat_map(run => tables_in(run))
}

// The layout can take a row with many blank cells for text, so this makes a block of each of a
// chart's rows. A line that only starts with tabs may still be wrapped text.
pub fn set_rows_apart(edit words: List<Word>, found: [Table]) {
  claim layout.wording_of(words) == layout.wording_of(old words)
  claim if layout.are_bare(old words) { layout.are_bare(words) }

  lines = chart_lines(found)
  if lines.is_empty() { return }
  var previous_line = 0, was_text = false
  for at in 0..words.size {
    word = words[at]
    is_row = lines.has(word.line_number) and (word.is_in_table or word.line.trim_start().has('\t'))
    is_text = is_row and not word.is_in_table
    starts_block = word.line_number != previous_line and (is_text or was_text)
    (previous_line, was_text) = (word.line_number, is_text)
    if starts_block { words[at].starts_block = true }
    if is_row {
      words[at].is_in_table = true
      words[at].is_in_columns = true
      words[at].is_under_headings = true
    }
  }
}

fn chart_lines(found: [Table]) -> Set<Int> {
  Set.of(found.flat_map(each => if each.is_chart {
    each.rows.map(row => row.line_number)
  } else {
    []
  }))
}

fn says_total(cell: Str) -> Bool {
  cell.upper_ascii().bytes.split_where(b => not b.is_letter()).any(word => word == "TOTAL".bytes)
}

// The positions of the cells to read as colors, among those that `cells.split` gives for each line.
fn color_places(found: [Table]) -> Map<Int, List<Size>> {
  var places = Map<Int, List<Size>>()
  for each in found {
    if each.headings.size < min_columns_for_color { continue }
    for column, heading in each.headings {
      if not heading.is_color() { continue }
      for row in each.rows[1..] {
        if says_total(row.cells[column]) { continue }
        places.get_or_insert(row.line_number, []).push(column + if row.is_framed { 1 } else { 0 })
      }
    }
  }

  places
}

pub fn mark_color_cells(edit version: List<Block>, found: [Table]) {
  claim blocks.have_same_words(version, old version)

  places = color_places(found)
  for at in 0..version.size {
    if places.get(version[at].line_number) is some(own) { version[at].set_color_places(own) }
  }
}
