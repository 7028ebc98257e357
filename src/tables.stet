// Finds a document's tables and their headings. A table is a run of lines with bars or tabs, which
// a spreadsheet's empty row may end.
import ./atoms
import ./blocks { Block }
import ./cells
import ./headings { Heading }
import ./layout { Word }
import ./lines { EmptyRows, Source }

// With fewer, a table is more likely a list of fields and their values.
const min_columns_for_color = 3

const rule_signs = ascii_set("|-:+= \t")

// `cells` has no bars or padding. A frame's bars make no cells. `ends` has the line's printed size
// up to each cell's end.
pub data Row { line_number: Int, cells: List<Text>, ends: List<Int>, is_framed: Bool }

// `rows` has the heading row, and then each row that has as many cells.
pub data Table { headings: List<Heading>, rows: List<Row>, last_line: Int, is_chart: Bool }

// `tables` has the charts, and the other tables that have a column of colors.
pub data Outline { tables: List<Table>, empty_rows: EmptyRows }

// A line with fewer is a title or a note, and says little about its table.
fn has_two_filled_cells(line: Source) -> Bool {
  not is_rule(line) and headings.filled_cells(line.text).size >= 2
}

fn has_sizes(line: Source) -> Bool {
  headings.may_have_sizes(line.text) and headings.has_sizes(cells_of(line))
}

fn is_rule(line: Source) -> Bool {
  line.text.has('|') and line.text.has('-') and line.text.trim_chars(rule_signs).is_empty()
}

// `parts` is a line as `cells.split` cuts it.
pub fn contents(parts: [Text], is_framed: Bool) -> List<Text> {
  inner = if is_framed { parts[1..parts.size - 1] } else { parts }
  inner.map(cell => "{cells.content(cell)}")
}

fn cells_of(line: Source) -> List<Text> {
  parts = cells.split(line.text)
  contents(parts, cells.is_framed(parts))
}

// `unframed_size` is the number of headings, if they have bars only between them. Below
// "POM | S | M", the row " | 52 | " has blank cells, and not a frame.
fn read_row(line: Source, unframed_size: Int?) -> Row {
  parts = cells.split(line.text)
  is_framed = cells.is_framed(parts) and unframed_size != parts.size
  var ends = List<Int>()
  for part in parts { ends.push((ends.last() else 0) + cells.printed_size(part)) }
  Row {
    line_number: line.number,
    cells: contents(parts, is_framed),
    ends: if is_framed { ends[1..ends.size - 1] } else { ends },
    is_framed,
  }
}

// A line, read as a table's heading row.
data Top { headings: List<Heading>, unframed_size: Int? }

fn Top.new(line: Source) -> Top {
  row = read_row(line, unframed_size: none)
  has_inner_bars = not row.is_framed and line.text.has('|')
  Top {
    headings: headings.read(row.cells),
    unframed_size: if has_inner_bars { row.cells.size } else { none },
  }
}

fn Top.has_color(self) -> Bool { @headings.any(heading => heading.is_color()) }

// How many sizes the line has digits under. Its cells go by their places, however many it has.
fn Top.filled_sizes(self, line: Source) -> Int {
  var count = 0
  for at, cell in read_row(line, @unframed_size).cells {
    if @headings.get(at)?.kind == :size and atoms.has_numeral(cell) { count += 1 }
  }

  count
}

// Returns the line numbers of the empty rows that end a table. The others are spacers.
fn ends_in(run: [Source]) -> List<Int> {
  if not run.any(line => line.text.is_blank()) { return [] }

  var ends = List<Int>(), undecided = List<Int>(), chart: Top? = none
  for line in run {
    if line.text.is_blank() {
      undecided.push(line.number)
    } else if not undecided.is_empty() and has_two_filled_cells(line) {
      if has_sizes(line) or Top(line).has_color() {
        ends.extend(undecided)
        chart = none
      } else if chart is some(top) and top.filled_sizes(line) < 2 {
        // Once the first has ended the chart, the others aren't in one.
        ends.push(undecided[0])
        chart = none
      }

      undecided.clear()
    }

    if chart is none and has_sizes(line) { chart = Top(line) }
  }

  ends + undecided
}

// Returns none if the headings have no say in how the table is read.
fn read_table(filled: [Source], last_line: Int, is_chart: Bool) -> Table? {
  start = try filled.find_where(line => has_two_filled_cells(line))
  top = Top(filled[start])
  if not is_chart and not top.has_color() { return none }

  rows = filled[start..].map(line => read_row(line, top.unframed_size))
  Table {
    rows: rows.filter(row => row.cells.size == top.headings.size),
    headings: top.headings,
    last_line,
    is_chart,
  }
}

// The lines above a chart's heading row are a table of their own.
fn tables_in(run: [Source]) -> List<Table> {
  filled = run.filter(line => not line.text.is_blank() and not is_rule(line))
  if filled.size < 2 { return [] }

  last_line = run[run.size - 1].number
  start = filled[..filled.size - 1].find_where(line => has_sizes(line)) else filled.size

  above_end = if filled.get(start) is some(top) { top.number - 1 } else { last_line }
  [
    read_table(filled[..start], above_end, is_chart: false),
    read_table(filled[start..], last_line, is_chart: true),
  ].filter_map(found => found)
}

pub fn read(text: Str) -> Outline {
  all = lines.split(text)
  runs = all.split_where(line => not line.text.has('|') and not line.text.has('\t'))
  ends = Set.of(runs.flat_map(run => ends_in(run)))
  parts = runs.flat_map(run => run.split_where(line => ends.has(line.number)))
  tables = parts.flat_map(part => tables_in(part))
  spacers = tables.flat_map(each => {
    body = all[each.rows[0].line_number..each.last_line]
    body.filter_map(line => if line.text.is_blank() { line.number } else { none })
  })

  Outline { tables, empty_rows: EmptyRows { ends, spacers: Set.of(spacers) } }
}

// The layout can take a row with many blank cells for text, so this makes a block of each of a
// chart's rows. A line that only starts with tabs may still be wrapped text.
pub fn set_rows_apart(edit words: List<Word>, found: [Table]) {
  claim layout.wording_of(words) == layout.wording_of(old words)
  claim if layout.are_bare(old words) { layout.are_bare(words) }

  row_lines = chart_lines(found)
  if row_lines.is_empty() { return }
  var previous_line = 0, was_text = false
  for at in 0..words.size {
    word = words[at]
    is_row =
      row_lines.has(word.line_number) and (word.is_in_table or word.line.trim_start().has('\t'))
    is_text = is_row and not word.is_in_table
    starts_block = word.line_number != previous_line and (is_text or was_text)
    (previous_line, was_text) = (word.line_number, is_text)
    if starts_block { words[at].starts_block = true }
    if is_row {
      words[at].is_in_table = true
      words[at].is_in_columns = true
      words[at].is_under_headings = true
    }
  }
}

fn chart_lines(found: [Table]) -> Set<Int> {
  Set.of(found.flat_map(each => if each.is_chart {
    each.rows.map(row => row.line_number)
  } else {
    []
  }))
}

fn says_total(cell: Str) -> Bool {
  cell.upper_ascii().bytes.split_where(b => not b.is_letter()).any(word => word == "TOTAL".bytes)
}

// The positions of the cells to read as colors, among those that `cells.split` gives for each line.
fn color_places(found: [Table]) -> Map<Int, List<Size>> {
  var places = Map<Int, List<Size>>()
  for each in found {
    if each.headings.size < min_columns_for_color { continue }
    for column, heading in each.headings {
      if not heading.is_color() { continue }
      for row in each.rows[1..] {
        if says_total(row.cells[column]) { continue }
        places.get_or_insert(row.line_number, []).push(column + if row.is_framed { 1 } else { 0 })
      }
    }
  }

  places
}

pub fn mark_color_cells(edit version: List<Block>, found: [Table]) {
  claim blocks.are_reread(version, old version)

  places = color_places(found)
  for at in 0..version.size {
    if places.get(version[at].line_number) is some(own) { version[at].set_color_places(own) }
  }
}
