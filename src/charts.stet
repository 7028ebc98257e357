// Finds the size charts among a version's blocks, and names their rows.
import ./blocks { Block }
import ./cells
import ./headings { Heading }
import ./one_to_one
import ./tables { Table }

// `block` is the row's position among the blocks.
pub data Row { block: Size, name: Text, line: tables.Row }

// `rows` has the heading row, and then each row that has as many cells. The chart's blocks run from
// the heading row's up to `end`.
pub data Chart { headings: List<Heading>, rows: List<Row>, end: Size }

pub fn Chart.start(self) -> Size { @rows[0].block }

// Returns none unless the block is the whole line, with all of its cells.
fn read_row(version: [Block], line: tables.Row, titles: [Heading]) -> Row? {
  at = version.partition_point(block => block.line_number < line.line_number)
  block = try version.get(at)
  if block.line_number != line.line_number or block.kind is not :row { return none }
  parts = cells.split(try block.divided_line)
  if parts.size != titles.size + if line.is_framed { 2 } else { 0 } { return none }

  var name = List<Text>()
  for column, cell in tables.contents(parts, line.is_framed) {
    if titles[column].kind is :name and not cell.is_empty() { name.push(cell) }
  }

  Row { block: at, name: name.join(" "), line }
}

pub fn find(version: [Block], found: [Table]) -> List<Chart> {
  found.filter_map(each => {
    if not each.is_chart { return none }
    rows = each.rows.filter_map(line => read_row(version, line, each.headings))
    if (try rows.first()).line != each.rows[0] { return none }
    end = version.partition_point(block => block.line_number <= each.last_line)
    Chart { headings: each.headings, rows, end }
  })
}

// The position of the chart that a block is in.
pub fn around(all: [Chart], block: Size) -> Size? {
  at = all.partition_point(chart => chart.end <= block)
  if (try all.get(at)).start() <= block { at } else { none }
}

pub fn share_a_name(one: Chart, other: Chart) -> Bool {
  names = Set.of(one.rows[1..].map(row => row.name))
  other.rows[1..].any(row => not row.name.is_empty() and names.has(row.name))
}

// Returns the blocks of the two heading rows, and of the rows that have the same name. Rows with no
// name only count if there are as many as before.
pub fn partner_rows(was: Chart, now: Chart) -> List<(Size, Size)> {
  (olds, news) = (was.rows[1..], now.rows[1..])
  keeps_unnamed = olds.count(row => row.name.is_empty()) == news.count(row => row.name.is_empty())
  var found: List<(Size, Size)> = [(was.start(), now.start())]
  for i, partner in one_to_one.by_key(olds.map(row => row.name), news.map(row => row.name)).of_old {
    if partner is some(j) and (keeps_unnamed or not olds[i].name.is_empty()) {
      found.push((olds[i].block, news[j].block))
    }
  }

  found
}
