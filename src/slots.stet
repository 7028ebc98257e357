// Decides what the list says of each place in a chart's row.
import ./charts { Row }
import ./columns { Alignment }
import ./footers { Footer }
import ./headings { Heading }

// `place` is where the cell is drawn in its chart.
pub data Cell { place: Size, heading: Text }

// `cells` is like "Chest = 58; Length = 76".
pub data ColumnChange { heading: Text, is_size: Bool, is_added: Bool, cells: Text }

pub type Role =
  | compared                  // its changed values are listed
  | quiet                     // it's only marked
  | moved_from(Size)          // its new cell is compared with the old one in that slot
  | heads(Box<ColumnChange>)  // it has the one entry for an added or dropped column

pub data Slot { cell: Cell, role: Role }

// A row's first and last slots are for the bars of its frame. The places come between.
pub fn of_place(place: Size) -> Size { place + 1 }

fn framed(inner: [Slot]) -> List<Slot> {
  frame: List<Slot> = [Slot { cell: Cell { place: 0, heading: "" }, role: :compared }]
  frame + inner + frame
}

// `unmatched` is the role of a column that only one version has.
fn of_columns(olds: [Heading], news: [Heading], found: Alignment, unmatched: Role) -> List<Slot> {
  var all = List.filled_by(found.width, place => Slot {
    cell: Cell { place: Size(place), heading: "" },
    role: :quiet,
  })

  for i, place in found.old_places {
    all[place].cell.heading = olds[i].text
    if found.pairs.of_old[i] is none { all[place].role = unmatched }
  }

  for j, place in found.new_places {
    all[place].cell.heading = news[j].text
    all[place].role = match found.pairs.of_new[j] {
      none => unmatched
      some(i) if found.old_places[i] == place => :compared
      some(i) => :moved_from(of_place(found.old_places[i]))
    }
  }

  all
}

pub fn of_row(olds: [Heading], news: [Heading], found: Alignment) -> List<Slot> {
  framed(of_columns(olds, news, found, unmatched: :quiet))
}

// For a row that has come from another chart, so that no column's entry speaks for its cells.
// `drawn_places` has the places of the new columns in their own chart.
pub fn of_moved_row(
  olds: [Heading],
  news: [Heading],
  found: Alignment,
  drawn_places: [Size],
) -> List<Slot> {
  var all = of_columns(olds, news, found, unmatched: :compared)
  for edit slot in all {
    passed = found.new_places.partition_point(place => place <= slot.cell.place)
    slot.cell.place = drawn_places[max(passed - 1, 0)]
  }

  framed(all)
}

// `cells` has each row's name and its cell. A column with nothing in it at all, as a tab at the end
// of each line makes, isn't listed. Nor is one with no filled cells if the heading row is a footer,
// since each new page number makes such a column.
fn column_role(heading: Heading, is_added: Bool, cells: [(Str, Str)], footer: Footer) -> Role {
  filled = cells.filter_map(((name, cell)) => {
    if cell.is_empty() { none } else if name.is_empty() { "{cell}" } else { "{name} = {cell}" }
  })

  if filled.is_empty() and (heading.text.is_empty() or footer is :in_both) { return :quiet }
  :heads(Box.of(ColumnChange {
    heading: heading.text,
    is_size: heading.kind is :size,
    is_added,
    cells: if filled.is_empty() { "blank" } else { filled.join("; ") },
  }))
}

// `rows` has the two versions of each row that the chart has kept.
pub fn of_heading_row(
  olds: [Heading],
  news: [Heading],
  found: Alignment,
  rows: [(Row, Row)],
  footer: Footer,
) -> List<Slot> {
  var all = of_columns(olds, news, found, unmatched: :quiet)
  for i, place in found.old_places {
    if found.pairs.of_old[i] is some(j) {
      if olds[i].key == news[j].key { all[found.new_places[j]].role = :quiet }
    } else {
      cells = rows.map(row => (row.1.name[..], row.0.line.cells[i][..]))
      all[place].role = column_role(olds[i], is_added: false, cells, footer)
    }
  }

  for j, place in found.new_places {
    if found.pairs.of_new[j] is not none { continue }
    cells = rows.map(row => (row.1.name[..], row.1.line.cells[j][..]))
    all[place].role = column_role(news[j], is_added: true, cells, footer)
  }

  framed(all)
}
