// Says where each of a chart's cells stands in the marked chart, which has both versions' columns.
import ./blocks { Block, are_reread }
import ./charts { Chart }
import ./columns
import ./one_to_one { Pairs }
import ./slots { Cell }

// A chart's two versions have the same `chart` number. `ends` has the row's printed size up to the
// end of each cell. A line that isn't under the headings has no cells.
pub data GridRow {
  chart: Size,
  width: Size,
  is_heading: Bool = false,
  cells: List<Cell> = [],
  ends: List<Int> = [],
}

// The cell that goes on after this printed size.
pub fn GridRow.cell_at(self, offset: Int) -> read Cell {
  @cells[@ends.partition_point(end => end <= offset)]
}

fn place(edit version: List<Block>, chart: Chart, number: Size, places: [Size], width: Size) {
  claim are_reread(version, old version)

  for at in chart.start()..chart.end { version[at].set_grid_row(GridRow { chart: number, width }) }

  cells =
    List.filled_by(places.size, at => Cell { place: places[at], heading: chart.headings[at].text })
  for at, row in chart.rows {
    version[row.block].set_grid_row(GridRow {
      chart: number,
      width,
      is_heading: at == 0,
      cells,
      ends: row.line.ends,
    })
  }
}

fn place_alone(edit version: List<Block>, chart: Chart, number: Size) {
  claim are_reread(version, old version)

  width = Size(chart.headings.size)
  place(edit version, chart, number, List.filled_by(width, at => Size(at)), width)
}

pub fn lay_out(
  edit before: List<Block>,
  edit after: List<Block>,
  olds: [Chart],
  news: [Chart],
  found: Pairs,
) {
  claim are_reread(before, old before) and are_reread(after, old after)

  for i, was in olds {
    if found.of_old[i] is some(j) {
      alignment = columns.align(was.headings, news[j].headings)
      place(edit before, was, j, alignment.old_places, alignment.width)
      place(edit after, news[j], j, alignment.new_places, alignment.width)
    } else {
      place_alone(edit before, was, Size(news.size + i))
    }
  }

  for j, now in news {
    if found.of_new[j] is none { place_alone(edit after, now, j) }
  }
}
