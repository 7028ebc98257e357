// Cuts the rows of paired charts into cells, so that each is compared by its heading.
import ./block_pairing { Pairing }
import ./blocks { Block, are_reread }
import ./cells
import ./charts { Chart, Row }
import ./columns { Alignment }
import ./footers { Footer }
import ./headings { Heading }
import ./label_checks
import ./slots { Slot }

// The slot for each part that `cells.split` cuts the row into.
fn slots_of(row: Row, places: [Size], width: Size) -> List<Size> {
  inner = places.map(place => slots.of_place(place))
  if not row.line.is_framed { return inner }
  (first, last): (List<Size>, List<Size>) = ([0], [slots.of_place(width)])
  first + inner + last
}

fn spread(block: Block, row: Row, places: [Size], width: Size) -> List<Text> {
  claim blocks.is_spelled_by(block, result)

  line = block.divided_line else panic("a chart's row is one line")
  cells.spread(line, slots_of(row, places, width), slots.of_place(width) + 1)
}

// One version of a row.
data Side { row: read Row, headings: [Heading], places: [Size] }

fn Side.is_steady(self, column: Size, other: Side) -> Bool {
  place = @places[column]
  earlier = other.places.partition_point(at => at < place)
  other.places.get(earlier) == place
    and not other.row.line.is_framed
    and (earlier == 0 or other.row.line.ends[earlier - 1] == 0)
}

fn read_pair(edit before: Block, edit after: Block, was: Side, now: Side, plan: [Slot]) {
  claim blocks.is_reread(before, old before) and blocks.is_reread(after, old after)

  label_checks.check_pair(edit before, edit after)
  label_checks.check_in_chart(
    edit before,
    was.row,
    was.headings,
    column => was.is_steady(column, now),
  )
  label_checks.check_in_chart(
    edit after,
    now.row,
    now.headings,
    column => now.is_steady(column, was),
  )

  width = Size(plan.size - 2)
  var olds = spread(before, was.row, was.places, width)
  var news = spread(after, now.row, now.places, width)
  cells.pad_alike(edit olds, edit news)
  before.cut_by_headings(olds, was.row.name, plan)
  after.cut_by_headings(news, now.row.name, plan)
}

// For a row that was added or deleted.
fn read_alone(edit block: Block, row: Row, titles: [Heading]) {
  claim blocks.is_reread(block, old block)

  label_checks.check_in_chart(edit block, row, titles, _ => true)
  places = List.filled_by(titles.size, at => Size(at))
  block.cut_by_headings(spread(block, row, places, Size(titles.size)), row.name, [])
}

fn read_unpaired(edit version: List<Block>, chart: Chart, partners: [Size?]) {
  claim are_reread(version, old version)

  for row in chart.rows {
    if partners[row.block] is none { read_alone(edit version[row.block], row, chart.headings) }
  }
}

// An old row's chart, and its position in that.
data Origin { chart: Size, row: Size }

// By their blocks, the rows of the old charts that have partners.
fn origins_of(olds: [Chart], found: Pairing) -> Map<Size, Origin> {
  var origins = Map<Size, Origin>()
  for chart, partner in found.charts.of_old {
    if partner is none { continue }
    for row, each in olds[chart].rows { origins[each.block] = Origin { chart, row } }
  }

  origins
}

// Two rows to compare. The alignment is of their own charts' columns.
data Match { origin: Origin, row: Size, alignment: Frozen<Alignment>, plan: Frozen<List<Slot>> }

// Returns a match for each of a new chart's rows whose partner is in a paired chart.
// `top_footer` is about its heading row.
fn matches_in(
  now: Chart,
  olds: [Chart],
  partner: Size,
  origins: Map<Size, Origin>,
  old_blocks: [Size?],
  top_footer: Footer,
) -> List<Match> {
  was = olds[partner]
  alignment = Frozen.of(columns.align(was.headings, now.headings))
  plan = Frozen.of(slots.of_row(was.headings, now.headings, alignment))
  var found = List<Match>(), kept = List<(Row, Row)>()
  for row in 1..now.rows.size {
    origin = origins.get(old_blocks[now.rows[row].block] else continue) else continue
    if origin.chart == partner {
      kept.push((was.rows[origin.row], now.rows[row]))
      found.push(Match { origin, row, alignment, plan })
    } else {
      titles = olds[origin.chart].headings
      own = columns.align(titles, now.headings)
      own_plan = slots.of_moved_row(titles, now.headings, own, alignment.new_places)
      found.push(Match { origin, row, alignment: Frozen.of(own), plan: Frozen.of(own_plan) })
    }
  }

  top = slots.of_heading_row(was.headings, now.headings, alignment, kept, top_footer)
  found.push(Match {
    origin: Origin { chart: partner, row: 0 },
    row: 0,
    alignment,
    plan: Frozen.of(top),
  })

  found
}

fn read_matches(
  edit before: List<Block>,
  edit after: List<Block>,
  olds: [Chart],
  chart: Chart,
  matches: [Match],
) {
  claim are_reread(before, old before) and are_reread(after, old after)

  for found in matches {
    source = olds[found.origin.chart]
    was = Side {
      row: source.rows[found.origin.row],
      headings: source.headings,
      places: found.alignment.old_places,
    }

    now = Side {
      row: chart.rows[found.row],
      headings: chart.headings,
      places: found.alignment.new_places,
    }

    read_pair(edit before[was.row.block], edit after[now.row.block], was, now, found.plan)
  }
}

// A row whose partner isn't a row of a paired chart is left to be compared like any other.
pub fn read(
  edit before: List<Block>,
  edit after: List<Block>,
  olds: [Chart],
  news: [Chart],
  found: Pairing,
) {
  claim are_reread(before, old before) and are_reread(after, old after)

  origins = origins_of(olds, found)
  for at, chart in news {
    partner = found.charts.of_new[at] else continue
    top_footer = after[chart.start()].footer()
    matches = matches_in(chart, olds, partner, origins, found.pairs.of_new, top_footer)
    read_matches(edit before, edit after, olds, chart, matches)
    read_unpaired(edit before, olds[partner], found.pairs.of_old)
    read_unpaired(edit after, chart, found.pairs.of_new)
  }
}
