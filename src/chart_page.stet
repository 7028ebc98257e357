// Draws a chart as a table, with each cell under its heading.
part of marked_page

import ./cells
import ./grid { GridRow }
import ./redline { Version }

// Some tokens that are in one cell. `values` has those that begin there, whole.
data Run { place: Size, tokens: List<Token> = [], values: List<Token> = [] }

// The part of a piece that's in one cell.
data Segment {
  place: Size,
  change: pieces.Change,
  piece: Piece,
  flags: List<Int>,
  is_flagged: Bool,
}

// Cuts a stretch that starts at this printed size of the row. Where a row isn't compared by its
// headings, even a token may run over two cells, as in "52 ⇥ cm".
fn runs_of(stretch: [Token], start: Int, row: GridRow) -> List<Run> {
  var runs = List<Run>(), offset = start
  for token in stretch {
    for at, word in token.text.split(' ').list() {
      place = row.cell_at(if word.is_empty() { max(offset - 1, 0) } else { offset }).place
      is_new_run = runs.last()?.place != place
      if is_new_run and at > 0 { runs[runs.size - 1].extend_token(" ") }
      if is_new_run { runs.push(Run { place }) }

      edit run = runs[runs.size - 1]
      if at == 0 or is_new_run {
        run.tokens.push(Token { text: word, kind: token.kind })
      } else {
        run.extend_token(" {word}")
      }

      if at == 0 and token.kind.is_value { run.values.push(token) }
      offset += word.size
    }
  }

  runs
}

fn Run.extend_token(edit self, text: Str) { @tokens[@tokens.size - 1].text.add(text) }

// Returns how many of the first flags go in the run's cell. A value's flag goes where it's drawn.
fn Run.flag_count(self, flags: [Int], version: Version, overview: Summary) -> Size {
  var rest = @values[..]
  for count, number in flags {
    value = match overview.changes[number - 1].difference {
      :removed(_) if version is :after => continue
      :removed(token) | :added(token) | :replaced(_, token) => token
      :column(_) => panic("a column's flag is on a piece that has its cell")
    }

    rest = rest[(rest.find(value) else return count) + 1..]
  }

  flags.size
}

// Whether each of a piece's flags goes in the cell that has its value. Otherwise they all come at
// the piece's end, as they do where text replaces other text. A footer's cells aren't those of its
// chart, so one piece may well run through several of its values.
fn has_flags_by_values(entry: Entry, piece: Piece) -> Bool {
  piece.before.is_empty() or piece.after.is_empty() or entry.footer is :in_both
}

// `runs` is one version's side of the piece. The other side is drawn with the first of them, and
// the flags with the last.
fn cut_piece(whole: Segment, runs: [Run], version: Version) -> List<Segment> {
  other = if version is :before { whole.piece.after } else { whole.piece.before }
  var found = List<Segment>()
  for at, run in runs {
    rest: List<Token> = if whole.change is :kept {
      run.tokens
    } else if at == 0 {
      other
    } else {
      []
    }

    found.push(Segment {
      place: run.place,
      change: whole.change,
      piece: match version {
        :before => Piece { before: run.tokens, after: rest }
        :after => Piece { before: rest, after: run.tokens }
      },
      flags: if at == runs.size - 1 { whole.flags } else { [] },
      is_flagged: whole.is_flagged,
    })
  }

  found
}

// Takes the flags from the last of a piece's segments, and gives each to the one with its value.
fn spread_flags(edit segments: List<Segment>, runs: [Run], version: Version, overview: Summary) {
  last = runs.size - 1
  all = replace(edit segments[last].flags, [])
  var flags = all[..]
  for at, run in runs {
    count = if at == last { flags.size } else { run.flag_count(flags, version, overview) }
    segments[at].flags = flags[..count]
    flags = flags[count..]
  }
}

fn segments_of(position: Size, entry: Entry, row: GridRow, overview: Summary) -> List<Segment> {
  if entry.role is :moved_away(_) {
    return runs_of(entry.tokens(:before), 0, row).map(run => Segment {
      place: run.place,
      change: :kept,
      piece: Piece { before: run.tokens, after: run.tokens },
      flags: [],
      is_flagged: false,
    })
  }

  version: Version = if entry.role is :deleted { :before } else { :after }
  last_offset = row.ends[row.ends.size - 1] - 1
  var found = List<Segment>(), offset = 0
  for at, piece in entry.pieces {
    flags = overview.flags_at(position, at)
    whole = Segment {
      place: piece.cell?.place else row.cell_at(min(offset, last_offset)).place,
      change: piece.change(),
      piece: Piece { before: piece.before, after: piece.after },
      flags,
      is_flagged: not flags.is_empty(),
    }

    shown = if version is :before { piece.before } else { piece.after }
    if piece.cell is not none or shown.is_empty() or whole.change is :renumbered {
      found.push(whole)
    } else {
      runs = runs_of(shown, offset, row)
      var segments = cut_piece(whole, runs, version)
      if has_flags_by_values(entry, piece) { spread_flags(edit segments, runs, version, overview) }
      found.append(segments)
    }

    offset += shown.sum(token => cells.printed_size(token.text))
  }

  // The words keep their order, even if that puts a label that's gone in a later cell.
  for at in 1..found.size { found[at].place = max(found[at].place, found[at - 1].place) }
  found
}

// Whether a word runs from one cell into the next, as in "|52|54|".
fn is_tight(segments: [Segment], version: Version) -> Bool {
  var open_word: Size? = none
  for segment in segments {
    text = tokens.join(if version is :before { segment.piece.before } else { segment.piece.after })
    if text.is_empty() { continue }
    if open_word is some(place) and place != segment.place and not text.starts_with(" ") {
      return true
    }

    open_word = if text.ends_with(" ") { none } else { segment.place }
  }

  false
}

fn segment_html(segment: Segment) -> Html {
  (was, now) = (segment.piece.before, segment.piece.after)
  match segment.change {
    :renumbered => renumbering_html(tokens.join(was), tokens.join(now))
    :edited => "{edit_html(segment.piece, segment.is_flagged)}{flags_html(segment.flags)}"
    :kept => {
      var html: Html = ""
      for token in now {
        if token.text == "|" {
          html.add("<span class='bar'>|</span>")
        } else {
          html.add("{token.text}")
        }
      }

      "{html}{flags_html(segment.flags)}"
    }
  }
}

fn row_html(position: Size, entry: Entry, row: GridRow, overview: Summary) -> Html {
  segments = segments_of(position, entry, row, overview)
  var html: Html = "", next = 0
  for place in 0..row.width {
    var content: Html = ""
    while segments.get(next) is some(segment) and segment.place == place {
      content.add(segment_html(segment))
      next += 1
    }

    if entry.role is :moved_away(_) { content = "<span class='old-only'>{content}</span>" }
    if place == 0 { content = "{move_note(entry)}{content}" }
    if row.is_heading { html.add("<th>{content}</th>") } else { html.add("<td>{content}</td>") }
  }

  spacing = if Version.all.any(version => is_tight(segments, version)) { " tight" } else { "" }
  "<tr class='{role_class(entry.role)}{spacing}'>{html}</tr>\n"
}

// Returns where the chart that starts here ends. What was deleted after its old version comes
// before the rows that were added at its end, and doesn't cut those off.
fn chart_end(entries: [Entry], start: Size, chart: Size) -> Size {
  var end = start, is_in_new_version = false
  for at in start..entries.size {
    is_new = redline.is_in(entries[at].role, :after)
    if entries[at].grid_row?.chart == chart {
      end = Size(at + 1)
      if is_new { is_in_new_version = true }
    } else if is_new or not is_in_new_version {
      break
    }
  }

  end
}

// The entries from `start` on are a chart's. Whatever isn't under its headings spans the table.
fn chart_html(entries: [Entry], start: Size, top: GridRow, overview: Summary) -> Html {
  var rows: Html = "", at = start
  while at < entries.size {
    next = at
      + (entries[at..].find_where(entry => entry.grid_row?.chart == top.chart)
        else panic("a chart ends with one of its own rows"))
    if next > at {
      rows.add(spanning_html(body_html(entries[..next], at, overview), top.width))
    }

    row = entries[next].grid_row else panic("it was found by its chart")
    rows.add(
      if row.cells.is_empty() {
        spanning_html(entry_html(Size(next), entries[next], overview), top.width)
      } else {
        row_html(Size(next), entries[next], row, overview)
      }
    )

    at = Size(next + 1)
  }

  "<table class='chart'>\n{rows}</table>\n"
}

fn spanning_html(content: Html, width: Size) -> Html {
  "<tr><td class='wide' colspan='{width}'>{content}</td></tr>\n"
}

// Draws the entries from `start` on.
fn body_html(entries: [Entry], start: Size, overview: Summary) -> Html {
  var html: Html = "", at = start
  while at < entries.size {
    if entries[at].grid_row is some(row) {
      end = chart_end(entries, at, row.chart)
      html.add(chart_html(entries[..end], at, row, overview))
      at = end
    } else {
      html.add(entry_html(at, entries[at], overview))
      at += 1
    }
  }

  html
}
