// Works out what heads the marked document: the changed values, the moves and some totals.
import ./blocks
import ./cells
import ./pieces { Piece }
import ./redline { Entry, Version }
import ./tokens { Token }
import ./values { Difference }

// `place` is like "SEWING, item 3, line 12", and `excerpt` is the text around the value, or in a
// chart its row and column.
pub data ValueChange { difference: Difference, place: Text, excerpt: Text }

pub data Move { opening_words: Text = "", from: Text = "", to: Text = "", is_edited: Bool = false }

// A change's number is one more than its position in `changes`. `flags` has those numbers by the
// positions of their entry and their piece. `moves` is in order of the moves' numbers.
pub data Summary {
  changes: List<ValueChange>,
  flags: Map<(Size, Size), List<Int>>,
  moves: List<Move>,
  totals: Text,
  renumbered: Int,
}

pub fn Summary.flags_at(self, entry: Size, piece: Size) -> List<Int> {
  @flags.get((entry, piece)) else []
}

pub fn Move.route(self) -> Text {
  "{if @is_edited { "Moved and edited" } else { "Moved" }}. From {@from}. To {@to}."
}

const tokens_before_value = 14
const tokens_after_value = 8

// A table's row is named at its start, so more of it is shown.
const row_tokens = 80

fn excerpt(block: [Token], at: Size, is_row: Bool) -> Text {
  first = blocks.label_size(block)
  start = max(first, at - if is_row { row_tokens } else { tokens_before_value })
  end = min(block.size, at + 1 + if is_row { row_tokens } else { tokens_after_value })
  text = tokens.quote(block[start..end])
  "{if start > first { "… " } else { "" }}{text}{if end < block.size { " …" } else { "" }}"
}

const label_signs = ascii_set("#*:. ")

// The label, if it's more than a bullet or a heading's # signs.
fn counter_of(block: [Token]) -> Text? {
  whole = tokens.join(block[..blocks.label_size(block)])
  label = whole.trim_chars(label_signs)
  if label.bytes.any(b => b.is_digit() or b.is_letter()) { label } else { none }
}

// One version's side of an entry, and the heading that it's under. In a chart, `offsets` has the
// printed size before each token.
data Side { section: Text?, block: List<Token>, offsets: List<Int> = [] }

fn Side.place(self, entry: Entry) -> Text {
  var parts = List<Text>()
  if @section is some(heading) { parts.push(heading) }
  if entry.kind is :item and counter_of(@block) is some(counter) { parts.push("item {counter}") }
  is_old_line = not redline.is_in(entry.role, :after)
  parts.push("{if is_old_line { "old line" } else { "line" }} {entry.line_number}")
  parts.join(", ")
}

fn Side.enter(edit self, entry: Entry, version: Version) {
  @block = entry.tokens(version)
  if entry.row_name is not none {
    @offsets = [0]
    for at, token in @block { @offsets.push(@offsets[at] + cells.printed_size(token.text)) }
  }

  if entry.names_section(version) {
    title = blocks.opening_words(@block)
    @section = if counter_of(@block) is some(counter) { "{counter} {title}" } else { title }
  }
}

spec fn owed_for(entry: Entry) -> [Difference] {
  entry.pieces.flat_map(piece => values.owed_at(piece))
}

// What the list has to say, in order. A moved block's changes are listed once, at its new place.
pub spec fn owed(entries: [Entry]) -> [Difference] {
  entries.flat_map(entry => if entry.role is :moved_away(_) { [] } else { owed_for(entry) })
}

pub spec fn differences_in(changes: [ValueChange]) -> [Difference] {
  changes.map(change => change.difference)
}

pub proof fn no_change_is_left_out(entries: [Entry], entry: Entry, piece: Piece, part: Piece) {
  require entries.has(entry), entry.role is not :moved_away(_)
  require entry.pieces.has(piece), values.compared_at(piece).has(part)
  claim values.misses_nothing(owed(entries), part)

  values.owed_is_the_whole_truth(part)
  prove every found in values.owed(part) { values.owed_at(piece).has(found) }

  prove every found in values.owed_at(piece) { owed_for(entry).has(found) }

  prove every found in owed_for(entry) { owed(entries).has(found) }
}

pub proof fn nothing_unchanged_is_listed(entries: [Entry], found: Difference) {
  require owed(entries).has(found), found is not :column(_)
  claim any entry in entries {
    any piece in entry.pieces {
      any part in values.compared_at(piece) { values.is_true_of(found, part) }
    }
  }

  if entries.first_where(each => owed_for(each).has(found)) is some(entry)
      and entry.pieces.first_where(each => values.owed_at(each).has(found)) is some(piece)
      and values.compared_at(piece).first_where(each => values.owed(each).has(found))
        is some(part) {
    values.owed_is_the_whole_truth(part)
  }
}

fn Summary.add_changes(edit self, position: Size, entry: Entry, was: Side, now: Side) {
  claim differences_in(@changes) == differences_in(old @changes) + owed_for(entry)

  place = if entry.role is :deleted { was.place(entry) } else { now.place(entry) }

  // Each value is looked for after the one before it, in its piece.
  var old_start = 0, new_start = 0
  for index, piece in entry.pieces {
    spec earlier = differences_in(@changes)
    var old_at = old_start, new_at = new_start
    differences = values.listed_at(piece)
    for count, difference in differences {
      invariant differences_in(@changes) == earlier + differences[..count]

      text = match difference {
        :column(change) => change.value.cells
        _ if piece.cell is some(cell) => cell_title(entry, cell.heading)
        :removed(value) => was.next_excerpt(value, edit old_at, entry)
        :replaced(_, value) | :added(value) => now.next_excerpt(value, edit new_at, entry)
      }

      @changes.push(ValueChange { difference, place, excerpt: text })
      @flags.get_or_insert((position, index), []).push(@changes.size)
    }

    old_start += piece.before.size
    new_start += piece.after.size
  }
}

// Like "Chest, M".
fn cell_title(entry: Entry, heading: Str) -> Text {
  name = entry.row_name else panic("only a chart's row has headings")
  if name.is_empty() or heading.is_empty() { "{name}{heading}" } else { "{name}, {heading}" }
}

// Returns what shows where the first such value from `at` on is, and moves `at` past it.
fn Side.next_excerpt(self, value: Token, edit at: Int, entry: Entry) -> Text {
  found = at + (@block[at..].find(value) else panic("a piece's values are in its block"))
  at = found + 1
  if entry.row_name is not none and entry.grid_row is some(row) {
    return cell_title(entry, row.cell_at(@offsets[found]).heading)
  }

  excerpt(@block, found, is_row: entry.kind is :row)
}

fn is_edited(entry: Entry) -> Bool { entry.pieces.any(piece => piece.change() is :edited) }

fn totals(entries: [Entry]) -> Text {
  edited = entries.count(entry => entry.role is :stayed | :moved_here(_) and is_edited(entry))
  added = entries.count(entry => entry.role is :inserted)
  deleted = entries.count(entry => entry.role is :deleted)
  moved = entries.count(entry => entry.role is :moved_here(_))
  if edited + added + deleted + moved == 0 { return "The wording hasn't changed." }
  "Paragraphs: {edited} edited, {added} added, {deleted} deleted, {moved} moved."
}

// The pieces whose text changed, but that aren't marked as edits. A moved block counts once.
spec fn passed_over(entry: Entry) -> Int {
  if entry.role is :moved_away(_) { return 0 }
  entry.pieces.count(piece => {
    tokens.spelled(piece.before) != tokens.spelled(piece.after) and pieces.is_unmarked(piece)
  })
}

fn count_renumbered(entries: [Entry]) -> Int {
  claim result == entries.sum(entry => passed_over(entry))

  var count = 0
  for entry in entries {
    if entry.role is :moved_away(_) { continue }
    for piece in entry.pieces {
      if piece.change() is :renumbered { count += 1 }
    }
  }

  count
}

pub fn summarize(entries: [Entry]) -> Summary {
  claim differences_in(result.changes) == owed(entries)
  claim result.renumbered == entries.sum(entry => passed_over(entry))

  moves = List.filled(entries.count(entry => entry.role is :moved_here(_)), Move {})
  var summary = Summary {
    changes: [],
    flags: Map(),
    moves,
    totals: totals(entries),
    renumbered: count_renumbered(entries),
  }

  var was = Side { section: none, block: [] }, now = Side { section: none, block: [] }
  for position, entry in entries {
    // The list has what's owed for the entries so far.
    invariant differences_in(summary.changes) == owed(entries[..position])

    was.enter(entry, :before)
    now.enter(entry, :after)
    if entry.role is :moved_away(number) {
      summary.moves[number - 1].from = was.place(entry)
      continue
    }

    if entry.role is :moved_here(number) {
      edit move = summary.moves[number - 1]
      move.opening_words = blocks.opening_words(now.block)
      move.to = now.place(entry)
      move.is_edited = is_edited(entry)
    }

    summary.add_changes(position, entry, was, now)
  }

  summary
}
