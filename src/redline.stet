// Merges two versions into one sequence of entries, which is the marked document before it's
// written out.
import ./block_pairing
import ./blocks { Block, are_reread, have_same_words }
import ./chart_rows
import ./charts
import ./footers { Footer }
import ./grid { GridRow }
import ./label_checks
import ./layout
import ./one_to_one { Pairs }
import ./pieces { Piece }
import ./rewrapping
import ./run_ins
import ./tables
import ./tokens { Token }
import ./wording

const max_indent = 16

pub type Version = before | after

// A moved block has an entry at each end of its move, and both hold the move's number.
pub type Role = stayed | deleted | inserted | moved_away(Int) | moved_here(Int)

// Whether a version has a block at this entry's place.
pub table is_in(role: Role, version: Version) -> Bool {
  :stayed                     | _       => true
  :deleted or :moved_away(_)  | :before => true
  :inserted or :moved_here(_) | :after  => true
  _                           | _       => false
}

// The fields from `kind` to `grid_row` are the new version's, if it has a block here.
pub data Entry {
  role: Role,
  kind: blocks.Kind,
  line_number: Int,
  indent: Size,
  row_name: Text?,
  footer: Footer,
  grid_row: Frozen<GridRow>?,
  was_heading: Bool,
  pieces: List<Piece>,
}

pub fn Entry.tokens(self, version: Version) -> List<Token> {
  match version {
    :before => @pieces.flat_map(piece => piece.before)
    :after => @pieces.flat_map(piece => piece.after)
  }
}

pub fn Entry.names_section(self, version: Version) -> Bool {
  is_in(@role, version) and match version {
    :before => @was_heading
    :after => @kind is :heading
  }
}

// Only a list item keeps its indent, which shows how it's nested.
pub fn Entry.list_indent(self) -> Int {
  if @kind is :item { min(@indent, max_indent) } else { 0 }
}

// A block with no partner is given as both `was` and `now`.
fn entry(role: Role, was: Block, now: Block, take parts: List<Piece>) -> Entry {
  block = if is_in(role, :after) { now } else { was }

  // Beside a footer, the new version doesn't say what the old block was.
  old_kind = if was.is_footer_here() or now.is_footer_here() { was.kind } else { block.kind }
  Entry {
    role,
    kind: block.kind,
    line_number: block.line_number,
    indent: block.indent,
    row_name: block.row_name,
    footer: block.footer(),
    grid_row: block.grid_row(),
    was_heading: old_kind is :heading,
    pieces: parts,
  }
}

// Numbers the moves from 1, by their old blocks.
fn number_moves(is_moved: [Bool]) -> Map<Size, Int> {
  var numbers = Map<Size, Int>()
  for at, moved in is_moved {
    if moved { numbers[at] = numbers.size + 1 }
  }

  numbers
}

// The tokens of each block that the entries give to a version.
spec fn blocks_in(entries: [Entry], version: Version) -> [[Token]] {
  entries.filter(found => is_in(found.role, version)).map(found => side(found.pieces, version))
}

spec fn side(parts: [Piece], version: Version) -> [Token] {
  match version {
    :before => parts.flat_map(piece => piece.before)
    :after => parts.flat_map(piece => piece.after)
  }
}

// Whether a block's new place shows its old wording as well as its new.
spec fn carries_old_wording(found: Entry, before: [Block], moves: Map<Size, Int>) -> Bool {
  :moved_here(number) = found.role else return true
  any i in 0..before.size {
    moves.get(i) == number and side(found.pieces, :before) == before[i].tokens
  }
}

spec fn is_compared_fairly(found: Entry, before: [Block], after: [Block]) -> Bool {
  found.role is :deleted | :inserted or any was in before {
    any now in after {
      pieces.cover(found.pieces, was.tokens, now.tokens)
        and pieces.are_fair_to(found.pieces, was, now)
    }
  }
}

// Whether the entry has just a footer from this version, or nothing.
spec fn has_only_footer(found: Entry, all: [Block], version: Version) -> Bool {
  text = side(found.pieces, version)
  text.size == 0 or any block in all { block.is_footer_here() and block.tokens == text }
}

// No other block can pass for a footer, and so have its numbers kept off the list.
spec fn is_true_footer(found: Entry, before: [Block], after: [Block]) -> Bool {
  if found.footer is :in_both
      or not tokens.has_no_incidental(side(found.pieces, :before))
      or not tokens.has_no_incidental(side(found.pieces, :after)) {
    has_only_footer(found, before, :before) and has_only_footer(found, after, :after)
  }
}

// Whether each block that's read as a footer in both versions has no partner, or one that's a
// footer.
spec fn are_footers_agreed(version: [Block], other: [Block], partners: [Size?]) -> Bool {
  every at, partner in partners {
    if at < version.size and version[at].footer() is :in_both and partner is some(found) {
      found < other.size and other[found].is_footer_here()
    }
  }
}

// Nothing in a deleted or inserted block can pass for unchanged, or be passed over as a chart's
// cell.
spec fn is_one_sided_if_unpaired(found: Entry) -> Bool {
  (if found.role is :deleted | :inserted { pieces.are_own(found.pieces) })
    and (if found.role is :deleted { side(found.pieces, :after).size == 0 })
    and (if found.role is :inserted { side(found.pieces, :before).size == 0 })
}

// Whether an entry is the new place of this move, and has the block's old wording.
spec fn has_arrived(entries: [Entry], number: Int, old_tokens: [Token]) -> Bool {
  any found in entries {
    found.role == :moved_here(number) and side(found.pieces, :before) == old_tokens
  }
}

// A block's old place isn't looked at for changed values, so its new place has to have them all.
spec fn every_move_arrives(entries: [Entry]) -> Bool {
  every found in entries {
    if found.role is :moved_away(number) {
      has_arrived(entries, number, side(found.pieces, :before))
    }
  }
}

// Whether the moves to the first `count` new blocks have arrived.
spec fn moves_so_far(
  entries: [Entry],
  before: [Block],
  pairs: Pairs,
  moves: Map<Size, Int>,
  count: Int,
) -> Bool {
  every j, partner in pairs.of_new {
    if j < count and partner is some(i) and moves.get(i) is some(number) {
      i < before.size and has_arrived(entries, number, before[i].tokens)
    }
  }
}

spec fn has_destination(
  found: Entry,
  before: [Block],
  new_count: Int,
  pairs: Pairs,
  moves: Map<Size, Int>,
) -> Bool {
  :moved_away(number) = found.role else return true
  any i, partner in pairs.of_old {
    partner is some(j)
      and j < new_count
      and moves.get(i) == number
      and i < before.size
      and side(found.pieces, :before) == before[i].tokens
  }
}

fn merge(before: [Block], after: [Block], pairs: Pairs, moves: Map<Size, Int>) -> List<Entry> {
  proved require are_footers_agreed(before, after, pairs.of_old)
  proved require are_footers_agreed(after, before, pairs.of_new)

  // However the blocks were paired, the entries have each version's blocks, once and in order.
  claim blocks_in(result, :before) == before.map(block => block.tokens)
  claim blocks_in(result, :after) == after.map(block => block.tokens)
  claim every found in result { carries_old_wording(found, before, moves) }
  claim every_move_arrives(result)
  claim every found in result { is_one_sided_if_unpaired(found) }
  claim every found in result { is_compared_fairly(found, before, after) }
  claim every found in result { is_true_footer(found, before, after) }

  var entries = List<Entry>(), i = 0, j = 0
  while i < before.size or j < after.size {
    invariant 0 <= i <= before.size and 0 <= j <= after.size
    invariant blocks_in(entries, :before) == before[..i].map(block => block.tokens)
    invariant blocks_in(entries, :after) == after[..j].map(block => block.tokens)
    invariant every found in entries { carries_old_wording(found, before, moves) }
    invariant every found in entries { has_destination(found, before, after.size, pairs, moves) }
    invariant moves_so_far(entries, before, pairs, moves, j)
    invariant every found in entries { is_one_sided_if_unpaired(found) }
    invariant every found in entries { is_compared_fairly(found, before, after) }
    invariant every found in entries { is_true_footer(found, before, after) }

    if i < before.size and pairs.of_old[i] is none {
      entries.push(entry(:deleted, before[i], before[i], [
        Piece { before: before[i].tokens, after: [] },
      ]))
      i += 1
    } else if moves.get(i) is some(number) and pairs.of_old[i] is some(partner) {
      parts = pieces.compare(before[i], after[partner])
      entries.push(entry(:moved_away(number), before[i], after[partner], parts))
      i += 1
    } else if pairs.of_new[j] is none {
      entries.push(entry(:inserted, after[j], after[j], [
        Piece { before: [], after: after[j].tokens },
      ]))
      j += 1
    } else if pairs.of_new[j] is some(partner) and moves.get(partner) is some(number) {
      parts = pieces.compare(before[partner], after[j])
      entries.push(entry(:moved_here(number), before[partner], after[j], parts))
      j += 1
    } else if pairs.of_old[i] == j {
      entries.push(entry(:stayed, before[i], after[j], pieces.compare(before[i], after[j])))
      i += 1
      j += 1
    } else {
      panic("the pairs that haven't moved keep their order")
    }
  }

  entries
}

// `partners` has the position of each block's partner in the `other` version.
fn read_footers(edit version: List<Block>, other: [Block], partners: [Size?]) {
  proved require blocks.are_unpaired(version)
  claim have_same_words(version, old version) and are_footers_agreed(version, other, partners)
  claim every at, block in version { block.is_footer_here() == old version[at].is_footer_here() }

  for at, partner in partners {
    if partner is some(found) and not other[found].is_footer_here() { continue }
    if version[at].is_footer_here() { version[at].read_as_footer_in_both() }
  }
}

// For a block that was added or deleted.
fn read_alone(edit block: Block) {
  claim blocks.is_reread(block, old block)

  label_checks.check_unpaired(edit block)
  block.read_own_cells()
}

// Settles the labels and the cells, which depend on a block's partner. A chart's are settled
// already.
fn read_as_pairs(edit before: List<Block>, edit after: List<Block>, pairs: Pairs) {
  claim are_reread(before, old before) and are_reread(after, old after)

  for i, partner in pairs.of_old {
    if before[i].row_name is not none { continue }
    if partner is some(j) {
      label_checks.check_pair(edit before[i], edit after[j])
      blocks.line_up_cells(edit before[i], edit after[j])
    } else {
      read_alone(edit before[i])
    }
  }

  for j, partner in pairs.of_new {
    if partner is none and after[j].row_name is none { read_alone(edit after[j]) }
  }
}

spec fn wording_in(entries: [Entry], version: Version) -> [Int] {
  blocks_in(entries, version).flat_map(block => tokens.wording_of(block))
}

pub fn compare(old_text: Str, new_text: Str) -> List<Entry> {
  // The entries have the exact words of each text, apart from a byte order mark.
  claim wording_in(result, :before) == wording.of(old_text.trim_prefix("\u{feff}"))
  claim wording_in(result, :after) == wording.of(new_text.trim_prefix("\u{feff}"))
  claim every_move_arrives(result)

  // The tokens are still those of a Block, so its claims about numbers, units and codes apply.
  claim every found in blocks_in(result, :before) + blocks_in(result, :after) {
    any block: Block { block.tokens == found }
  }

  (old_outline, new_outline) = (tables.read(old_text), tables.read(new_text))
  (old_tables, new_tables) = (old_outline.tables, new_outline.tables)
  var old_words = layout.read_words(old_text, old_outline.empty_rows)
  var new_words = layout.read_words(new_text, new_outline.empty_rows)
  tables.set_rows_apart(edit old_words, old_tables)
  tables.set_rows_apart(edit new_words, new_tables)
  run_ins.set_apart(edit old_words, edit new_words)
  var before = blocks.group(rewrapping.follow(old_words, new_words))
  var after = blocks.group(new_words)
  tables.mark_color_cells(edit before, old_tables)
  tables.mark_color_cells(edit after, new_tables)
  (old_charts, new_charts) = (charts.find(before, old_tables), charts.find(after, new_tables))
  found = block_pairing.pair(before, after, old_charts, new_charts)
  read_footers(edit before, after, found.pairs.of_old)
  read_footers(edit after, before, found.pairs.of_new)
  grid.lay_out(edit before, edit after, old_charts, new_charts, found.charts)
  chart_rows.read(edit before, edit after, old_charts, new_charts, found)
  read_as_pairs(edit before, edit after, found.pairs)
  merge(before, after, found.pairs, number_moves(found.is_moved))
}
