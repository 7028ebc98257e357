// Compares the words of two paired blocks.
import diff
import ./atoms
import ./blocks { Block, body_of, label_of, label_size }
import ./sizes
import ./slots { Cell, ColumnChange, Role, Slot }
import ./tokens { Token, spelled }
import ./value_pairing
import ./wording

// A stretch of a block, as each version has it. Whether it changed is worked out from the two, so a
// difference can't go unmarked. It has a `cell` if its row is compared by a chart's headings.
pub data Piece {
  before: List<Token>,
  after: List<Token>,
  cell: Cell? = none,
  listing: Listing = :own,
}

// What the list has to say at a piece. Outside a chart, that's always its own changed values.
pub type Listing =
  | own
  | nothing
  | moved(List<Piece>)  // the changes between a moved column's old cell and its new one
  | column(Box<ColumnChange>)

pub type Change = kept | renumbered | edited

pub spec fn is_unmarked(piece: Piece) -> Bool {
  spelled(piece.before) == spelled(piece.after)
    or (piece.before == label_of(piece.before) and piece.after == label_of(piece.after))
}

pub fn Piece.change(self) -> Change {
  // Only text that's the same is kept, and only a label can be passed off as renumbering.
  claim (result is :kept) == (spelled(@before) == spelled(@after))
  claim if result is :renumbered {
    (every token in @before { token.kind is :label })
      and (every token in @after { token.kind is :label })
  }

  claim (result is not :edited) == is_unmarked(self)

  if tokens.join(@before) == tokens.join(@after) { return :kept }
  are_labels = @before.size == label_size(@before) and @after.size == label_size(@after)
  if are_labels { :renumbered } else { :edited }
}

// A position between tokens, in each of the two blocks.
pub data Cut { before: Size, after: Size }

// A token's text, or nothing for any value. It lets a changed value still match its old self.
pub fn shape(token: Token) -> Str {
  if token.kind.is_value { "" } else { token.text }
}

// A value that's only respelled matches its old self. One with no digits goes by its text, as a
// word does, since the TAN that's a code after "Color:" may be a word in the other version.
fn match_key(token: Token, by_place: Bool) -> List<u8> {
  if by_place { return shape(token).bytes }
  if token.kind.is_value and atoms.has_numeral(token.text) {
    tokens.spelling(token)
  } else {
    token.text.bytes
  }
}

fn comparable_positions(block: [Token]) -> List<Size> {
  var positions = List<Size>()
  for at, token in block {
    if token.kind is not :space { positions.push(at) }
  }

  positions
}

fn texts_read_as(kind: tokens.Kind, block: [Token]) -> Set<Text> {
  Set.of(block.filter_map(token => if token.kind == kind { token.text } else { none }))
}

// The block's color codes that the other version only has as words.
fn lost_codes(block: [Token], other: [Token]) -> Set<Text> {
  lost = texts_read_as(:color, block).difference(texts_read_as(:color, other))
  if lost.is_empty() { lost } else { lost.intersection(texts_read_as(:word, other)) }
}

// The XL in "Self color ⇥ XL" is a code, but is only a word once the row has a third cell. Any code
// under a "Color" heading is only a word once its row has more cells than there are headings.
fn loses_code(block: [Token], other: [Token], has_color_column: Bool) -> Bool {
  lost_codes(block, other).any(code => has_color_column or sizes.is_lettered(code))
}

fn match_stretches(before: [Token], after: [Token], has_color_column: Bool) -> List<Cut> {
  // When the row "52 54 56" becomes "54 56 58", each size has changed, although a shorter story is
  // that 52 went and 58 came. So values match by their places if there are as many as before.
  by_place = before.count(token => token.kind.is_value) == after.count(token => token.kind.is_value)
    and not loses_code(before, after, has_color_column)
    and not loses_code(after, before, has_color_column)
  old_positions = comparable_positions(before)
  new_positions = comparable_positions(after)
  old_keys = old_positions.map(at => match_key(before[at], by_place))
  new_keys = new_positions.map(at => match_key(after[at], by_place))

  diff.items(old_keys, new_keys).filter_map(item => {
    :same(i, j) = item else return none
    Cut { before: old_positions[i], after: new_positions[j] }
  })
}

// Returns the cut before each pair of tokens that correspond. They differ only if one value has
// replaced another.
fn find_matches(before: [Token], after: [Token], has_color_column: Bool) -> List<Cut> {
  words = lost_codes(before, after).union(lost_codes(after, before))
  end = Cut { before: before.size, after: after.size }
  var matches = List<Cut>(), from = Cut { before: 0, after: 0 }
  for to in value_pairing.bounds(before, after, words) + [end] {
    (olds, news) = (before[from.before..to.before], after[from.after..to.after])
    for found in match_stretches(olds, news, has_color_column) {
      matches.push(Cut { before: from.before + found.before, after: from.after + found.after })
    }

    from = to
  }

  matches
}

fn has_word(stretch: [Token]) -> Bool { stretch.any(token => token.kind is :word) }

// A lone "the" or comma in a rewritten sentence matches by chance, and would chop the marks into
// bits that are hard to read.
fn is_chance_match(before: [Token], after: [Token], from: Cut, found: Cut, to: Cut) -> Bool {
  token = before[found.before]
  not token.kind.is_value
    and token.text.size <= 3
    and has_word(before[from.before..found.before])
    and has_word(after[from.after..found.after])
    and has_word(before[found.before + 1..to.before])
    and has_word(after[found.after + 1..to.after])
}

// Adds a cut at each end of an unmatched stretch, leaving out a space that both sides have there.
fn add_gap(edit cuts: List<Cut>, before: [Token], after: [Token], from: Cut, to: Cut) {
  var start = from, end = to
  if both_have_text(start, end) and are_spaces(before[start.before], after[start.after]) {
    start = Cut { before: start.before + 1, after: start.after + 1 }
  }

  if both_have_text(start, end) and are_spaces(before[end.before - 1], after[end.after - 1]) {
    end = Cut { before: end.before - 1, after: end.after - 1 }
  }

  if start != end { cuts.extend([start, end]) }
}

fn both_have_text(start: Cut, end: Cut) -> Bool {
  start.before < end.before and start.after < end.after
}

fn are_spaces(a: Token, b: Token) -> Bool { a.kind is :space and b.kind is :space }

// Returns cuts, in order, that set each change apart from the text around it.
fn find_cuts(before: [Token], after: [Token], has_color_column: Bool) -> List<Cut> {
  matches = find_matches(before, after, has_color_column)
  end = Cut { before: before.size, after: after.size }
  var from = Cut { before: 0, after: 0 }
  var cuts = List<Cut>(), previous_end = from

  for at, found in matches {
    past = Cut { before: found.before + 1, after: found.after + 1 }
    next = matches.get(at + 1) else end
    is_chance = is_chance_match(before, after, previous_end, found, next)
    previous_end = past
    if is_chance { continue }

    add_gap(edit cuts, before, after, from, found)
    if before[found.before].text != after[found.after].text { cuts.extend([found, past]) }
    from = past
  }

  add_gap(edit cuts, before, after, from, end)
  cuts
}

// Whether every token of each version is in a piece, whole, once and in order.
pub spec fn cover(parts: [Piece], before: [Token], after: [Token]) -> Bool {
  parts.flat_map(piece => piece.before) == before and parts.flat_map(piece => piece.after) == after
}

// Whether the pieces compare just these two stretches, and find no change if their text is the
// same.
pub spec fn are_comparison(parts: [Piece], before: [Token], after: [Token]) -> Bool {
  cover(parts, before, after)
    and if spelled(before) == spelled(after) {
      every piece in parts { spelled(piece.before) == spelled(piece.after) }
    }
}

// Whether the list goes by each piece's own text.
pub spec fn are_own(parts: [Piece]) -> Bool {
  every piece in parts { piece.listing is :own }
}

fn uncut(before: [Token], after: [Token]) -> List<Piece> {
  if before.is_empty() and after.is_empty() { [] } else { [Piece { before, after }] }
}

// Compares two cells, or two blocks without their labels.
fn compare_text(before: [Token], after: [Token], has_color_column: Bool = false) -> List<Piece> {
  claim are_comparison(result, before, after) and are_own(result)

  // The same text can be cut into other tokens, as when "Color:" is taken out of the cell before.
  if tokens.join(before) == tokens.join(after) { return uncut(before, after) }

  var pieces = List<Piece>(), from = Cut { before: 0, after: 0 }
  for to in find_cuts(before, after, has_color_column) {
    invariant pieces.flat_map(piece => piece.before) == before[..from.before]
    invariant pieces.flat_map(piece => piece.after) == after[..from.after]

    if to == from { continue }
    pieces.push(Piece {
      before: before[from.before..to.before],
      after: after[from.after..to.after],
    })

    from = to
  }

  if from.before < before.size or from.after < after.size {
    pieces.push(Piece { before: before[from.before..], after: after[from.after..] })
  }

  pieces
}

// Whether the pieces are a comparison of the first cells, then one of the second cells, and so on.
spec fn are_cell_by_cell(parts: [Piece], olds: [[Token]], news: [[Token]]) -> Bool {
  decreases olds.size

  if olds.size != news.size { return false }
  if olds.size == 0 { return parts.size == 0 }
  last = olds.size - 1
  any count in 0..=parts.size {
    are_cell_by_cell(parts[..count], olds[..last], news[..last])
      and are_comparison(parts[count..], olds[last], news[last])
  }
}

fn compare_cells(olds: [List<Token>], news: [List<Token>]) -> List<Piece> {
  require olds.size == news.size
  claim are_cell_by_cell(result, olds, news) and are_own(result)
  claim cover(result, olds.flat_map(cell => cell), news.flat_map(cell => cell))

  var pieces = List<Piece>()
  for at, before in olds {
    spec earlier = pieces
    pieces.append(compare_text(before, news[at]))
    prove are_comparison(pieces[earlier.size..], before, news[at])
  }

  pieces
}

// Whether the pieces of one slot give the list what its role calls for. A cell's values are listed
// from a comparison of just that cell with the old one of its column.
spec fn fill_role(parts: [Piece], olds: [[Token]], after: [Token], role: Role) -> Bool {
  opaque

  match role {
    :compared => are_own(parts)
    :quiet => every piece in parts { piece.listing is :nothing }
    :moved_from(source) => parts is [piece]
      and piece.listing is :moved(inner)
      and source < olds.size
      and are_comparison(inner, olds[source], after)
    :heads(change) => parts is [piece] and piece.listing is :column(listed) and listed == change
  }
}

// Whether the pieces are a comparison of the first slot that fills its role, then of the second,
// and so on.
spec fn are_slot_by_slot(parts: [Piece], olds: [[Token]], news: [[Token]], plan: [Slot]) -> Bool {
  decreases plan.size

  if plan.size > min(olds.size, news.size) { return false }
  if plan.size == 0 { return parts.size == 0 }
  last = plan.size - 1
  any count in 0..=parts.size {
    are_slot_by_slot(parts[..count], olds, news, plan[..last])
      and are_comparison(parts[count..], olds[last], news[last])
      and fill_role(parts[count..], olds, news[last], plan[last].role)
  }
}

// Compares what the two versions of a chart's row have in one slot.
fn compare_slot(olds: [List<Token>], news: [List<Token>], at: Size, slot: Slot) -> List<Piece> {
  claim are_comparison(result, olds[at], news[at]) and fill_role(result, olds, news[at], slot.role)

  (before, after) = (olds[at], news[at])
  listing: Listing = match slot.role {
    :compared => return in_cell(compare_text(before, after), slot.cell, :own)
    :quiet => return in_cell(compare_text(before, after), slot.cell, :nothing)
    :moved_from(source) => :moved(compare_text(olds[source], after))
    :heads(change) => :column(change)
  }

  // Even a blank cell needs a piece for its flags.
  [Piece { before, after, cell: slot.cell, listing }]
}

fn in_cell(parts: [Piece], cell: Cell, listing: Listing) -> List<Piece> {
  claim result.size == parts.size and every at, piece in result {
    piece.before == parts[at].before and piece.after == parts[at].after and piece.listing == listing
  }

  claim cover(result, parts.flat_map(piece => piece.before), parts.flat_map(piece => piece.after))

  found = parts.map(piece => Piece { before: piece.before, after: piece.after, cell, listing })
  proof flat_map_same(found, piece => piece.before, parts, piece => piece.before)
  found
}

fn compare_slots(olds: [List<Token>], news: [List<Token>], plan: [Slot]) -> List<Piece> {
  require olds.size == plan.size and news.size == plan.size
  claim are_slot_by_slot(result, olds, news, plan)
  claim cover(result, olds.flat_map(cell => cell), news.flat_map(cell => cell))

  var pieces = List<Piece>()
  for at, slot in plan {
    spec earlier = pieces
    pieces.append(compare_slot(olds, news, at, slot))
    prove are_comparison(pieces[earlier.size..], olds[at], news[at])
  }

  pieces
}

spec fn body_text(block: Block) -> [u8] { spelled(body_of(block.tokens)) }

spec fn are_same_prose(before: Block, after: Block) -> Bool {
  before.divided_line is none
    and after.divided_line is none
    and wording.of(body_text(before)) == wording.of(body_text(after))
}

// Whether the same words get no marks, however they're wrapped and numbered, and rows that are
// lined up are compared cell by cell. Only a chart's row has pieces that aren't listed as their
// own.
pub spec fn are_fair_to(parts: [Piece], before: Block, after: Block) -> Bool {
  opaque

  label_count = max(label_of(before.tokens).size, label_of(after.tokens).size)
  (if are_same_prose(before, after) {
    every piece in parts { is_unmarked(piece) }
  })
    and (if before.is_lined_up and after.is_lined_up {
      label_count <= parts.size
        and if after.slots.size == 0 {
          are_cell_by_cell(parts[label_count..], before.cells, after.cells)
        } else {
          are_slot_by_slot(parts[label_count..], before.cells, after.cells, after.slots)
        }
    })
    and (if after.slots.size == 0 { are_own(parts) })
}

// Cuts two blocks into pieces that correspond. If either has a label, the labels come first.
pub fn compare(before: Block, after: Block) -> List<Piece> {
  claim cover(result, before.tokens, after.tokens)
  claim are_fair_to(result, before, after)

  prove if are_same_prose(before, after) { body_text(before) == body_text(after) } by {
    wording.same_words_same_text(body_text(before), body_text(after))
  }

  labels = uncut(before.label_tokens(), after.label_tokens())
  rest = if before.is_lined_up and after.is_lined_up {
    if after.slots.is_empty() {
      compare_cells(before.cells, after.cells)
    } else {
      compare_slots(before.cells, after.cells, after.slots)
    }
  } else {
    compare_text(before.body(), after.body(), before.has_color_column() or after.has_color_column())
  }

  prove (labels + rest)[labels.size..] == rest
  labels + rest
}
