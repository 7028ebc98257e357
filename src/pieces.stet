// Compares the words of two paired blocks.
import diff
import ./blocks { label_size }
import ./tokens { Token }

// A stretch of a block, as each version has it. Whether it changed is worked out from the two, so a
// difference can't go unmarked.
pub data Piece { before: List<Token>, after: List<Token> }

pub type Change = kept | renumbered | edited

pub fn Piece.change(self) -> Change {
  // Only text that's the same is kept, and only a label can be passed off as renumbering.
  claim (result is :kept) == (tokens.spelled(@before) == tokens.spelled(@after))
  claim if result is :renumbered {
    (every token in @before { token.kind is :label })
      and (every token in @after { token.kind is :label })
  }

  if tokens.join(@before) == tokens.join(@after) { return :kept }
  are_labels = @before.size == label_size(@before) and @after.size == label_size(@after)
  if are_labels { :renumbered } else { :edited }
}

// A position between tokens, in each of the two blocks.
data Cut { before: Size, after: Size }

// A token's text, or nothing for any value. It lets a changed value still match its old self.
pub fn shape(token: Token) -> Str {
  if token.kind.is_value { "" } else { token.text }
}

fn comparable_positions(block: [Token]) -> List<Size> {
  var positions = List<Size>()
  for at, token in block {
    if token.kind is not :space | :label { positions.push(at) }
  }

  positions
}

// Returns the cut before each pair of tokens that correspond. They differ only if one value has
// replaced another.
fn find_matches(before: [Token], after: [Token]) -> List<Cut> {
  // When the row "52 54 56" becomes "54 56 58", each size has changed, although a shorter story is
  // that 52 went and 58 came. So values match by their places if there are as many as before.
  by_place = before.count(token => token.kind.is_value) == after.count(token => token.kind.is_value)
  old_positions = comparable_positions(before)
  new_positions = comparable_positions(after)
  old_keys = old_positions.map(at => if by_place { shape(before[at]) } else { before[at].text[..] })
  new_keys = new_positions.map(at => if by_place { shape(after[at]) } else { after[at].text[..] })

  diff.items(old_keys, new_keys).filter_map(item => {
    :same(i, j) = item else return none
    Cut { before: old_positions[i], after: new_positions[j] }
  })
}

fn has_word(stretch: [Token]) -> Bool { stretch.any(token => token.kind is :word) }

// A lone "the" or comma in a rewritten sentence matches by chance, and would chop the marks into
// bits that are hard to read.
fn is_chance_match(before: [Token], after: [Token], from: Cut, found: Cut, to: Cut) -> Bool {
  token = before[found.before]
  not token.kind.is_value
    and token.text.size <= 3
    and has_word(before[from.before..found.before])
    and has_word(after[from.after..found.after])
    and has_word(before[found.before + 1..to.before])
    and has_word(after[found.after + 1..to.after])
}

// Adds a cut at each end of an unmatched stretch, leaving out a space that both sides have there.
fn add_gap(edit cuts: List<Cut>, before: [Token], after: [Token], from: Cut, to: Cut) {
  var start = from, end = to
  if both_have_text(start, end) and are_spaces(before[start.before], after[start.after]) {
    start = Cut { before: start.before + 1, after: start.after + 1 }
  }

  if both_have_text(start, end) and are_spaces(before[end.before - 1], after[end.after - 1]) {
    end = Cut { before: end.before - 1, after: end.after - 1 }
  }

  if start != end { cuts.extend([start, end]) }
}

fn both_have_text(start: Cut, end: Cut) -> Bool {
  start.before < end.before and start.after < end.after
}

fn are_spaces(a: Token, b: Token) -> Bool { a.kind is :space and b.kind is :space }

// Returns cuts, in order, that set the labels and each change apart from the text around them.
fn find_cuts(before: [Token], after: [Token]) -> List<Cut> {
  matches = find_matches(before, after)
  end = Cut { before: before.size, after: after.size }
  var from = Cut { before: label_size(before), after: label_size(after) }
  var cuts: List<Cut> = [from], previous_end = from

  for at, found in matches {
    past = Cut { before: found.before + 1, after: found.after + 1 }
    next = matches.get(at + 1) else end
    is_chance = is_chance_match(before, after, previous_end, found, next)
    previous_end = past
    if is_chance { continue }

    add_gap(edit cuts, before, after, from, found)
    if before[found.before].text != after[found.after].text { cuts.extend([found, past]) }
    from = past
  }

  add_gap(edit cuts, before, after, from, end)
  cuts
}

// Like `find_cuts`, but compares each cell with just the one in its place.
fn find_cuts_by_cell(
  before: [Token],
  after: [Token],
  old_ends: [Size],
  new_ends: [Size],
) -> List<Cut> {
  require old_ends.size == new_ends.size

  if old_ends.is_empty() { return find_cuts(before, after) }
  var cuts = List<Cut>(), start = Cut { before: 0, after: 0 }
  for at in 0..old_ends.size {
    end = Cut { before: old_ends[at], after: new_ends[at] }
    for cut in find_cuts(before[start.before..end.before], after[start.after..end.after]) {
      cuts.push(Cut { before: start.before + cut.before, after: start.after + cut.after })
    }

    start = end
  }

  cuts
}

// Cuts two blocks into pieces that correspond. For rows whose cells line up, `old_ends` and
// `new_ends` say where each cell ends.
pub fn compare(
  before: [Token],
  after: [Token],
  old_ends: [Size] = [],
  new_ends: [Size] = [],
) -> List<Piece> {
  // Every token of each block is in a piece, whole, once and in order.
  claim result.flat_map(piece => piece.before) == before
  claim result.flat_map(piece => piece.after) == after

  var pieces = List<Piece>(), from = Cut { before: 0, after: 0 }
  for to in find_cuts_by_cell(before, after, old_ends, new_ends) {
    invariant pieces.flat_map(piece => piece.before) == before[..from.before]
    invariant pieces.flat_map(piece => piece.after) == after[..from.after]

    if to == from { continue }
    pieces.push(Piece {
      before: before[from.before..to.before],
      after: after[from.after..to.after],
    })

    from = to
  }

  if from.before < before.size or from.after < after.size {
    pieces.push(Piece { before: before[from.before..], after: after[from.after..] })
  }

  pieces
}
