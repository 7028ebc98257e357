// Finds the quantities, numbers and color codes that changed in a piece.
import ./pieces { Piece }
import ./slots { ColumnChange }
import ./tokens { Token, spelled }

pub type Difference =
  | replaced(Token, Token)
  | removed(Token)
  | added(Token)
  | column(Box<ColumnChange>)

fn is_respelled(was: Token, now: Token) -> Bool {
  claim result == is_same_value(was, now)

  tokens.spelling(was) == tokens.spelling(now)
}

spec fn is_same_value(was: Token, now: Token) -> Bool {
  tokens.without_case_or_spacing(was.text) == tokens.without_case_or_spacing(now.text)
}

// Values replace each other in order only if they line up, with a color for each color.
fn line_up(before: [Token], after: [Token]) -> Bool {
  before.map(value => value.kind is :color) == after.map(value => value.kind is :color)
}

// The values that the list speaks for, which are all but a footer's incidental ones.
spec fn values_in(stretch: [Token]) -> [Token] {
  stretch.filter(token => token.kind.is_value and token.kind is not :incidental)
}

// What the list has to say about a piece.
pub spec fn owed(piece: Piece) -> [Difference] {
  opaque

  if spelled(piece.before) == spelled(piece.after) { return [] }
  (olds, news) = (values_in(piece.before), values_in(piece.after))
  if olds.map(value => value.kind is :color) == news.map(value => value.kind is :color) {
    replacements(olds, news, olds.size)
  } else {
    olds.map(was => Difference.removed(was)) + news.map(now => Difference.added(now))
  }
}

spec fn replacements(olds: [Token], news: [Token], count: Int) -> [Difference] {
  decreases count
  claim every found in result {
    any at in 0..min(olds.size, news.size) {
      found == :replaced(olds[at], news[at]) and not is_same_value(olds[at], news[at])
    }
  }

  claim if count <= min(olds.size, news.size) {
    every at in 0..count {
      result.has(:replaced(olds[at], news[at])) or is_same_value(olds[at], news[at])
    }
  }

  if not (0 < count <= min(olds.size, news.size)) { return [] }
  (was, now) = (olds[count - 1], news[count - 1])
  earlier = replacements(olds, news, count - 1)
  if is_same_value(was, now) { earlier } else { earlier + [Difference.replaced(was, now)] }
}

// Whether the list has each of a piece's values that the other version doesn't have in its place.
pub spec fn misses_nothing(list: [Difference], piece: Piece) -> Bool {
  if spelled(piece.before) == spelled(piece.after) { return true }
  (olds, news) = (values_in(piece.before), values_in(piece.after))
  are_replaced = olds.size == news.size and every at, was in olds {
    is_same_value(was, news[at]) or list.has(:replaced(was, news[at]))
  }

  are_replaced
    or ((every was in olds { list.has(:removed(was)) })
      and (every now in news { list.has(:added(now)) }))
}

// Whether an entry of the list is about values in changed text, and doesn't replace one by itself.
pub spec fn is_true_of(found: Difference, piece: Piece) -> Bool {
  (olds, news) = (values_in(piece.before), values_in(piece.after))
  spelled(piece.before) != spelled(piece.after) and olds != news and match found {
    :replaced(was, now) => olds.has(was) and news.has(now) and not is_same_value(was, now)
    :removed(was) => olds.has(was)
    :added(now) => news.has(now)
    :column(_) => false
  }
}

pub proof fn owed_is_the_whole_truth(piece: Piece) {
  claim misses_nothing(owed(piece), piece)
  claim every found in owed(piece) { is_true_of(found, piece) }
}

pub fn differences(piece: Piece) -> List<Difference> {
  claim result == owed(piece)

  if piece.change() is :kept { return [] }
  before = piece.before.filter(token => token.kind.is_listed)
  after = piece.after.filter(token => token.kind.is_listed)
  if not line_up(before, after) {
    return before.map(was => Difference.removed(was)) + after.map(now => Difference.added(now))
  }

  var found = List<Difference>()
  for at, was in before {
    invariant found == replacements(before, after, at)

    if not is_respelled(was, after[at]) { found.push(:replaced(was, after[at])) }
  }

  found
}

// The pieces whose changed values are listed at this one.
pub spec fn compared_at(piece: Piece) -> [Piece] {
  match piece.listing {
    :own => [piece]
    :moved(parts) => parts
    :nothing | :column(_) => []
  }
}

// What the list has to say at a piece, which in a chart may not be about its own text.
pub spec fn owed_at(piece: Piece) -> [Difference] {
  match piece.listing {
    :own => owed(piece)
    :nothing => []
    :moved(parts) => parts.flat_map(part => owed(part))
    :column(change) => [Difference.column(change)]
  }
}

pub fn listed_at(piece: Piece) -> List<Difference> {
  claim result == owed_at(piece)

  match piece.listing {
    :own => differences(piece)
    :nothing => []
    :moved(parts) => parts.flat_map(part => differences(part))
    :column(change) => [Difference.column(change)]
  }
}

fn noun(value: Token) -> Str {
  match value.kind {
    :color => "Color"
    :quantity => "Quantity"
    else => "Number"
  }
}

pub fn Difference.title(self) -> Text {
  match self {
    :replaced(_, now) => "{noun(now)} changed"
    :removed(was) => "{noun(was)} removed"
    :added(now) => "{noun(now)} added"
    :column(change) => {
      what = if change.value.is_size { "Size" } else { "Column" }
      "{what} {if change.value.is_added { "added" } else { "removed" }}"
    }
  }
}
