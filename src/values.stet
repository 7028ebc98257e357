// Finds the quantities, numbers and color codes that changed in a piece.
import ./pieces { Piece }
import ./tokens { Token }

pub type Difference = replaced(Token, Token) | removed(Token) | added(Token)

fn is_respelled(was: Token, now: Token) -> Bool {
  claim result == is_same_value(was, now)

  tokens.spelling(was) == tokens.spelling(now)
}

spec fn is_same_value(was: Token, now: Token) -> Bool {
  tokens.without_case_or_spacing(was.text) == tokens.without_case_or_spacing(now.text)
}

// Values replace each other in order only if they line up, with a color for each color.
fn line_up(before: [Token], after: [Token]) -> Bool {
  before.map(value => value.kind is :color) == after.map(value => value.kind is :color)
}

spec fn values_in(stretch: [Token]) -> [Token] { stretch.filter(token => token.kind.is_value) }

pub fn differences(piece: Piece) -> List<Difference> {
  // Where the text changed, each value is listed, unless the other version has it in the same
  // place.
  spec olds = values_in(piece.before)
  spec news = values_in(piece.after)
  claim if piece.change() is not :kept {
    every at, was in olds {
      result.has(:removed(was))
        or (olds.size == news.size
          and (result.has(:replaced(was, news[at])) or is_respelled(was, news[at])))
    }
  }

  claim if piece.change() is not :kept {
    every at, now in news {
      result.has(:added(now))
        or (olds.size == news.size
          and (result.has(:replaced(olds[at], now)) or is_respelled(olds[at], now)))
    }
  }

  if piece.change() is :kept { return [] }
  before = piece.before.filter(token => token.kind.is_value)
  after = piece.after.filter(token => token.kind.is_value)
  if not line_up(before, after) {
    return before.map(was => Difference.removed(was)) + after.map(now => Difference.added(now))
  }

  var found = List<Difference>()
  for at, was in before {
    invariant every k in 0..at {
      found.has(:replaced(before[k], after[k])) or is_respelled(before[k], after[k])
    }

    if not is_respelled(was, after[at]) { found.push(:replaced(was, after[at])) }
  }

  found
}

// The value that the marked document ends up with, or else the one that went.
pub fn Difference.latest(self) -> Token {
  match self {
    :replaced(_, value) | :removed(value) | :added(value) => value
  }
}

pub fn Difference.title(self) -> Text {
  noun = match @latest().kind {
    :color => "Color"
    :quantity => "Quantity"
    else => "Number"
  }

  match self {
    :replaced(_, _) => "{noun} changed"
    :removed(_) => "{noun} removed"
    :added(_) => "{noun} added"
  }
}
