// Finds the quantities, numbers and color codes that changed in a piece.
import ./atoms
import ./pieces { Piece }
import ./tokens { Token }

pub type Difference = replaced(Token, Token) | removed(Token) | added(Token)

// "5 CM" and "5cm" are one value. A space before a digit counts, since "1 1/2" isn't "11/2".
fn spelling(value: Token) -> Text {
  var text = ""
  for word in value.text.lower_ascii().words() {
    follows_digit = atoms.last_char(text) is some(last) and atoms.is_numeral(last)
    if follows_digit and atoms.has_numeral(word) { text.push(' ') }
    text.add(word)
  }

  text
}

fn is_respelled(was: Token, now: Token) -> Bool { spelling(was) == spelling(now) }

// Values replace each other in order only if they line up, with a color for each color.
fn line_up(before: [Token], after: [Token]) -> Bool {
  before.map(value => value.kind is :color) == after.map(value => value.kind is :color)
}

pub fn differences(piece: Piece) -> List<Difference> {
  if piece.change() is :kept { return [] }
  before = piece.before.filter(token => token.kind.is_value)
  after = piece.after.filter(token => token.kind.is_value)
  if not line_up(before, after) {
    return before.map(was => Difference.removed(was)) + after.map(now => Difference.added(now))
  }

  var found = List<Difference>()
  for at, was in before {
    if not is_respelled(was, after[at]) { found.push(:replaced(was, after[at])) }
  }

  found
}

// The value that the marked document ends up with, or else the one that went.
pub fn Difference.latest(self) -> Token {
  match self {
    :replaced(_, value) | :removed(value) | :added(value) => value
  }
}

pub fn Difference.title(self) -> Text {
  noun = match @latest().kind {
    :color => "Color"
    :quantity => "Quantity"
    else => "Number"
  }

  match self {
    :replaced(_, _) => "{noun} changed"
    :removed(_) => "{noun} removed"
    :added(_) => "{noun} added"
  }
}
