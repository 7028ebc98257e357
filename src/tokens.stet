// Cuts text into tokens. A change mark always covers whole tokens, so whatever has to change as one
// piece, such as a measurement and its unit, is one token.
import ./atoms
import ./colors
import ./measurements

// A :label is a list item's number or bullet. A :quantity has a unit. A :number has none, and may
// be a code such as "PO-4471".
pub table Kind | is_value: Bool {
  label        | false
  space        | false
  punctuation  | false
  word         | false
  quantity     | true
  number       | true
  color        | true
}

pub data Token { text: Text, kind: Kind }

pub spec fn spelled(tokens: [Token]) -> [u8] { tokens.flat_map(token => token.text.bytes) }

pub fn join(tokens: [Token]) -> Text {
  claim result.bytes == spelled(tokens)

  var text = ""
  for token in tokens { text.add(token.text) }

  text
}

// Returns the kind and the size of the first token.
fn first_token(text: Str, is_table_row: Bool) -> (Kind, Int) {
  measurement = measurements.read(text, is_table_row)

  // "19-4052 thread" starts with a color, but "10-2000 pcs" is a range up to a round number.
  atom = atoms.split(text).0
  is_range = measurement is some(range) and range.has_unit and atom.ends_with("00")
  if not is_range and colors.skip_code(text) is some(rest) {
    return (:color, text.size - rest.size)
  }

  if measurement is some(found) {
    return (if found.has_unit { :quantity } else { :number }, text.size - found.rest.size)
  }

  if atom == " " { return (:space, 1) }
  (if atoms.has_letter(atom) { :word } else { :punctuation }, atom.size)
}

// The text's words have to be separated by single spaces.
pub fn tokenize(text: Str, is_table_row: Bool = false) -> List<Token> {
  claim spelled(result) == text.bytes

  var tokens = List<Token>(), at = 0, color_start: Int? = none
  while at < text.size {
    (kind, size) = first_token(text[at..], is_table_row)
    is_cued_color =
      kind is :word | :number and color_start is some(start) and at <= start < at + size
    if colors.skip_cue(text[at..]) is some(rest) { color_start = text.size - rest.size }

    tokens.push(Token {
      text: text[at..at + size],
      kind: if is_cued_color { :color } else { kind },
    })

    at += size
  }

  tokens
}
