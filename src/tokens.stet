// Cuts text into tokens. A change mark always covers whole tokens, so whatever has to change as one
// piece, such as a measurement and its unit, is one token.
import ./atoms
import ./measurements

// A :quantity has a unit. A :number has none, and may be a code such as "PO-4471".
pub table Kind | is_value: Bool {
  space        | false
  punctuation  | false
  word         | false
  quantity     | true
  number       | true
}

pub data Token { text: Text, kind: Kind }

pub fn join(tokens: [Token]) -> Text {
  var text = ""
  for token in tokens { text.add(token.text) }
  text
}

// Returns the kind and the size of the first token.
fn first_token(text: Str, is_table_row: Bool) -> (Kind, Int) {
  if measurements.read(text, is_table_row) is some(found) {
    return (if found.has_unit { :quantity } else { :number }, text.size - found.rest.size)
  }

  atom = atoms.split(text).0
  if atom == " " { return (:space, 1) }
  (if atoms.has_letter(atom) { :word } else { :punctuation }, atom.size)
}

// The text's words have to be separated by single spaces.
pub fn tokenize(text: Str, is_table_row: Bool = false) -> List<Token> {
  var tokens = List<Token>(), at = 0
  while at < text.size {
    (kind, size) = first_token(text[at..], is_table_row)
    tokens.push(Token { text: text[at..at + size], kind })
    at += size
  }

  tokens
}
