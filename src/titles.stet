// Spots a title that has no # sign or underline to mark it as one.
import ./atoms
import ./colors
import ./endings
import ./labels
import ./tokens

const max_heading_words = 8

// A title is short, and isn't a sentence.
pub fn is_title(body: [Str], is_numbered: Bool, color_field: Str) -> Bool {
  if body.size > max_heading_words { return false }
  words = body.flat_map(word => labels.spaced([word]))
  last = words[words.size - 1]
  if words.size > max_heading_words or endings.ends_sentence(last.trim_suffix(":")) { return false }
  if words[..words.size - 1].any(word => word.ends_with(":")) { return false }

  text = words.join(" ")
  is_title_case = words.all(
    word => word.size < 4 or not atoms.has_letter(word) or atoms.starts_with_capital(word)
  )

  // A title has no values, except that a section may be named for a colorway: "NVY/WHT TRIMS".
  // The cells are ignored here, so that "Color no.  S  M" doesn't pass for a title.
  values =
    tokens.tokenize(text, field: color_field).filter(token => token.kind is :quantity | :color)
  values.all(value => is_title_case and value.kind is :color and colors.is_joined_code(value.text))
    and atoms.starts_with_capital(text)
    and (is_title_case or not is_numbered)
}
