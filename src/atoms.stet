// The smallest units of text, which are never cut: a word, a number, or one other character.
import unicode
import ./cuts

pub fn is_fraction_char(c: Char) -> Bool { c is '¼'..='¾' | '⅐'..='⅟' | '↉' }

// The digits of any script, raised and lowered ones, and fractions such as ½.
pub fn is_numeral(c: Char) -> Bool {
  if Int(c) < 128 { return c is '0'..='9' }
  is_raised_or_lowered = c is '⁰' | '¹' | '²' | '³' | '⁴'..='⁹' | '₀'..='₉'
  unicode.is_digit(c) or is_raised_or_lowered or is_fraction_char(c)
}

// The ways to typeset a fraction's bar.
pub fn is_slash(c: Char) -> Bool { c is '/' | '\u{2044}' | '\u{2215}' | '\u{ff0f}' }

fn is_word_char(c: Char) -> Bool {
  if Int(c) < 128 { return c is 'a'..='z' | 'A'..='Z' | '0'..='9' }
  is_combining_accent = c is '\u{300}'..='\u{36f}'
  unicode.is_letter(c) or is_numeral(c) or is_combining_accent
}

pub fn first_char(text: Str) -> Char? {
  var rest = text
  rest.next_char()
}

pub fn last_char(text: Str) -> Char? {
  var rest = text
  rest.next_back()
}

pub fn has_numeral(text: Str) -> Bool {
  claim if cuts.has_digit(text) { result }

  for c in text.chars {
    if is_numeral(c) { return true }
  }

  false
}

// Only 0 to 9 count.
pub fn is_digits(text: Str) -> Bool { not text.is_empty() and text.bytes.all(b => b.is_digit()) }

pub fn has_letter(text: Str) -> Bool {
  for c in text.chars {
    if unicode.is_letter(c) { return true }
  }

  false
}

pub fn starts_with_capital(text: Str) -> Bool {
  first_char(text) is some(c) and unicode.is_upper(c)
}

pub fn is_all_capitals(text: Str) -> Bool { has_letter(text) and unicode.upper(text) == text }

// Whether punctuation stays inside an atom, as in "1,200", ".5", "3/8" and "top-stitch". `previous`
// is none at the atom's start.
fn is_connector(previous: Char?, c: Char, next: Char) -> Bool {
  before = previous else return c == '.' and is_numeral(next)
  match c {
    '.' | ',' | ':' | '–' | '×' | '*' | '⁻' => is_numeral(before) and is_numeral(next)
    '．' | '，' | '～' | '·' | '—' | '\u{66b}' | '\u{66c}' =>
      is_numeral(before) and is_numeral(next)
    '\u{2010}' | '\u{2012}' | '−' | '\u{ff0d}' => is_numeral(before) and is_numeral(next)
    '-' | '‑' | '/' | '\'' | '’' | '_' => is_word_char(next)
    // These take no room, and keep a whole number from running into its fraction.
    '\u{200b}'..='\u{200d}' | '\u{2060}' | '\u{2064}' => is_numeral(before) and is_numeral(next)
    else => is_slash(c) and is_numeral(before) and is_numeral(next)
  }
}

// Returns the first atom and the text after it. The atom is empty only if the text is.
pub fn split(text: Str) -> (Str, Str) {
  claim result.0 + result.1 == text and result.0.is_empty() == text.is_empty()
  claim if text.starts_with(" ") { result.0 == " " }
  claim cuts.is_clean(text, result.1)

  var rest = text, size = 0, previous: Char? = none
  while rest.next_char() is some(c) {
    invariant 0 <= size <= text.size and rest.bytes == text.bytes[size..]
    invariant (previous is none) == (size == 0)
    invariant if previous is some(last) and text[size - 1] < 128 { Int(last) == text[size - 1] }

    belongs =
      is_word_char(c) or (first_char(rest) is some(next) and is_connector(previous, c, next))
    if belongs or size == 0 { size += c.utf8_size() }
    if not belongs { break }
    previous = c
  }

  (text[..size], text[size..])
}

// Like `split`, but first passes over any spaces.
pub fn next(text: Str) -> (Str, Str) {
  claim cuts.is_clean(text, result.1)

  split(text.trim_start())
}

// Returns the text after the next atom, if that atom is in `choices`, which are in lower case.
pub fn skip_one_of(text: Str, choices: Set<Text>) -> Str? {
  claim if result is some(rest) { cuts.is_clean(text, rest) }

  (atom, rest) = next(text)
  if choices.has(atom.lower_ascii()) { rest } else { none }
}

// For writing out a set of words.
pub fn word_set(words: Str) -> Set<Text> { Set.of(words.words().map(word => "{word}")) }

expect split("1,200.50, then") == ("1,200.50", ", then")
expect split("top-stitch.") == ("top-stitch", ".")
expect split(".5 cm") == (".5", " cm")
expect split("red,5") == ("red", ",5")
expect split("(a)") == ("(", "a)")
expect split("") == ("", "")
