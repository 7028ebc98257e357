// Recognizes the footer that each page of a PDF leaves when it's saved as text, and the parts
// of it that change with each printing.
import unicode
import ./atoms
import ./colors
import ./cuts
import ./dates
import ./lines { Line }
import ./measurements
import ./tokens { Token }

// Whether some text is a footer. Its own version can only show that it's one :here, which keeps it
// from naming a section or guiding the pairing. Once it's paired, it becomes one :in_both versions,
// unless its partner is no footer. One that was added or deleted counts as that too. Only then is
// it read for its :incidental values, which the list leaves out.
pub type Footer = no | here | in_both

// "Page" may follow a sign with no space, as in "Rev 2|Page", but "Webpage" is another word.
fn ends_with_page(word: Str) -> Bool {
  lower = word.lower_ascii()
  start = lower.strip_suffix("page") else return false
  not unicode.is_letter(atoms.last_char(start) else return true)
}

fn is_n_of(number: Str, of: Str) -> Bool {
  of.equals_no_case_ascii("of") and atoms.is_digits(number)
}

// Whether the words end with "Page N of M".
fn ends_with_page_count(words: [Str]) -> Bool {
  [page, number, of, count] = words.last_items(4) else return false
  atoms.is_digits(count) and is_n_of(number, of) and ends_with_page(page)
}

// `run` is the lines between two empty ones. A footer is the only one.
pub fn of_run(run: [Line]) -> Footer {
  if run is [only] and ends_with_page_count(only.words) { :here } else { :no }
}

// A date, a time or the "Page N of M", by its offsets in a footer's text.
pub data Stamp { start: Int, end: Int }

// A footer that's been split as its other version is may stop short of its M.
fn skip_page_count(text: Str) -> Str? {
  (page, after_page) = atoms.next(text)
  if not ends_with_page(page) { return none }
  (number, after_number) = atoms.next(after_page)
  (of, after_of) = atoms.next(after_number)
  (count, rest) = atoms.next(after_of)
  if is_n_of(number, of) and (atoms.is_digits(count) or count.is_empty()) { rest } else { none }
}

// If the text names a color, as "Color: 11-2026", "Pantone 11-2026" and "11-2026 TCX" do, returns
// what follows the code.
fn skip_named_color(text: Str) -> Str? {
  if colors.skip_cue(text) is some(code) { return atoms.split(code).1 }
  rest = try colors.skip_code(text)
  if rest.size < atoms.split(text).1.size { rest } else { none }
}

// In order.
pub fn stamps(text: Str) -> List<Stamp> {
  var found = List<Stamp>(), rest = text.trim_start(), color = (0, 0)
  while not rest.is_empty() {
    start = text.size - rest.size
    if skip_named_color(rest) is some(after) { color = (start, text.size - after.size) }

    // "Pantone Reflex Blue" is whole without the date that follows it.
    may_be_short = start >= color.1 or colors.skip_code(text[color.0..start]) is not none
    end = skip_page_count(rest) else dates.skip(rest, may_be_short)
    if end is some(after) { found.push(Stamp { start, end: text.size - after.size }) }
    rest = (end else atoms.split(rest).1).trim_start()
  }

  found
}

// Whether a footer's token is listed when it changes, given that it's not part of a stamp.
pub fn counts(token: Token) -> Bool {
  claim if token.kind is :color { result }
  claim if token.kind.is_value
      and any at in 0..token.text.size { cuts.is_space_before_unit(token.text, at) } {
    result
  }

  token.kind is :color
    or (token.kind.is_value and measurements.has_known_unit(token.text, token.kind is :quantity))
}

// The words and the values that count, without the stamps. Returns none if no value counts.
pub fn message(footer: [Token]) -> List<Token>? {
  if not footer.any(token => counts(token)) { return none }
  text = tokens.join(footer)
  var rest = "", done = 0
  for stamp in stamps(text) {
    rest.add("{text[done..stamp.start]};")
    done = stamp.end
  }

  // The last word keeps it from being the same as any other paragraph.
  found = tokens.tokenize("{rest}{text[done..]} page")
    .filter(token => token.kind is :word or counts(token))
  if found.any(token => token.kind.is_value) { found } else { none }
}
