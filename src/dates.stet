// Finds where a date or a time ends. Each `skip_` function returns the text that follows what it
// names, or none if the text doesn't start with that.
import ./atoms { is_digits, skip_one_of, word_set }
import ./measurements

const months = word_set("""
  january february march april may june july august september october november december
  jan feb mar apr jun jul aug sep sept oct nov dec
  """)

const weekdays = word_set("""
  monday tuesday wednesday thursday friday saturday sunday mon tue tues wed thu thur thurs fri sat sun
  """)

const ordinal_endings = word_set("st nd rd th")
const hour_words = word_set("h hr hrs")
const short_times = word_set("s sec secs seconds min mins minutes")
const day_halves = word_set("am pm")
const zones = word_set("utc gmt bst cet cest et est edt pt pst pdt cst ist hkt sgt jst")
const stops = word_set(".")
const commas = word_set(",")
const separators = word_set(", - – / |")
const of_word = word_set("of")
const at_word = word_set("at")
const digits = ascii_set("0123456789")
const dividers = ascii_set("-/.")

fn is_up_to(text: Str, limit: Int) -> Bool {
  text.size <= 2 and is_digits(text) and text.to_int() is some(number) and number <= limit
}

fn is_year(text: Str) -> Bool {
  text.size == 4 and is_digits(text) and text.starts_with("20")
}

fn is_day(atom: Str) -> Bool {
  ending = atom.trim_start_chars(digits)
  is_up_to(atom[..atom.size - ending.size], 31)
    and (ending.is_empty() or ordinal_endings.has(ending.lower_ascii()))
}

// Whether the text makes a measurement of the number before it, as in "5 Jan, 2000 pcs".
fn starts_with_unit(text: Str) -> Bool {
  atom = atoms.next(text).0
  if atom == "in" or measurements.is_leading_unit(atom) { return false }
  atom is "x" | "×" or measurements.is_unit_in_cell(atom)
}

// The parts of an atom like "2027-01-05T10:30" or "5JAN27", in lower case and without the time.
fn parts_of(atom: Str) -> List<Text> {
  var spaced = ""
  for c in atom.chars {
    is_after_digit = spaced.bytes.last() is some(b) and b.is_digit()
    if c == 'T' and is_after_digit { break }
    if c.is_digit() != is_after_digit { spaced.push('-') }
    spaced.push_char(if c is '‑' | '\u{2010}' | '–' { '-' } else { c.lower_ascii() })
  }

  parts =
    spaced.split_in(dividers).filter(part => not part.is_empty() and not ordinal_endings.has(part))
  parts.map(part => "{part}")
}

// A :short date, such as "11-2026" or "10/12/14", could also be a color code or a measurement.
type Form = full | short

fn form_of(atom: Str) -> Form? {
  parts = parts_of(atom)
  (years, names) = (parts.count(part => is_year(part)), parts.count(part => months.has(part)))
  smalls = parts.filter(part => is_up_to(part, 31))
  if years + names + smalls.size < parts.size or years > 1 or names > 1 { return none }
  if names == 0 and not smalls.any(part => is_up_to(part, 12)) { return none }
  match parts.size {
    3 if years + names > 0 => :full
    3 if parts[2].size == 2 => if atom.count(".") == 2 { :full } else { :short }
    2 if years + names > 0 => :short
    else => none
  }
}

fn skip_day(text: Str) -> Str? {
  (atom, rest) = atoms.next(text)
  if is_day(atom) and not starts_with_unit(rest) { rest } else { none }
}

// After a comma, it needs all four digits.
fn skip_year(text: Str) -> Str? {
  after_comma = skip_one_of(text, commas)
  (atom, rest) = atoms.next(after_comma else text)
  is_short = after_comma is none and atom.size == 2 and is_digits(atom)
  if (is_year(atom) or is_short) and not starts_with_unit(rest) { rest } else { none }
}

fn skip_any(text: Str, choices: Set<Text>) -> Str { skip_one_of(text, choices) else text }

// Skips "5th of January 2027", "Jan. 5, 2027" or "January 2027".
fn skip_worded_date(text: Str) -> Str? {
  after_day = skip_day(text).map(rest => skip_any(skip_any(rest, stops), of_word))
  after_month = try skip_one_of(after_day else text, months)
  following = skip_any(after_month, stops)
  end = if after_day is not none {
    after_month
  } else {
    try (skip_day(following) else skip_year(following))
  }

  skip_year(skip_any(end, stops)) else end
}

// Skips "10:30", "15h30", "15.30 hrs", "1530 hrs" or "3 pm", but not "1:30 min". After a date or
// "at", "15 h" is a time too.
fn skip_time(text: Str, is_expected: Bool) -> Str? {
  (atom, rest) = atoms.next(text)
  tail = atom.trim_start_chars(digits)
  hour = atom[..atom.size - tail.size]
  has_minutes = is_up_to(hour, 24) and tail.slice(1, 3) is some(two) and is_digits(two)
  if has_minutes and tail[0] is ':' | 'h' | 'H' and skip_one_of(rest, short_times) is none {
    return skip_any(skip_any(rest, hour_words), day_halves)
  }

  // What follows the figures may or may not be in the same atom.
  ending = text.trim_start()[hour.size..].trim_prefix(".").trim_start_chars(digits)
  if is_up_to(hour, 12) and skip_one_of(ending, day_halves) is some(after) { return after }
  if hour.size == 4 or has_minutes or (is_expected and is_up_to(hour, 23)) {
    skip_one_of(ending, hour_words)
  } else {
    none
  }
}

fn skip_date(text: Str, may_be_short: Bool) -> Str? {
  (atom, rest) = atoms.next(text)
  match form_of(atom) {
    some(:full) => rest
    some(:short) if may_be_short and not starts_with_unit(rest) => rest
    else => skip_worded_date(text)
  }
}

// Skips a date with any weekday and time, or a time by itself.
pub fn skip(text: Str, may_be_short: Bool) -> Str? {
  after_weekday = skip_one_of(text, weekdays).map(rest => skip_any(skip_any(rest, stops), commas))
  date = skip_date(after_weekday else text, may_be_short)
  before_time = date.map(rest => skip_any(rest, separators)) else text
  after_at = skip_one_of(before_time, at_word)
  is_expected = date is not none or after_at is not none
  skip_time(after_at else before_time, is_expected).map(rest => skip_any(rest, zones)) else date
}
