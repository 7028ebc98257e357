// Recognizes the label that starts a heading or a list item, such as "3.", "(b)", "•" or "## 2.1".
// A change of label is only renumbering, so a quantity or a size must not be taken for one.
//
// Whether a number is a label is decided in these steps. Each needs more of the two documents to
// have been read than the one before, which is why they come in this order.
//
// 1. Its spelling and the words after it (this file). "2 cm" is never a label, and "2." may be.
// 2. The lines around it (numbering.stet). A label has to start a block, but wrapping can put a
//    value at a line's start too. The answer is the line's Role, which its block keeps.
// 3. The other version's words (run_ins.stet, and then rewrapping.stet). They may show that a line
//    which ran on is an item after all, or that the same words were only broken differently.
// 4. The rest of its document (label_checks.stet). A decimal needs others like it.
// 5. Its block's partner (label_checks.stet). A doubtful number that changed is a value.
// 6. Its column, in a chart's row (label_checks.stet).
//
// Steps 4 to 6 can only take a label away. That's the safe way to be wrong, since a number that's
// not a label is listed when it changes.
import unicode
import ./atoms { word_set }
import ./cuts
import ./measurements
import ./sizes
import ./wording

const bullets = word_set("- + * • ◦ ▪ ■ ● ○ · ‣ – — \u{f0b7}")
const counter_names = word_set("step section")
const decimal_signs = ascii_set("0123456789.")
const tacks = word_set("tack tacks tacked tacking")

// Enough to recognize "1 200 inner boxes".
const amount_words = 4

// No more of a block's words than this have a say in its label.
pub const deciding_words = 2 + amount_words

// These are units, but with a capital they may start a title, as in "2.1 Cartons".
const titles = word_set("""
  Cartons CARTONS Boxes BOXES Pieces PIECES Units UNITS Sets SETS Pairs PAIRS Stitches STITCHES
  """)

// `style` is the label's shape, such as "(a)" or "2.1.#", which the items of one list share.
pub data Counter { style: Text, position: Int }

pub fn Counter.is_number(self) -> Bool { @style.has('#') }

// Whether the two are in the same style, and the number doesn't go down.
pub fn Counter.can_precede(self, next: Counter) -> Bool {
  @style == next.style and @position <= next.position
}

pub fn is_bullet(word: Str) -> Bool { bullets.has(word) }

fn without_bold(word: Str) -> Str { word.trim_prefix("**").trim_suffix("**") }

pub fn is_counter_name(word: Str) -> Bool { counter_names.has(without_bold(word).lower_ascii()) }

pub fn is_heading_sign(word: Str) -> Bool { 1 <= word.size <= 6 and word.bytes.all(b => b == '#') }

fn small_number(digits: Str) -> Int? {
  if digits.size > 3 or not digits.bytes.all(b => b.is_digit()) { return none }
  digits.to_int()
}

fn roman_number(letters: Str) -> Int? {
  lower = letters.lower_ascii()
  ones = lower.trim_start_chars("x")
  digit = try ["", "i", "ii", "iii", "iv", "v", "vi", "vii", "viii", "ix"].find(ones)
  if lower.is_empty() { none } else { 10 * (lower.size - ones.size) + digit }
}

fn letter_position(letter: u8) -> Int { Int(letter.lower_ascii()) - Int('a') + 1 }

// Reads "3.", "2.1", "3a.", "(b)" or "iv)". A number with no punctuation isn't a counter.
pub fn counter(written: Str) -> Counter? {
  word = without_bold(written)
  is_closed = word.ends_with(")") or word.ends_with(".")
  opening = if word.starts_with("(") and word.ends_with(")") { "(" } else { "" }
  closing = if is_closed { word.last_bytes(1) } else { "" }
  core = word[opening.size..word.size - closing.size]

  parts = core.split('.').list()
  if parts.all(part => small_number(part) is not none) and (is_closed or parts.size > 1) {
    last = parts[parts.size - 1]
    if parts.size > 1 and (last.size > 2 or (parts[0] == "0") or opening == "(") { return none }
    parent = core[..core.size - last.size]
    return Counter { style: "{opening}{parent}#{closing}", position: try small_number(last) }
  }

  if not is_closed or sizes.is_one_letter(core) { return none }

  // A later letter is more often a unit, as in "5g." and "2m."
  if core.bytes.last() is some(letter) and letter is 'a'..='f' and core.size <= 3 {
    number = core[..core.size - 1]
    if small_number(number) is not none {
      return Counter { style: "{opening}{number}a{closing}", position: letter_position(letter) }
    }
  }

  letter_case = if atoms.is_all_capitals(core) { "A" } else { "a" }
  style = "{opening}{letter_case}{closing}"
  if core.size == 1 and core[0].is_letter() and core.lower_ascii() != "i" {
    return Counter { style, position: letter_position(core[0]) }
  }

  Counter { style, position: try roman_number(core) }
}

// Cuts a word like "2.Sew" or "2)Sew" before its first letter.
pub fn cut_number(word: Str) -> (Str, Str)? {
  claim if result is some((number, rest)) {
    wording.of(word) == wording.so_far(number) + wording.of(rest)
  }

  // A label never takes a number away from its unit.
  claim if result is some((number, rest)) { not are_measurement(number, rest) }

  sign = try word.bytes.find_where(b => not b.is_digit())
  if word[sign] is not '.' | ')' or small_number(word[..sign]) is none { return none }
  (number, rest) = (word[..sign + 1], word[sign + 1..])
  if not unicode.is_letter(try atoms.first_char(rest)) { return none }
  if wording.add_up(number, rest) { (number, rest) } else { none }
}

// Returns the words as they would be with a space in a leading "2.Sew".
pub fn spaced(words: [Str]) -> List<Str> {
  (number, rest) = cut_number(words.first() else return []) else return words
  start: List<Str> = [number, rest]
  start + words[1..]
}

// Reads the word after "Step", which needs no punctuation.
fn step_counter(word: Str) -> Counter? {
  counter(word) else Counter {
    style: "#.",
    position: try small_number(without_bold(word.trim_suffix(":")).trim_suffix(":")),
  }
}

// Reads the counter that a line starts with, which may be named, as in "Step 3:".
pub fn leading_counter(words: [Str]) -> Counter? {
  if not is_counter_name(words[0]) { return counter(words[0]) }
  found = try step_counter(try words.get(1))
  Counter { ..found, style: "{words[0]} {found.style}" }
}

// Whether the word is like "12.01.27", which may be a section's number or a date.
pub fn is_like_date(word: Str) -> Bool {
  without_bold(word).split('.').list() is [_, _, year]
    and year.size == 2
    and small_number(year) is not none
}

// Whether the word is like "2.5", which may be a section's number or a decimal.
pub fn is_ambiguous(written: Str) -> Bool {
  word = without_bold(written)
  word.count(".") == 1 and word.to_float() is not none and not word.ends_with(".")
}

// Whether the text starts like "2.5" or "12.01.27", whatever follows that.
pub fn starts_with_decimal(text: Str) -> Bool {
  plain = text.trim_prefix("**")
  number = plain[..plain.skip(0, decimal_signs)].trim_suffix(".")
  number.has('.') and (is_ambiguous(number) or is_like_date(number))
}

// Whether the word makes a measurement of any number before it, even that of "Step 2 cm".
fn is_plainly_unit(word: Str) -> Bool {
  claim if is_common_unit(word) { result }

  atom = atoms.split(word).0
  if measurements.starts_with_sure_unit(word) { return not titles.has(atom) }
  word.get(0) is some('a'..='z') and measurements.is_measuring_unit(atom)
}

// A bar tack is a stitch, though a bar is a unit.
fn starts_with_bar_tack(words: [Str]) -> Bool {
  words is ["Bar" | "BAR", second, ..] and tacks.has(atoms.split(second).0.lower_ascii())
}

// Whether the words after a decimal make it a quantity, as in "2.5 rolls" and "2.5 X 4 CM".
fn reads_as_quantity(following: [Str], is_in_table: Bool) -> Bool {
  if not is_in_table
      and (starts_with_bar_tack(following)
        or measurements.starts_with_whole_amount(following.first_items(amount_words).join(" "))) {
    return false
  }

  atom = atoms.split(following[0]).0
  not atoms.starts_with_capital(atom)
    or atom == "X"
    or (measurements.is_measuring_unit(atom) and atom.lower_ascii() != "in")
}

// With a capital, "2.1 Cartons" may be a section's title.
spec fn is_common_unit(word: [u8]) -> Bool {
  cuts.starts_with_unit(word) and not (word.starts_with("Cartons") or word.starts_with("CARTONS"))
}

spec fn are_measurement(number: [u8], unit: [u8]) -> Bool {
  number.last() is some('0'..='9') and is_common_unit(unit)
}

// Whether the two words are like "2 cm" or "(24) pcs".
fn has_unit(number: Str, following: Str) -> Bool {
  claim if are_measurement(number, following) { result }

  bare = number.trim_suffix(if number.starts_with("(") { ")" } else { "**" })
  bare.bytes.last() is some('0'..='9') and is_plainly_unit(following)
}

// Whether the words start like "Step 3: Fold".
fn starts_with_step(words: [Str]) -> Bool {
  claim if result { words.size > 2 and not are_measurement(words[1], words[2]) }

  [name, number, following, ..] = words else return false
  is_counter_name(name) and step_counter(number) is not none and not has_unit(number, following)
}

// Returns how many of a block's first words are its label. A label always has text after it.
pub fn size(words: [Str], is_in_table: Bool = false) -> Size {
  // A label never takes a number away from its unit.
  claim if result > 0 {
    result < words.size and not are_measurement(words[result - 1], words[result])
  }

  [first, second, ..] = words else return 0
  if is_heading_sign(first) {
    if starts_with_step(words[1..]) { return 3 }
    return if words.size > 2
        and counter(second) is not none
        and size(words[1..], is_in_table) == 1 {
      2
    } else {
      1
    }
  }

  if starts_with_step(words) { return 2 }
  if first == "+" and not atoms.starts_with_capital(second) { return 0 }
  if has_unit(first, second)
      or (is_ambiguous(first) and reads_as_quantity(words[1..], is_in_table)) {
    return 0
  }

  if is_bullet(first) or counter(first) is not none { 1 } else { 0 }
}

fn label_of(line: Str) -> Text {
  words = line.words().list()
  words[..size(words)].join(" ")
}

test "a label is found" {
  label = each(
    "3.",
    "12)",
    "(4)",
    "2.1",
    "2.1.3",
    "b)",
    "C.",
    "(iv)",
    "-",
    "•",
    "##",
    "## 2.1",
    "Step 3:",
  )
  expect label_of("{label} Fold it") == label
}

test "a quantity or a size isn't a label" {
  line = each(
    "12 buttons",
    "2.5 cm hem",
    "2.5 CM HEM",
    "1.5 Dozen",
    "0.5 Hem",
    "1.200 Shirts",
    "1200. Then",
    "M) 200 pcs",
    "+ 1 cm",
    "+ or - 1 cm",
    "(2.5) Hem",
    "3.",
    "Step down 1 cm",
    "**2.5** cm hem",
    "5g. Then",
  )
  expect label_of(line) == ""
}
