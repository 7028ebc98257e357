// Finds where a color code ends. Each `skip_` function returns the text that follows what it names,
// or none if the text doesn't start with that.
import unicode
import ./atoms { has_numeral, skip_one_of, word_set }
import ./cuts

const systems = word_set("pantone pms ral")
const models = word_set("rgb cmyk")
const textile_suffixes = word_set("tcx tpx tpg tpm tsx tn")
const suffixes = textile_suffixes.union(word_set("c u cp up tc tp"))

const abbreviations = word_set("BLK WHT NVY GRY GRN BLU BRN PNK YLW ORG PPL KHK OLV BGE IVR CRM")

// The words that say that a color's code comes next.
const cues = word_set("color colors colour colours col clr colorway colourway shade")
const cue_tails = word_set("code no number ref is to . : # = -")

// A field such as "**Color name(s):**" is a surer sign, so it may be worded in more ways.
const field_names = cues.union(word_set("colorways colourways shades"))
const field_tails = word_set("code codes name names no number numbers ref is . # ( s ) *")
const colons = word_set(": \u{ff1a}")
const item_openers = word_set("* \" “ ` (")
const item_closers = word_set("* \" ” `")

// What may stand between "Pantone" or "RGB" and its number.
const leads = word_set("® ™ : \u{ff1a} = # * code color colour number")
const short_leads = word_set("no ref")

const dashes = word_set("- –")
const joints = ascii_set("/-")
const channel_signs = ascii_set(",/-:")

// The words of a code's name start with capitals, except that these needn't.
const name_words = word_set("cool warm gray grey")

// A name that ends with one of these needs no number, as in "Pantone Reflex Blue".
const inks = word_set("black blue cyan green magenta orange pink purple red violet yellow")

// The longest name is like "Warm Gray" or "Bright Reflex Blue".
const max_name_words = 3

fn skip_hex(text: Str) -> Str? {
  claim if result is some(rest) { cuts.is_clean(text, rest) }

  (digits, rest) = atoms.split(try text.strip_prefix("#"))
  is_hex = digits.bytes.all(b => b.to_digit(16) is not none)

  // "#123" is more often a style's number.
  if is_hex and (digits.size is 6 | 8 or (digits.size == 3 and atoms.has_letter(digits))) {
    rest
  } else {
    none
  }
}

// Skips what follows the 19 in "19 4052" or "19 - 4052", if `first` starts such a number.
fn skip_second_half(first: Str, text: Str) -> Str {
  claim cuts.is_clean(text, result)

  if first.size != 2 { return text }
  (second, rest) = atoms.next(skip_one_of(text, dashes) else text)
  if second.size == 4 and "{first}{second}".bytes.all(b => b.is_digit()) { rest } else { text }
}

// Skips a Pantone textile code, such as "19-4052 TCX", without the word Pantone.
fn skip_textile_code(text: Str) -> Str? {
  claim if result is some(rest) { cuts.is_clean(text, rest) }

  (code, rest) = atoms.split(text)
  if not has_numeral(code) { return none }
  if skip_one_of(skip_second_half(code, rest), textile_suffixes) is some(after) { return after }

  (lightness, some(tail)) = code.cut('-') else return none
  suffix = (try tail.slice(4, tail.size)).trim_prefix("-").lower_ascii()
  is_code = lightness.size == 2
    and "{lightness}{tail[..4]}".bytes.all(b => b.is_digit())
    and (suffix.is_empty() or suffixes.has(suffix))
  if is_code { skip_one_of(rest, suffixes) else rest } else { none }
}

fn skip_leads(text: Str) -> Str {
  claim cuts.is_clean(text, result)

  var rest = text
  loop {
    rest = skip_one_of(rest, leads)
      else skip_one_of(rest, short_leads)?.trim_prefix(".")
      else return rest
  }
}

// Skips "Pantone 186 C", "PMS Cool Gray 11 U", "Pantone Black C" or "RAL No. 5013".
fn skip_named_code(text: Str) -> Str? {
  claim if result is some(rest) { cuts.is_clean(text, rest) }

  var rest = skip_leads(try skip_one_of(text, systems)), after_ink: Str? = none
  for _ in 0..=max_name_words {
    (atom, after) = atoms.next(rest)
    if has_numeral(atom) {
      after_number = skip_second_half(atom, after)
      return skip_one_of(after_number, suffixes) else after_number
    }

    if suffixes.has(atom.lower_ascii()) { return after }
    if not atoms.starts_with_capital(atom) and not name_words.has(atom) { break }
    if inks.has(atom.lower_ascii()) { after_ink = after }

    // The 20 in "Pantone Black: 20 rolls" isn't part of the code.
    rest = if after.starts_with(":") { after } else { skip_leads(after) }
  }

  after_ink
}

// Skips "RGB(12, 34, 56)", "RGB 12 34 56", "CMYK 100/80/0/20" or "CMYK 10%, 20%, 0%, 5%".
fn skip_channels(text: Str) -> Str? {
  claim if result is some(rest) { cuts.is_clean(text, rest) }

  after_model = skip_leads(try skip_one_of(text, models)).trim_prefix(" ")
  (first, after_first) = atoms.split(after_model.trim_prefix("("))
  if not has_numeral(first) { return none }

  // The model's name has a letter for each channel. A number after the last one is something else.
  is_enclosed = after_model.starts_with("(")
  var missing = atoms.split(text).0.size - channel_count(first)
  var rest = after_first.trim_prefix("%")
  while missing > 0 or (is_enclosed and rest.starts_with(",")) {
    (atom, after) = atoms.next(rest.trim_prefix(",").trim_prefix("/"))
    if not has_numeral(atom) { break }
    missing -= channel_count(atom)
    rest = after.trim_prefix("%")
  }

  if is_enclosed { rest.trim_prefix(")") } else { rest }
}

fn channel_count(atom: Str) -> Int { atom.split_in(channel_signs).size }

// Skips a code that can be recognized wherever it stands.
pub fn skip_code(text: Str) -> Str? {
  claim if result is some(rest) { cuts.is_clean(text, rest) }

  if text.starts_with(" ") { return none }
  (atom, rest) = atoms.split(text)
  if abbreviations.has(atom) { return rest }
  skip_hex(text) else skip_textile_code(text) else skip_named_code(text) else skip_channels(text)
}

// If the text starts with words such as "Color code:" and a buyer's own code follows, such as "402"
// or "NVY", returns the text from that code on.
pub fn skip_cue(text: Str) -> Str? {
  rest = skip_all_of(try skip_one_of(text, cues), cue_tails)

  // In "COLOR MUST MATCH", the capitals don't make a code.
  cue = text[..text.size - rest.size]
  code = atoms.next(rest).0
  is_abbreviation = code.size <= 4
    and atoms.is_all_capitals(code)
    and (cue.has(':') or not atoms.is_all_capitals(cue))
  if has_numeral(code) or is_abbreviation { rest.trim_start() } else { none }
}

// A script that has no capitals, such as Chinese, doesn't count.
pub fn is_in_capitals(atom: Str) -> Bool {
  atoms.is_all_capitals(atom) and unicode.lower(atom) != atom
}

// Whether the atom is like "NVY/WHT" or "DK-NVY", which is a code wherever it stands.
pub fn is_joined_code(atom: Str) -> Bool {
  if atom.find_in(joints) is none and not atom.contains("‑") { return false }
  parts = atom.replace("‑", "-")
  parts.split_in(joints).any(part => abbreviations.has(part)) and is_in_capitals(atom)
}

pub fn is_colon(atom: Str) -> Bool { colons.has(atom) }

fn skip_all_of(text: Str, choices: Set<Text>) -> Str {
  var rest = text
  while skip_one_of(rest, choices) is some(after) { rest = after }
  rest
}

// If the text starts with a word such as "color" and a colon, returns the text from the first item
// of the list that follows, which may be in a table's next cell.
pub fn skip_field_name(text: Str) -> Str? {
  after_name = skip_all_of(try skip_one_of(text, field_names), field_tails)
  after_colon = try skip_one_of(after_name, colons)
  list = skip_all_of(after_colon, item_openers).trim_prefix(" |").trim_start()

  // The code is 12 in "COLOR: NO. 12".
  later = skip_all_of(list, cue_tails).trim_start()
  code = atoms.split(later).0
  if has_numeral(code) or is_in_capitals(code) { later } else { list }
}

// Given what follows an item in a list of colors, returns the text from the next item on.
pub fn skip_comma(text: Str) -> Str? {
  after_comma = try skip_all_of(text, item_closers).trim_start().strip_prefix(",")
  skip_all_of(after_comma, item_openers).trim_start()
}
