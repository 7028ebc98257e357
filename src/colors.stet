// Finds where a color code ends. Each `skip_` function returns the text that follows what it names,
// or none if the text doesn't start with that.
import unicode
import ./atoms { has_numeral, skip_one_of, word_set }
import ./cuts

const systems = word_set("pantone pms ral")
const models = word_set("rgb cmyk")
const textile_suffixes = word_set("tcx tpx tpg tpm tsx tn")
const suffixes = textile_suffixes.union(word_set("c u cp up tc tp"))

const abbreviations = word_set("BLK WHT NVY GRY GRN BLU BRN PNK YLW ORG PPL KHK OLV BGE IVR CRM")

// The words that say that a color's code comes next.
const cues = word_set("color colors colour colours col clr colorway colourway shade")
const cue_tails = word_set("code no number ref is to . : # = -")

// A field such as "**Color name(s):**" is a surer sign, so it may be worded in more ways.
const field_names = cues.union(word_set("colorways colourways shades"))
const field_tails = word_set("code codes name names no number numbers ref is . # ( s ) *")
const field_openers = word_set("* \" “ (")

const joints = ascii_set("/-")
const channel_signs = ascii_set(",/-:")

// The words of a code's name start with capitals, except that these needn't.
const name_words = word_set("cool warm gray grey no")

// The longest name is like "Warm Gray" or "Bright Reflex Blue".
const max_name_words = 3

fn skip_hex(text: Str) -> Str? {
  claim if result is some(rest) { cuts.is_clean(text, rest) }

  (digits, rest) = atoms.split(try text.strip_prefix("#"))
  is_hex = digits.bytes.all(b => b.to_digit(16) is not none)

  // "#123" is more often a style's number.
  if is_hex and (digits.size == 6 or (digits.size == 3 and atoms.has_letter(digits))) {
    rest
  } else {
    none
  }
}

// Skips a Pantone textile code, such as "19-4052 TCX", without the word Pantone.
fn skip_textile_code(text: Str) -> Str? {
  claim if result is some(rest) { cuts.is_clean(text, rest) }

  (code, rest) = atoms.split(text)
  if not has_numeral(code) { return none }
  if skip_one_of(rest, textile_suffixes) is some(after) { return after }

  (lightness, some(tail)) = code.cut('-') else return none
  suffix = (try tail.slice(4, tail.size)).trim_prefix("-").lower_ascii()
  is_code = lightness.size == 2
    and "{lightness}{tail[..4]}".bytes.all(b => b.is_digit())
    and (suffix.is_empty() or suffixes.has(suffix))
  if is_code { skip_one_of(rest, suffixes) else rest } else { none }
}

// Skips "Pantone 186 C", "PMS Cool Gray 11 U", "Pantone Black C" or "RAL No. 5013".
fn skip_named_code(text: Str) -> Str? {
  claim if result is some(rest) { cuts.is_clean(text, rest) }

  var rest = (try skip_one_of(text, systems)).trim_prefix("®").trim_prefix(":")
  for _ in 0..=max_name_words {
    (atom, after) = atoms.next(rest.trim_prefix(" #"))
    if has_numeral(atom) { return skip_one_of(after, suffixes) else after }
    if suffixes.has(atom.lower_ascii()) { return after }
    if not atoms.starts_with_capital(atom) and not name_words.has(atom) { break }
    rest = if atom.equals_no_case_ascii("no") { after.trim_prefix(".") } else { after }
  }

  none
}

// Skips "RGB(12, 34, 56)", "RGB 12 34 56", "CMYK 100/80/0/20" or "CMYK 10%, 20%, 0%, 5%".
fn skip_channels(text: Str) -> Str? {
  claim if result is some(rest) { cuts.is_clean(text, rest) }

  after_model = (try skip_one_of(text, models)).trim_prefix(":").trim_prefix(" ")
  (first, after_first) = atoms.split(after_model.trim_prefix("("))
  if not has_numeral(first) { return none }

  // The model's name has a letter for each channel. A number after the last one is something else.
  is_enclosed = after_model.starts_with("(")
  var missing = atoms.split(text).0.size - channel_count(first)
  var rest = after_first.trim_prefix("%")
  while missing > 0 or (is_enclosed and rest.starts_with(",")) {
    (atom, after) = atoms.next(rest.trim_prefix(",").trim_prefix("/"))
    if not has_numeral(atom) { break }
    missing -= channel_count(atom)
    rest = after.trim_prefix("%")
  }

  if is_enclosed { rest.trim_prefix(")") } else { rest }
}

fn channel_count(atom: Str) -> Int { atom.split_in(channel_signs).size }

// Skips a code that can be recognized wherever it stands.
pub fn skip_code(text: Str) -> Str? {
  claim if result is some(rest) { cuts.is_clean(text, rest) }

  if text.starts_with(" ") { return none }
  (atom, rest) = atoms.split(text)
  if abbreviations.has(atom) { return rest }
  skip_hex(text) else skip_textile_code(text) else skip_named_code(text) else skip_channels(text)
}

// If the text starts with words such as "Color code:" and a buyer's own code follows, such as "402"
// or "NVY", returns the text from that code on.
pub fn skip_cue(text: Str) -> Str? {
  rest = skip_all_of(try skip_one_of(text, cues), cue_tails)

  // In "COLOR MUST MATCH", the capitals don't make a code.
  cue = text[..text.size - rest.size]
  code = atoms.next(rest).0
  is_abbreviation = code.size <= 4
    and atoms.is_all_capitals(code)
    and (cue.has(':') or not atoms.is_all_capitals(cue))
  if has_numeral(code) or is_abbreviation { rest.trim_start() } else { none }
}

// A script that has no capitals, such as Chinese, doesn't count.
pub fn is_in_capitals(atom: Str) -> Bool {
  atoms.is_all_capitals(atom) and unicode.lower(atom) != atom
}

// Whether the atom is like "NVY/WHT" or "DK-NVY", which is a code wherever it stands.
pub fn is_joined_code(atom: Str) -> Bool {
  if atom.find_in(joints) is none and not atom.contains("‑") { return false }
  parts = atom.replace("‑", "-")
  parts.split_in(joints).any(part => abbreviations.has(part)) and is_in_capitals(atom)
}

fn skip_all_of(text: Str, choices: Set<Text>) -> Str {
  var rest = text
  while skip_one_of(rest, choices) is some(after) { rest = after }
  rest
}

// If the text starts with a word such as "color" and a colon, returns the text from the first item
// of the list that follows, which may be in a table's next cell.
pub fn skip_field_name(text: Str) -> Str? {
  after_name = skip_all_of(try skip_one_of(text, field_names), field_tails)
  after_colon = try after_name.trim_start().strip_prefix(":")
  list = skip_all_of(after_colon, field_openers).trim_prefix(" |").trim_start()

  // The code is 12 in "COLOR: NO. 12".
  later = skip_all_of(list, cue_tails).trim_start()
  code = atoms.split(later).0
  if has_numeral(code) or is_in_capitals(code) { later } else { list }
}
