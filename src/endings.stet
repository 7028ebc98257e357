// Says what a line's last words show: whether its sentence is over, and whether more has to follow.
import ./atoms

const sentence_ends = ascii_set(".!?:;")
const closers = ascii_set(")\"'*")

// These come before a number, so their full stop needn't end a sentence.
const abbreviations = atoms.word_set("no. nos. nr. approx. ca. max. min. qty. col. ref. fig. art.")

// An item doesn't end with one of these, so what's on the next line belongs to it.
const open_words = atoms.word_set("""
  is are be of to at by with than and or per number code color colour colorway colourway shade
  """)

pub table Ending | may_end_sentence: Bool | has_full_stop: Bool {
  plain          | false                  | false  // Join shoulders
  open           | false                  | false  // The count is
  colon          | true                   | false  // Quantity:
  abbreviation   | true                   | true   // Use needle No.
  full_stop      | true                   | true   // Press it.
  enclosed_stop  | true                   | true   // (Press it.)
  other_stop     | true                   | false  // Press it;
}

pub fn is_abbreviation(word: Str) -> Bool { abbreviations.has(word.lower_ascii()) }

pub fn ends_sentence(word: Str) -> Bool {
  word.trim_end_chars(closers).bytes.last() is some(b) and sentence_ends.has(b)
}

pub fn of(words: [Str]) -> Ending {
  last = words.last() else return :plain
  if not ends_sentence(last) {
    return if last.ends_with(",") or open_words.has(last.lower_ascii()) { :open } else { :plain }
  }

  if last.ends_with(":") { return :colon }
  if not last.trim_end_chars(closers).ends_with(".") { return :other_stop }
  if not last.ends_with(".") { return :enclosed_stop }

  // "Press for 2 min." and "Hem 2 cm max." have had their numbers.
  awaits_number = is_abbreviation(last.trim_prefix("("))
    and not words.last_items(3).any(word => atoms.has_numeral(word))
  if awaits_number { :abbreviation } else { :full_stop }
}

fn ending_of(line: Str) -> Ending { of(line.words().list()) }

test ending_of {
  ""                  => :plain
  "Join shoulders"    => :plain
  "The count IS"      => :open
  "Cut, sew,"         => :open
  "Quantity:"         => :colon
  "Use a needle (No." => :abbreviation
  "Press for 2 min."  => :full_stop
  "**Press it.**"     => :enclosed_stop
  "**Quantity:**"     => :other_stop
}
