// Finds the plain cells, which hold just a size or a plain number, in a row of three or more. The
// "Color" before one, as in "Color ⇥ S ⇥ M", is more likely a heading than a field's name.
import ./atoms { is_numeral }
import ./cells
import ./sizes
import ./wording

const min_cells = 3

// "1,200", "52.5", "1/2" and "1⁵/₁₆" are, but "402/403" and "402-1" may be codes.
fn is_plain_number(word: Str) -> Bool {
  digits = if word.get(1) == '/' and word[0].is_digit() { word[2..] } else { word }
  is_typeset = not word.is_ascii()
  atoms.last_char(digits) is some(last) and is_numeral(last) and digits.chars.all(c => {
    is_numeral(c) or c is '.' | ',' | '\'' | '’' | '．' | '，' or (is_typeset and atoms.is_slash(c))
  })
}

// A number may take several words, as "1 200" and "15 1/2" do.
fn is_plain(cell: Str) -> Bool {
  words = wording.split(cell)
  words is [only] and sizes.is_lettered(only)
    or words.all(word => is_plain_number(word.trim_prefix("-")))
}

// Puts a tab in place of each wide gap. Between bars, spaces are only padding.
fn with_tabs(line: Str) -> Text {
  if line.has('|') { return line }
  line.split('\t')
    .map(field => field.split_text("  ").filter(cell => not cell.is_blank()).join("\t"))
    .join("\t")
}

// Returns the position of each plain cell's first word among the line's words.
pub fn starts(line: Str) -> Set<Int> {
  var found = Set<Int>(), at = 0
  spaced = line.replace("\u{a0}", " ")
  if not spaced.has('\t') and not spaced.contains("  ") { return found }

  row = with_tabs(spaced)
  if cells.count(row) < min_cells { return found }
  for field in row.split('\t') {
    word_count = wording.split(field).size
    if word_count > 0 and is_plain(field.cut('|').0) { found.add(at) }
    at += word_count
  }

  found
}
