// Cuts text into tokens. A change mark always covers whole tokens, so whatever has to change as one
// piece, such as a measurement and its unit, is one token.
import ./atoms
import ./colors
import ./cuts
import ./footers { Footer, Stamp }
import ./measurements { Measurement }
import ./wording

// A :label is a list item's number or bullet. A :quantity has a unit. A :number has none, and may
// be a code such as "PO-4471". Only a footer in both versions has values that are :incidental, such
// as its date, its page number or any number with no known unit. The others are listed if they
// change.
pub table Kind | is_value: Bool | is_listed: Bool {
  label        | false          | false
  space        | false          | false
  punctuation  | false          | false
  word         | false          | false
  quantity     | true           | true
  number       | true           | true
  color        | true           | true
  incidental   | true           | false
}

pub data Token { text: Text, kind: Kind }

pub spec fn spelled(tokens: [Token]) -> [u8] { tokens.flat_map(token => token.text.bytes) }

pub spec fn wording_of(tokens: [Token]) -> [Int] { wording.of(spelled(tokens)) }

// Whether no token ends inside a word, a number or a code, or between a number and its unit.
pub spec fn is_safely_cut(tokens: [Token]) -> Bool {
  opaque

  every count in 0..=tokens.size { cuts.is_safe(spelled(tokens), spelled(tokens[..count]).size) }
}

// Whether every digit is in a value, and none could be passed off as a word or a label.
pub spec fn hides_no_digit(tokens: [Token]) -> Bool {
  opaque

  every token in tokens {
    token.kind is not :label and (token.kind.is_value or not cuts.has_digit(token.text))
  }
}

pub spec fn has_no_incidental(tokens: [Token]) -> Bool {
  every token in tokens { token.kind is not :incidental }
}

pub fn join(tokens: [Token]) -> Text {
  claim result.bytes == spelled(tokens)

  var text = ""
  for token in tokens { text.add(token.text) }

  text
}

// Like `join`, for quoting one version, where a blank cell would leave an extra space.
pub fn quote(tokens: [Token]) -> Text { join(tokens).words().list().join(" ") }

pub spec fn without_case_or_spacing(text: [u8]) -> [u8] {
  opaque

  range_list(0, text.size)
    .filter(at => matters(text, at))
    .map(at => (text.get(at) else 0).lower_ascii())
}

// A space only matters between digits, since "1 1/2" isn't "11/2".
spec fn matters(text: [u8], at: Int) -> Bool {
  text.get(at) != ' '
    or (text.get(at - 1) is some('0'..='9') and text.get(at + 1) is some('0'..='9'))
}

// "5 CM" and "5cm" are one value, and have the same spelling.
pub fn spelling(value: Token) -> List<u8> {
  claim result == without_case_or_spacing(value.text)

  text = value.text.bytes
  var kept = List<u8>()
  for at, b in text {
    invariant kept == range_list(0, at)
      .filter(k => matters(text, k))
      .map(k => (text.get(k) else 0).lower_ascii())

    if b != ' '
        or (0 < at < text.size - 1 and text[at - 1].is_digit() and text[at + 1].is_digit()) {
      kept.push(b.lower_ascii())
    }
  }

  kept
}

// Whether the text's first word is a color code by itself. `measurement` is the other way to read
// the start of the text.
fn is_whole_code(word: Str, text: Str, measurement: Measurement?, is_in_color_list: Bool) -> Bool {
  if not (colors.is_joined_code(word) or (is_in_color_list and colors.is_in_capitals(word))) {
    return false
  }

  found = measurement else return true
  tail = text[word.size..text.size - found.rest.size]
  is_closing_quote = tail is "\"" | "”" | "'" | "’"
  if tail.is_empty() or is_closing_quote or tail.equals_no_case_ascii(" thread") { return true }

  // "NVY-100 pcs" has to keep its unit, and the code in "Color: A1 / B2" is longer than one word.
  if found.has_unit { atoms.has_numeral(tail) } else { not is_in_color_list }
}

// Returns the kind and the size of what the text starts with.
fn recognize(text: Str, is_table_row: Bool, is_in_color_list: Bool) -> (Kind, Int) {
  claim not cuts.splits_word(text, result.1)
  claim result.0.is_value or not cuts.has_digit(text.bytes[..result.1])

  measurement = measurements.read(text, is_table_row)

  // "19-4052 thread" starts with a color, but "10-2000 pcs" is a range up to a round number.
  (atom, after_atom) = atoms.split(text)
  is_range = measurement is some(range)
    and range.has_unit
    and (atom.ends_with("00") or measurements.starts_with_sure_unit(after_atom.trim_start()))
  if not is_range and colors.skip_code(text) is some(rest) {
    return (:color, text.size - rest.size)
  }

  if is_whole_code(atom, text, measurement, is_in_color_list) { return (:color, atom.size) }
  if measurement is some(found) {
    return (if found.has_unit { :quantity } else { :number }, text.size - found.rest.size)
  }

  if atom == " " { return (:space, 1) }
  (if atoms.has_letter(atom) { :word } else { :punctuation }, atom.size)
}

fn is_before_unit(text: Str, at: Int) -> Bool {
  claim if cuts.is_space_before_unit(text, at) or cuts.is_space_before_unit(text, at - 1) { result }

  text[..at].trim_suffix(" ").bytes.last() is some(last)
    and last.is_digit()
    and measurements.starts_with_sure_unit(text[at..].trim_prefix(" "))
}

// A unit may run into a color code, as in "pcs-19-4052 TCX", which has to stay whole too.
fn skip_unit_word(text: Str) -> Str {
  claim cuts.is_clean(text, result)

  colors.skip_code(text.trim_prefix(" ")) else atoms.next(text).1
}

// Like `recognize`, but whatever ends with a digit keeps a unit that follows, as "#100200 pcs"
// does.
fn first_token(text: Str, is_table_row: Bool, is_in_color_list: Bool) -> (Kind, Int) {
  claim cuts.is_safe(text, result.1)
  claim result.0 is not :label | :incidental
  claim result.0.is_value or not cuts.has_digit(text.bytes[..result.1])

  var (kind, size) = recognize(text, is_table_row, is_in_color_list)
  while is_before_unit(text, size) {
    invariant not cuts.splits_word(text, size)

    kind = :quantity
    size = text.size - skip_unit_word(text[size..]).size
  }

  (kind, size)
}

// Goes through a block's text, and remembers where words such as "Color:" say that a code will be.
// The numbers are offsets in the text. `plain_ends` is where each plain cell's first word ends, and
// `color_cells` has the text of each cell under a "Color" heading, by where it starts.
type Reader {
  text: Str,
  plain_ends: Set<Int> = Set(),
  color_cells: Map<Int, Text> = Map(),
  chart_cell: (Int, Int)? = none,  // where the cell that's being read starts and ends, in a chart
  stamps: List<Stamp>? = none,     // only in a footer that's in both versions
  at: Int = 0,
  color_start: Int? = none,
  first_item: Int? = none,
  next_item: Int? = none,
}

fn Reader.is_in_color_list(self) -> Bool { @first_item == @at or @next_item == @at }

// Whether the next word is like the unit in "| 20 | pcs |", or in a chart's "20 ⇥ pcs".
fn Reader.is_at_unit_cell(self, size: Int) -> Bool {
  (start, end) = @chart_cell else (-1, @text.size)
  before = @text[..@at].trim_end()
  earlier_cells = before.strip_suffix("|") else if start == @at { before } else { return false }
  rest = @text[@at + size..end].trim_prefix(".").trim_start()
  earlier_cells.trim_end().bytes.last() is some('0'..='9')
    and (rest.is_empty() or rest.starts_with("|"))
    and measurements.is_unit_in_cell(@text[@at..@at + size])
}

// Whether words such as "Color", from here to `start`, only head a size or a plain number there.
fn Reader.is_at_heading(self, start: Int) -> Bool {
  not @plain_ends.is_empty()
    and not @text[@at..start].has(':')
    and @plain_ends.has(start + @text[start..].find_or_end(' '))
}

// Moves past a token, and returns its kind, now that the words before it are taken into account.
fn Reader.pass(edit self, kind: Kind, size: Int) -> Kind {
  claim result == kind or result is :color | :quantity

  (text, at) = (@text, @at)
  is_unit = kind is :word and @is_at_unit_cell(size)
  is_cued_color =
    kind is :word | :number and @color_start is some(start) and at <= start < at + size

  // A list of colors has to start with a code, but a plain name further on doesn't end it.
  is_first_item = @first_item is some(start) and at <= start < at + size
  is_item = @next_item == at or (is_first_item and (kind is :color or is_cued_color))
  if is_item and colors.skip_comma(text[at + size..]) is some(rest) {
    @next_item = text.size - rest.size
  }

  if kind is :word | :color {
    if colors.skip_cue(text[at..]) is some(rest) and not @is_at_heading(text.size - rest.size) {
      @color_start = text.size - rest.size
    }

    if colors.skip_field_name(text[at..]) is some(rest) { @first_item = text.size - rest.size }
  }

  @at += size
  if is_cued_color { :color } else if is_unit { :quantity } else { kind }
}

// Reads a cell that starts here as if it followed "Color:", if its heading calls for that.
fn Reader.enter_color_cell(edit self) {
  cell = @color_cells.get(@at) else return
  (field, end) = ("Color: {cell}", @at + cell.size)
  if colors.skip_cue(field) is some(rest) { @color_start = end - rest.size }
  if colors.skip_field_name(field) is some(rest) and not rest.is_empty() {
    @first_item = end - rest.size
  }
}

// The stamp that the reader is in, or else the next one.
fn Reader.stamp(self) -> Stamp? {
  all = try @stamps
  all.get(all.partition_point(each => each.end <= @at))
}

// Whether nothing that could continue a word, a number or a code starts at this offset.
fn is_after_word(text: Str, at: Int) -> Bool {
  claim if result { not cuts.is_in_word(text, at) }

  first = text.get(at) else return true
  next = if first is '-' | '/' | '.' | ',' | ':' {
    text.get(at + 1) else return true
  } else {
    first
  }

  not next.is_letter() and not next.is_digit()
}

// Like `first_token`, but keeps a footer's values and stamps apart. Otherwise "500 pcs - 05.01.27"
// would be a range, and "2027 in Dhaka" would start with a length.
fn Reader.next_token(self, text: Str, is_table_row: Bool) -> (Kind, Int) {
  claim cuts.is_safe(text, result.1)
  claim result.0 is not :label | :incidental
  claim result.0.is_value or not cuts.has_digit(text.bytes[..result.1])

  whole = first_token(text, is_table_row, @is_in_color_list())
  stamp = @stamp() else return whole
  limit = if stamp.start > @at { stamp.start - @at } else { stamp.end - @at }
  if whole.1 <= limit { return whole }
  if @color_start != @at and not footers.counts(Token { text: text[..whole.1], kind: whole.0 }) {
    return whole
  }

  (kind, size) = first_token(text[..limit], is_table_row, @is_in_color_list())
  is_safe = is_after_word(text, size) and not is_before_unit(text, size)
  if is_safe and (kind.is_value or not atoms.has_numeral(text[..size])) {
    (kind, size)
  } else {
    whole
  }
}

// Like `pass`, but in a footer it also finds the values that are incidental.
fn Reader.pass_token(edit self, text: Str, kind: Kind) -> Token {
  claim result.text == text and (result.kind == kind or result.kind.is_value)
  claim if result.kind is :incidental { kind is :incidental or @stamps is not none }

  is_in_stamp = @stamp() is some(stamp) and stamp.start <= @at
  token = Token { text, kind: @pass(kind, text.size) }
  is_incidental =
    @stamps is not none and token.kind.is_value and (is_in_stamp or not footers.counts(token))
  if is_incidental { Token { text, kind: :incidental } } else { token }
}

// `part` is the next stretch of the text.
fn Reader.read(edit self, part: Str, is_table_row: Bool) -> List<Token> {
  claim spelled(result) == part.bytes
  claim is_safely_cut(result) and hides_no_digit(result)
  claim @stamps is not none or has_no_incidental(result)

  var tokens = List<Token>(), at = 0
  while at < part.size {
    invariant 0 <= at <= part.size and spelled(tokens) == part.bytes[..at]
    invariant cuts.is_safe(part, at)
    invariant every count in 0..tokens.size { cuts.is_safe(part, spelled(tokens[..count]).size) }

    if not @color_cells.is_empty() { @enter_color_cell() }
    (kind, size) = @next_token(part[at..], is_table_row)
    tokens.push(@pass_token(part[at..at + size], kind))
    at += size
  }

  tokens
}

// Returns where the chosen words end. `is_chosen` is matched with the words from the last one back.
fn word_ends(text: Str, is_chosen: [Bool]) -> Set<Int> {
  var ends = Set<Int>(), rest = text.trim_end()
  for is_wanted in reverse is_chosen {
    if is_wanted { ends.add(rest.size) }
    rest = rest[..rest.find_last(' ') else break].trim_end()
  }

  ends
}

// Returns a reader that has passed the `field` that the text starts with.
fn Reader.past(field: Str, text: Str, starts_plain_cell: [Bool], footer: Footer) -> Reader {
  claim footer is :in_both or result.stamps is none

  var reader = Reader { text, plain_ends: word_ends(text, starts_plain_cell) }
  if footer is :in_both { reader.stamps = footers.stamps(text) }
  _ = reader.read(field, is_table_row: false)
  reader
}

// The text's words have to be separated by single spaces. They're read as if they followed `field`,
// which is like "Colors:". `starts_plain_cell` is about the text's last words, if it's from a row.
pub fn tokenize(
  text: Str,
  is_table_row: Bool = false,
  field: Str = "",
  starts_plain_cell: [Bool] = [],
  footer: Footer = :no,
) -> List<Token> {
  claim spelled(result) == text.bytes
  claim is_safely_cut(result) and hides_no_digit(result)
  claim footer is :in_both or has_no_incidental(result)

  whole = field + text
  var reader = Reader.past(field, whole, starts_plain_cell, footer)
  reader.read(text, is_table_row)
}

// Whether the text ends where a list of colors has its next code, as "Colors: RED," does.
pub fn awaits_color(text: Str) -> Bool {
  var reader = Reader { text }
  _ = reader.read(text, is_table_row: false)
  reader.is_in_color_list()
}

// A cell under a "Color" heading. Cells may be joined or spaced in other ways before they're read,
// so it's found by its `distance` from the row's end, which is in bytes other than spaces.
pub data ColorCell { text: Text, distance: Int }

// `color_cells` has to be in order, from the last one back.
fn starts_of(color_cells: [ColorCell], text: Str) -> Map<Int, Text> {
  var starts = Map<Int, Text>(), at = text.size, distance = 0
  for cell in color_cells {
    while distance < cell.distance {
      at -= 1
      if text[at] != ' ' { distance += 1 }
    }

    starts[at] = cell.text
  }

  starts
}

// Returns each cell's tokens. A word such as "Color:" also applies to the next cell.
pub fn tokenize_cells(
  row: [Text],
  field: Str,
  starts_plain_cell: [Bool],
  color_cells: [ColorCell],
  is_in_chart: Bool,
  footer: Footer,
) -> List<List<Token>> {
  claim result.size == row.size and every at, cell in result { spelled(cell) == row[at].bytes }
  claim every cell in result { is_safely_cut(cell) and hides_no_digit(cell) }
  claim footer is :in_both or every cell in result { has_no_incidental(cell) }

  whole = field + row.join("")
  var reader = Reader.past(field, whole, starts_plain_cell, footer), found = List<List<Token>>()
  reader.color_cells = starts_of(color_cells, whole)
  for cell in row {
    if is_in_chart { reader.chart_cell = (reader.at, reader.at + cell.size) }
    found.push(reader.read(cell, is_table_row: false))
  }

  found
}

// If a token would run from one text into the next, returns the part of it that's in each.
pub fn across(first: Str, second: Str) -> (Str, Str)? {
  var start = 0
  for token in tokenize("{first} {second}") {
    end = start + token.text.size
    if start < first.size < end { return (first[start..], second[..end - first.size - 1]) }
    start = end
  }

  none
}
