// Measures how alike two blocks are, whatever their labels.
import unicode
import ./atoms { word_set }
import ./blocks { Block }
import ./cells
import ./footers
import ./pieces
import ./sizes
import ./tokens { Token }

// Any two paragraphs share these.
const filler = word_set("""
  a an the and or of to in on at by for from with as is are be been it its this that these
  must should shall will please all each every
  """)

// A number after one of these is a name, as in "Style 2".
const section_names = word_set("""
  style model article art item po lot batch part step section chapter annex appendix table option
  phase stage drop delivery shipment size color colour colorway colourway
  """)

// These may also start a line such as "Order quantity 500", so they only count by themselves.
const lone_section_names = word_set("order spring summer fall autumn winter")

// The kinds of block that may open a section, with the surest first. A :caption is like
// "Color: NVY". A :title has a value, as "Boys 8-16" does, so it may also be like "Quantity 500".
pub type Opener = heading | caption | title

pub fn is_filler(word: Str) -> Bool { filler.has(word) }

pub data SearchKey { first: Int, second: Int? = none }

// Texts are replaced by numbers, which are equal if the texts are. `shape` is the text with its
// values left out. `features` is sorted, and has the words that carry meaning. `search_keys` has
// the text, each feature and each two features in a row, and is for finding similar blocks.
//
// Only a row with bars or tabs has `cells`, with none for each that has no word or number, and an
// `outline`, which is like its shape but doesn't tell a value from a blank cell. `colorway` is the
// color code that such a row starts with.
//
// `is_known_by_values` says that its values are what tell it from other blocks of its shape.
// `unlabeled` is how a block with a decimal label reads beside one that `starts_with_decimal`.
// `title` is the text after a number that only lacks the neighbors to make it a label.
pub data Profile {
  text: Int,
  shape: Int,
  features: List<Int>,
  search_keys: List<SearchKey>,
  cells: List<Int?>,
  outline: Int?,
  colorway: Int?,
  value_count: Int,
  is_heading: Bool,
  is_known_by_values: Bool,
  starts_with_decimal: Bool,
  opener: Opener? = none,
  title: Int? = none,
  is_chart: Bool = false,
  is_footer_here: Bool = false,
  unlabeled: Box<Profile>? = none,
}

// Gives each text its number. Only profiles from one Vocabulary can be compared.
pub type Vocabulary { ids: Map<Text, Int> }

pub fn Vocabulary.new() -> Vocabulary { Vocabulary { ids: Map() } }

pub fn Vocabulary.id(edit self, text: Str) -> Int {
  next = @ids.size
  @ids.get_or_insert(text, next)
}

fn Vocabulary.cell_ids(edit self, block: Block) -> List<Int?> {
  if block.kind is not :row { return [] }
  line = block.divided_line else return []
  cells.split(line).map(cell => {
    content = cells.content(cell)
    if atoms.has_numeral(content) or atoms.has_letter(content) { @id(content) } else { none }
  })
}

// Whether the title is like "Order 4471" or "Spring 2027:".
fn is_name_and_number(title: [Token]) -> Bool {
  [name, _, number, ..] = title else return false
  lone_section_names.has(name.text.lower_ascii())
    and number.kind is :number
    and title[3..].all(token => token.text == ":")
}

// "Quantity 500" and "Tape NVY/WHT" look like headings, but they give a value, which may change.
fn names_section(block: Block) -> Bool {
  body = block.body()
  block.kind is :heading
    and (block.label().starts_with("#")
      or section_names.has(body[0].text.lower_ascii())
      or is_name_and_number(body)
      or (body.any(token => token.kind is :word)
        and body[1..].all(token => not token.kind.is_value)))
}

// Whether the block starts with a word such as "Color" or "PO" and its code, and is no instruction.
fn is_caption(block: Block, cell_count: Int) -> Bool {
  body = block.body()
  name = body[0].text.lower_ascii()
  (section_names.has(name) or lone_section_names.has(name))
    and body[1..].first_where(token => token.kind is not :space | :punctuation) is some(code)
    and code.kind.is_value
    and not body.any(token => token.kind is :quantity and token.text.has(' '))
    and body[body.size - 1].text != "."
    and cell_count <= 2
    and not block.is_footer_here()
}

fn opener_of(block: Block, cell_count: Int) -> Opener? {
  if names_section(block) { return :heading }
  if is_caption(block, cell_count) { return :caption }
  if block.kind is :heading { :title } else { none }
}

fn Vocabulary.profile(edit self, block: Block) -> Profile {
  body = block.body()
  var features = List<Int>()
  for token in body {
    if token.kind is :space | :punctuation { continue }
    word = unicode.lower(token.text)
    if not filler.has(word) { features.push(@id(word)) }
  }

  // A footer that has something to list is the same footer, whatever its date and its page.
  message = if block.is_footer_here() { footers.message(body) } else { none }
  text = @id(message.map(all => all.map(token => token.text).join("\n")) else tokens.join(body))
  shape = @id((message else body).map(token => pieces.shape(token)).join("\n"))
  var search_keys: List<SearchKey> = [SearchKey { first: text }]
  for at, first in features {
    search_keys.push(SearchKey { first })
    if features.get(at + 1) is some(second) { search_keys.push(SearchKey { first, second }) }
  }

  cell_ids = @cell_ids(block)
  var outline: Int? = none, colorway: Int? = none
  if not cell_ids.is_empty() {
    wording = body.filter(token => token.kind is :word | :punctuation).map(token => token.text)
    outline = if message is none { @id("\t{wording.join(" ")}") } else { shape }
    first = body.first_where(token => token.kind is not :space | :punctuation)
    if first is some(name) and name.kind is :color { colorway = @id(name.text) }
  }

  features.sort()
  value_count = body.count(token => token.kind.is_value)
  opener = opener_of(block, cell_ids.size)
  Profile {
    text,
    shape,
    features,
    search_keys: Set.of(search_keys).keys(),
    cells: cell_ids,
    outline,
    colorway,
    value_count,
    is_heading: opener == :heading,
    opener,
    title: if block.may_be_numbered() {
      block.text().cut(' ').1.map(rest => @id(rest))
    } else {
      none
    },
    is_known_by_values: value_count > 1 or block.may_be_numbered() or block.is_in_color_list(),
    starts_with_decimal: block.starts_with_decimal_value() and message is none,
    is_footer_here: block.is_footer_here(),
  }
}

// The text of each block that starts with a decimal that isn't a label.
fn unlabeled_decimals(version: [Block]) -> Set<Text> {
  Set.of(version.filter_map(block => {
    if block.starts_with_decimal_value() { block.text() } else { none }
  }))
}

// Profiles one version's blocks. A decimal label counts as a value if the other version has the
// same words with no label.
pub fn Vocabulary.profiles(edit self, version: [Block], other: [Block]) -> List<Profile> {
  rivals = unlabeled_decimals(other).difference(unlabeled_decimals(version))
  version.map(block => {
    if rivals.is_empty() or not block.has_decimal_label() { return @profile(block) }
    unlabeled = @profile(block.unlabeled())
    if rivals.has(block.text()) { return unlabeled }
    Profile { ..@profile(block), unlabeled: Box.of(unlabeled) }
  })
}

// Profiles a whole chart as one paragraph, given its blocks and their profiles. Its sizes are left
// out of its shape, as its values are.
pub fn Vocabulary.chart_profile(edit self, rows: [Block], profiles: [Profile]) -> Profile {
  words = rows.flat_map(row => row.body().filter_map(token => {
    if token.kind is :word and not sizes.is_lettered(token.text) { token.text } else { none }
  }))

  Profile {
    text: @id("\r{profiles.map(row => "{row.text}").join(" ")}"),
    shape: @id("\r\r{words.join(" ")}"),
    features: profiles.flat_map(row => row.features).sorted(),
    search_keys: Set.of(profiles.flat_map(row => row.search_keys)).keys(),
    cells: [],
    outline: none,
    colorway: none,
    value_count: profiles.sum(row => row.value_count),
    is_heading: false,
    is_known_by_values: true,
    starts_with_decimal: false,
    is_chart: true,
  }
}

// How the block would read if it were paired with the other.
fn Profile.beside(self, other_starts_with_decimal: Bool) -> read Profile {
  if other_starts_with_decimal and @unlabeled is some(profile) { profile.value } else { self }
}

// Its outline or shape beside a block whose decimal isn't a label, if it starts with a decimal too.
pub fn Profile.decimal_shape(self) -> Int? {
  profile = @beside(other_starts_with_decimal: true)
  if profile.starts_with_decimal { profile.outline else profile.shape } else { none }
}

// This searches, so that a short block is scored quickly even against a huge one.
fn skip_below(features: [Int], from: Int, limit: Int) -> Int {
  from + features[from..].partition_point(feature => feature < limit)
}

// Counts the features that both have. A value that has changed still counts for something, but only
// between blocks that have something else in common.
pub fn shared_features(was: Profile, now: Profile) -> Int {
  a = was.beside(now.starts_with_decimal)
  b = now.beside(was.starts_with_decimal)
  var i = 0, j = 0, count = 0
  while i < a.features.size and j < b.features.size {
    (x, y) = (a.features[i], b.features[j])
    if x < y {
      i = skip_below(a.features, i + 1, y)
    } else if y < x {
      j = skip_below(b.features, j + 1, x)
    } else {
      count += 1
      i += 1
      j += 1
    }
  }

  if count == 0 { 0 } else { count + min(a.value_count, b.value_count) }
}

fn Profile.size(self) -> Int { @features.size + @value_count }

// Blocks that differ only in their values score at least this.
pub const same_shape = 70

// Rows with as many cells, of which one is the same, score at least this.
pub const same_cell = 30

fn share_cell(a: Profile, b: Profile) -> Bool {
  // One of the two may have a frame, with an empty cell outside each end.
  extra = b.cells.size - a.cells.size
  if extra is not -2 | 0 | 2 { return false }
  for at, cell in a.cells {
    if cell is not none and b.cells.get(at + extra / 2) is some(other) and other == cell {
      return true
    }
  }

  false
}

// Returns 100 for the same text, and 0 for blocks that have nothing in common.
pub fn score(was: Profile, now: Profile) -> Int {
  a = was.beside(now.starts_with_decimal)
  b = now.beside(was.starts_with_decimal)
  if a.text == b.text { return 100 }
  if a.is_chart != b.is_chart { return 0 }
  count = shared_features(a, b)
  cosine = if count == 0 { 0 } else { (count * 10_000 / a.size() * count / b.size()).isqrt() }

  has_same_outline =
    a.outline is not none and a.outline == b.outline and a.cells.size == b.cells.size
  if a.shape == b.shape or has_same_outline { return same_shape + cosine / 4 }
  by_words = cosine * 95 / 100
  if by_words < same_cell and share_cell(a, b) { same_cell } else { by_words }
}

fn score_of(a: Str, b: Str) -> Int {
  var vocabulary = Vocabulary()
  first = vocabulary.profile(blocks.read(a)[0])
  score(first, vocabulary.profile(blocks.read(b)[0]))
}

expect score_of("1. Press it.", "2. Press it.") == 100
expect score_of("Press it.", "PRESS IT!") == 95
expect same_shape <= score_of("Chest | 52 | 54", "Chest | 53 | 55") < 95
expect score_of("Press the seams flat.", "Press the seams open.") == 62
expect score_of("Press all of the seams.", "Fold all of the shirts.") == 0
expect score_of("Hem 2 cm.", "Pack 24 pcs.") == 0
expect score_of("Navy | | | | | |", "Navy | 1 | 2 | 3 | 4 | 5 | 6") == 76
expect score_of("| Navy | | | | |", "1 | Navy | 2 | 3 | 4 | 5 | late") == same_cell
expect score_of("| Navy | | | | | | |", "Navy\t1\t2\t3\t4\t5\t6") == same_cell
