// Groups a document's words into blocks, which are the units that are paired between versions.
part row_cells

import unicode
import ./color_lists { ColorList }
import ./footers { Footer }
import ./grid { GridRow }
import ./label_checks
import ./labels
import ./layout { Word }
import ./lines
import ./numbering { Role }
import ./slots { Slot }
import ./titles
import ./tokens { Token, spelled }
import ./wording

pub type Kind = heading | item | row | paragraph

// What a block's words don't say about how to read them. `line` is the line that the block fills,
// if that has bars or tabs. `color_field` is the "Colors:" above the list that it's an item of.
// `starts_plain_cell` has an item for each word, including the label's. `color_places` has the
// positions of its cells that are under a "Color" heading.
data Setting {
  is_in_table: Bool,
  is_underlined: Bool,
  footer: Footer,
  line_role: Role,
  line: Text?,
  starts_plain_cell: List<Bool>,
  color_field: Text = "",
  color_places: List<Size> = [],
  grid_row: Frozen<GridRow>? = none,
}

// If the block has a label, that's its first token, along with any space after it.
pub type Block {
  pub readonly kind: Kind,
  pub readonly line_number: Int,
  pub readonly indent: Size,
  pub readonly tokens: List<Token>,
  setting: Setting,

  // If it's one line with bars or tabs, that line without its label.
  pub readonly divided_line: Text?,

  // The tokens after the label, if they've been read cell by cell.
  pub readonly cells: List<List<Token>> = [],

  // Whether each cell is to be compared with the one that the block's partner has in its place.
  pub readonly is_lined_up: Bool = false,

  // Only a row that's read by its chart's headings has a name. If it has a partner, it also has a
  // slot for each cell.
  pub readonly row_name: Text? = none,
  pub readonly slots: List<Slot> = [],
}
  // No token ends inside a number or a code, or before a unit that's in the same cell.
  claim if @cells.is_empty() {
    tokens.is_safely_cut(body_of(@tokens))
  } else {
    every cell in @cells { tokens.is_safely_cut(cell) }
  }
  claim if @is_lined_up or not @cells.is_empty() {
    @divided_line is not none and @cells.flat_map(cell => cell) == body_of(@tokens)
  }
  claim tokens.wording_of(@tokens)
    == wording.so_far(spelled(label_of(@tokens))) + tokens.wording_of(body_of(@tokens))
  claim tokens.hides_no_digit(body_of(@tokens))
  claim @setting.footer is :in_both or tokens.has_no_incidental(@tokens)
  claim if @divided_line is some(line) {
    wording.of(line) == tokens.wording_of(body_of(@tokens))
  } else {
    wording.is_single_spaced(spelled(body_of(@tokens)))
  }

pub spec fn label_of(block: [Token]) -> [Token] {
  if block.size > 0 and block[0].kind is :label { block[..1] } else { [] }
}

pub spec fn body_of(block: [Token]) -> [Token] { block[label_of(block).size..] }

pub spec fn wording_of(blocks: [Block]) -> [Int] {
  blocks.map(block => block.tokens).flat_map(block => tokens.wording_of(block))
}

pub spec fn has_words_of(block: Block, other: Block) -> Bool {
  tokens.wording_of(block.tokens) == tokens.wording_of(other.tokens)
}

// Whether the block is the other one, read again in some way that doesn't make a footer of it.
pub spec fn is_reread(block: Block, other: Block) -> Bool {
  has_words_of(block, other) and block.footer() == other.footer()
}

pub spec fn have_same_words(these: [Block], those: [Block]) -> Bool {
  claim if result { wording_of(these) == wording_of(those) }

  these.size == those.size and every at, block in these {
    tokens.wording_of(block.tokens) == tokens.wording_of(those[at].tokens)
  }
}

pub spec fn are_reread(these: [Block], those: [Block]) -> Bool {
  have_same_words(these, those)
    and every at, block in these { block.footer() == those[at].footer() }
}

// Until the blocks are paired, none is a footer in both versions.
pub spec fn are_unpaired(blocks: [Block]) -> Bool {
  every block in blocks { block.footer() is not :in_both }
}

// Enough of a block to recognize it by, and to find its label in.
const opening_tokens = 12

// The number of tokens in the label, which is 0 or 1.
pub fn label_size(tokens: [Token]) -> Size {
  if tokens.first() is some(first) and first.kind is :label { 1 } else { 0 }
}

pub fn Block.label_tokens(self) -> [Token] { @tokens[..label_size(@tokens)] }

pub fn Block.label(self) -> Text { tokens.join(@label_tokens()) }

pub fn Block.body(self) -> [Token] { @tokens[label_size(@tokens)..] }

pub fn Block.text(self) -> Text { tokens.join(@tokens) }

// Quotes the start of a block, without its label.
pub fn opening_words(block: [Token]) -> Text {
  body = block[label_size(block)..]

  // The space that a blank cell leaves doesn't count.
  var count = 0
  for at, token in body {
    if token.kind is :space and (at == 0 or body[at - 1].kind is :space) { continue }
    count += 1
    if count > opening_tokens and token.kind is not :space { return "{tokens.quote(body[..at])} …" }
  }

  tokens.quote(body)
}

fn Block.opening(self) -> Text { tokens.join(@tokens.first_items(opening_tokens)) }

pub fn Block.has_decimal_label(self) -> Bool { labels.starts_with_decimal(@label()) }

pub fn Block.starts_with_decimal_value(self) -> Bool {
  @tokens[0].kind is not :label | :word and labels.starts_with_decimal(@opening())
}

// Whether it's like "2.5 Cotton tape", and only lacks the neighbors that would make 2.5 a label.
pub fn Block.may_be_numbered(self) -> Bool {
  @starts_with_decimal_value() and labels.size(@opening().words().list()) > 0
}

// The role of the line that it starts in.
pub fn Block.line_role(self) -> Role { @setting.line_role }

pub fn Block.footer(self) -> Footer { @setting.footer }

// Whether it's a footer in its own version, whatever it is in the other.
pub fn Block.is_footer_here(self) -> Bool { @setting.footer is not :no }

pub fn Block.is_in_color_list(self) -> Bool { not @setting.color_field.is_empty() }

pub fn Block.has_color_column(self) -> Bool { not @setting.color_places.is_empty() }

// This only takes effect once the row is read cell by cell, so it has no say in the pairing.
pub fn Block.set_color_places(edit self, places: [Size]) {
  claim @tokens == old @tokens and @footer() == old @footer()

  if @divided_line is not none { @setting.color_places = places }
}

pub fn Block.grid_row(self) -> Frozen<GridRow>? { @setting.grid_row }

pub fn Block.set_grid_row(edit self, take row: GridRow) {
  claim @tokens == old @tokens and @footer() == old @footer()

  @setting.grid_row = Frozen.of(row)
}

fn kind_of(label: Str, body: [Str], setting: Setting) -> Kind {
  first = label.words().first() else body[0]
  if setting.is_in_table { return :row }

  title: Kind = if setting.footer is :no { :heading } else { :paragraph }
  if setting.is_underlined or labels.is_heading_sign(first) { return title }
  if labels.is_bullet(first) { return :item }
  if titles.is_title(body, not label.is_empty(), setting.color_field) { return title }
  if label.is_empty() { :paragraph } else { :item }
}

fn split_at_starts(words: [Word]) -> List<[Word]> {
  claim result.flat_map(group => layout.wording_of(group)) == layout.wording_of(words)
  claim if layout.are_bare(words) {
    every group in result { layout.are_bare(group) }
  }

  var groups = List<[Word]>(), start = 0
  for end in 1..words.size + 1 {
    invariant 0 <= start < end and if end > words.size { start == words.size }
    invariant groups.flat_map(group => layout.wording_of(group))
      == layout.wording_of(words[..start])

    if end == words.size or words[end].starts_block {
      groups.push(words[start..end])
      start = end
    }
  }

  groups
}

fn texts(words: [Word]) -> List<Str> {
  claim wording.of_all(result) == layout.wording_of(words)
  claim if layout.are_bare(words) {
    every text in result { wording.is_single_spaced(text) }
  }

  found = words.map(word => word.text)
  proof flat_map_same(found, text => wording.of(text), words, word => wording.of(word.text))
  found
}

fn divided_line(line: Str, label: Str, body: [Str]) -> Text? {
  claim if result is some(text) { wording.of(text) == wording.of_all(body) }

  var text = "", rest = line
  for word in label.words() {
    (gap, after_gap) = unicode.split_prefix_where(rest, c => c.is_space())
    text.add(gap)
    rest = try after_gap.strip_prefix(word)
  }

  text.add(rest)
  if wording.split(text) == body { text } else { none }
}

fn Setting.new(words: [Word], is_underlined: Bool) -> Setting {
  claim result.footer is not :in_both

  first = words[0]
  is_divided = words.size == first.line_word_count and (first.line.has('|') or first.line.has('\t'))
  Setting {
    is_in_table: first.is_in_table,
    is_underlined,
    footer: if words.all(word => word.footer is :here) { :here } else { :no },
    line_role: first.line_role,
    line: if is_divided { first.line } else { none },
    starts_plain_cell: words.map(word => word.starts_plain_cell),
  }
}

// Returns a block's label, with any space after it, and the words that follow.
fn split_label(words: [Str], is_in_table: Bool) -> (Text, List<Str>) {
  proved require every word in words { wording.is_single_spaced(word) }
  claim wording.so_far(result.0) + wording.of_all(result.1) == wording.of_all(words)
  claim every word in result.1 { wording.is_single_spaced(word) }

  if labels.cut_number(words[0]) is some((number, rest)) {
    prove [words[0]] + words[1..] == words
    return (number, wording.split(rest) + words[1..])
  }

  size = labels.size(words, is_in_table)
  if size == 0 { return ("", words) }
  (label, body) = (words[..size], words[size..])
  proof wording.of_joined(label)
  proof wording.around_gap(label.join(" "), ' ', [])
  ("{label.join(" ")} ", body)
}

fn Block.new(
  label: Str,
  body: [Str],
  line_number: Int,
  indent: Size,
  take setting: Setting,
) -> Block {
  require body.size > 0
  proved require every word in body { wording.is_single_spaced(word) }
  claim tokens.wording_of(result.tokens) == wording.so_far(label) + wording.of_all(body)
  claim result.footer() == old setting.footer

  proof wording.of_joined(body)
  proof wording.joined_is_single_spaced(body)
  proof wording.before_single_spaced(label, body.join(" "))

  var all = List<Token>()
  if not label.is_empty() { all.push(Token { text: label, kind: :label }) }
  found = tokens.tokenize(
    body.join(" "),
    setting.is_in_table,
    setting.color_field,
    setting.starts_plain_cell,
    setting.footer,
  )
  proof label_then_body(all, found)
  Block {
    kind: kind_of(label, body, setting),
    line_number,
    indent,
    tokens: all + found,
    divided_line: if setting.line is some(line) { divided_line(line, label, body) } else { none },
    setting,
  }
}

// Reads the block again, with its label as part of its text.
pub fn Block.unlabeled(self) -> Block {
  claim is_reread(result, self)

  text = @text()
  Block("", wording.split(text), @line_number, @indent, Setting {
    ..copy @setting,
    color_field: "",
  })
}

// Reads the block again, to find its incidental values.
pub fn Block.read_as_footer_in_both(edit self) {
  claim has_words_of(self, old self) and @footer() is :in_both

  text = tokens.join(@body())
  self = Block(@label(), wording.split(text), @line_number, @indent, Setting {
    ..copy @setting,
    footer: :in_both,
  })
}

proof fn label_then_body(label: [Token], body: [Token]) {
  require label == label_of(label), tokens.hides_no_digit(body)
  claim label_of(label + body) == label and body_of(label + body) == body
  claim spelled(label + body) == spelled(label) + spelled(body)
}

pub fn group(words: [Word]) -> List<Block> {
  proved require layout.are_bare(words)
  claim wording_of(result) == layout.wording_of(words) and are_unpaired(result)

  groups = split_at_starts(words)
  counters = Set.of(groups.filter_map(members => labels.counter(members[0].text)))

  var blocks = List<Block>(), color_list: ColorList? = none
  for at, members in groups {
    invariant wording_of(blocks) == groups[..at].flat_map(each => layout.wording_of(each))

    first = members[0]
    parts = texts(members)
    (label, body) = if label_checks.allows_label(members, blocks.last(), counters) {
      split_label(parts, first.is_in_columns)
    } else {
      ("", parts)
    }

    is_underlined = groups.get(at + 1) is some(next)
      and next[0].line_number == first.line_number + 1
      and lines.is_rule(texts(next))

    var block = Block(label, body, first.line_number, first.indent, Setting(members, is_underlined))
    if blocks.last() is some(above) { color_list = color_lists.list_of(block, above, color_list) }
    if color_list is some(list) {
      setting = Setting { ..block.setting, color_field: list.field }
      block = Block(label, body, first.line_number, first.indent, setting)
    }

    blocks.push(block)
  }

  blocks
}

pub fn read(text: Str) -> List<Block> { group(layout.read_words(text)) }
