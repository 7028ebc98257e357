// Groups a document's words into blocks, which are the units that are paired between versions.
import unicode
import ./atoms
import ./cells
import ./colors
import ./labels
import ./layout { Word }
import ./tokens { Token }

pub type Kind = heading | item | row | paragraph

// If the block has a label, that's its first token, along with the space after it.
pub data Block {
  kind: Kind,
  line_number: Int,
  indent: Size,
  tokens: List<Token>,
  divided_line: Text?,         // if it's one line with bars or tabs, that line without its label
  cell_ends: List<Size> = [],  // positions in `tokens`, if it's to be compared cell by cell
}

const max_heading_words = 8

// The number of tokens in the label, which is 0 or 1.
pub fn label_size(tokens: [Token]) -> Size {
  if tokens.first() is some(first) and first.kind is :label { 1 } else { 0 }
}

pub fn Block.label(self) -> Text { tokens.join(@tokens[..label_size(@tokens)]) }

pub fn Block.body(self) -> [Token] { @tokens[label_size(@tokens)..] }

pub fn Block.text(self) -> Text { tokens.join(@tokens) }

// A title is short, and isn't a sentence.
fn is_title(words: [Str], is_numbered: Bool) -> Bool {
  last = words[words.size - 1]
  if words.size > max_heading_words or layout.ends_sentence(last.trim_suffix(":")) { return false }
  if words[..words.size - 1].any(word => word.ends_with(":")) { return false }

  text = words.join(" ")
  is_title_case = words.all(
    word => word.size < 4 or not atoms.has_letter(word) or atoms.starts_with_capital(word)
  )

  // A title has no values, except that a section may be named for a colorway: "NVY/WHT TRIMS".
  values = tokens.tokenize(text).filter(token => token.kind is :quantity | :color)
  values.all(value => is_title_case and value.kind is :color and colors.is_joined_code(value.text))
    and atoms.starts_with_capital(text)
    and (is_title_case or not is_numbered)
}

fn kind_of(words: [Str], label_size: Size, is_in_table: Bool, is_underlined: Bool) -> Kind {
  if is_in_table { return :row }
  if is_underlined or labels.is_heading_sign(words[0]) { return :heading }
  if labels.is_bullet(words[0]) { return :item }
  if is_title(words[label_size..], label_size > 0) { return :heading }
  if label_size > 0 { :item } else { :paragraph }
}

// "2.5 Cotton tape" is numbered only if another block starts with a number such as 2.4. `styles`
// counts the blocks that start with each style of counter.
fn is_lone_decimal(word: Str, styles: Map<Text, Int>) -> Bool {
  counter = labels.counter(word) else return false
  labels.is_ambiguous(word) and counter.position != 1 and styles.get(counter.style) == 1
}

// In the row "Step ⇥ 2 ⇥ 2", the first 2 is a value like the second, and doesn't number the row.
fn is_named_row(words: [Word]) -> Bool {
  [name, _, third, ..] = words else return false
  name.is_in_table
    and labels.is_counter_name(name.text)
    and name.line.trim_start().cut('\t').0.trim() == name.text
    and atoms.has_numeral(third.text)
}

fn split_at_starts(words: [Word]) -> List<[Word]> {
  var groups = List<[Word]>(), start = 0
  for end in 1..=words.size {
    if end == words.size or words[end].starts_block {
      groups.push(words[start..end])
      start = end
    }
  }

  groups
}

fn texts(words: [Word]) -> List<Str> { words.map(word => word.text) }

fn divided_line(words: [Word], label_size: Size) -> Text? {
  line = words[0].line
  if not (line.has('|') or line.has('\t')) or unicode.words(line) != texts(words) { return none }

  var gaps = "", rest = line
  for word in words[..label_size] {
    (gap, after_gap) = unicode.split_prefix_where(rest, c => c.is_space())
    gaps.add(gap)
    rest = after_gap[word.text.size..]
  }

  gaps + rest
}

pub fn group(words: [Word]) -> List<Block> {
  groups = split_at_starts(words)
  var styles = Map<Text, Int>()
  for members in groups {
    if labels.counter(members[0].text) is some(counter) { styles.increment(counter.style) }
  }

  var blocks = List<Block>()
  for at, members in groups {
    first = members[0]
    parts = texts(members)
    is_unlabeled = is_lone_decimal(first.text, styles) or is_named_row(members)
    size = if is_unlabeled { 0 } else { labels.size(parts) }
    is_underlined = groups.get(at + 1) is some(next)
      and next[0].line_number == first.line_number + 1
      and layout.is_rule(texts(next))

    var all = List<Token>()
    if size > 0 {
      all.push(Token { text: "{parts[..size].join(" ")} ", kind: :label })
    }

    all.append(tokens.tokenize(parts[size..].join(" "), first.is_in_table))
    blocks.push(Block {
      kind: kind_of(parts, size, first.is_in_table, is_underlined),
      line_number: first.line_number,
      indent: first.indent,
      tokens: all,
      divided_line: divided_line(members, size),
    })
  }

  blocks
}

pub fn read(text: Str) -> List<Block> { group(layout.read_words(text)) }

// Reads the tokens again, with no need to guess at the cells: "12 ⇥ 050" is two numbers, and a cell
// that holds "1 200" is one.
fn Block.cut_into(edit self, row: [Text]) {
  @tokens.truncate(label_size(@tokens))
  @cell_ends.clear()
  for cell in tokens.tokenize_cells(row) {
    @tokens.append(cell)
    @cell_ends.push(@tokens.size)
  }
}

// For a row that has no partner with as many cells. It's compared word by word, but its values
// still end where its cells do.
pub fn Block.read_own_cells(edit self) {
  if @kind is not :row { return }
  line = @divided_line else return
  columns = cells.line_up(line, line) else panic("a row has as many cells as itself")
  @cut_into(columns.map(column => column.before))
  @cell_ends.clear()
}

// If two versions of a row have the same number of cells, has them compared cell by cell.
pub fn line_up_cells(edit before: Block, edit after: Block) {
  if before.kind is not :row and after.kind is not :row { return }
  old_line = before.divided_line else return
  new_line = after.divided_line else return
  if old_line == new_line { return }

  if cells.line_up(old_line, new_line) is some(columns) {
    before.cut_into(columns.map(column => column.before))
    after.cut_into(columns.map(column => column.after))
  } else if before.text() != after.text() {
    before.read_own_cells()
    after.read_own_cells()
  }
}
