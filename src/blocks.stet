// Groups a document's words into blocks, which are the units that are paired between versions.
import ./atoms
import ./colors
import ./labels
import ./layout { Word }
import ./tokens { Token }

pub type Kind = heading | item | row | paragraph

// If the block has a label, that's its first token, along with the space after it.
pub data Block { kind: Kind, line_number: Int, indent: Size, tokens: List<Token> }

const max_heading_words = 8

// The number of tokens in the label, which is 0 or 1.
pub fn label_size(tokens: [Token]) -> Size {
  if tokens.first() is some(first) and first.kind is :label { 1 } else { 0 }
}

pub fn Block.label(self) -> Text { tokens.join(@tokens[..label_size(@tokens)]) }

pub fn Block.body(self) -> [Token] { @tokens[label_size(@tokens)..] }

pub fn Block.text(self) -> Text { tokens.join(@tokens) }

// A title is short, and isn't a sentence.
fn is_title(words: [Str], is_numbered: Bool) -> Bool {
  last = words[words.size - 1]
  if words.size > max_heading_words or layout.ends_sentence(last.trim_suffix(":")) { return false }
  if words[..words.size - 1].any(word => word.ends_with(":")) { return false }

  text = words.join(" ")
  is_title_case = words.all(
    word => word.size < 4 or not atoms.has_letter(word) or atoms.starts_with_capital(word)
  )

  // A title has no values, except that a section may be named for a colorway: "NVY/WHT TRIMS".
  values = tokens.tokenize(text).filter(token => token.kind is :quantity | :color)
  values.all(value => is_title_case and value.kind is :color and colors.is_joined_code(value.text))
    and atoms.starts_with_capital(text)
    and (is_title_case or not is_numbered)
}

fn kind_of(words: [Str], label_size: Size, is_in_table: Bool, is_underlined: Bool) -> Kind {
  if is_in_table { return :row }
  if is_underlined or labels.is_heading_sign(words[0]) { return :heading }
  if labels.is_bullet(words[0]) { return :item }
  if is_title(words[label_size..], label_size > 0) { return :heading }
  if label_size > 0 { :item } else { :paragraph }
}

// "2.5 Cotton tape" is numbered only if another block starts with a number such as 2.4. `styles`
// counts the blocks that start with each style of counter.
fn is_lone_decimal(word: Str, styles: Map<Text, Int>) -> Bool {
  counter = labels.counter(word) else return false
  labels.is_ambiguous(word) and counter.position != 1 and styles.get(counter.style) == 1
}

fn split_at_starts(words: [Word]) -> List<[Word]> {
  var groups = List<[Word]>(), start = 0
  for end in 1..=words.size {
    if end == words.size or words[end].starts_block {
      groups.push(words[start..end])
      start = end
    }
  }

  groups
}

fn texts(words: [Word]) -> List<Str> { words.map(word => word.text) }

pub fn group(words: [Word]) -> List<Block> {
  groups = split_at_starts(words)
  var styles = Map<Text, Int>()
  for members in groups {
    if labels.counter(members[0].text) is some(counter) { styles.increment(counter.style) }
  }

  var blocks = List<Block>()
  for at, members in groups {
    first = members[0]
    parts = texts(members)
    size = if is_lone_decimal(first.text, styles) { 0 } else { labels.size(parts) }
    is_underlined = groups.get(at + 1) is some(next)
      and next[0].line_number == first.line_number + 1
      and layout.is_rule(texts(next))

    var all = List<Token>()
    if size > 0 {
      all.push(Token { text: "{parts[..size].join(" ")} ", kind: :label })
    }

    all.append(tokens.tokenize(parts[size..].join(" "), first.is_in_table))
    blocks.push(Block {
      kind: kind_of(parts, size, first.is_in_table, is_underlined),
      line_number: first.line_number,
      indent: first.indent,
      tokens: all,
    })
  }

  blocks
}

pub fn read(text: Str) -> List<Block> { group(layout.read_words(text)) }
