// Decides which blocks are the items of a list that comes after a line such as "Colors:".
import ./blocks { Block }
import ./colors
import ./labels { Counter }
import ./tokens

// Enough for "Color code no. (s):**".
const field_tokens = 16

// A bullet has no counter.
data Item { counter: Counter?, indent: Size, is_like_heading: Bool }

// `field` is the words such as "Colors:". `last` is the latest item that isn't nested in another.
// An item with less than `min_indent` belongs to a list around this one.
pub type ColorList { pub readonly field: Text, last: Item, min_indent: Int }

fn item_of(block: Block) -> Item? {
  label = block.label()
  if label.is_empty() or label.starts_with("#") { return none }
  Item {
    counter: labels.leading_counter(label.words().list()),
    indent: block.indent,
    is_like_heading: block.kind is :heading,
  }
}

fn Item.can_follow(self, last: Item) -> Bool {
  now = @counter else return last.counter is none
  was = last.counter else return false
  if now.style != was.style { return false }

  // Letters have no sure order, since "i" may be a Roman numeral.
  if not now.is_number() { return true }

  // Numbers may be missing, but "4. PACKING" doesn't follow "1. RED for the body".
  step = now.position - was.position
  step is 0 | 1 | 10 or (step > 0 and (last.is_like_heading or not @is_like_heading))
}

// The word such as "color" and the colon that the block ends with.
fn closing_field(block: Block) -> Text? {
  tail = block.body().last_items(field_tokens)
  if not colors.is_colon((try tail.last_where(token => token.text != "*")).text) { return none }
  for at in reverse 0..tail.size {
    field = tokens.join(tail[at..])
    if colors.skip_field_name(field) == "" { return field }
  }

  none
}

// Returns the list that a block is an item of, given the block above it and that one's list.
pub fn list_of(block: Block, above: Block, take open: ColorList?) -> ColorList? {
  item = try item_of(block)
  if take open is some(list) and item.indent >= list.min_indent {
    if item.indent > list.last.indent { return list }
    if item.can_follow(list.last) { return ColorList { ..list, last: item } }
  }

  field = try closing_field(above)
  inner_indent = above.indent + if item_of(above) is none { 0 } else { 1 }
  ColorList { field, min_indent: min(item.indent, inner_indent), last: item }
}
