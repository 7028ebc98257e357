// Takes the label from a block if more than its own lines show that the number is a value. These
// are steps 4 to 6 of those that labels.stet lists, in that order.
import ./atoms
import ./blocks { Block, is_reread }
import ./cells
import ./charts { Row }
import ./headings { Heading }
import ./labels { Counter }
import ./layout { Word }
import ./wording

// Step 4: the rest of the document.

// In the row "Step ⇥ 2 ⇥ 2", the first 2 is a value like the second, and doesn't number the row.
fn is_named_row(words: [Word]) -> Bool {
  [name, _, third, ..] = words else return false
  name.is_in_table
    and labels.is_counter_name(name.text)
    and name.line.trim_start().cut('\t').0.trim() == name.text
    and atoms.has_numeral(third.text)
}

// For 2.5, that's 2.1, 2.4 or 2.6.
fn has_neighbor(counter: Counter, counters: Set<Counter>) -> Bool {
  [1, counter.position - 1, counter.position + 1].any(position => counters.has(Counter {
    ..counter,
    position,
  }))
}

// Whether a block's first words may be its label. `counters` has those that the document's blocks
// start with.
pub fn allows_label(words: [Word], above: read Block?, counters: Set<Counter>) -> Bool {
  if is_named_row(words) { return false }
  first = words[0]
  counter = labels.counter(first.text) else return true
  if not labels.is_ambiguous(first.text) and not labels.is_like_date(first.text) { return true }

  // The 2.5 in "2.5 Cotton tape" looks like a value, so something has to show that it's in a list.
  has_neighbor(counter, counters)
    or (first.line_role.is_between_items and above is some(item) and item.has_decimal_label())
}

// Step 5: the block's partner.

// Whether its number may be a value that wrapped from the item above. A color's code settles that.
fn is_doubtful(block: Block) -> Bool {
  block.line_role() is :may_start_item
    and not (block.is_in_color_list() and block.body().any(token => token.kind is :color))
}

// Whether the block is a row like "⇥ 2.Sew", whose partner fills the blank cell. A label comes
// before all of the cells, so that one would split the word.
fn has_cell_before_number(block: Block, partner: Block) -> Bool {
  if block.kind is not :row and partner.kind is not :row { return false }
  if wording.add_up(block.label(), " ") { return false }
  block.divided_line is some(line)
    and partner.divided_line is some(other)
    and cells.line_up(line, other) is some(columns)
    and cells.old_cells(columns).join("").starts_with(" ")
}

fn loses_label(block: Block, partner: Block) -> Bool {
  // A decimal that starts both versions of a block is a label in both, or in neither.
  if block.has_decimal_label() and partner.starts_with_decimal_value() { return true }
  if has_cell_before_number(block, partner) { return true }

  // A doubtful label is only one if it hasn't changed.
  (is_doubtful(block) or is_doubtful(partner)) and block.label().trim() != partner.label().trim()
}

pub fn check_pair(edit before: Block, edit after: Block) {
  claim is_reread(before, old before) and is_reread(after, old after)

  if loses_label(before, after) { before = before.unlabeled() }
  if loses_label(after, before) { after = after.unlabeled() }
}

// An added or deleted block has no partner to show that a doubtful label hasn't changed.
pub fn check_unpaired(edit block: Block) {
  claim is_reread(block, old block)

  if is_doubtful(block) { block = block.unlabeled() }
}

// Step 6: a chart's columns.

// The columns that the row's label is written in, starting with the first that has any text.
fn label_columns(block: Block, row: Row) -> List<Size> {
  size = cells.printed_size(block.label())
  first = row.line.ends.partition_point(end => end == 0)
  List.filled_by(
    row.line.ends.partition_point(end => end < size) + 1 - first,
    at => Size(first + at),
  )
}

// A label is compared apart from the cells, and before them. So it's only one in a column that
// names the row and stays in its place, with none of the other version's text before it.
pub fn check_in_chart(edit block: Block, row: Row, titles: [Heading], is_steady: fn(Size) -> Bool) {
  claim is_reread(block, old block)

  if block.label_tokens().is_empty() { return }
  if not label_columns(block, row).all(at => titles[at].kind is :name and is_steady(at)) {
    block = block.unlabeled()
  }
}
