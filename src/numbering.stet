// Follows a document's lists, and decides by the lines around each line whether it starts a block.
// Wrapping can put a value where a label would be, as in "The stitch count is / 12. Use a new
// needle." This is step 2 of those that labels.stet lists, and `role` has its rules in their order.
import ./atoms
import ./labels { Counter }
import ./line_breaks { LineBreak }
import ./lines { Line }
import ./paragraphs { Wrapping }

// What a line does, by the lines around it.
pub table Role   | is_between_items: Bool {
  runs_on        | false
  starts_block   | false
  fits_between   | true   // it's an item because of its neighbors' numbers
  is_slipped_in  | true   // the same, but the item below continues the list as if it weren't there
  may_start_item | false  // it's shown as an item, but its number may be a value
}

// The last position that each list has reached, by its indent and its style.
pub type Lists { reached: Map<(Size, Text), Int> }

pub fn Lists.new() -> Lists { Lists { reached: Map() } }

pub fn Lists.follow(edit self, line: Line, role: Role) {
  if role is :runs_on | :is_slipped_in { return }
  counter = labels.leading_counter(line.parts) else return
  @reached[(line.indent, counter.style)] = counter.position
}

fn comes_after(position: Int, last: Int) -> Bool {
  position - last == 1 or (position - last == 10 and position % 10 == 0)
}

fn Lists.expects(self, indent: Size, counter: Counter) -> Bool {
  // If the numbers are lined up on the right, 9 is indented further than 10.
  outdent = if counter.position is 10 | 100 { 1 } else { 0 }
  for last_indent in indent..=indent + outdent {
    last = @reached.get((Size(last_indent), counter.style)) else continue
    if comes_after(counter.position, last) { return true }
  }

  false
}

// The role of the line after the break. The rules go from the surest to the least sure, so that a
// number is only left in doubt if nothing better shows that it's a label.
pub fn role(at: LineBreak, wrapping: Wrapping, lists: Lists) -> Role {
  if at.above.is_empty() or plainly_starts_block(at, wrapping, lists) { return :starts_block }
  role_between_items(at, wrapping, lists) else role_after_skip(at, lists) else :runs_on
}

// The first rule only looks back.
fn plainly_starts_block(at: LineBreak, wrapping: Wrapping, lists: Lists) -> Bool {
  previous = at.previous()
  if labels.is_heading_sign(previous.first_word()) { return true }
  if previous.is_alone() or at.below[0].is_alone() { return not at.is_before_wrapped_unit() }
  if at.is_before_label() { return plainly_starts_item(at, wrapping, lists) }
  wrapping.starts_paragraph(at)
}

// A line that starts like an item is one after a sentence's end, or if it starts or continues a
// list. Only the surest hint of a value keeps a sentence's end from counting.
fn plainly_starts_item(at: LineBreak, wrapping: Wrapping, lists: Lists) -> Bool {
  (previous, line) = (at.previous(), at.below[0])
  follows_stop = previous.ending.may_end_sentence
  follows_colon = previous.ending is :colon
  expects_value = at.calls_for_value(:announced)
  if follows_stop and not expects_value { return true }
  if labels.is_bullet(line.first_word()) {
    return follows_colon or labels.is_bullet(at.above[0].first_word()) or not at.is_in_token()
  }

  is_named = labels.is_counter_name(line.first_word())
  if is_named and (follows_stop or wrapping.starts_paragraph(at)) { return true }

  counter = labels.leading_counter(line.parts) else return true

  // Sewing operations are often numbered in tens.
  follows_title = at.above.size == 1
    and not previous.has_label()
    and previous.width < paragraphs.narrowest_wrap
    and atoms.is_all_capitals(previous.text)
    and not expects_value
  starts_list =
    counter.position == 1 or ((follows_colon or follows_title) and counter.position == 10)
  starts_list or lists.expects(line.indent, counter)
}

// The second rule: in a list with no full stops, a line is an item if its number fits between those
// of the items straight above and below it, as in "10. Cut / 15. Sew / 20. Hem". A change to that
// number won't be listed, so any hint of a value and any kind of full stop rule it out.
fn role_between_items(at: LineBreak, wrapping: Wrapping, lists: Lists) -> Role? {
  line = at.below[0]
  counter = try line.counter()
  upper = at.above[try find_item_above(at, counter.style)]
  if not (try upper.counter()).can_precede(counter) { return none }
  if at.calls_for_value(:color_word) { return none }

  end = item_end(at.below, counter, wrapping, lists)
  lower = try end.below.first()
  next = try lower.counter()
  if not counter.can_precede(next) { return none }
  if line.is_under(upper) and line.is_under(lower) { return none }
  if end.previous().ending.has_full_stop { return none }
  if item_end(end.below, next, wrapping, lists).previous().ending.has_full_stop { return none }

  if lists.expects(lower.indent, next) { :is_slipped_in } else { :fits_between }
}

// Finds the item straight above, if it has this style. A list's first may have run into its title.
fn find_item_above(at: LineBreak, style: Str) -> Size? {
  above = at.above
  if above[0].counter()?.style == style { return 0 }
  found = try above.find_last_where(line => line.counter() is not none)
  if above[found].counter()?.style != style { return none }
  start = LineBreak { above: above[..found], below: above[found..] }
  if start.calls_for_value(:color_word) { none } else { found }
}

// Given lines that start with an item that has this counter, returns the break at the item's end.
fn item_end(run: [Line], counter: Counter, wrapping: Wrapping, lists: Lists) -> LineBreak {
  for size in 1..run.size {
    end = LineBreak { above: run[..size], below: run[size..] }
    if plainly_starts_block(end, wrapping, lists) { return end }
    next = run[size].counter() else continue
    if run[size].is_under(run[0]) or find_item_above(end, next.style) is none { continue }
    if comes_after(next.position, counter.position) { return end }
    if not end.calls_for_value(:color_word) { return end }
  }

  LineBreak { above: run, below: [] }
}

// The third rule: a list with no full stops may skip a number, as in "1. Cut / 3. Sew". Such a
// number stays in doubt, and is listed if it changes. So this rule is slower than the second to
// rule one out: it passes over a :color_word, and a full stop inside brackets or quotes.
fn role_after_skip(at: LineBreak, lists: Lists) -> Role? {
  (opener, below) = (at.above[0], at.below)
  line = below[0]
  counter = try labels.leading_counter(line.parts)
  if not line.has_label() or not opener.has_label() or opener.indent != line.indent { return none }
  if at.calls_for_value(:unfinished) { return none }

  // A letter is no value, so there's no doubt about it.
  as_item: Role = if counter.is_number() { :may_start_item } else { :starts_block }

  // The next item settles it, if that goes on from this line or from the list above it.
  end = 1 + (below[1..].find_where(each => each.has_label()) else below.size - 1)
  if below.get(end) is some(item)
      and labels.leading_counter(item.parts) is some(next)
      and next.style == counter.style {
    if comes_after(next.position, counter.position) { return as_item }
    if lists.expects(item.indent, next) { return none }
  }

  is_sentence = below[..end].any(each => each.ending is :full_stop | :abbreviation)
  is_like_opener = labels.leading_counter(opener.parts)?.style == counter.style
  if is_like_opener and (not is_sentence or line.has_code_after_label()) { as_item } else { none }
}
