// Splits a document into words, and decides where each heading, list item and paragraph starts.
import unicode
import ./atoms
import ./colors
import ./endings { Ending }
import ./footers
import ./labels
import ./lines { EmptyRows, Line }
import ./measurements
import ./plain_cells
import ./row_spotting
import ./tokens
import ./wording

pub data Word {
  text: Str,
  line: Str,
  line_word_count: Size,
  line_number: Int,
  indent: Size,
  is_in_table: Bool,
  is_in_columns: Bool,  // like `is_in_table`, but counting a label as a cell
  divider_count: Int,   // its line's bars or tabs, or 0 if the line may be wrapped text
  starts_plain_cell: Bool,
  line_role: Role,     // what its line was found to be, which later steps don't change
  starts_block: Bool,  // at first as `line_role` says, but the other version may move a start
  is_in_footer: Bool,
  is_under_headings: Bool = false,  // whether its line has a cell for each of a chart's headings
}

// Nobody wraps text wider than this, so a longer line is a whole paragraph.
const widest_wrap = 120

// A line that's shorter than this is unlikely to have been wrapped.
const narrowest_wrap = 40

// How many words on each side of a line's end are looked at for a token that it interrupts.
const token_words = 4

// The end of a line, with the lines of its block so far, and those that follow it.
data LineBreak { above: [Line], below: [Line] }

fn LineBreak.previous(self) -> read Line { @above[@above.size - 1] }

// The first words after the break. In a narrow column they can take several lines.
fn LineBreak.head(self) -> List<Str> {
  var head = copy @below[0].words.first_items(token_words)
  for line in @below.first_items(token_words)[1..] {
    if head.size >= token_words or line.has_label() or line.is_alone() { break }
    head.extend(line.words.first_items(token_words - head.size))
  }

  head
}

// What shows that a decimal is a label may be on the next line, as in "2.3 24 / pcs".
fn LineBreak.is_before_label(self) -> Bool {
  line = @below[0]
  line.has_label()
    or (line.words.size > 1
      and labels.is_ambiguous(line.first_word())
      and labels.size(@head(), line.has_columns) > 0)
}

// Whether a token, such as "12 SPI" or "Pantone 186 C", runs on past the break.
fn LineBreak.is_in_token(self) -> Bool {
  tail = @above.last_items(token_words).flat_map(line => line.words)
  tokens.across(tail.last_items(token_words).join(" "), @head().join(" ")) is not none
}

// Whether the line starts with a code that words such as "color no" call for.
fn LineBreak.is_before_color(self) -> Bool {
  tail = @above.last_items(token_words).flat_map(line => line.words).last_items(token_words)
  text = "{tail.join(" ")} {@below[0].first_word()}".replace("*", "")
  tokens.tokenize(text).last_where(token => token.kind is not :punctuation)?.kind == :color
}

// The signs that the words above a break call for a value below it, with the surest first.
type Hint =
  | announced   // "Quantity:" or "Use needle No."
  | unfinished  // "The count is", or a value that runs on, as in "Pantone / 186."
  | color_word  // "Use color no"

// Whether there's a hint that's at least as sure as the `weakest`.
fn LineBreak.calls_for_value(self, weakest: Hint) -> Bool {
  ending = @previous().ending
  match weakest {
    :announced => ending is :colon | :abbreviation
    :unfinished => @calls_for_value(:announced) or ending is :open or @is_in_token()
    :color_word => @calls_for_value(:unfinished) or @is_before_color()
  }
}

// Whether the line starts with a code that the "Color:" above it calls for. A line such as
// "BODY: NVY" or "ALL PARTS MUST MATCH" stands by itself.
fn LineBreak.is_in_color_list(self) -> Bool {
  line = @below[0]
  is_phrase = line.words is [first, second, ..]
    and atoms.last_char(first) is some(c)
    and unicode.is_letter(c)
    and colors.is_in_capitals(atoms.split(second).0)
  if is_phrase or line.starts_field() or not colors.is_in_capitals(line.first_word()) {
    return false
  }

  tail = @above.last_items(token_words).flat_map(each => each.words).join(" ")
  tokens.awaits_color(tail)
}

// The last position that each list has reached, by its indent and its style.
type Lists = Map<(Size, Text), Int>

fn comes_after(position: Int, last: Int) -> Bool {
  position - last == 1 or (position - last == 10 and position % 10 == 0)
}

fn continues_list(lists: Lists, indent: Size, counter: labels.Counter) -> Bool {
  // If the numbers are lined up on the right, 9 is indented further than 10.
  outdent = if counter.position is 10 | 100 { 1 } else { 0 }
  for last_indent in indent..=indent + outdent {
    last = lists.get((Size(last_indent), counter.style)) else continue
    if comes_after(counter.position, last) { return true }
  }

  false
}

// Whether a line that starts like a list item is one. Wrapping can also put a number there, as in
// "The stitch count is / 12. Use a new needle."
fn LineBreak.starts_item(self, wrapping: Wrapping, lists: Lists) -> Bool {
  opener = @above[0]
  previous = @previous()
  line = @below[0]
  follows_colon = previous.ending is :colon
  expects_value = @calls_for_value(:announced)
  if previous.ending.may_end_sentence and not expects_value { return true }
  if labels.is_bullet(line.first_word()) {
    return follows_colon or labels.is_bullet(opener.first_word()) or not @is_in_token()
  }

  is_named = labels.is_counter_name(line.first_word())
  if is_named and (previous.ending.may_end_sentence or @starts_paragraph(wrapping)) { return true }

  counter = labels.leading_counter(line.parts) else return true

  // Sewing operations are often numbered in tens.
  follows_title = @above.size == 1
    and not previous.has_label()
    and previous.width < narrowest_wrap
    and atoms.is_all_capitals(previous.text)
    and not expects_value
  starts_list =
    counter.position == 1 or ((follows_colon or follows_title) and counter.position == 10)
  starts_list or continues_list(lists, line.indent, counter)
}

// A list with no full stops may skip a number, as in "1. Cut / 3. Sew". If the line looks like such
// an item, returns its counter.
fn LineBreak.skipping_counter(self, lists: Lists) -> labels.Counter? {
  (opener, line) = (@above[0], @below[0])
  counter = try labels.leading_counter(line.parts)
  if not line.has_label() or not opener.has_label() or opener.indent != line.indent { return none }
  if @calls_for_value(:unfinished) { return none }

  end = 1 + (@below[1..].find_where(each => each.has_label()) else @below.size - 1)
  if @below.get(end) is some(item) and labels.leading_counter(item.parts) is some(next) {
    if next.style == counter.style and comes_after(next.position, counter.position) {
      return counter
    }

    if continues_list(lists, item.indent, next) and next.style == counter.style { return none }
  }

  is_sentence = @below[..end].any(each => each.ending is :full_stop | :abbreviation)
  is_like_opener = labels.leading_counter(opener.parts)?.style == counter.style
  if is_like_opener and (not is_sentence or line.has_code_after_label()) { counter } else { none }
}

// How a run of lines with no blank line among them was laid out.
data Wrapping { longest: Int, is_wrapped: Bool }

fn is_short(width: Int, longest: Int) -> Bool { width * 4 <= longest * 3 }

// The width of the longest line that the next one plainly continues, if any does.
fn wrap_width(lines: [Line]) -> Int? {
  var widths = List<Int>()
  for at in 1..lines.size {
    (previous, line) = (lines[at - 1], lines[at])
    if previous.words.is_empty() or line.words.is_empty() or line.has_label() { continue }
    starts_small = atoms.first_char(line.first_word()) is some(c) and unicode.is_lower(c)
    if starts_small and not line.is_alone() and previous.width <= widest_wrap {
      widths.push(previous.width)
    }
  }

  widths.max()
}

// `usual_width` is where the rest of the document is wrapped.
fn wrapping_of(run: [Line], usual_width: Int?) -> Wrapping {
  longest = run.filter_map(line => if line.is_alone() { none } else { line.width }).max() else 0
  continued = if run.is_empty() { run } else { run[..run.size - 1] }
  cuts_sentences =
    continued.any(line => not is_short(line.width, longest) and not line.ending.may_end_sentence)
  fills_lines = usual_width is some(width) and longest <= width and not is_short(longest, width)
  Wrapping { longest, is_wrapped: longest <= widest_wrap and (cuts_sentences or fills_lines) }
}

// Whether the writer ended the previous line on purpose, and not because it was full.
fn LineBreak.starts_paragraph(self, wrapping: Wrapping) -> Bool {
  previous = @previous()
  line = @below[0]
  if not atoms.starts_with_capital(line.first_word()) or @is_in_token() { return false }
  if @is_in_color_list() { return false }

  had_room = is_short(previous.width + 1 + line.first_word().char_count(), wrapping.longest)
  had_room
    or (previous.ending.may_end_sentence and not wrapping.is_wrapped)
    or (line.starts_field() and (previous.starts_field() or previous.width < narrowest_wrap))
}

// Text that has tabs or wide gaps in it looks like a row, but may still be wrapped, as in
// "Finish ⇥ Turn the hem up by 2 / cm and press it".
fn wraps_before_unit(previous: Line, line: Line) -> Bool {
  [.., word, number] = previous.parts else return false
  content = line.text.trim_start()
  measurements.starts_with_sure_unit(line.first_word())
    and not (previous.text.has('|') or content.has('|') or content.has('\t'))
    and not line.words.first_items(2).any(each => atoms.has_numeral(each))
    and not atoms.has_numeral(word)
    and (previous.text.cut_last('\t').1 else previous.text).words().count() > 1
    and tokens.across(number, line.first_word()) is not none
}

fn LineBreak.starts_block(self, wrapping: Wrapping, lists: Lists) -> Bool {
  previous = @previous()
  line = @below[0]
  if labels.is_heading_sign(previous.first_word()) { return true }
  if previous.is_alone() or line.is_alone() { return not wraps_before_unit(previous, line) }
  if @is_before_label() { return @starts_item(wrapping, lists) }
  @starts_paragraph(wrapping)
}

// Finds the item straight above, if it has this style. A list's first may have run into its title.
fn LineBreak.find_item_above(self, style: Str) -> Size? {
  if @above[0].counter()?.style == style { return 0 }
  at = try @above.find_last_where(line => line.counter() is not none)
  if @above[at].counter()?.style != style { return none }
  if LineBreak { above: @above[..at], below: @above[at..] }.calls_for_value(:color_word) {
    none
  } else {
    at
  }
}

// Given lines that start with an item that has this counter, returns the break at the item's end.
fn item_end(lines: [Line], counter: labels.Counter, wrapping: Wrapping, lists: Lists) -> LineBreak {
  for size in 1..lines.size {
    end = LineBreak { above: lines[..size], below: lines[size..] }
    if end.starts_block(wrapping, lists) { return end }
    next = lines[size].counter() else continue
    if lines[size].is_under(lines[0]) or end.find_item_above(next.style) is none { continue }
    if comes_after(next.position, counter.position) or not end.calls_for_value(:color_word) {
      return end
    }
  }

  LineBreak { above: lines, below: [] }
}

// What a line does, by the lines around it.
pub table Role   | is_between_items: Bool {
  runs_on        | false
  starts_block   | false
  fits_between   | true   // it's an item because of its neighbors' numbers
  is_slipped_in  | true   // the same, but the item below continues the list as if it weren't there
  may_start_item | false  // it's shown as an item, but its number may be a value
}

// In a list with no full stops, a line is an item if its number fits between those of the items
// straight above and below it, as in "10. Cut / 15. Sew / 20. Hem".
fn LineBreak.role_between_items(self, wrapping: Wrapping, lists: Lists) -> Role? {
  line = @below[0]
  counter = try line.counter()
  upper = @above[try @find_item_above(counter.style)]
  if not (try upper.counter()).can_precede(counter) or @calls_for_value(:color_word) { return none }

  end = item_end(@below, counter, wrapping, lists)
  lower = try end.below.first()
  next = try lower.counter()
  if not counter.can_precede(next) or (line.is_under(upper) and line.is_under(lower)) {
    return none
  }

  if end.previous().ending.has_full_stop { return none }
  if item_end(end.below, next, wrapping, lists).previous().ending.has_full_stop { return none }

  if continues_list(lists, lower.indent, next) { :is_slipped_in } else { :fits_between }
}

fn LineBreak.role(self, wrapping: Wrapping, lists: Lists) -> Role {
  if @above.is_empty() or @starts_block(wrapping, lists) { return :starts_block }
  if @role_between_items(wrapping, lists) is some(role) { return role }
  counter = @skipping_counter(lists) else return :runs_on
  if counter.is_number() { :may_start_item } else { :starts_block }
}

pub spec fn wording_of(words: [Word]) -> [Int] { words.flat_map(word => wording.of(word.text)) }

// Whether no word holds any of the white space that it was laid out with.
pub spec fn are_bare(words: [Word]) -> Bool {
  every word in words { wording.is_single_spaced(word.text) }
}

proof fn blank_lines_have_no_words(all: [Line]) {
  claim all.split_where(line => line.words.is_empty()).flat_map(run => lines.wording_of(run))
    == lines.wording_of(all)
  decreases all.size

  if all.find_where(line => line.words.is_empty()) is some(end) {
    blank_lines_have_no_words(all[end + 1..])
    prove all == all[..end] + [all[end]] + all[end + 1..]
  }
}

// Returns every word of the text, in order. A byte order mark isn't part of the first.
pub fn read_words(text: Str, empty_rows: EmptyRows = EmptyRows {}) -> List<Word> {
  claim wording_of(result) == wording.of(text.trim_prefix("\u{feff}"))
  claim are_bare(result)

  all = lines.read(text, empty_rows)
  usual_width = wrap_width(all)
  var words = List<Word>(), lists = Lists()
  runs = all.split_where(line => line.words.is_empty())
  proof blank_lines_have_no_words(all)
  for count, run in runs {
    invariant wording_of(words) == runs[..count].flat_map(each => lines.wording_of(each))

    spec above_run = wording_of(words)
    wrapping = wrapping_of(run, usual_width)
    is_framed = run.all(line => not line.text.has('|') or row_spotting.is_framed(line))
    is_footer = run is [only] and footers.ends_with_page_count(only.words)
    var opener = 0
    for at, line in run {
      invariant wording_of(words) == above_run + lines.wording_of(run[..at])

      prove lines.has_bare_words(line)  // Without this step, the proof needs the longer search.
      spec above_line = wording_of(words)
      role = LineBreak { above: run[opener..at], below: run[at..] }.role(wrapping, lists)
      is_start = role is not :runs_on
      if is_start {
        opener = at
        if role is not :is_slipped_in and labels.leading_counter(line.parts) is some(counter) {
          lists[(line.indent, counter.style)] = counter.position
        }
      }

      divider_count = row_spotting.divider_count(line, is_framed)
      plain_starts = plain_cells.starts(line.text)
      for index, word in line.words {
        invariant wording_of(words) == above_line + wording.of_all(line.words[..index])

        words.push(Word {
          text: word,
          line: line.text,
          line_word_count: line.words.size,
          line_number: line.number,
          indent: line.indent,
          is_in_table: line.is_table_row,
          is_in_columns: line.has_columns,
          divider_count,
          starts_plain_cell: plain_starts.has(index),
          line_role: role,
          starts_block: is_start and index == 0,
          is_in_footer: is_footer,
        })
      }
    }
  }

  words
}
