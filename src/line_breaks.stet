// Reads the words on each side of a line's end, for signs that they belong together.
import unicode
import ./atoms
import ./colors
import ./labels
import ./lines { Line }
import ./measurements
import ./tokens

// How many words on each side of a line's end are looked at for a token that it interrupts.
const token_words = 4

// The end of a line, with the lines of its block so far, and those that follow it.
pub data LineBreak { above: [Line], below: [Line] }

pub fn LineBreak.previous(self) -> read Line { @above[@above.size - 1] }

// The first words after the break. In a narrow column they can take several lines.
fn LineBreak.head(self) -> List<Str> {
  var head = copy @below[0].words.first_items(token_words)
  for line in @below.first_items(token_words)[1..] {
    if head.size >= token_words or line.has_label() or line.is_alone() { break }
    head.extend(line.words.first_items(token_words - head.size))
  }

  head
}

// What shows that a decimal is a label may be on the next line, as in "2.3 24 / pcs".
pub fn LineBreak.is_before_label(self) -> Bool {
  line = @below[0]
  line.has_label()
    or (line.words.size > 1
      and labels.is_ambiguous(line.first_word())
      and labels.size(@head(), line.has_columns) > 0)
}

// Whether a token, such as "12 SPI" or "Pantone 186 C", runs on past the break.
pub fn LineBreak.is_in_token(self) -> Bool {
  tail = @above.last_items(token_words).flat_map(line => line.words)
  tokens.across(tail.last_items(token_words).join(" "), @head().join(" ")) is not none
}

// Whether the line starts with a code that words such as "color no" call for.
fn LineBreak.is_before_color(self) -> Bool {
  tail = @above.last_items(token_words).flat_map(line => line.words).last_items(token_words)
  text = "{tail.join(" ")} {@below[0].first_word()}".replace("*", "")
  tokens.tokenize(text).last_where(token => token.kind is not :punctuation)?.kind == :color
}

// The signs that the words above a break call for a value below it, with the surest first.
pub type Hint =
  | announced   // "Quantity:" or "Use needle No."
  | unfinished  // "The count is", or a value that runs on, as in "Pantone / 186."
  | color_word  // "Use color no"

// Whether there's a hint that's at least as sure as the `weakest`.
pub fn LineBreak.calls_for_value(self, weakest: Hint) -> Bool {
  ending = @previous().ending
  match weakest {
    :announced => ending is :colon | :abbreviation
    :unfinished => @calls_for_value(:announced) or ending is :open or @is_in_token()
    :color_word => @calls_for_value(:unfinished) or @is_before_color()
  }
}

// Whether the line starts with a code that the "Color:" above it calls for. A line such as
// "BODY: NVY" or "ALL PARTS MUST MATCH" stands by itself.
pub fn LineBreak.is_in_color_list(self) -> Bool {
  line = @below[0]
  is_phrase = line.words is [first, second, ..]
    and atoms.last_char(first) is some(c)
    and unicode.is_letter(c)
    and colors.is_in_capitals(atoms.split(second).0)
  if is_phrase or line.starts_field() or not colors.is_in_capitals(line.first_word()) {
    return false
  }

  tail = @above.last_items(token_words).flat_map(each => each.words).join(" ")
  tokens.awaits_color(tail)
}

// Text that has tabs or wide gaps in it looks like a row, but may still be wrapped, as in
// "Finish ⇥ Turn the hem up by 2 / cm and press it".
pub fn LineBreak.is_before_wrapped_unit(self) -> Bool {
  (previous, line) = (@previous(), @below[0])
  [.., word, number] = previous.parts else return false
  content = line.text.trim_start()
  measurements.starts_with_sure_unit(line.first_word())
    and not (previous.text.has('|') or content.has('|') or content.has('\t'))
    and not line.words.first_items(2).any(each => atoms.has_numeral(each))
    and not atoms.has_numeral(word)
    and (previous.text.cut_last('\t').1 else previous.text).words().count() > 1
    and tokens.across(number, line.first_word()) is not none
}
