// Guesses how the text was wrapped, and so which lines with no label start a paragraph.
import unicode
import ./atoms
import ./line_breaks { LineBreak }
import ./lines { Line }

// Nobody wraps text wider than this, so a longer line is a whole paragraph.
const widest_wrap = 120

// A line that's shorter than this is unlikely to have been wrapped.
pub const narrowest_wrap = 40

// How a run of lines with no blank line among them was laid out.
pub type Wrapping { longest: Int, is_wrapped: Bool }

fn is_short(width: Int, longest: Int) -> Bool { width * 4 <= longest * 3 }

// The width of the longest line that the next one plainly continues, if any does.
pub fn wrap_width(lines: [Line]) -> Int? {
  var widths = List<Int>()
  for at in 1..lines.size {
    (previous, line) = (lines[at - 1], lines[at])
    if previous.words.is_empty() or line.words.is_empty() or line.has_label() { continue }
    starts_small = atoms.first_char(line.first_word()) is some(c) and unicode.is_lower(c)
    if starts_small and not line.is_alone() and previous.width <= widest_wrap {
      widths.push(previous.width)
    }
  }

  widths.max()
}

// `usual_width` is where the rest of the document is wrapped.
pub fn Wrapping.new(run: [Line], usual_width: Int?) -> Wrapping {
  longest = run.filter_map(line => if line.is_alone() { none } else { line.width }).max() else 0
  continued = if run.is_empty() { run } else { run[..run.size - 1] }
  cuts_sentences =
    continued.any(line => not is_short(line.width, longest) and not line.ending.may_end_sentence)
  fills_lines = usual_width is some(width) and longest <= width and not is_short(longest, width)
  Wrapping { longest, is_wrapped: longest <= widest_wrap and (cuts_sentences or fills_lines) }
}

// Whether the writer ended the previous line on purpose, and not because it was full.
pub fn Wrapping.starts_paragraph(self, at: LineBreak) -> Bool {
  (previous, line) = (at.previous(), at.below[0])
  if not atoms.starts_with_capital(line.first_word()) or at.is_in_token() { return false }
  if at.is_in_color_list() { return false }

  had_room = is_short(previous.width + 1 + line.first_word().char_count(), @longest)
  had_room
    or (previous.ending.may_end_sentence and not @is_wrapped)
    or (line.starts_field() and (previous.starts_field() or previous.width < narrowest_wrap))
}
