// A numbered line that doesn't continue its list may be wrapped text, so the layout runs it into
// the line above. This sets it apart again if the other version shows that it's an item.
// It's step 3 of those that labels.stet lists.
import ./labels
import ./layout { Word }

// Some words of a version, by their positions.
data Span { start: Size, end: Size }

fn Span.texts(self, words: [Word]) -> List<Str> { words[@start..@end].map(word => word.text) }

fn is_numbered(words: [Word]) -> Bool {
  opening = labels.spaced(words.first_items(labels.deciding_words).map(word => word.text))
  labels.leading_counter(opening) is not none and labels.size(opening, words[0].is_in_columns) > 0
}

fn is_run_in(words: [Word], at: Int) -> Bool {
  not words[at].starts_block
    and words[at].line_number != words[at - 1].line_number
    and is_numbered(words[at..])
}

// Cuts the words where each block starts, and wherever else `is_cut` says.
fn spans(words: [Word], is_cut: fn(Int) -> Bool) -> List<Span> {
  var found = List<Span>(), start = 0
  for end in 1..=words.size {
    if end == words.size or words[end].starts_block or is_cut(end) {
      found.push(Span { start, end })
      start = end
    }
  }

  found
}

fn first_part(word: Str) -> Str { labels.cut_number(word)?.0 else word }

// How many lines start with each word or label.
fn line_starts(words: [Word]) -> Map<Str, Int> {
  var counts = Map<Str, Int>()
  for line in words.chunks_by(word => word.line_number) {
    counts.increment(first_part(line[0].text))
  }

  counts
}

// Returns the run-in lines that start or follow a block that only the other version has by itself.
fn lost_starts(words: [Word], other: [Word]) -> List<Size> {
  candidates = spans(words, at => is_run_in(words, at))
  if candidates.all(span => words[span.start].starts_block) { return [] }

  // Text that was only rewrapped is shown in its new layout.
  if words.map(word => word.text) == other.map(word => word.text) { return [] }

  // How many more such blocks the other version has.
  var surplus = Map<List<Str>, Int>()
  for block in spans(other, _ => false) { surplus.get_or_insert(block.texts(other), 0) += 1 }
  for block in spans(words, _ => false) { surplus.get_or_insert(block.texts(words), 0) -= 1 }

  are_lost = candidates.map(span => surplus.get(span.texts(words)) is some(count) and count > 0)
  (numbers, other_numbers) = (line_starts(words), line_starts(other))
  var starts = List<Size>()
  for at in 1..candidates.size {
    start = candidates[at].start
    if words[start].starts_block { continue }

    // A number that the other version lacks may be a value that has changed.
    number = first_part(words[start].text)
    is_known = other_numbers.get(number) is some(count) and count >= numbers[number]
    if are_lost[at] or (are_lost[at - 1] and is_known) { starts.push(start) }
  }

  starts
}

fn restore_items(edit words: List<Word>, other: [Word]) {
  claim layout.wording_of(words) == layout.wording_of(old words)
  claim if layout.are_bare(old words) { layout.are_bare(words) }

  for at in lost_starts(words, other) { words[at].starts_block = true }
}

pub fn set_apart(edit before: List<Word>, edit after: List<Word>) {
  claim layout.wording_of(before) == layout.wording_of(old before)
  claim layout.wording_of(after) == layout.wording_of(old after)
  claim if layout.are_bare(old before) { layout.are_bare(before) }
  claim if layout.are_bare(old after) { layout.are_bare(after) }

  restore_items(edit before, after)
  restore_items(edit after, before)

  // Ending one item may have shown where another starts, which both versions had run in.
  restore_items(edit before, after)
}
