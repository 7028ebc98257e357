// Makes the two versions agree on where blocks start, wherever they have the same words. Then a
// paragraph that was only split or joined, or that its wrapping made look so, has no marks.
import ./atoms
import ./layout { Word }

// The words on each side of the gap before a word.
type Surroundings = [Str; 6]

const words_each_side = 3

// With `any_numbers`, a gap is still recognized when a number near it has changed. That can't apply
// to the first word after the gap, which might become a label, or in a table, where rows would all
// look alike.
fn surroundings(words: [Word], gap: Int, any_numbers: Bool) -> Surroundings {
  var found: Surroundings = [""; 6]
  for slot in 0..found.size {
    at = gap - words_each_side + slot
    word = words.get(at) else continue
    is_masked = any_numbers and at != gap and not word.is_in_table and atoms.has_numeral(word.text)
    found[slot] = if is_masked { "0" } else { word.text }
  }

  found
}

// Where some surroundings occur in each version.
data Gaps { before: List<Size> = [], after: List<Size> = [] }

// Returns the gaps that correspond, among those like one where either version starts a block.
fn matching_gaps(before: [Word], after: [Word], any_numbers: Bool) -> List<(Size, Size)> {
  var gaps = Map<Surroundings, Gaps>()
  for words in [before, after] {
    for at, word in words {
      if word.starts_block { gaps[surroundings(words, at, any_numbers)] = Gaps {} }
    }
  }

  for at in 0..before.size {
    if edit gaps.get(surroundings(before, at, any_numbers)) is some(found) { found.before.push(at) }
  }

  for at in 0..after.size {
    if edit gaps.get(surroundings(after, at, any_numbers)) is some(found) { found.after.push(at) }
  }

  var matches = List<(Size, Size)>()
  for _, found in gaps {
    if found.before.size != found.after.size { continue }
    for index, at in found.before { matches.push((at, found.after[index])) }
  }

  matches
}

// Between rows with as many cells, or in charts, a word that's on another line is in another cell.
// But bars are words, so if the versions have the same words, only tabs can have put one in another
// cell.
fn are_in_like_rows(was: Word, now: Word, has_same_words: Bool) -> Bool {
  has_same_cells = (was.is_in_table or now.is_in_table)
    and was.divider_count > 0
    and was.divider_count == now.divider_count
  (has_same_cells or (was.is_under_headings and now.is_under_headings))
    and (not has_same_words or (was.line.has('\t') and now.line.has('\t')))
}

// Returns the old version's words, laid out like the new version's.
pub fn follow(take before: List<Word>, after: [Word]) -> List<Word> {
  claim layout.wording_of(result) == layout.wording_of(old before)
  claim if layout.are_bare(old before) { layout.are_bare(result) }

  has_same_words =
    before.size == after.size and before.map(word => word.text) == after.map(word => word.text)

  // The exact comparison is surer, so it has the last word.
  for any_numbers in [true, false] {
    for (i, j) in matching_gaps(before, after, any_numbers) {
      if are_in_like_rows(before[i], after[j], has_same_words) { continue }
      before[i].starts_block = after[j].starts_block
      before[i].is_in_table = after[j].is_in_table
      before[i].is_in_columns = after[j].is_in_columns
    }
  }

  before
}
