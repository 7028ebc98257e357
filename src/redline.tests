import unicode
import ./samples { Part }

fn roles(before: Str, after: Str) -> List<Role> { compare(before, after).map(found => found.role) }

expect roles("", "").is_empty()
expect roles("Sew.\n\nPress.", "Sew.\n\nFold.") == [:stayed, :deleted, :inserted]

test "both ends of a move have its number" {
  expect roles("- Cut\n- Sew\n- Press\n- Fold\n- Bag", "- Bag\n- Sew\n- Press\n- Fold\n- Cut")
    == [:moved_away(1), :moved_here(2), :stayed, :stayed, :stayed, :moved_away(2), :moved_here(1)]
}

// Each edit as "old>new".
fn edits(before: Str, after: Str) -> List<Text> {
  shown = compare(before, after).filter(found => found.role is not :moved_away(_))
  edited = shown.flat_map(found => found.pieces).filter(piece => piece.change() is :edited)
  edited.map(piece => "{tokens.join(piece.before)}>{tokens.join(piece.after)}")
}

table Gap       | text: Str {
  space         | " "
  wide          | "   "
  line_break    | "\r\n"
  indented_line | "\n  "
  blank_line    | "\n\n"
}

test "however the same words are laid out, nothing is marked" (parts: List<Part>, gaps: List<Gap>) {
  before = samples.document(parts)
  var after = ""
  for at, word in unicode.words(before) {
    after.add("{word}{if gaps.is_empty() { " " } else { gaps[at % gaps.size].text }}")
  }

  for found in compare(before, after) + compare(after, before) {
    expect found.role is :stayed and found.pieces.all(piece => piece.change() is :kept)
  }
}

expect edits("mm|\n##\n2.1\n|", "\tmm|\n## 2.1 |").is_empty()

test "splitting or joining a paragraph shows only its edit" {
  joined = "Turn the hem up by 2 cm. Press it with a cool iron."
  split = "Turn the hem up by 3 cm.\n\nPress it with a cool iron."
  expect edits(joined, split) == ["2 cm>3 cm"]
  expect edits(split, joined) == ["3 cm>2 cm"]
}

test "a paragraph can be moved and split at once" {
  expect edits(
    "Pin the tag on. Then fold it in three.\n\nSew.\n\nPress.\n\nTrim.",
    "Sew.\n\nPress.\n\nTrim.\n\nPin the tag on.\n\nThen fold it in three.",
  ).is_empty()
}

test "a quantity that's wrapped to the start of a line isn't taken for renumbering" {
  start = "3. The stitch count of every side seam has to be"
  expect edits("{start}\n12. Use a new needle.", "{start}\n14. Use a new needle.") == ["12>14"]
}

test "text that's indented by tabs can be rewrapped, even below a row" {
  before = "Finish\tPress the seams\n\topen, and turn the hem up by\n\t2 cm"
  after = "Finish\tPress the\n\tseams open, and turn\n\tthe hem up by 2 cm"
  expect edits(before, after).is_empty() and edits(after, before).is_empty()
  expect compare(after, after).map(found => found.kind) == [:row, :paragraph]
}
