// Helpers that compare two versions, and return the part of the answer that a test looks at.
import ./marked_page
import ./marked_text
import ./page_views
import ./recovery
import ./redline { Entry, Role }
import ./summary { Summary, ValueChange }
import ./tokens { Token }
import ./values { Difference }

pub fn document(before: Str, after: Str) -> Text {
  marked_text.write(redline.compare(before, after), "old.txt", "new.txt")
}

const title = "CHANGED QUANTITIES AND COLOR CODES\n"
const file_names = "\nOld: old.txt\nNew: new.txt\n"
const key = """
  Key: [del: deleted] [ins: inserted] [!1] is listed above, [was 3.] is only renumbered

  ======== MARKED INSTRUCTIONS ========


  """

// The whole text form, without the lines that are always the same, which have to be in their
// places. That leaves the list and the moves, the totals and the instructions, with "---" between.
pub fn answer(before: Str, after: Str) -> Text {
  whole = document(before, after)
  below_title = whole.strip_prefix(title) else panic("no title")
  (list, some(rest)) = below_title.cut_text(file_names) else panic("no file names")
  (totals, some(body)) = rest.cut_text(key) else panic("no key")
  "{list}---\n{totals}---\n{body}"
}

pub fn page_of(before: Str, after: Str) -> Text {
  marked_page.write(redline.compare(before, after), "old.txt", "new.txt")
}

// The marked instructions, without the header.
pub fn marked(before: Str, after: Str) -> Text {
  document(before, after).cut_text("{marked_text.divider}\n").1?.trim() else panic("no divider")
}

pub fn summary_of(before: Str, after: Str) -> Summary {
  summary.summarize(redline.compare(before, after))
}

pub fn roles(before: Str, after: Str) -> List<Role> {
  redline.compare(before, after).map(entry => entry.role)
}

pub fn has_edit(entry: Entry) -> Bool { entry.pieces.any(piece => piece.change() is :edited) }

// Each edit as "old>new".
pub fn edits(before: Str, after: Str) -> List<Text> {
  shown = redline.compare(before, after).filter(entry => entry.role is not :moved_away(_))
  edited = shown.flat_map(entry => entry.pieces).filter(piece => piece.change() is :edited)
  edited.map(piece => "{tokens.join(piece.before)}>{tokens.join(piece.after)}")
}

fn brief(difference: Difference) -> Text {
  match difference {
    :replaced(was, now) => "{was.text}>{now.text}"
    :removed(was) => "-{was.text}"
    :added(now) => "+{now.text}"
    :column(change) => "{difference.title()}: {change.value.heading}"
  }
}

fn with_excerpt(change: ValueChange) -> Text { "{brief(change.difference)} @ {change.excerpt}" }

// Each entry of the list, like "2 cm>3 cm", "-2 cm" or "+3 cm". A column's has its cells too.
pub fn listed(before: Str, after: Str) -> List<Text> {
  summary_of(before, after).changes.map(change => {
    if change.difference is :column(_) { with_excerpt(change) } else { brief(change.difference) }
  })
}

// Like "52>53 @ Chest, M".
pub fn listed_with_excerpts(before: Str, after: Str) -> List<Text> {
  summary_of(before, after).changes.map(change => with_excerpt(change))
}

// Like "Number changed @ SHIRT: Chest, M".
pub fn placed(before: Str, after: Str) -> List<Text> {
  summary_of(before, after).changes.map(change => {
    "{change.difference.title()} @ {change.place.cut(',').0}: {change.excerpt}"
  })
}

// Like "Number changed".
pub fn entry_titles(before: Str, after: Str) -> List<Text> {
  summary_of(before, after).changes.map(change => change.difference.title())
}

// Like "Number changed: 52 → 53", as the text form has it.
pub fn printed_entries(before: Str, after: Str) -> List<Text> {
  entries = document(before, after).lines().filter(line => line.starts_with("[!"))
  entries.map(line => "{line.cut(' ').1 else panic("an entry has a number")}")
}

// An outline has " / " between its blocks. The helpers whose names end with `_in` take outlines.
pub fn text_of(outline: Str) -> Text { outline.replace(" / ", "\n\n") }

pub fn summary_in(before: Str, after: Str) -> Summary {
  summary_of(text_of(before), text_of(after))
}

pub fn listed_in(before: Str, after: Str) -> List<Text> { listed(text_of(before), text_of(after)) }

pub fn placed_in(before: Str, after: Str) -> List<Text> { placed(text_of(before), text_of(after)) }

pub fn expect_both_versions_back(before: Str, after: Str) {
  (text, page) = (document(before, after), page_of(before, after))
  expect recovery.yields(text, :before, before) and recovery.yields(text, :after, after)
  expect page_views.yields(page, :before, before) and page_views.yields(page, :after, after)
}

// Expects that the change from one code to the other is all that's listed, and all that's marked.
pub fn expect_one_color_change(template: Str, was: Str, now: Str) {
  if was == now { return }
  entries = redline.compare(template.replace("@", was), template.replace("@", now))
  (old_code, new_code) = (Token { text: was, kind: :color }, Token { text: now, kind: :color })
  expect summary.summarize(entries).changes.map(change => change.difference)
    == [:replaced(old_code, new_code)]
  marks = entries.flat_map(entry => entry.pieces).filter(piece => piece.change() is not :kept)
  expect marks.size == 1 and marks[0].before == [old_code] and marks[0].after == [new_code]
}
