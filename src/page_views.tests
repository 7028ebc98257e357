import ./answers { page_of }
import ./samples { Part }

test "a page passes the check" (common: List<Part>, moved: List<Part>, removed: Text, added: Text) {
  before = samples.document(moved + common) + removed
  after = added + samples.document(common + moved)
  page = page_of(before, after)
  expect yields(page, :before, before) and yields(page, :after, after)
}

test "a page that would show other words fails the check" {
  (before, after) = ("1. Hem 2 cm & press.", "2. Hem 3 cm & press.")
  (part, damaged) = each(
    ("<ins><mark>3 cm</mark></ins>", "<mark>3 cm</mark>"),
    ("class='note flag'", "class='flag'"),
    (":is(ins, ", ":is("),
    (".moved_here) \{ display: none; }", ".moved_here) \{ color: red; }"),
    ("</del>", ""),
    ("Hem <del>", "Hem<del>"),
    ("&amp;", "&amp;amp;"),
    ("</main>", ""),
  )

  page = page_of(before, after)
  expect yields(page, :before, before)
  expect not yields(page.replace(part, damaged), :before, before)
}
