import ./answers { page_of }
import ./page_views
import ./samples { Part }

fn expect_both_versions(before: Str, after: Str) {
  marked = answers.document(before, after)
  expect unicode.words(recover(marked, :before)) == unicode.words(before.trim_prefix("\u{feff}"))
  expect unicode.words(recover(marked, :after)) == unicode.words(after.trim_prefix("\u{feff}"))
}

test "both versions come back after an edit and a move" (
  start: List<Part>,
  moved: List<Part>,
  passed: List<Part>,
  removed: List<Part>,
  added: List<Part>,
) {
  expect_both_versions(
    samples.document(start + moved + removed + passed),
    samples.document(start + passed + moved + added),
  )
}

test "both versions come back from any two texts" (before: Text, after: Text) {
  expect_both_versions(before, after)
}

test "a character for private use comes back" { expect_both_versions("Sew \u{10fe80}.", "Sew.") }

fn with_divider(body: Str) -> Text { "header\n{marked_text.divider}\n{body}" }

test "a moved block goes back to its place, with its old label and words" {
  document = with_divider(
    "\n[move 1 from here: Hem …]\n1. [was 2.] Sew.\n\n[move 1 to here] 2. [was 1.] Hem [del: 2 cm][ins: 3 cm].\n"
  )
  expect recover(document, :before) == "1. Hem 2 cm.\n2. Sew.\n"
  expect recover(document, :after) == "1. Sew.\n\n2. Hem 3 cm.\n"
  expect yields(document, :before, "1. Hem\n2 cm. 2. Sew.")
  expect not yields(document, :before, "1. Hem 2cm. 2. Sew.")
}

test "a damaged document is refused" {
  body = each("[del: a", "a]", "[what: a]", "a\\", "\\u12", "\\ud800", "[move x to here]", "[!x]")
  expect recover(with_divider(body), :after) fails :bad_mark(3)
}

test "a move needs both of its ends, once each" {
  start = "[move 7 from here: a]\n"
  end = "[move 7 to here] a\n"
  expect recover(
    with_divider(each(start, end, start + start + end, start + end + end)),
    :before,
  ) fails :broken_move(7)
}

test "no text makes the reader panic" (body: Text) {
  _ = recover(with_divider(body), :before) catch _ { "" }
}

test "both versions come back from the text and the page, however an item's number is typed" {
  starts: List<Str> = ["", "2.", "2. ", "3)", "\t2.", "x\t2.", "| 2.", "- "]
  (was, now) = each(
    ("Sew the hem.", "Sew the hem."),
    ("Sew the hem.", "Now Sew the hem."),
    ("Now Sew the hem.", "Sew the hem."),
    ("Sew the hem flat.", "Pin the hem flat."),
    ("Navy\t100\t200", "Navy\t\t200"),
    ("Navy\t100\t200", "\t100\t200"),
  )

  (before, after) = ("{each(starts)}{was}", "{each(starts)}{now}")
  expect_both_versions(before, after)
  page = page_of(before, after)
  expect page_views.yields(page, :before, before) and page_views.yields(page, :after, after)
}
