// Compares whole documents that have page footers.
import ./blocks
import ./marked_page
import ./redline
import ./summary { Summary }

// The line numbers of the footers.
fn footers_in(text: Str) -> List<Int> {
  blocks.read(text).filter_map(block => if block.is_footer() { block.line_number } else { none })
}

test "a footer ends with Page N of M" {
  line = each(
    "Page 1 of 2",
    "PAGE 10 OF 130",
    "Printed 2027-01-05, page 3 of 13 \t",
    "\u{c}  Page\u{a0}1  of\t2\u{c}",
    "Tech pack      Rev 2      Page 1 of 2",
    "Rev 2|Page 1 of 2",
    "## Page 1 of 2",
    "- Page 1 of 2",
  )
  expect footers_in("Sew.\n\n{line}\n\nPress.") == [3]
}

test "other endings make no footer" {
  line = each(
    "Fold as on page 2 of 5.",
    "Page 1/3",
    "Page 1",
    "1 of 2",
    "Page 1 to 2",
    "Sheet 1 of 2",
    "Webpage 1 of 2",
    "Page one of 2",
    "Page 1.5 of 2",
    "Page 1 of -2",
    "Page 1 of 2 |",
    "Page 1 of 2, Rev 3",
  )
  expect footers_in("Sew.\n\n{line}\n\nPress.") == []
}

test "a footer has an empty line, or nothing, above and below it" {
  end = each("\n", "\r\n", "\r")
  empty = each("", " ", "\t\t", "\u{c}", "\u{a0}")
  lines = ["\u{feff}Page 1 of 3", empty, "Page 2 of 3", empty, "Page 3 of 3"]
  expect footers_in(lines.join(end)) == [1, 3, 5]
  expect footers_in(["Sew.", "Page 1 of 3", empty, "Page 2 of 3", "\u{c}Press."].join(end)) == []
  expect footers_in(["Page 1", "of 3"].join(end)) == []
}

// Blocks are separated by " / ".
fn text_of(outline: Str) -> Text { outline.replace(" / ", "\n\n") }

fn summary_of(before: Str, after: Str) -> Summary {
  summary.summarize(redline.compare(text_of(before), text_of(after)))
}

test "what follows a footer stays in the section above it" {
  footer = each("Page 1 of 2", "PAGE 1 OF 2", "# Page 1 of 2", "Style 4471 Page 1 of 2")
  found = summary_of(
    "SEWING / {footer} / Hem 2 cm. / Add 4 pins. / Tag it. / PACKING / {footer} / Fold.",
    "SEWING / {footer} / Hem 3 cm. / PACKING / {footer} / Fold. / Tag it.",
  )
  expect found.changes.map(change => change.place) == ["SEWING, line 5", "SEWING, old line 7"]
  expect found.moves.map(move => move.route())
    == ["Moved. From SEWING, old line 9. To PACKING, line 13."]
}

test "an old footer names no section, even if its new version does" {
  found = summary_of(
    "SEWING / Page 1 of 2 / Hem 2 cm. / Add 4 pins.",
    "SEWING / Page 1 of 2\n- Press it. / Hem 3 cm.",
  )
  expect found.changes.map(change => change.place) == ["Page 1 of 2, line 6", "SEWING, old line 7"]
}

test "an old heading still names its section if its new version is a footer" {
  found = summary_of("SEWING / Sew. / PACKING / Add 4 pins.", "SEWING / Sew. / PACKING Page 2 of 2")
  expect found.changes.last()?.place == "PACKING, old line 7"
}

test "the page doesn't draw a footer as a heading" {
  page = marked_page.write(redline.compare("Page 1 of 2", "Page 1 of 2"), "v1", "v2")
  expect page.contains("<div class='paragraph stayed'>Page 1 of 2</div>")
}
