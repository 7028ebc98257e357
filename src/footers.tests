// Compares whole documents that have page footers.
import ./answers { answer, document, page_of, placed_in, printed_entries, summary_in, text_of }
import ./blocks
import ./recovery

// The line numbers of the footers.
fn footers_in(text: Str) -> List<Int> {
  blocks.read(text)
    .filter_map(block => if block.is_footer_here() { block.line_number } else { none })
}

test "a footer ends with Page N of M" {
  line = each(
    "Page 1 of 2",
    "PAGE 10 OF 130",
    "Printed 2027-01-05, page 3 of 13 \t",
    "\u{c}  Page\u{a0}1  of\t2\u{c}",
    "Tech pack      Rev 2      Page 1 of 2",
    "Rev 2|Page 1 of 2",
    "## Page 1 of 2",
    "- Page 1 of 2",
  )
  expect footers_in("Sew.\n\n{line}\n\nPress.") == [3]
}

test "other endings make no footer" {
  line = each(
    "Fold as on page 2 of 5.",
    "Page 1/3",
    "Page 1",
    "1 of 2",
    "Page 1 to 2",
    "Sheet 1 of 2",
    "Webpage 1 of 2",
    "Page one of 2",
    "Page 1.5 of 2",
    "Page 1 of -2",
    "Page 1 of 2 |",
    "Page 1 of 2, Rev 3",
  )
  expect footers_in("Sew.\n\n{line}\n\nPress.") == []
}

test "a footer has an empty line, or nothing, above and below it" {
  end = each("\n", "\r\n", "\r")
  empty = each("", " ", "\t\t", "\u{c}", "\u{a0}")
  lines = ["\u{feff}Page 1 of 3", empty, "Page 2 of 3", empty, "Page 3 of 3"]
  expect footers_in(lines.join(end)) == [1, 3, 5]
  expect footers_in(["Sew.", "Page 1 of 3", empty, "Page 2 of 3", "\u{c}Press."].join(end)) == []
  expect footers_in(["Page 1", "of 3"].join(end)) == []
}

test "a footer that stops short of its last number still has its page as a stamp" {
  expect stamps("NVY Page 2 of") == [Stamp { start: 4, end: 13 }]
  expect stamps("NVY Page 2 of it").is_empty()
}

test "what follows a footer stays in the section above it" {
  footer = each("Page 1 of 2", "PAGE 1 OF 2", "# Page 1 of 2", "Style 4471 Page 1 of 2")
  found = summary_in(
    "SEWING / {footer} / Hem 2 cm. / Add 4 pins. / Tag it. / PACKING / {footer} / Fold.",
    "SEWING / {footer} / Hem 3 cm. / PACKING / {footer} / Fold. / Tag it.",
  )
  expect found.changes.map(change => change.place) == ["SEWING, line 5", "SEWING, old line 7"]
  expect found.moves.map(move => move.route())
    == ["Moved. From SEWING, old line 9. To PACKING, line 13."]
}

test "an old footer names no section, even if its new version does" {
  found = summary_in(
    "SEWING / Page 1 of 2 / Hem 2 cm. / Add 4 pins.",
    "SEWING / Page 1 of 2\n- Press it. / Hem 3 cm.",
  )
  expect found.changes.map(change => change.place) == ["Page 1 of 2, line 6", "SEWING, old line 7"]
}

test "an old heading still names its section if its new version is a footer" {
  found = summary_in("SEWING / Sew. / PACKING / Add 4 pins.", "SEWING / Sew. / PACKING Page 2 of 2")
  expect found.changes.last()?.place == "PACKING, old line 7"
}

test "the page doesn't draw a footer as a heading" {
  page = page_of("Page 1 of 2", "Page 1 of 2")
  expect page.contains("<div class='paragraph stayed'>Page 1 of 2</div>")
}

test "a page more adds nothing to the list" {
  before = "SEWING\n\nSew the side seams with a 1 cm allowance.\n\nPage 1 of 2\n\nTurn the hem up by 2 cm.\n\nPACKING\n\nPack 24 pcs per carton.\n\nPage 2 of 2\n"
  after = "SEWING\n\nSew the side seams with a 1 cm allowance.\n\nPage 1 of 3\n\nTurn the hem up by 3 cm.\n\nPACKING\n\nPack 24 pcs per carton.\n\nPage 2 of 3\n\nTape each carton shut.\n\nPage 3 of 3\n"
  expect answer(before, after) == """
    [!1] Quantity changed: 2 cm → 3 cm
         SEWING, line 7: Turn the hem up by 3 cm.
    ---
    Paragraphs: 3 edited, 2 added, 0 deleted, 0 moved.
    ---
    SEWING

    Sew the side seams with a 1 cm allowance.

    Page 1 of [del: 2][ins: 3]

    Turn the hem up by [del: 2 cm][ins: 3 cm][!1].

    PACKING

    Pack 24 pcs per carton.

    Page 2 of [del: 2][ins: 3]

    [ins: Tape each carton shut.]

    [ins: Page 3 of 3]

    """
  expect recovery.recover(document(before, after), :before) == before
}

test "a new print date isn't listed" {
  before = "SEWING\n\nSew the side seams with a 1 cm allowance.\n\nPrinted 2026-11-02, page 1 of 2\n\nPACKING\n\nPack 24 pcs per carton.\n\nPrinted 2026-11-02, page 2 of 2\n"
  after = "SEWING\n\nSew the side seams with a 1 cm allowance.\n\nPrinted 2027-01-05, page 1 of 2\n\nPACKING\n\nPack 24 pcs per carton.\n\nPrinted 2027-01-05, page 2 of 2\n"
  expect answer(before, after) == """
    None.
    ---
    Paragraphs: 2 edited, 0 added, 0 deleted, 0 moved.
    ---
    SEWING

    Sew the side seams with a 1 cm allowance.

    Printed [del: 2026-11-02][ins: 2027-01-05], page 1 of 2

    PACKING

    Pack 24 pcs per carton.

    Printed [del: 2026-11-02][ins: 2027-01-05], page 2 of 2

    """
}

test "a footer that's spaced like a row isn't listed" {
  before = "PACKING\n\nFold each shirt.\n\nTech pack      Rev 2      Page 1 of 2\n\nPack 24 pcs per carton.\n\nTech pack      Rev 2      Page 2 of 2\n"
  after = "PACKING\n\nFold each shirt.\n\nTech pack      Rev 3      Page 1 of 2\n\nPack 20 pcs per carton.\n\nTech pack      Rev 3      Page 2 of 2\n"
  expect answer(before, after) == """
    [!1] Quantity changed: 24 pcs per carton → 20 pcs per carton
         PACKING, line 7: Pack 20 pcs per carton.
    ---
    Paragraphs: 3 edited, 0 added, 0 deleted, 0 moved.
    ---
    PACKING

    Fold each shirt.

    Tech pack Rev [del: 2][ins: 3] Page 1 of 2

    Pack [del: 24 pcs per carton][ins: 20 pcs per carton][!1].

    Tech pack Rev [del: 2][ins: 3] Page 2 of 2

    """
}

test "a deleted footer isn't listed" {
  before = "SEWING\n\nSew the side seams with a 1 cm allowance.\n\nPAGE 1 OF 2\n\u{c}\nTurn the hem up by 2 cm.\n\nPAGE 2 OF 2\n\u{c}"
  after = "SEWING\n\nSew the side seams with a 1 cm allowance.\n\nTurn the hem up by 3 cm.\n"
  expect answer(before, after) == """
    [!1] Quantity changed: 2 cm → 3 cm
         SEWING, line 5: Turn the hem up by 3 cm.
    ---
    Paragraphs: 1 edited, 0 added, 2 deleted, 0 moved.
    ---
    SEWING

    Sew the side seams with a 1 cm allowance.

    [del: PAGE 1 OF 2]

    Turn the hem up by [del: 2 cm][ins: 3 cm][!1].

    [del: PAGE 2 OF 2]

    """
}

test "a sentence that names a page is still listed" {
  before = "PACKING\n\nFold as on page 2 of 5.\n\nPage 1 of 4\n"
  after = "PACKING\n\nFold as on page 3 of 5.\n\nPage 1 of 6\n"
  expect answer(before, after) == """
    [!1] Number changed: 2 → 3
         PACKING, line 3: Fold as on page 3 of 5.
    ---
    Paragraphs: 2 edited, 0 added, 0 deleted, 0 moved.
    ---
    PACKING

    Fold as on page [del: 2][ins: 3][!1] of 5.

    Page 1 of [del: 4][ins: 6]

    """
}

test "a move names the sections above the footers" {
  before = "SEWING\n\nSew the side seams with a 1 cm allowance.\n\nPage 1 of 2\n\nAttach the hangtag with string.\n\nPress the collar flat.\n\nPACKING\n\nFold each shirt.\n\nPage 2 of 2\n"
  after = "SEWING\n\nSew the side seams with a 1 cm allowance.\n\nPage 1 of 2\n\nPress the collar flat.\n\nPACKING\n\nFold each shirt.\n\nAttach the hangtag with string.\n\nPage 2 of 2\n"
  expect answer(before, after) == """
    None.

    MOVES
    [move 1] Attach the hangtag with string.
         Moved. From SEWING, old line 7. To PACKING, line 13.
    ---
    Paragraphs: 0 edited, 0 added, 0 deleted, 1 moved.
    ---
    SEWING

    Sew the side seams with a 1 cm allowance.

    Page 1 of 2

    [move 1 from here: Attach the hangtag with string.]

    Press the collar flat.

    PACKING

    Fold each shirt.

    [move 1 to here] Attach the hangtag with string.

    Page 2 of 2

    """
}

test "a paragraph that's a footer in only one version is listed" {
  expect placed_in("SEWING / Page 1 of 2", "SEWING / Page 1 of 3.")
    == ["Number changed @ SEWING: Page 1 of 3."]
  expect placed_in("SEWING / Sew.\nPage 1 of 2", "SEWING / Sew. / Page 1 of 3")
    == ["Number changed @ SEWING: Page 1 of 3"]
}

test "text that's joined to a footer is listed" {
  expect placed_in("SEWING / Hem it by 2 cm. / Page 1 of 2", "SEWING / Hem it by 3 cm. Page 1 of 2")
    == ["Quantity changed @ SEWING: Hem it by 3 cm. Page 1 of …"]
}

test "a footer that moved and changed is marked, but isn't listed" {
  found = summary_in(
    "SEWING / Page 1 of 2 / Sew. / Press. / PACKING",
    "SEWING / Sew. / Press. / PACKING / Page 1 of 3",
  )
  expect found.changes.is_empty() and found.flags.is_empty()
  expect found.moves.map(move => move.route())
    == ["Moved and edited. From SEWING, old line 3. To PACKING, line 9."]
}

test "the page marks a footer's changes, but only lists and flags the others" {
  before = text_of("SEWING / Page 1 of 2 / Hem 2 cm.")
  page = page_of(before, text_of("SEWING / Page 1 of 3 / Hem 3 cm."))
  expect page.contains(">Page 1 of <del>2</del><ins>3</ins></div>")
  expect page.count("<tr id='change-") == 1 and page.contains("<td>SEWING, line 5<br>")
  expect page.count("id='flag-") == 1 and page.contains("</ins><a class='note flag' id='flag-1'")
  expect page.contains("Paragraphs: 2 edited, 0 added, 0 deleted, 0 moved.")
}

test "renumbered pages don't pair a line with the next page's" {
  pages = "Hem 2 cm. / Page A of 5 / Hem 3 cm. / Page B of 5 / Hem 4 cm. / Page C of 5"
  before = pages.replace("A", "1").replace("B", "2").replace("C", "3")
  found = summary_in(before, pages.replace("A", "2").replace("B", "3").replace("C", "4"))
  expect found.changes.is_empty()
  expect found.totals == "Paragraphs: 3 edited, 0 added, 0 deleted, 0 moved."
}

test "a footer that's like another page's doesn't make the colors trade places" {
  before = [
    "Color: BLK / Style 4471 2027-01-05 Page 3 of 12",
    "Color: NVY / Style 4471 05.01.27 Page 1 of 12",
    "Color: BLK / Style 4471 2 Nov 2026 Page 1 of 12",
  ]
  after = [
    "Color: BLK / Style 4471 2 Nov 2026 Page 1 of 12",
    "Color: NVY / Style 4471 2 Nov 2026 Page 2 of 12",
    "Color: BLK / Style 4471 05.01.27 Page 3 of 12",
  ]
  expect placed_in(before.join(" / "), after.join(" / ")) == []
}

// The @ is a value that may change. The last two only look like footers.
table Paragraph | text: Str {
  sewing        | "SEWING"
  packing       | "## Packing"
  hem           | "Hem @ cm."
  deep_hem      | "Hem 3 cm."
  deeper_hem    | "Hem 4 cm."
  count         | "Size 8: @ pcs"
  other_count   | "Size 10: 200 pcs"
  navy          | "Color: NVY"
  black         | "Color: BLK"
  items         | "1. Sew at @ SPI.\n2. Press it."
  chart         | "POM\tS\tM\nChest\t@\t54"
  reference     | "Fold as on page 2 of 5."
  run_in        | "Press it.\nPage 2 of 5"
}

// The @ is the print date.
table FooterStyle | text: Str {
  bare            | "Page"
  printed         | "Printed @, page"
  dated           | "@ PAGE"
  named           | "Style 4471 @ Page"
  spaced          | "Tech pack      @      Page"
  tabbed          | "Tech pack\t@\tPage"
}

table PrintDate | text: Str {
  iso           | "2027-01-05"
  earlier_iso   | "2026-11-02"
  dotted        | "05.01.27"
  ordinal       | "5. January 2027"
  worded        | "2 Nov 2026"
}

type PageNumber = Int where 1 <= it <= 5

data Imprint { date: PrintDate, page: PageNumber, has_five_pages: Bool }

fn Imprint.text(self, style: FooterStyle) -> Text {
  "{style.text.replace("@", @date.text)} {@page} of {if @has_five_pages { 5 } else { 12 }}"
}

// Each paragraph, with any footer below it.
fn paged(body: [(Paragraph, Imprint?)], style: FooterStyle, value: Str) -> Text {
  var text = "# Shirt\n\n"
  for (paragraph, below) in body {
    text.add("{paragraph.text.replace("@", value)}\n\n")
    if below is some(footer) { text.add("{footer.text(style)}\n\u{c}\n") }
  }

  text
}

test "if only page numbers and print dates changed, the list says None" (
  body: List<(Paragraph, (Imprint, Imprint)?)>,
  style: FooterStyle,
) {
  before = paged(body.map(((text, footers)) => (text, footers?.0)), style, "2")
  after = paged(body.map(((text, footers)) => (text, footers?.1)), style, "2")
  expect document(before, after).starts_with("CHANGED QUANTITIES AND COLOR CODES\nNone.\n")
}

test "wherever the pages end, the list is the one that there'd be with no footers" (
  body: List<(Paragraph, Imprint?, Imprint?)>,
  style: FooterStyle,
) {
  // A footer may be the other version of text that looks like one.
  drawn = body.map(each => {
    (if each.0 is :reference | :run_in { Paragraph.hem } else { each.0 }, each.1, each.2)
  })

  before = paged(drawn.map(each => (each.0, each.1)), style, "2")
  after = paged(drawn.map(each => (each.0, each.2)), style, "7")
  plain = "# Shirt / {drawn.map(each => each.0.text).join(" / ")}"
  expect placed_in(before, after) == placed_in(plain.replace("@", "2"), plain.replace("@", "7"))
}

test "a chart's heading row that's a footer still speaks for the rows below it" {
  before = "SHIRT / POM\tS\tM\tPage 1 of 2\n\t\t\t\nChest\t52\t54\t"
  expect placed_in(before, "SHIRT / POM\tM\tL\tPage 1 of 3\n\t\t\t\nChest\t54\t56\t")
    == ["Size removed @ SHIRT: Chest = 52", "Size added @ SHIRT: Chest = 56"]
  expect placed_in(before, before.replace("of 2", "of 3")) == []
}

test "a footer between a chart's spacers isn't listed, and doesn't end the chart" {
  sheet = "SHIRT / POM\tS\tM\nChest\t52\t54\n\t\t\nPrinted @\tRev @\tPage 1 of @\n\t\t\nHem\t50\t@"
  expect placed_in(sheet.replace("@", "2"), sheet.replace("@", "3"))
    == ["Number changed @ SHIRT: Hem, M"]
}

test "a footer's quantities and color codes are listed" {
  before =
    "SEWING\n\nHem it.\n\nColor: DKNVY, 1,200 pcs, Page 1 of 2\n\nHem 2 cm as on page 2 of 5\n"
  after =
    "SEWING\n\nHem it.\n\nColor: LTGRY, 1,500 pcs, Page 1 of 3\n\nHem 3 cm as on page 2 of 5\n"
  expect answer(before, after) == """
    [!1] Color changed: DKNVY → LTGRY
         SEWING, line 5: Color: LTGRY, 1,500 pcs, Page 1 …
    [!2] Quantity changed: 1,200 pcs → 1,500 pcs
         SEWING, line 5: Color: LTGRY, 1,500 pcs, Page 1 of …
    [!3] Quantity changed: 2 cm → 3 cm
         SEWING, line 7: Hem 3 cm as on page 2 …
    ---
    Paragraphs: 2 edited, 0 added, 0 deleted, 0 moved.
    ---
    SEWING

    Hem it.

    Color: [del: DKNVY][ins: LTGRY][!1], [del: 1,200 pcs][ins: 1,500 pcs][!2], Page 1 of [del: 2][ins: 3]

    Hem [del: 2 cm][ins: 3 cm][!3] as on page 2 of 5

    """
}

test "an added footer's quantity is listed, and a date or a time isn't" {
  before = "SEWING\n\nHem it.\n\nPrinted 5th January 2027, 3pm, Page 1 of 2\n"
  after = "SEWING\n\nHem it.\n\nPrinted 8th January 2027, 4pm, Page 1 of 2\n\nAdd a 1 cm bar tack as on page 2 of 5\n"
  expect answer(before, after) == """
    [!1] Quantity added: 1 cm
         SEWING, line 7: Add a 1 cm bar tack as on …
    ---
    Paragraphs: 1 edited, 1 added, 0 deleted, 0 moved.
    ---
    SEWING

    Hem it.

    Printed [del: 5th][ins: 8th] January 2027, [del: 3pm][ins: 4pm], Page 1 of 2

    [ins: Add a 1 cm bar tack as on page 2 of 5][!1]

    """
}

// What a footer may say of the order, in two versions. `title` is what the list calls its change.
table Fact | lead: Str    | was: Str              | now: Str           | title: Str {
  colorway | "Color: "    | "DKNVY"               | "LTGRY"            | "Color"
  thread   | "Color "     | "402"                 | "405"              | "Color"
  ink      | ""           | "Pantone Reflex Blue" | "Pantone Warm Red" | "Color"
  textile  | ""           | "19-4052"             | "18-1664"          | "Color"
  dateless | ""           | "11-2026 TCX"         | "12-2026 TCX"      | "Color"
  count    | ""           | "1,200 pcs"           | "1,500 pcs"        | "Quantity"
  yearly   | ""           | "2027 pcs"            | "2028 pcs"         | "Quantity"
  tight    | "Hem "       | "2cm"                 | "3cm"              | "Quantity"
  carton   | ""           | "60 x 40 cm"          | "65 x 40 cm"       | "Quantity"
  share    | "Tolerance " | "3%"                  | "5%"               | "Quantity"
  price    | ""           | "$4.50"               | "$4.75"            | "Number"
}

table Printing | text: Str {
  iso          | "2027-01-05"
  iso_time     | "2026-11-02T15:30:00Z"
  dotted       | "05.01.27"
  slashed      | "2/11/2026 15:30 hrs"
  ordinal      | "5th January 2027, 3pm"
  capitals     | "MON 2 NOV 2026"
  joined       | "05-JAN-2027"
  american     | "Jan 8, 2027 10:30 PT"
  worded       | "8 January 2027"
  french       | "08/01/2027 15h30"
  hour         | "8 Jan 27 at 16 h"
  month        | "11-2026"
  other_month  | "12-2026"
}

table Separator | text: Str {
  comma         | ", "
  space         | " "
  dash          | " - "
  slash         | " / "
  bar           | " | "
  wide          | "      "
  tab           | "\t"
}

data Form { separator: Separator, is_date_first: Bool, has_place: Bool }

fn Form.write(self, fact: Str, stamp: Printing, page: Int) -> Text {
  date = "{stamp.text}{if @has_place { " in Dhaka" } else { "" }}"
  parts = if @is_date_first { [date[..], fact] } else { [fact, date[..]] }
  "{parts.join(@separator.text)}{@separator.text}PAGE {page} OF 99"
}

data Page { is_new_before: Bool, is_new_after: Bool, stamps: (Printing, Printing) }
type Pages = List<Page> where it.size <= 5

test "whatever a footer's date and page become, just its changed quantity or color is listed" (
  fact: Fact,
  form: Form,
  pages: Pages,
  first_page: PageNumber,
) {
  var before = "", after = "", expected = List<Text>()
  for at, page in pages {
    was = if page.is_new_before { fact.now } else { fact.was }
    now = if page.is_new_after { fact.now } else { fact.was }
    before.add("Sew it.\n\n{form.write("{fact.lead}{was}", page.stamps.0, at + 1)}\n\n")
    after.add("Sew it.\n\n{form.write("{fact.lead}{now}", page.stamps.1, at + first_page)}\n\n")
    if was != now { expected.push("{fact.title} changed: {was} → {now}") }
  }

  expect printed_entries(before, after) == expected
}

test "an added or deleted footer has just its quantity or color listed" (
  fact: Fact,
  form: Form,
  stamp: Printing,
) {
  paged = "Sew it.\n\n{form.write("{fact.lead}{fact.was}", stamp, 1)}"
  expect printed_entries("Sew it.", paged) == ["{fact.title} added: {fact.was}"]
  expect printed_entries(paged, "Sew it.") == ["{fact.title} removed: {fact.was}"]
}

test "a footer's other numbers aren't listed" {
  (was, now) = each(
    ("Qty 1200", "Qty 1500"),
    ("Rev 2A", "Rev 3B"),
    ("PO-4471-C", "PO-4472-C"),
    ("Shade card 15:30 hrs", "Shade card 1630 hrs"),
    ("Printed 14.30 hrs", "Printed 15.30 hrs"),
    ("Printed 5 Jan - 14 h", "Printed 5 Jan - 15 h"),
    ("05.01.27 Cartons", "06.01.27 Cartons"),
    ("Colors: RED, JAN 2027", "Colors: RED, FEB 2027"),
  )
  expect printed_entries("{was}, Page 1 of 2", "{now}, Page 1 of 2").is_empty()
}

test "what could be a date is a color or a quantity only if the footer says so" {
  (form, title) = each(
    ("Color: @-2026", "Color"),
    ("Pantone @-2026", "Color"),
    ("RGB 10/@/30", "Color"),
    ("@-2026 pcs", "Quantity"),
    ("10/@/14 cm", "Quantity"),
    ("5 Jan, 20@ pcs", "Quantity"),
    ("5 Jan, @ 000 pcs", "Quantity"),
    ("5 Jan, @ hours", "Quantity"),
    ("Press for 1:@ min", "Quantity"),
  )
  [entry] = printed_entries(
    "{form.replace("@", "11")} Page 1 of 2",
    "{form.replace("@", "12")} Page 1 of 2",
  ) else panic("not one entry")
  expect entry.starts_with("{title} changed: ")
}

test "the page lists, flags and highlights just what counts in a footer" {
  page = page_of("Sew.", "Sew.\n\nNVY, 5th Jan, Page 1 of 3")
  expect page.count("<tr id='change-") == 1
  expect page.contains("<ins><mark>NVY</mark>, 5th Jan, Page 1 of 3</ins><a class='note flag'")
}

expect printed_entries(
  "PMS Reflex Blue 05.01.27 Page 1 of 2",
  "PMS Reflex Blue 12-2026 Page 1 of 2",
) == []

expect printed_entries("Sew.", "Sew.\n\n12-2026\t$4.50\tPage 1 of 2") == ["Number added: $4.50"]

test "a date that starts a footer doesn't pair it with another page's" {
  expect placed_in(
    "Sew. / 5 Jan 2027, NVY, Page 1 of 2 / Sew. / 05.01.27, BLK, Page 2 of 2",
    "Sew. / 08.01.27, NVY, Page 1 of 2 / Sew. / 8 Jan 2027, BLK, Page 2 of 2",
  ) == []
}
