// Compares whole spreadsheets, saved with tabs, that have several tables.
import ./answers { answer, document, expect_both_versions_back, page_of, placed }
import ./marked_text
import ./tables

test "a breakdown below a chart is read by its own headings" {
  before = "MEASUREMENTS\t\t\t\t\nPOM\tTol\tS\tM\tL\nChest\t1\t52\t54\t56\n\t\t\t\t\nORDER\t\t\t\t\nColor\tS\tM\tL\tTotal\nECRU\t100\t200\t100\t400\n"
  after = "MEASUREMENTS\t\t\t\t\nPOM\tTol\tS\tM\tL\nChest\t1\t52\t54\t56\n\t\t\t\t\nORDER\t\t\t\t\nColor\tS\tM\tL\tTotal\nSAND\t100\t250\t100\t450\n"
  expect answer(before, after) == """
    [!1] Color changed: ECRU → SAND
         ORDER, line 7: SAND, Color
    [!2] Number changed: 200 → 250
         ORDER, line 7: SAND, M
    [!3] Number changed: 400 → 450
         ORDER, line 7: SAND, Total
    ---
    Paragraphs: 1 edited, 0 added, 0 deleted, 0 moved.
    ---
    MEASUREMENTS

    POM Tol S M L
    Chest 1 52 54 56

    ORDER

    Color S M L Total
    [del: ECRU][ins: SAND][!1] 100 [del: 200][ins: 250][!2] 100 [del: 400][ins: 450][!3]

    """
}

test "a second chart has its own sizes" {
  before = "MEN\t\t\t\nPOM\tS\tM\tL\nChest\t52\t54\t56\nLength\t70\t72\t74\n\t\t\t\nWOMEN\t\t\t\nPOM\tS\tM\tL\nChest\t46\t48\t50\nLength\t62\t64\t66\n"
  after = "MEN\t\t\t\nPOM\tS\tM\tL\nChest\t52\t54\t56\nLength\t70\t72\t74\n\t\t\t\nWOMEN\t\t\t\nPOM\tM\tL\tXL\nChest\t48\t51\t52\nLength\t64\t66\t68\n"
  expect answer(before, after) == """
    [!1] Size removed: S
         WOMEN, line 7: Chest = 46; Length = 62
    [!2] Size added: XL
         WOMEN, line 7: Chest = 52; Length = 68
    [!3] Number changed: 50 → 51
         WOMEN, line 8: Chest, L
    ---
    Paragraphs: 3 edited, 0 added, 0 deleted, 0 moved.
    ---
    MEN

    POM S M L
    Chest 52 54 56
    Length 70 72 74

    WOMEN

    POM [del: S][!1] M L [ins: XL][!2]
    Chest [del: 46] 48 [del: 50][ins: 51][!3] [ins: 52]
    Length [del: 62] 64 66 [ins: 68]

    """
}

test "a spacer keeps a chart whole, and an empty row ends it" {
  before = "MEASUREMENTS\t\t\t\nPOM\tS\tM\tL\nChest\t52\t54\t56\n\t\t\t\nSleeve\t20\t21\t22\n\t\t\t\nPACKING\t\t\t\nPack 24 pcs per carton.\t\t\t\nCarton size\t60 x 40 x 30 cm\t\t\n"
  after = "MEASUREMENTS\t\t\t\nPOM\tM\tL\tXL\nChest\t54\t56\t58\n\t\t\t\nSleeve\t21\t22.5\t23\n\t\t\t\nPACKING\t\t\t\nPack 20 pcs per carton.\t\t\t\nCarton size\t60 x 40 x 35 cm\t\t\n"
  expect answer(before, after) == """
    [!1] Size removed: S
         MEASUREMENTS, line 2: Chest = 52; Sleeve = 20
    [!2] Size added: XL
         MEASUREMENTS, line 2: Chest = 58; Sleeve = 23
    [!3] Number changed: 22 → 22.5
         MEASUREMENTS, line 5: Sleeve, L
    [!4] Quantity changed: 24 pcs per carton → 20 pcs per carton
         PACKING, line 8: Pack 20 pcs per carton.
    [!5] Quantity changed: 60 x 40 x 30 cm → 60 x 40 x 35 cm
         PACKING, line 9: Carton size 60 x 40 x 35 cm
    ---
    Paragraphs: 5 edited, 0 added, 0 deleted, 0 moved.
    ---
    MEASUREMENTS

    POM [del: S][!1] M L [ins: XL][!2]
    Chest [del: 52] 54 56 [ins: 58]
    Sleeve [del: 20] 21 [del: 22][ins: 22.5][!3] [ins: 23]

    PACKING

    Pack [del: 24 pcs per carton][ins: 20 pcs per carton][!4].

    Carton size [del: 60 x 40 x 30 cm][ins: 60 x 40 x 35 cm][!5]

    """
}

test "each title below an empty row names a section" {
  before = "Style\t4471\t\t\nSeason\tSS27\t\t\n\t\t\t\nMEASUREMENTS\t\t\t\nPOM\tS\tM\tL\nChest\t52\t54\t56\n\t\t\t\nTRIMS\t\t\t\nItem\tPlacement\tColor\tQty\nButton\tPlacket\tECRU\t3\n\t\t\t\nSEWING\t\t\t\nSew a 1 cm hem.\t\t\t\n"
  after = "Style\t4471\t\t\nSeason\tSS27\t\t\n\t\t\t\nMEASUREMENTS\t\t\t\nPOM\tS\tM\tL\nChest\t52\t55\t56\n\t\t\t\nTRIMS\t\t\t\nItem\tPlacement\tColor\tQty\nButton\tPlacket\tSAND\t3\n\t\t\t\nSEWING\t\t\t\nSew a 2 cm hem.\t\t\t\n"
  expect answer(before, after) == """
    [!1] Number changed: 54 → 55
         MEASUREMENTS, line 6: Chest, M
    [!2] Color changed: ECRU → SAND
         TRIMS, line 10: Button Placket SAND 3
    [!3] Quantity changed: 1 cm → 2 cm
         SEWING, line 13: Sew a 2 cm hem.
    ---
    Paragraphs: 3 edited, 0 added, 0 deleted, 0 moved.
    ---
    Style 4471
    Season SS27

    MEASUREMENTS

    POM S M L
    Chest 52 [del: 54][ins: 55][!1] 56

    TRIMS

    Item Placement Color Qty
    Button Placket [del: ECRU][ins: SAND][!2] 3

    SEWING

    Sew a [del: 1 cm][ins: 2 cm][!3] hem.

    """
}

test "a title doesn't hide a column of colors" {
  before = "TRIMS\t\t\t\nItem\tPlacement\tColor\tQty\nButton\tPlacket\tECRU\t3\n\t\t\t\nThread\tAll seams\tECRU\t120 m\n"
  after = "TRIMS\t\t\t\nItem\tPlacement\tColor\tQty\nButton\tPlacket\tSAND\t3\n\t\t\t\nThread\tAll seams\tSAND\t120 m\n"
  expect answer(before, after) == """
    [!1] Color changed: ECRU → SAND
         TRIMS, line 3: Button Placket SAND 3
    [!2] Color changed: ECRU → SAND
         TRIMS, line 5: Thread All seams SAND 120 m
    ---
    Paragraphs: 2 edited, 0 added, 0 deleted, 0 moved.
    ---
    TRIMS

    Item Placement Color Qty
    Button Placket [del: ECRU][ins: SAND][!1] 3
    Thread All seams [del: ECRU][ins: SAND][!2] 120 m

    """
}

// A ~ is a tab. In `row`, # is a name and @ is the value that changes. `entry` is how it's listed.
table Section | top: Str                 | row: Str       | entry: Str {
  shirt       | "POM~Tol~S~M~L"          | "#~1~52~@~56"  | "Number changed @ SHIRT: #, M"
  pants       | "Size~28~30~32~"         | "#~~@~81~"     | "Number changed @ PANTS: #, 30"
  order       | "Item~L~XL~Total~"       | "#~100~@~400~" | "Number changed @ ORDER: #, XL"
  trims       | "Item~Place~Color~Qty~"  | "#~Cuff~@~3~"  | "Color changed @ TRIMS: # Cuff 55 3"
  labels      | "Item~Colour code~Qty~~" | "#~@~1~~"      | "Color changed @ LABELS: # 55 1"
}

type EmptyRowCount = Int where 0 <= it <= 2

// The sections are sorted by their ranks, and left out if they have none. `spacers` has the number
// of empty rows above each row.
data Placement {
  rank: u8?,
  rows_below_title: EmptyRowCount,
  spacers: [EmptyRowCount; 3],
  extra_rows_below: EmptyRowCount,
}

const empty_row = "~~~~\n"
const row_names: [Str; 3] = ["Front", "Back", "Side"]

test "each table is read by its own headings, from its first row to its last" (
  placements: [Placement; 5],
) {
  present = Section.all.filter(section => placements[Int(section)].rank is not none)
  var text = "", expected = List<Text>()
  for section in present.sorted_by(section => placements[Int(section)].rank else 0) {
    placement = placements[Int(section)]
    text.add("{section.name.upper_ascii()}~~~~\n")
    text.add("{empty_row.repeat(placement.rows_below_title)}{section.top}\n")
    for at, count in placement.spacers {
      name = "{row_names[at]} {section.name}"
      text.add("{empty_row.repeat(count)}{section.row.replace("#", name)}\n")
      expected.push(section.entry.replace("#", name))
    }

    text.add(empty_row.repeat(1 + placement.extra_rows_below))
  }

  sheet = text.replace("~", "\t")
  expect placed(sheet.replace("@", "54"), sheet.replace("@", "55")) == expected
}

// `cells` has a letter for each cell: a size, "Color", a digit, other text, or - for a blank.
table Row     | text: Str            | cells: Str {
  empty       | "~~~"                | "----"
  also_empty  | "~ ~"                | "---"
  empty_line  | ""                   | ""
  prose       | "Press it for @ s."  | ""
  title       | "ORDER~~~"           | "t---"
  lone_value  | "~~@~"               | "--d-"
  sizes       | "POM~S~M~L"          | "tsss"
  later_sizes | "POM~Tol~M~L"        | "ttss"
  colors      | "Item~Color~Qty~"    | "tct-"
  values      | "Chest~@~60~62"      | "tddd"
  two_values  | "Sleeve~@~22~"       | "tdd-"
  short_row   | "Hem~2~@ cm"         | "tdd"
  field       | "Carton~@ x 40 cm~~" | "td--"
  words       | "Button~ECRU~Horn~@" | "tttd"
  barred      | "| Cuff | | @ | 9 |" | "t-dd"
}

fn Row.is_empty_row(self) -> Bool { self is :empty | :also_empty }

fn Row.has_sizes(self) -> Bool { @cells.count("s") >= 2 }

// The numbers of the lines that end a table, as the rules give them.
fn model_ends(rows: [Row]) -> List<Int> {
  var ends = List<Int>(), start = 0
  for at, row in rows {
    if row.cells == "" { start = at + 1 }
    if not row.is_empty_row() { continue }

    run = rows[at..].split_where(each => each.cells == "")[0]
    chart = rows[start..at].first_where(each => each.has_sizes())
    is_end = match run.first_where(each => each.cells.replace("-", "").size >= 2) {
      none => true
      some(next) => next.has_sizes()
        or next.cells.has('c')
        or (chart is some(top)
          and [0, 1, 2, 3].count(k => top.cells[k] == 's' and next.cells.get(k) == 'd') < 2)
    }

    if is_end {
      ends.push(at + 1)
      start = at + 1
    }
  }

  ends
}

fn sheet_of(rows: [Row], value: Str) -> Text {
  rows.map(row => row.text).join("\n").replace("~", "\t").replace("@", value)
}

fn with_empty_lines(rows: [Row]) -> List<Row> {
  ends = model_ends(rows)
  List.filled_by(rows.size, at => if ends.has(at + 1) { Row.empty_line } else { rows[at] })
}

// Each row, with any empty row above it.
fn spaced_out(drawn: [(Bool, Row)]) -> List<Row> {
  var rows = List<Row>()
  for (is_below_empty_row, row) in drawn {
    if is_below_empty_row { rows.push(:empty) }
    rows.push(row)
  }

  rows
}

test "just the empty rows that the rules name end a table" (drawn: List<(Bool, Row)>) {
  rows = spaced_out(drawn)
  expect tables.read(sheet_of(rows, "54")).empty_rows.ends == Set.of(model_ends(rows))
}

test "an empty row that ends a table gives the same answer as an empty line" (
  start: List<(Bool, Row)>,
  removed: List<(Bool, Row)>,
  added: List<(Bool, Row)>,
) {
  (olds, news) = (spaced_out(start + removed), spaced_out(start + added))
  (before, after) = (sheet_of(olds, "54"), sheet_of(news, "55"))
  (was, now) = (sheet_of(with_empty_lines(olds), "54"), sheet_of(with_empty_lines(news), "55"))
  expect document(before, after) == document(was, now)
  expect page_of(before, after) == page_of(was, now)
  expect_both_versions_back(before, after)
}

test "a lone color is still listed below a spacer with fewer tabs" {
  before = "Item\tColor\tQty\nButton\tECRU\t3\n\t\n\t\t\nTape\tECRU\t1"
  after = "Item\tColor\tQty\nButton\tECRU\t3\n\t\n\tSAND\t\nTape\tECRU\t1"
  expect placed(before, after) == ["Color added @ line 4: SAND"]
}

test "a lone value still names its size below a spacer with fewer tabs" {
  text = "POM\tS\tM\nChest\t1\t2\n\t\n\t\t@\nHem\t3\t4"
  expect placed(text.replace("@", "54"), text.replace("@", "55")) == ["Number changed @ line 4: M"]
}

type TabCount = Int where 1 <= it <= 5

test "spacers of any width change nothing in a chart or a column of colors" (
  rows: List<(List<TabCount>, u8)>,
) {
  top = each("POM~S~M~L", "Item~Color~Qty~Spare", "Color~Item~Qty~Spare", "Item~Qty~Spare~Color")
  (was, now) = each(("54", "55"), ("ECRU", "SAND"))
  forms: List<Str> = ["@~~~", "~@~~", "~~@~", "~~~@", "@~1~2~3"]
  var plain = "SHIRT\n\n{top}\n"
  var spaced = copy plain
  for (spacers, choice) in rows {
    for count in spacers { spaced.add("{"~".repeat(count)}\n") }
    row = "{forms[choice % forms.size]}\n"
    plain.add(row)
    spaced.add(row)
  }

  answers = [plain, spaced].map(text => {
    sheet = "{text}9~9~9~9".replace("~", "\t")
    (before, after) = (sheet.replace("@", was), sheet.replace("@", now))
    marked = document(before, after).cut_text(marked_text.divider).1 else panic("no divider")
    (placed(before, after), "{marked}")
  })

  expect answers[1] == answers[0]
}
