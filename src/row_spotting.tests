// A line is read as a row, or as text, whatever kind of numbers it has.
import ./answers { answer, listed, summary_of }
import ./blocks
import ./samples { Divider }

test "a row of decimals, lined up by spaces, isn't a section's heading" {
  before = "SIZES\n\nPOM      S     M     L\nChest    50.5  52.5  54.5\nLength   70    72    74\n\nSew a 1 cm hem.\n"
  after = "SIZES\n\nPOM      S     M     L\nChest    50.5  53.5  54.5\nLength   70    73    74\n\nSew a 2 cm hem.\n"
  expect answer(before, after) == """
    [!1] Number changed: 52.5 → 53.5
         SIZES, line 4: Chest 50.5 53.5 54.5
    [!2] Number changed: 72 → 73
         SIZES, line 5: Length 70 73 74
    [!3] Quantity changed: 1 cm → 2 cm
         SIZES, line 7: Sew a 2 cm hem.
    ---
    Paragraphs: 3 edited, 0 added, 0 deleted, 0 moved.
    ---
    SIZES

    POM S M L
    Chest 50.5 [del: 52.5][ins: 53.5][!1] 54.5
    Length 70 [del: 72][ins: 73][!2] 74

    Sew a [del: 1 cm][ins: 2 cm][!3] hem.

    """
}

test "a row of dashes isn't a list item" {
  header = "S\tM\tL\tColor\n"
  expect listed("{header}-\t-\t-\tNavy", "{header}1 200\t1 200\t1 200\tNavy")
    == ["+1 200", "+1 200", "+1 200"]
}

// `whole` is the same cell with no decimals.
table Measure | text: Str  | whole: Str {
  decimal     | "50.5"     | "50"
  quarter     | "2.25"     | "2"
  bold        | "**7.5**"  | "**7**"
  date        | "12.01.27" | "12"
  integer     | "70"       | "70"
  with_unit   | "3.5 cm"   | "3 cm"
  dash        | "-"        | "-"
}

type Measures = List<Measure> where 1 <= it.size <= 4

fn kinds_in(text: Str) -> List<blocks.Kind> { blocks.read(text).map(block => block.kind) }

fn chart_with(start: Str, row: [Str], divider: Divider) -> Text {
  text = "SIZES\n\nPOM~S~M\n{start}~{row.join("~")}\nLength~70~99\n\nSew a 99 cm hem."
  text.replace("~", divider.text)
}

test "a row of decimals is laid out like a row of whole numbers" (row: Measures, divider: Divider) {
  start = each("Chest", "Body length", "1. Chest", "2.1~Chest", "Tol.", "Step", "#~#")
  decimals = chart_with(start.replace("#", "1.5"), row.map(cell => cell.text), divider)
  wholes = chart_with(start.replace("#", "1"), row.map(cell => cell.whole), divider)

  // With too few cells, neither is a row.
  if kinds_in(wholes)[2] is not :row { return }
  expect kinds_in(decimals) == kinds_in(wholes)
  changes = summary_of(decimals, decimals.replace("99", "98")).changes
  expect changes.map(change => change.place) == ["SIZES, line 5", "SIZES, line 7"]
}

expect kinds_in("Step  1.5  3.5 cm\n\n1.5  2.5 cm  3.5 cm") == [:row, :row]

test "a decimal that numbers its line isn't a cell" (divider: Divider) {
  (line, kind) = each(
    ("2.2~Sew the hem and\npress it.", blocks.Kind.item),
    ("2.2~24 pcs go in each\ncarton.", blocks.Kind.item),
    ("2.2~1.5 cm is the depth of\nthe hem.", blocks.Kind.paragraph),
    ("2.2~Sewing", blocks.Kind.heading),
  )
  expect kinds_in("2.1 Cut it.\n\n{line.replace("~", divider.text)}") == [:item, kind]
}

expect kinds_in("Section  2.1  Sewing\n\n##  2.2  Sewing  rules") == [:heading, :heading]
