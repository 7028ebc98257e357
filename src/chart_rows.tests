import ./answers { answer, document, expect_both_versions_back, listed_with_excerpts, marked }
import ./samples { RowStyle }

test "when the sizes shift, each is compared with itself" {
  before = "MEASUREMENTS\n\nPOM\tDescription\tTol\tS\tM\tL\tXL\nA\tChest\t1\t46\t48\t50\t52\nB\tBody length\t1\t62\t64\t66\t68\n"
  after = "MEASUREMENTS\n\nPOM\tDescription\tTol\tM\tL\tXL\tXXL\nA\tChest\t1\t48\t50\t52\t54\nB\tBody length\t1\t64\t66\t69\t70\n"
  expect answer(before, after) == """
    [!1] Size removed: S
         MEASUREMENTS, line 3: A Chest = 46; B Body length = 62
    [!2] Size added: XXL
         MEASUREMENTS, line 3: A Chest = 54; B Body length = 70
    [!3] Number changed: 68 → 69
         MEASUREMENTS, line 5: B Body length, XL
    ---
    Paragraphs: 3 edited, 0 added, 0 deleted, 0 moved.
    ---
    MEASUREMENTS

    POM Description Tol [del: S][!1] M L XL [ins: XXL][!2]
    A Chest 1 [del: 46] 48 50 52 [ins: 54]
    B Body length 1 [del: 62] 64 66 [del: 68][ins: 69][!3] [ins: 70]

    """
}

test "an untouched row is compared by the headings above it" {
  before = "| POM | S | M | L |\n|---|---|---|---|\n| Chest | 52 | 54 | 56 |\n"
  after = "| POM | M | L | XL |\n|---|---|---|---|\n| Chest | 52 | 54 | 56 |\n"
  expect answer(before, after) == """
    [!1] Size removed: S
         line 1: Chest = 52
    [!2] Size added: XL
         line 1: Chest = 56
    [!3] Number changed: 54 → 52
         line 3: Chest, M
    [!4] Number changed: 56 → 54
         line 3: Chest, L
    ---
    Paragraphs: 2 edited, 0 added, 0 deleted, 0 moved.
    ---
    | POM | [del: S |][!1] M | L | [ins: XL |][!2]
    |---|---|---|---|
    | Chest | [del: 52 |] [del: 54][ins: 52][!3] | [del: 56][ins: 54][!4] | [ins: 56 |]

    """
}

test "a moved column lists only its changes, and a respelled size isn't listed" {
  before = "POM\tTol\tL\tXL\tXXL\nChest\t1\t56\t58\t60\nSleeve\t0.5\t22\t23\t24\n"
  after = "POM\tL\tXL\t2XL\tTol\nChest\t56\t58\t60\t1.5\nSleeve\t22\t23\t25\t0.5\n"
  expect answer(before, after) == """
    [!1] Number changed: 1 → 1.5
         line 2: Chest, Tol
    [!2] Number changed: 24 → 25
         line 3: Sleeve, 2XL
    ---
    Paragraphs: 3 edited, 0 added, 0 deleted, 0 moved.
    ---
    POM [del: Tol] L XL [del: XXL][ins: 2XL] [ins: Tol]
    Chest [del: 1] 56 58 60 [ins: 1.5][!1]
    Sleeve [del: 0.5] 22 23 [del: 24][ins: 25][!2] [ins: 0.5]

    """
}

test "a deleted row's values are listed with it, and not with a dropped column" {
  before =
    "Size\t28\t30\t32\nWaist\t71 cm\t76 cm\t81 cm\nKnee\t40 cm\t41 cm\t\nInseam\t\t80 cm\t82 cm\n"
  after = "Size\t30\t32\nWaist\t77 cm\t81 cm\nInseam\t\t82 cm\n"
  expect answer(before, after) == """
    [!1] Size removed: 28
         line 1: Waist = 71 cm
    [!2] Quantity changed: 76 cm → 77 cm
         line 2: Waist, 30
    [!3] Quantity removed: 40 cm
         old line 3: Knee, 28
    [!4] Quantity removed: 41 cm
         old line 3: Knee, 30
    [!5] Quantity removed: 80 cm
         line 3: Inseam, 30
    ---
    Paragraphs: 3 edited, 0 added, 1 deleted, 0 moved.
    ---
    Size [del: 28][!1] 30 32
    Waist [del: 71 cm] [del: 76 cm][ins: 77 cm][!2] 81 cm
    [del: Knee 40 cm 41 cm][!3][!4]
    Inseam [del: 80 cm][!5] 82 cm

    """
}

test "a leftover column is renamed only if it's before the first size" {
  before = "Point\tS\tM\tL\nChest\t20\t21\t22\nLength\t27\t28\t29\n"
  after = "POM\tS\tM\tGrade\nChest\t51\t53\t2\nLength\t27\t28\t\n"
  expect answer(before, after) == """
    [!1] Size removed: L
         line 1: Chest = 22; Length = 29
    [!2] Column added: Grade
         line 1: Chest = 2
    [!3] Number changed: 20 → 51
         line 2: Chest, S
    [!4] Number changed: 21 → 53
         line 2: Chest, M
    ---
    Paragraphs: 3 edited, 0 added, 0 deleted, 0 moved.
    ---
    [del: Point][ins: POM] S M [del: L][!1] [ins: Grade][!2]
    Chest [del: 20][ins: 51][!3] [del: 21][ins: 53][!4] [del: 22] [ins: 2]
    Length 27 28 [del: 29]

    """
}

test "each section has its own chart, and a row with fewer cells is compared by its words" {
  before = "STYLE A\n\n| POM | S | M |\n| Chest | 52 | 54 |\n| Allow 1 cm either way |\n\nSTYLE B\n\n| POM | S | M |\n| Chest | 52 | 54 |\n"
  after = "STYLE A\n\n| POM | S | M |\n| Chest | 52 | 54 |\n| Allow 2 cm either way |\n\nSTYLE B\n\n| POM | S | M | L |\n| Chest | 53 | 54 | |\n"
  expect answer(before, after) == """
    [!1] Quantity changed: 1 cm → 2 cm
         STYLE A, line 5: | Allow 2 cm either way |
    [!2] Size added: L
         STYLE B, line 9: blank
    [!3] Number changed: 52 → 53
         STYLE B, line 10: Chest, S
    ---
    Paragraphs: 3 edited, 0 added, 0 deleted, 0 moved.
    ---
    STYLE A

    | POM | S | M |
    | Chest | 52 | 54 |
    | Allow [del: 1 cm][ins: 2 cm][!1] either way |

    STYLE B

    | POM | S | M | [ins: L |][!2]
    | Chest | [del: 52][ins: 53][!3] | 54 | [ins: |]

    """
}

test "a cell that was emptied and one that was filled are listed as such" {
  before = "| Color | S | M | L |\n| Navy | 100 | 200 | |\n"
  after = "| Color | S | M | L |\n| Navy | | 200 | 150 |\n"
  expect answer(before, after) == """
    [!1] Number removed: 100
         line 2: Navy, S
    [!2] Number added: 150
         line 2: Navy, L
    ---
    Paragraphs: 1 edited, 0 added, 0 deleted, 0 moved.
    ---
    | Color | S | M | L |
    | Navy | [del: 100][!1] | 200 | [ins: 150][!2] |

    """
}

test "a filled cell doesn't shift the others" {
  before = "| Color | S | M | L |\n| Navy | | 100 | 200 |\n"
  after = "| Color | S | M | L |\n| Navy | 100 | 200 | 300 |\n"
  expect answer(before, after) == """
    [!1] Number added: 100
         line 2: Navy, S
    [!2] Number changed: 100 → 200
         line 2: Navy, M
    [!3] Number changed: 200 → 300
         line 2: Navy, L
    ---
    Paragraphs: 1 edited, 0 added, 0 deleted, 0 moved.
    ---
    | Color | S | M | L |
    | Navy | [ins: 100][!1] | [del: 100][ins: 200][!2] | [del: 200][ins: 300][!3] |

    """
}

test "a quantity that goes to a blank cell between tabs is listed" {
  before = "Color\tS\tM\tL\nNavy\t100\t\t200\n"
  after = "Color\tS\tM\tL\nNavy\t\t100\t200\n"
  expect answer(before, after) == """
    [!1] Number removed: 100
         line 2: Navy, S
    [!2] Number added: 100
         line 2: Navy, M
    ---
    Paragraphs: 1 edited, 0 added, 0 deleted, 0 moved.
    ---
    Color S M L
    Navy [del: 100][!1] [ins: 100][!2] 200

    """
}

test "a size that's added to a chart is one entry" {
  before = "| Point | S | M | L |\n| Chest | 52 | 54 | 56 |\n"
  after = "| Point | XS | S | M | L |\n| Chest | 50 | 52 | 54 | 56 |\n"
  expect answer(before, after) == """
    [!1] Size added: XS
         line 1: Chest = 50
    ---
    Paragraphs: 2 edited, 0 added, 0 deleted, 0 moved.
    ---
    | Point | [ins: XS |][!1] S | M | L |
    | Chest | [ins: 50 |] 52 | 54 | 56 |

    """
}

test "a cell's end ends a value, and a unit in a cell of its own is still listed" {
  text = "POM\tS\tM\tUnit\nTape\t12\t@\t#"
  expect listed_with_excerpts(
    text.replace("@", "050").replace("#", "m"),
    text.replace("@", "060").replace("#", "yd"),
  ) == ["050>060 @ Tape, M", "m>yd @ Tape, Unit"]
}

test "a column that's added at the end leaves no mark on the cell before it" {
  expect marked("|S|M|\n|1|2|", "|S|M|L|\n|1|2|3|") == "|S|M|[ins: L|][!1]\n|1|2|[ins: 3|]"
  expect marked("| S | M |\n|| 2 |", "| S | M | L |\n|| 2 | 3 |")
    == "| S | M | [ins: L |][!1]\n|| 2 | [ins: 3 |]"
}

test "a moved cell that was emptied is flagged at its new place" {
  expect marked("POM\tTol\tS\tM\tL\nA\t1\t2\t3\t4", "POM\tS\tM\tTol\tL\nA\t2\t3\t\t4")
    == "POM [del: Tol] S M [ins: Tol] L\nA [del: 1] 2 3 [!1] 4"
}

test "a renamed column's values are compared, and so is its heading's unit" {
  expect listed_with_excerpts("Tol (cm)\tPOM\tS\tM\n1\tA\t2\t3", "± mm\tPOM\tS\tM\n10\tA\t2\t3")
    == ["cm>mm @ POM, ± mm", "1>10 @ A, ± mm"]
}

test "a tab at the end of each line changes nothing" {
  expect document("S\tM\n1\t2", "S\tM\t\n1\t2\t") == document("S\tM\n1\t2", "S\tM\n1\t2")
}

test "a row can be renumbered, but a number under a size or a tolerance is no label" {
  text = "No.\tPOM\tS\tM\n@\tChest\t1\t2"
  expect marked(text.replace("@", "1."), text.replace("@", "2.")).ends_with("2. [was 1.] Chest 1 2")

  other = each("Tol\tPOM\tS\tM\n@\tChest\t1\t2", "S\tM\n@\t4")
  expect listed_with_excerpts(other.replace("@", "(1)"), other.replace("@", "(2)"))[0]
    .starts_with("1>2 @ ")
}

test "a label isn't listed when a column comes before it" {
  expect listed_with_excerpts("POM\tS\tM\n1. Chest\t1\t2", "Code\tPOM\tS\tM\nA\t1. Chest\t1\t2")
    == ["Column added: Code @ A 1. Chest = A"]
}

test "a row with more or fewer cells has its values listed once, by its words" {
  expect listed_with_excerpts("POM\tS\tM\nA\t1\t2\nHem\t4", "POM\tS\tM\tL\nA\t1\t2\t3\nHem\t4\t\t5")
    == ["Size added: L @ A = 3", "+5 @ Hem 4 5"]
}

test "a row that goes to another chart is compared by the headings of both" {
  (shirt, pants) = ("SHIRT\n\nPOM\tS\tM\nChest\t1\t2\n", "\nPANTS\n\nPOM\tM\tL\nWaist\t3\t4\n")
  (before, after) = ("{shirt}Hem width\t5\t6\n{pants}", "{shirt}{pants}Hem width\t6\t7\n")
  expect listed_with_excerpts(before, after) == ["-5 @ Hem width, S", "+7 @ Hem width, L"]
  expect_both_versions_back(before, after)
}

test "a value that goes to the next row hasn't just been rewrapped, even if a size is added" {
  expect listed_with_excerpts("S\tM\n1\t2\n3\t4", "S\tM\tL\n1\t2\t3\n4\t\t")
    == ["Size added: L @ 3", "3>4 @ S", "-4 @ M"]
}

// The two spellings are the old version's and the new one's.
table Column | was: Str | now: Str | is_size: Bool {
  tolerance  | "Tol"    | "TOL"    | false
  small      | "S"      | "**S**"  | true
  medium     | "M"      | "M"      | true
  large      | "L"      | "l"      | true
  largest    | "XXL"    | "2XL"    | true
  toddler    | "2T"     | "2T"     | true
  waist      | "28"     | "28"     | true
}

table Value | text: Str {
  blank     | ""
  twelve    | "12"
  fifty     | "050"
  decimal   | "52.5"
  spaced    | "1 200"
  length    | "52 cm"
}

const points: [Str; 4] = ["Chest", "Body length", "Sleeve", "Hem"]

// The columns and the rows are sorted by their ranks, and left out if they have none.
data Draft { style: RowStyle, column_ranks: [u8?; 7], row_ranks: [u8; 4], values: [[Value; 7]; 4] }

// There are always two sizes.
fn Draft.columns(self) -> List<Column> {
  present =
    Column.all.filter(each => each is :medium | :largest or @column_ranks[Int(each)] is not none)
  present.sorted_by(each => @column_ranks[Int(each)] else 128)
}

fn Draft.rows(self, count: Int) -> List<Int> {
  List.filled_by(count, at => at).sorted_by(at => @row_ranks[at])
}

fn Draft.cell(self, row: Int, column: Column) -> Str { @values[row][Int(column)].text }

fn Draft.write(self, row_count: Int, is_new: Bool) -> Text {
  start: List<Str> = ["POM"]
  var text = @style.row(start + @columns().map(each => if is_new { each.now } else { each.was }))
  for row in @rows(row_count) {
    name: List<Str> = [points[row]]
    text.add(@style.row(name + @columns().map(column => @cell(row, column))))
  }

  // However else they differ, the two charts have enough words in common to be paired.
  text + "| {"Measure garment flat. ".repeat(30)}|"
}

fn column_entry(draft: Draft, column: Column, rows: [Int], verb: Str, heading: Str) -> Text {
  filled = rows.filter(row => draft.cell(row, column) != "")
  list = filled.map(row => "{points[row]} = {draft.cell(row, column)}").join("; ")
  noun = if column.is_size { "Size" } else { "Column" }
  "{noun} {verb}: {heading} @ {if filled.is_empty() { "blank" } else { list[..] }}"
}

// The list, as the rules give it, in any order.
fn model(was: Draft, old_count: Int, now: Draft, new_count: Int) -> List<Text> {
  var entries = List<Text>()
  kept_rows = now.rows(new_count).filter(row => row < old_count)
  for column in Column.all {
    (is_old, is_new) = (was.columns().has(column), now.columns().has(column))
    if is_old and not is_new {
      entries.push(column_entry(was, column, kept_rows, "removed", column.was))
    }

    if is_new and not is_old {
      entries.push(column_entry(now, column, kept_rows, "added", column.now))
    }

    for row in 0..max(old_count, new_count) {
      if kept_rows.has(row) and is_old != is_new { continue }
      from = if is_old and row < old_count { was.cell(row, column) } else { "" }
      to = if is_new and row < new_count { now.cell(row, column) } else { "" }
      if from == to { continue }
      what = if from == "" { "+{to}" } else if to == "" { "-{from}" } else { "{from}>{to}" }
      entries.push(
        "{what} @ {points[row]}, {if row < new_count { column.now } else { column.was }}"
      )
    }
  }

  entries
}

type RowCount = Int where 1 <= it <= 4

test "the list has each value that changed for its row and column, once, and no other" (
  was: Draft,
  old_count: RowCount,
  now: Draft,
  new_count: RowCount,
) {
  (before, after) = (was.write(old_count, is_new: false), now.write(new_count, is_new: true))
  expect listed_with_excerpts(before, after).sorted()
    == model(was, old_count, now, new_count).sorted()
  expect_both_versions_back(before, after)
}

table Oddity | text: Str {
  blank      | ""
  size       | "XL"
  color      | "Color"
  tolerance  | "Tol"
  number     | "52"
  unit       | "cm"
  label      | "1."
  tight      | "2.Sew"
  dash       | "-"
  code       | "ECRU"
  bar        | "|"
  tag        | "<td>[!1]"
}

data Sheet { style: RowStyle, top: [Oddity; 2], rows: List<(RowStyle?, [Oddity; 4])> }

fn Sheet.write(self) -> Text {
  var text = @style.row([@top[0].text, "S", @top[1].text, "M"])
  for (style, row) in @rows {
    text.add((style else @style).row(row.map(cell => cell.text)))
  }

  text
}

test "whatever a chart's cells hold, both versions come back, as text or as a page" (
  was: Sheet,
  now: Sheet,
) {
  (before, after) = (was.write(), now.write())
  expect_both_versions_back(before, after)
  expect_both_versions_back(before, Sheet { ..now, rows: was.rows }.write())
  expect listed_with_excerpts(before, before).is_empty()
}
