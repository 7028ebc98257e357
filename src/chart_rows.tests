import ./marked_text
import ./redline

fn document(before: Str, after: Str) -> Text {
  marked_text.write(redline.compare(before, after), "old.txt", "new.txt")
}

test "when the sizes shift, each is compared with itself" {
  before = "MEASUREMENTS\n\nPOM\tDescription\tTol\tS\tM\tL\tXL\nA\tChest\t1\t46\t48\t50\t52\nB\tBody length\t1\t62\t64\t66\t68\n"
  after = "MEASUREMENTS\n\nPOM\tDescription\tTol\tM\tL\tXL\tXXL\nA\tChest\t1\t48\t50\t52\t54\nB\tBody length\t1\t64\t66\t69\t70\n"
  expect document(before, after) == """
    CHANGED QUANTITIES AND COLOR CODES
    [!1] Size removed: S
         MEASUREMENTS, line 3: A Chest = 46; B Body length = 62
    [!2] Size added: XXL
         MEASUREMENTS, line 3: A Chest = 54; B Body length = 70
    [!3] Number changed: 68 → 69
         MEASUREMENTS, line 5: B Body length, XL

    Old: old.txt
    New: new.txt
    Paragraphs: 3 edited, 0 added, 0 deleted, 0 moved.
    Key: [del: deleted] [ins: inserted] [!1] is listed above, [was 3.] is only renumbered

    ======== MARKED INSTRUCTIONS ========

    MEASUREMENTS

    POM Description Tol [del: S][!1] M L XL [ins: XXL][!2]
    A Chest 1 [del: 46] 48 50 52 [ins: 54]
    B Body length 1 [del: 62] 64 66 [del: 68][ins: 69][!3] [ins: 70]

    """
}

test "an untouched row is compared by the headings above it" {
  before = "| POM | S | M | L |\n|---|---|---|---|\n| Chest | 52 | 54 | 56 |\n"
  after = "| POM | M | L | XL |\n|---|---|---|---|\n| Chest | 52 | 54 | 56 |\n"
  expect document(before, after) == """
    CHANGED QUANTITIES AND COLOR CODES
    [!1] Size removed: S
         line 1: Chest = 52
    [!2] Size added: XL
         line 1: Chest = 56
    [!3] Number changed: 54 → 52
         line 3: Chest, M
    [!4] Number changed: 56 → 54
         line 3: Chest, L

    Old: old.txt
    New: new.txt
    Paragraphs: 2 edited, 0 added, 0 deleted, 0 moved.
    Key: [del: deleted] [ins: inserted] [!1] is listed above, [was 3.] is only renumbered

    ======== MARKED INSTRUCTIONS ========

    | POM | [del: S |][!1] M | L | [ins: XL |][!2]
    |---|---|---|---|
    | Chest | [del: 52 |] [del: 54][ins: 52][!3] | [del: 56][ins: 54][!4] | [ins: 56 |]

    """
}

test "a moved column lists only its changes, and a respelled size isn't listed" {
  before = "POM\tTol\tL\tXL\tXXL\nChest\t1\t56\t58\t60\nSleeve\t0.5\t22\t23\t24\n"
  after = "POM\tL\tXL\t2XL\tTol\nChest\t56\t58\t60\t1.5\nSleeve\t22\t23\t25\t0.5\n"
  expect document(before, after) == """
    CHANGED QUANTITIES AND COLOR CODES
    [!1] Number changed: 1 → 1.5
         line 2: Chest, Tol
    [!2] Number changed: 24 → 25
         line 3: Sleeve, 2XL

    Old: old.txt
    New: new.txt
    Paragraphs: 3 edited, 0 added, 0 deleted, 0 moved.
    Key: [del: deleted] [ins: inserted] [!1] is listed above, [was 3.] is only renumbered

    ======== MARKED INSTRUCTIONS ========

    POM [del: Tol] L XL [del: XXL][ins: 2XL] [ins: Tol]
    Chest [del: 1] 56 58 60 [ins: 1.5][!1]
    Sleeve [del: 0.5] 22 23 [del: 24][ins: 25][!2] [ins: 0.5]

    """
}

test "a deleted row's values are listed with it, and not with a dropped column" {
  before =
    "Size\t28\t30\t32\nWaist\t71 cm\t76 cm\t81 cm\nKnee\t40 cm\t41 cm\t\nInseam\t\t80 cm\t82 cm\n"
  after = "Size\t30\t32\nWaist\t77 cm\t81 cm\nInseam\t\t82 cm\n"
  expect document(before, after) == """
    CHANGED QUANTITIES AND COLOR CODES
    [!1] Size removed: 28
         line 1: Waist = 71 cm
    [!2] Quantity changed: 76 cm → 77 cm
         line 2: Waist, 30
    [!3] Quantity removed: 40 cm
         old line 3: Knee, 28
    [!4] Quantity removed: 41 cm
         old line 3: Knee, 30
    [!5] Quantity removed: 80 cm
         line 3: Inseam, 30

    Old: old.txt
    New: new.txt
    Paragraphs: 3 edited, 0 added, 1 deleted, 0 moved.
    Key: [del: deleted] [ins: inserted] [!1] is listed above, [was 3.] is only renumbered

    ======== MARKED INSTRUCTIONS ========

    Size [del: 28][!1] 30 32
    Waist [del: 71 cm] [del: 76 cm][ins: 77 cm][!2] 81 cm
    [del: Knee 40 cm 41 cm][!3][!4]
    Inseam [del: 80 cm][!5] 82 cm

    """
}

test "a chart's colors are listed, and its total isn't one" {
  before = "| Color | 2T | 3T |\n| ECRU | 100 | 200 |\n| DKNVY | 150 | 250 |\n"
  after = "| Color | 2T | 3T | 4T |\n| SAND | 100 | 200 | 80 |\n| DKNVY | 150 | 250 | 90 |\n| TOTAL | 250 | 450 | 170 |\n"
  expect document(before, after) == """
    CHANGED QUANTITIES AND COLOR CODES
    [!1] Size added: 4T
         line 1: SAND = 80; DKNVY = 90
    [!2] Color changed: ECRU → SAND
         line 2: SAND, Color
    [!3] Number added: 250
         line 4: TOTAL, 2T
    [!4] Number added: 450
         line 4: TOTAL, 3T
    [!5] Number added: 170
         line 4: TOTAL, 4T

    Old: old.txt
    New: new.txt
    Paragraphs: 3 edited, 1 added, 0 deleted, 0 moved.
    Key: [del: deleted] [ins: inserted] [!1] is listed above, [was 3.] is only renumbered

    ======== MARKED INSTRUCTIONS ========

    | Color | 2T | 3T | [ins: 4T |][!1]
    | [del: ECRU][ins: SAND][!2] | 100 | 200 | [ins: 80 |]
    | DKNVY | 150 | 250 | [ins: 90 |]
    [ins: | TOTAL | 250 | 450 | 170 |][!3][!4][!5]

    """
}

test "a leftover column is renamed only if it's before the first size" {
  before = "Point\tS\tM\tL\nChest\t20\t21\t22\nLength\t27\t28\t29\n"
  after = "POM\tS\tM\tGrade\nChest\t51\t53\t2\nLength\t27\t28\t\n"
  expect document(before, after) == """
    CHANGED QUANTITIES AND COLOR CODES
    [!1] Size removed: L
         line 1: Chest = 22; Length = 29
    [!2] Column added: Grade
         line 1: Chest = 2
    [!3] Number changed: 20 → 51
         line 2: Chest, S
    [!4] Number changed: 21 → 53
         line 2: Chest, M

    Old: old.txt
    New: new.txt
    Paragraphs: 3 edited, 0 added, 0 deleted, 0 moved.
    Key: [del: deleted] [ins: inserted] [!1] is listed above, [was 3.] is only renumbered

    ======== MARKED INSTRUCTIONS ========

    [del: Point][ins: POM] S M [del: L][!1] [ins: Grade][!2]
    Chest [del: 20][ins: 51][!3] [del: 21][ins: 53][!4] [del: 22] [ins: 2]
    Length 27 28 [del: 29]

    """
}

test "each section has its own chart, and a row with fewer cells is compared by its words" {
  before = "STYLE A\n\n| POM | S | M |\n| Chest | 52 | 54 |\n| Allow 1 cm either way |\n\nSTYLE B\n\n| POM | S | M |\n| Chest | 52 | 54 |\n"
  after = "STYLE A\n\n| POM | S | M |\n| Chest | 52 | 54 |\n| Allow 2 cm either way |\n\nSTYLE B\n\n| POM | S | M | L |\n| Chest | 53 | 54 | |\n"
  expect document(before, after) == """
    CHANGED QUANTITIES AND COLOR CODES
    [!1] Quantity changed: 1 cm → 2 cm
         STYLE A, line 5: | Allow 2 cm either way |
    [!2] Size added: L
         STYLE B, line 9: blank
    [!3] Number changed: 52 → 53
         STYLE B, line 10: Chest, S

    Old: old.txt
    New: new.txt
    Paragraphs: 3 edited, 0 added, 0 deleted, 0 moved.
    Key: [del: deleted] [ins: inserted] [!1] is listed above, [was 3.] is only renumbered

    ======== MARKED INSTRUCTIONS ========

    STYLE A

    | POM | S | M |
    | Chest | 52 | 54 |
    | Allow [del: 1 cm][ins: 2 cm][!1] either way |

    STYLE B

    | POM | S | M | [ins: L |][!2]
    | Chest | [del: 52][ins: 53][!3] | 54 | [ins: |]

    """
}

test "a cell under Color is a color in any table" {
  before = "Item\tColor\tQty\nButton\tECRU\t4\nThread\t402\t1\nTape\tNavy\t2\n"
  after = "Item\tColor\tQty\nButton\tSAND\t4\nThread\t405\t1\nTape\tOlive\t3\n"
  expect document(before, after) == """
    CHANGED QUANTITIES AND COLOR CODES
    [!1] Color changed: ECRU → SAND
         line 2: Button SAND 4
    [!2] Color changed: 402 → 405
         line 3: Thread 405 1
    [!3] Number changed: 2 → 3
         line 4: Tape Olive 3

    Old: old.txt
    New: new.txt
    Paragraphs: 3 edited, 0 added, 0 deleted, 0 moved.
    Key: [del: deleted] [ins: inserted] [!1] is listed above, [was 3.] is only renumbered

    ======== MARKED INSTRUCTIONS ========

    Item Color Qty
    Button [del: ECRU][ins: SAND][!1] 4
    Thread [del: 402][ins: 405][!2] 1
    Tape [del: Navy][ins: Olive] [del: 2][ins: 3][!3]

    """
}
