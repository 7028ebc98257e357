import ./answers { answer, entry_titles, marked }

expect marked("Press it flat.", "Press it open.") == "Press it [del: flat][ins: open]."
expect marked("Press seams.", "Press all seams.") == "Press [ins: all] seams."
expect marked("Press seams.", "Press seams flat.") == "Press seams[ins:  flat]."
expect marked("Press it. Go on.", "Press it.") == "Press it. [del: Go on.]"
expect marked("- Sew\n- Press", "- Sew") == "- Sew\n[del: - Press]"

test "renumbering is a note, and not a change" {
  expect marked("1. Sew.\n2. Press.", "1. Cut.\n2. Sew.\n3. Press.")
    == "[ins: 1. Cut.]\n2. [was 1.] Sew.\n3. [was 2.] Press."
  expect marked("Sew.", "1. Sew.") == "1. [was unnumbered] Sew."
  expect marked("1. Sew.", "Sew.") == "[was 1.] Sew."
  expect marked("2.Sew.", "3. Sew.") == "3. [was 2.]Sew."
  expect marked("2. Sew.", "3)Sew.") == "3)[was 2. ]Sew."
}

test "a block that was moved and edited shows both" {
  expect marked(
    "1. Pin the hangtag to the left cuff of the shirt.\n2. Sew.\n3. Press.",
    "1. Sew.\n2. Press.\n3. Pin the hangtag to the right cuff of the shirt.",
  ) == """
    [move 1 from here: Pin the hangtag to the right …]
    1. [was 2.] Sew.
    2. [was 3.] Press.
    [move 1 to here] 3. [was 1.] Pin the hangtag to the [del: left][ins: right] cuff of the shirt.
    """
}

table Amount | was: Str      | now: Str {
  whole      | "12"          | "14"
  decimal    | "1.25"        | "1.35"
  thousands  | "1 200"       | "1 300"
  fraction   | "1 1/2"       | "1 1/4"
  range      | "10 to 12"    | "10 to 14"
  wide_range | "50-1250"     | "50-1350"
  size       | "60 x 40"     | "60 x 45"
  tolerance  | "52 +/- 1"    | "52 +/- 2"
  words      | "two hundred" | "six hundred"
}

test "a measurement is marked whole, whichever part changed and wherever its line ends" (
  amount: Amount,
  changes_unit: Bool,
  is_wrapped: Bool,
) {
  unit = each("cm", "INCHES", "g", "pcs", "pcs per carton", "stitches/3 cm")
  sentence = each("Use @ here.", "1. Use (@), then press.", "Dye RGB 1, 2, 3, @ in all.")
  was = "{amount.was} {unit}"
  now = if changes_unit { "{amount.was} mm" } else { "{amount.now} {unit}" }
  expect marked(
    sentence.replace("@", was),
    sentence.replace("@", if is_wrapped { now.replace(" ", "\n") } else { now }),
  ) == sentence.replace("@", "[del: {was}][ins: {now}][!1]")
}

// Each form has a # for its number, and an @ for another part that can change.
table Spelling | form: Str         | was: Str  | now: Str {
  adjective    | "# @-wide"        | "cm"      | "inch"
  range        | "# @-90 cm"       | "cm"      | "mm"
  size         | "# @x40 cm"       | "cm"      | "mm"
  per_area     | "# oz/sq @"       | "yd"      | "m"
  abbreviated  | "# oz./sq. @"     | "yd"      | "m"
  tight        | "# g/sq.@"        | "m"       | "yd"
  rate         | "# pcs. per @"    | "carton"  | "bag"
  container    | "# pcs per @ box" | "inner"   | "master"
  dozens       | "# dozen @"       | "pcs"     | "pairs"
  scaled       | "# @ pcs"         | "million" | "thousand"
  days         | "# @ days"        | "working" | "calendar"
  ordinal_sign | "# º@"            | "C"       | "F"
  ring         | "#˚@"             | "C"       | "F"
  feet         | "#@"              | "'"       | "’’"
  bold_number  | "**#** @"         | "pcs"     | "rolls"
  italic       | "_#_ @"           | "m"       | "ft"
  bold_unit    | "# **@**"         | "pcs"     | "sets"
  aside        | "(#) @"           | "pcs"     | "sets"
  unit_aside   | "60 x # (@)"      | "cm"      | "in"
  dash         | "@# cm"           | "–"       | "+"
  limit        | "@ #%"            | "<="      | "≧"
  currency     | "@#"              | "US$"     | "HK$"
  currency_too | "@ #"             | "RMB"     | "₹"
}

test "however a measurement is spelled, any change to it is marked and listed whole" {
  spelling = each(Spelling.all)
  (old_number, new_number) = each(("12", "14"), ("1.5", "1.6"), ("1,200", "1,300"))
  (number, part) = each((new_number, spelling.was), (old_number, spelling.now))
  was = spelling.form.replace("#", old_number).replace("@", spelling.was)
  now = spelling.form.replace("#", number).replace("@", part)
  sentence = each("Use @ here.", "1. Use (@), then press.", "| Tape | @ | 200 |")
  expect marked(sentence.replace("@", was), sentence.replace("@", now))
    == sentence.replace("@", "[del: {was}][ins: {now}][!1]")
}

test "wherever an edited item is moved to, it shows the move and the edit" (amount: Amount) {
  others: List<Text> = ["- Cut the cloth.", "- Sew the seams.", "- Press them flat.", "- Fold it."]
  (from, to) = (each(0..5), each(0..5))

  // When two neighbors swap, either may be the one that moved.
  if (from - to).abs() < 2 { return }
  var before = copy others, after = copy others, shown = copy others
  before.insert(from, "- Trim the left tape to {amount.was} cm.")
  after.insert(to, "- Trim the right tape to {amount.now} cm.")
  shown.insert(
    to,
    "[move 1 to here] - Trim the [del: left][ins: right] tape to [del: {amount.was} cm][ins: {amount.now} cm][!1].",
  )
  shown.insert(
    if to < from { from + 1 } else { from },
    "[move 1 from here: Trim the right tape to {amount.now} cm.]",
  )
  expect marked(before.join("\n"), after.join("\n")) == shown.join("\n")
}

test "the buyer's text can't pass for a mark, or reach the terminal" {
  text = "[del: a] \\ \u{1b}"
  expect marked(text, text) == `\[del: a\] \\ \u001b`
}

test "the document is headed by the changed values, which are flagged in it" {
  before = "SEWING\n1. Hem 2 cm.\n2. Press.\n3. Use PMS 186 C thread, 40 m."
  after = "SEWING\n1. Use PMS 187 C thread.\n2. Hem 25 mm.\n3. Press."
  expect write(redline.compare(before, after), "v1", "v2\n") == """
    CHANGED QUANTITIES AND COLOR CODES
    [!1] Color changed: PMS 186 C → PMS 187 C
         SEWING, item 1, line 2: Use PMS 187 C thread.
    [!2] Quantity removed: 40 m
         SEWING, item 1, line 2: Use PMS 186 C thread, 40 m.
    [!3] Quantity changed: 2 cm → 25 mm
         SEWING, item 2, line 3: Hem 25 mm.

    MOVES
    [move 1] Use PMS 187 C thread.
         Moved and edited. From SEWING, item 3, old line 4. To SEWING, item 1, line 2.

    Old: v1
    New: v2\\u000a
    Paragraphs: 2 edited, 0 added, 0 deleted, 1 moved.
    Renumbered: 3.
    Key: [del: deleted] [ins: inserted] [!1] is listed above, [was 3.] is only renumbered

    ======== MARKED INSTRUCTIONS ========

    SEWING

    [move 1 to here] 1. [was 3.] Use [del: PMS 186 C][ins: PMS 187 C][!1] thread[del: , 40 m][!2].
    2. [was 1.] Hem [del: 2 cm][ins: 25 mm][!3].
    3. [was 2.] Press.
    [move 1 from here: Use PMS 187 C thread.]

    """
}

test "two orders that trade places have moved, and aren't listed" {
  before = "Order 4471\n\nShip 500 pcs.\n\nOrder 4472\n\nShip 600 pcs.\n"
  after = "Order 4472\n\nShip 600 pcs.\n\nOrder 4471\n\nShip 500 pcs.\n"
  expect answer(before, after) == """
    None.

    MOVES
    [move 1] Order 4472
         Moved. From Order 4472, old line 5. To Order 4472, line 1.
    [move 2] Ship 600 pcs.
         Moved. From Order 4472, old line 7. To Order 4472, line 3.
    ---
    Paragraphs: 0 edited, 0 added, 0 deleted, 2 moved.
    ---
    [move 1 to here] Order 4472

    [move 2 to here] Ship 600 pcs.

    Order 4471

    Ship 500 pcs.

    [move 1 from here: Order 4472]

    [move 2 from here: Ship 600 pcs.]

    """
}

test "a typeset fraction is marked and listed whole" {
  before = "SEWING\n\nTurn the hem up by 1⁵\u{2044}₁₆ inch.\n\nTopstitch at ³\u{2044}₁₆\".\n\nPOM\tS\tM\nCuff\t3⁵\u{2044}₁₆\t4\n"
  after = "SEWING\n\nTurn the hem up by 1⁷\u{2044}₁₆ inch.\n\nTopstitch at ³\u{2044}₃₂\".\n\nPOM\tS\tM\nCuff\t3⁷\u{2044}₁₆\t4\n"
  expect answer(before, after) == """
    [!1] Quantity changed: 1⁵\u{2044}₁₆ inch → 1⁷\u{2044}₁₆ inch
         SEWING, line 3: Turn the hem up by 1⁷\u{2044}₁₆ inch.
    [!2] Quantity changed: ³\u{2044}₁₆" → ³\u{2044}₃₂"
         SEWING, line 5: Topstitch at ³\u{2044}₃₂".
    [!3] Number changed: 3⁵\u{2044}₁₆ → 3⁷\u{2044}₁₆
         SEWING, line 8: Cuff, S
    ---
    Paragraphs: 3 edited, 0 added, 0 deleted, 0 moved.
    ---
    SEWING

    Turn the hem up by [del: 1⁵\u{2044}₁₆ inch][ins: 1⁷\u{2044}₁₆ inch][!1].

    Topstitch at [del: ³\u{2044}₁₆"][ins: ³\u{2044}₃₂"][!2].

    POM S M
    Cuff [del: 3⁵\u{2044}₁₆][ins: 3⁷\u{2044}₁₆][!3] 4

    """
}

// The ten digits, from 0 up.
table Figures | digits: Str {
  plain       | "0123456789"
  raised      | "⁰¹²³⁴⁵⁶⁷⁸⁹"
  lowered     | "₀₁₂₃₄₅₆₇₈₉"
  wide        | "０１２３４５６７８９"
}

fn Figures.write(self, number: Int) -> Text {
  "{number}".bytes.map(b => "{@digits.char_list()[Int(b) - Int('0')]}").join("")
}

table Slash | text: Str {
  fraction  | "\u{2044}"
  division  | "\u{2215}"
  plain     | "/"
  wide      | "\u{ff0f}"
}

table WholePart | text: Str {
  absent        | ""
  tight         | "1"
  spaced        | "1 "
  wide          | "１ "
  hyphenated    | "1-"
  zero_width    | "1\u{200b}"
  joined        | "1\u{2060}"
  added         | "1\u{2064}"
}

type Term = Int where 1 <= it <= 64
data Typesetting { whole: WholePart, top: Figures, slash: Slash, bottom: Figures }

fn Typesetting.write(self, terms: (Term, Term)) -> Text {
  "{@whole.text}{@top.write(terms.0)}{@slash.text}{@bottom.write(terms.1)}"
}

test "however a fraction is typeset, a change to either figure is marked and listed whole" (
  style: Typesetting,
  terms: (Term, Term),
  other: Term,
) {
  unit = each("", " inch", "\"")
  was = style.write(terms) + unit
  now = style.write(each((other, terms.1), (terms.0, other))) + unit
  if was == now { return }
  text = each("Turn it up by @.", "| Tape | @ | 200 |", "| POM | S | M |\n| Cuff | @ | 4 |")
  (before, after) = (text.replace("@", was), text.replace("@", now))
  expect marked(before, after) == text.replace("@", "[del: {escape(was)}][ins: {escape(now)}][!1]")
  expect entry_titles(before, after)
    == [if unit.is_empty() { "Number changed" } else { "Quantity changed" }]
}

test "a paragraph isn't paired with a dropped section's" {
  before = "MEN\n\nPack 24 pcs per carton.\n\nBOYS\n\nPack 36 pcs per carton.\n"
  after = "MEN\n\nPack 36 pcs per carton.\n"
  expect answer(before, after) == """
    [!1] Quantity changed: 24 pcs per carton → 36 pcs per carton
         MEN, line 3: Pack 36 pcs per carton.
    [!2] Quantity removed: 36 pcs per carton
         BOYS, old line 7: Pack 36 pcs per carton.
    ---
    Paragraphs: 1 edited, 0 added, 2 deleted, 0 moved.
    ---
    MEN

    Pack [del: 24 pcs per carton][ins: 36 pcs per carton][!1].

    [del: BOYS]

    [del: Pack 36 pcs per carton.][!2]

    """
}

test "a style that's copied and then edited has changed" {
  before = "Style 4471\n\nQuantity: 500 pcs\n"
  after = "Style 4471\n\nQuantity: 300 pcs\n\nStyle 4472\n\nQuantity: 500 pcs\n"
  expect answer(before, after) == """
    [!1] Quantity changed: 500 pcs → 300 pcs
         Style 4471, line 3: Quantity: 300 pcs
    [!2] Number added: 4472
         Style 4472, line 5: Style 4472
    [!3] Quantity added: 500 pcs
         Style 4472, line 7: Quantity: 500 pcs
    ---
    Paragraphs: 1 edited, 2 added, 0 deleted, 0 moved.
    ---
    Style 4471

    Quantity: [del: 500 pcs][ins: 300 pcs][!1]

    [ins: Style 4472][!2]

    [ins: Quantity: 500 pcs][!3]

    """
}

test "a chart isn't paired with a dropped section's" {
  before = "REGULAR\n\nPOM\tS\tM\tL\nChest\t50\t52\t54\n\nTALL\n\nPOM\tS\tM\tL\nChest\t50\t53\t54\n"
  after = "REGULAR\n\nPOM\tS\tM\tL\nChest\t50\t53\t54\n"
  expect answer(before, after) == """
    [!1] Number changed: 52 → 53
         REGULAR, line 4: Chest, M
    [!2] Number removed: 50
         TALL, old line 9: Chest 50 53 54
    [!3] Number removed: 53
         TALL, old line 9: Chest 50 53 54
    [!4] Number removed: 54
         TALL, old line 9: Chest 50 53 54
    ---
    Paragraphs: 1 edited, 0 added, 3 deleted, 0 moved.
    ---
    REGULAR

    POM S M L
    Chest 50 [del: 52][ins: 53][!1] 54

    [del: TALL]

    [del: POM S M L]
    [del: Chest 50 53 54][!2][!3][!4]

    """
}

test "a paragraph that loses a value has its other changes listed" {
  before = "FUSING\n\nFuse at 150 °C. Press at 120 °C.\n\nMEASUREMENTS\n\nChest: S 50 cm, M 52 cm, L 54 cm. XL 56 cm.\n\nWaist: S 40 cm, M 42 cm, L 44 cm.\n"
  after = "FUSING\n\nFuse at 120 °C.\n\nMEASUREMENTS\n\nChest: S 52 cm, M 54 cm, L 56 cm.\n\nWaist: M 42 cm, L 44 cm.\n"
  expect answer(before, after) == """
    [!1] Quantity changed: 150 °C → 120 °C
         FUSING, line 3: Fuse at 120 °C.
    [!2] Quantity removed: 120 °C
         FUSING, line 3: Fuse at 150 °C. Press at 120 °C.
    [!3] Quantity changed: 50 cm → 52 cm
         MEASUREMENTS, line 7: Chest: S 52 cm, M 54 cm, L …
    [!4] Quantity changed: 52 cm → 54 cm
         MEASUREMENTS, line 7: Chest: S 52 cm, M 54 cm, L 56 cm.
    [!5] Quantity changed: 54 cm → 56 cm
         MEASUREMENTS, line 7: … : S 52 cm, M 54 cm, L 56 cm.
    [!6] Quantity removed: 56 cm
         MEASUREMENTS, line 7: … , M 52 cm, L 54 cm. XL 56 cm.
    [!7] Quantity removed: 40 cm
         MEASUREMENTS, line 9: Waist: S 40 cm, M 42 cm, L …
    ---
    Paragraphs: 3 edited, 0 added, 0 deleted, 0 moved.
    ---
    FUSING

    Fuse at [del: 150 °C][ins: 120 °C][!1]. [del: Press at 120 °C.][!2]

    MEASUREMENTS

    Chest: S [del: 50 cm][ins: 52 cm][!3], M [del: 52 cm][ins: 54 cm][!4], L [del: 54 cm][ins: 56 cm][!5]. [del: XL 56 cm.][!6]

    Waist: [del: S 40 cm,][!7] M 42 cm, L 44 cm.

    """
}
