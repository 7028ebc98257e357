import ./answers { marked }
import ./samples { Amount }

// How the text form writes the buyer's text.
pub fn as_written(text: Str) -> Text { escape(text) }

expect marked("Press it flat.", "Press it open.") == "Press it [del: flat][ins: open]."
expect marked("Press seams.", "Press all seams.") == "Press [ins: all] seams."
expect marked("Press seams.", "Press seams flat.") == "Press seams[ins:  flat]."
expect marked("Press it. Go on.", "Press it.") == "Press it. [del: Go on.]"
expect marked("- Sew\n- Press", "- Sew") == "- Sew\n[del: - Press]"

test "renumbering is a note, and not a change" {
  expect marked("1. Sew.\n2. Press.", "1. Cut.\n2. Sew.\n3. Press.")
    == "[ins: 1. Cut.]\n2. [was 1.] Sew.\n3. [was 2.] Press."
  expect marked("Sew.", "1. Sew.") == "1. [was unnumbered] Sew."
  expect marked("1. Sew.", "Sew.") == "[was 1.] Sew."
  expect marked("2.Sew.", "3. Sew.") == "3. [was 2.]Sew."
  expect marked("2. Sew.", "3)Sew.") == "3)[was 2. ]Sew."
}

test "a block that was moved and edited shows both" {
  expect marked(
    "1. Pin the hangtag to the left cuff of the shirt.\n2. Sew.\n3. Press.",
    "1. Sew.\n2. Press.\n3. Pin the hangtag to the right cuff of the shirt.",
  ) == """
    [move 1 from here: Pin the hangtag to the right …]
    1. [was 2.] Sew.
    2. [was 3.] Press.
    [move 1 to here] 3. [was 1.] Pin the hangtag to the [del: left][ins: right] cuff of the shirt.
    """
}

test "wherever an edited item is moved to, it shows the move and the edit" (amount: Amount) {
  others: List<Text> = ["- Cut the cloth.", "- Sew the seams.", "- Press them flat.", "- Fold it."]
  (from, to) = (each(0..5), each(0..5))

  // When two neighbors swap, either may be the one that moved.
  if (from - to).abs() < 2 { return }
  var before = copy others, after = copy others, shown = copy others
  before.insert(from, "- Trim the left tape to {amount.was} cm.")
  after.insert(to, "- Trim the right tape to {amount.now} cm.")
  shown.insert(
    to,
    "[move 1 to here] - Trim the [del: left][ins: right] tape to [del: {amount.was} cm][ins: {amount.now} cm][!1].",
  )
  shown.insert(
    if to < from { from + 1 } else { from },
    "[move 1 from here: Trim the right tape to {amount.now} cm.]",
  )
  expect marked(before.join("\n"), after.join("\n")) == shown.join("\n")
}

test "the buyer's text can't pass for a mark, or reach the terminal" {
  text = "[del: a] \\ \u{1b}"
  expect marked(text, text) == `\[del: a\] \\ \u001b`
}

test "the document is headed by the changed values, which are flagged in it" {
  before = "SEWING\n1. Hem 2 cm.\n2. Press.\n3. Use PMS 186 C thread, 40 m."
  after = "SEWING\n1. Use PMS 187 C thread.\n2. Hem 25 mm.\n3. Press."
  expect write(redline.compare(before, after), "v1", "v2\n") == """
    CHANGED QUANTITIES AND COLOR CODES
    [!1] Color changed: PMS 186 C → PMS 187 C
         SEWING, item 1, line 2: Use PMS 187 C thread.
    [!2] Quantity removed: 40 m
         SEWING, item 1, line 2: Use PMS 186 C thread, 40 m.
    [!3] Quantity changed: 2 cm → 25 mm
         SEWING, item 2, line 3: Hem 25 mm.

    MOVES
    [move 1] Use PMS 187 C thread.
         Moved and edited. From SEWING, item 3, old line 4. To SEWING, item 1, line 2.

    Old: v1
    New: v2\\u000a
    Paragraphs: 2 edited, 0 added, 0 deleted, 1 moved.
    Renumbered: 3.
    Key: [del: deleted] [ins: inserted] [!1] is listed above, [was 3.] is only renumbered

    ======== MARKED INSTRUCTIONS ========

    SEWING

    [move 1 to here] 1. [was 3.] Use [del: PMS 186 C][ins: PMS 187 C][!1] thread[del: , 40 m][!2].
    2. [was 1.] Hem [del: 2 cm][ins: 25 mm][!3].
    3. [was 2.] Press.
    [move 1 from here: Use PMS 187 C thread.]

    """
}
