// The marked instructions, without the header.
fn marked(before: Str, after: Str) -> Text {
  write(redline.compare(before, after)).cut_text("{divider}\n").1?.trim() else panic("no divider")
}

expect marked("Press it flat.", "Press it open.") == "Press it [del: flat][ins: open]."
expect marked("Press seams.", "Press all seams.") == "Press [ins: all] seams."
expect marked("Press seams.", "Press seams flat.") == "Press seams[ins:  flat]."
expect marked("Press it. Go on.", "Press it.") == "Press it. [del: Go on.]"
expect marked("- Sew\n- Press", "- Sew") == "- Sew\n[del: - Press]"

test "renumbering is a note, and not a change" {
  expect marked("1. Sew.\n2. Press.", "1. Cut.\n2. Sew.\n3. Press.")
    == "[ins: 1. Cut.]\n2. [was 1.] Sew.\n3. [was 2.] Press."
  expect marked("Sew.", "1. Sew.") == "1. [was unnumbered] Sew."
  expect marked("1. Sew.", "Sew.") == "[was 1.] Sew."
}

test "a block that was moved and edited shows both" {
  expect marked(
    "1. Pin the hangtag to the left cuff of the shirt.\n2. Sew.\n3. Press.",
    "1. Sew.\n2. Press.\n3. Pin the hangtag to the right cuff of the shirt.",
  ) == """
    [move 1 from here: Pin the hangtag to the right …]
    1. [was 2.] Sew.
    2. [was 3.] Press.
    [move 1 to here] 3. [was 1.] Pin the hangtag to the [del: left][ins: right] cuff of the shirt.
    """
}

test "the buyer's text can't pass for a mark, or reach the terminal" {
  text = "[del: a] \\ \u{1b}"
  expect marked(text, text) == `\[del: a\] \\ \u001b`
}
