// The items of a list under a line such as "Colors:" start with color codes.
import ./answers { answer, expect_one_color_change, listed }
import ./samples { Code }

test "a color code in a bullet under Colors is listed, and a word under Notes isn't" {
  before = "Colors:\n- DKNVY for the body\n- TAN for the trim\n\nNotes:\n- DO wash the body\n"
  after = "Colors:\n- LTGRY for the body\n- TAN for the trim\n\nNotes:\n- NEVER wash the body\n"
  expect answer(before, after) == """
    [!1] Color changed: DKNVY → LTGRY
         Colors:, line 2: LTGRY for the body
    ---
    Paragraphs: 2 edited, 0 added, 0 deleted, 0 moved.
    ---
    Colors:

    - [del: DKNVY][ins: LTGRY][!1] for the body
    - TAN for the trim

    Notes:

    - [del: DO][ins: NEVER] wash the body

    """
}

test "any word in capitals that starts an item under a color's colon changes as one code" (
  earlier: List<Code>,
  was: Code,
  now: Code,
  choices: [Size; 4],
) {
  fields: List<Str> = ["Colors:", "**Colorways:**", "## Shade no.:", "7. Dye it in these\ncolours:"]
  labels: List<Str> = ["- ", "  • ", "#. ", "#)", "(#) "]
  tails: List<Str> = ["", " for the body", "\tShell\t200"]
  gaps: List<Str> = ["\n", "\n\n"]
  item = "{gaps[choices[0] % 2]}{labels[choices[1] % 5]}@{tails[choices[2] % 3]}"

  var text = "{fields[choices[3] % 4]}"
  for at, code in earlier {
    text.add(item.replace("#", "{at + 1}").replace("@", "X{code.written()}"))
  }

  text.add(item.replace("#", "{earlier.size + 1}"))
  expect_one_color_change(text, was.written(), now.written())
}

test "an item's first word is read as if it followed the colon" {
  field = each("Color:", "Colorways:", "COLOR NO.:", "**Color:**", "Color\u{ff1a}", "Notes:")
  item = each("DKNVY", "Navy", "402 for the body", "20 pcs", "**TAN**", "RED, TAN", "DARK OLIVE")
  listed_item = blocks.read("{field}\n\n- {item}")[1]
  one_line = blocks.read("{field} {item}")[0]
  expect listed_item.body() == one_line.body().last_items(listed_item.body().size)
}

test "a list of colors goes on past plain names, nested items and missing numbers" {
  text = each(
    "Colors:\n- Navy\n- @",
    "Colors:\n1. Navy\n2. @",
    "Colors:\n- RED\n  1. Dye it twice.\n- @",
    "Colors:\n- Body\n  - @",
    "Colors:\n1. RED\n3. @",
    "Colors:\n\nh) RED\ni) @",
    "Colors:\n\n 9. RED\n10. @",
    "Colors:\n- RED\n\nTrim colors:\n1. @",
  )
  expect_one_color_change(text, "DKNVY", "LTGRY")
}

test "a list of colors ends at whatever isn't one of its items" {
  text = each(
    "Colors:\n\nSee the chart.\n\n- @ wash it",
    "Colors: RED,\n\n- @ wash it",
    "Colors for the body:\n- @ wash it",
    "Colors:\n- RED\n\nWash it.\n\n- @ dry it",
    "Colors:\n- RED\n\nCARE\n\n- @ dry it",
    "Colors:\n- RED\n\n## @ WASH",
    "Colors:\n- RED\n| a | b |\n- @ dry it",
    "Colors:\n- RED\n\n3. CARE\n\n- @ dry it",
    "Colors:\n1. RED for the body\n\n4. @ WASH",
    "Colors:\n1. RED\n2. TAN\n\n1. @ wash it",
    "1. Colors:\n   1. RED\n2. @ wash it",
    "1. Colors:\n- RED\n2. @ wash it",
    "- Colors:\n  - RED\n- @ wash it",
  )
  expect listed(text.replace("@", "DO"), text.replace("@", "NEVER")).is_empty()
}

test "a color that's still in its list isn't listed, unless it has traded places with another" {
  expect listed("Colors:\n- RED\n- TAN", "Colors:\n- TAN\n- RED").is_empty()
  expect listed("Colors:\n- RED\n- TAN\n- INK", "Colors:\n- TAN\n- INK\n- SKY") == ["RED>SKY"]
  expect listed("Colors:\n- RED\n- TAN", "Trims:\n- RED\n- TAN").is_empty()

  text = each("Colors:\n- @ for the body\n- # for the trim", "Body color:\n- @\nTrim color:\n- #")
  expect listed(
    text.replace("@", "RED").replace("#", "TAN"),
    text.replace("@", "TAN").replace("#", "RED"),
  ) == ["RED>TAN", "TAN>RED"]
}

expect listed("Colors:\n1. RED\n3. TAN trim.", "Colors:\n1. RED\n5. SKY trim.") == ["TAN>SKY"]
