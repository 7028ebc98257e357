// Color codes are marked and listed whole, in a sentence or after a word such as "Color:".
import ./answers { answer, document, expect_one_color_change, listed, marked }
import ./samples { Code, Joint }

test "a color code with a slash is listed whole" {
  before = "Color: BLK/WHT\n\nUse NVY/WHT tape.\n"
  after = "Color: NVY/WHT\n\nUse BLK/WHT tape.\n"
  expect answer(before, after) == """
    [!1] Color changed: BLK/WHT → NVY/WHT
         line 1: Color: NVY/WHT
    [!2] Color changed: NVY/WHT → BLK/WHT
         line 3: Use BLK/WHT tape.
    ---
    Paragraphs: 2 edited, 0 added, 0 deleted, 0 moved.
    ---
    Color: [del: BLK/WHT][ins: NVY/WHT][!1]

    Use [del: NVY/WHT][ins: BLK/WHT][!2] tape.

    """
}

test "a long or hyphenated color code is listed whole" {
  before = "Colorway: DKNVY\n\nColor code: DK-NVY\n"
  after = "Colorway: LTGRY\n\nColor code: LT-GRY\n"
  expect answer(before, after) == """
    [!1] Color changed: DKNVY → LTGRY
         line 1: Colorway: LTGRY
    [!2] Color changed: DK-NVY → LT-GRY
         line 3: Color code: LT-GRY
    ---
    Paragraphs: 2 edited, 0 added, 0 deleted, 0 moved.
    ---
    Colorway: [del: DKNVY][ins: LTGRY][!1]

    Color code: [del: DK-NVY][ins: LT-GRY][!2]

    """
}

test "a later code in a list of colors is listed, and a plain name isn't" {
  before = "Colors: RED, TAN\n\nLining color: Navy\n\nThe color SHOULD match.\n"
  after = "Colors: RED, SND\n\nLining color: Olive\n\nThe color CANNOT match.\n"
  expect answer(before, after) == """
    [!1] Color changed: TAN → SND
         line 1: Colors: RED, SND
    ---
    Paragraphs: 3 edited, 0 added, 0 deleted, 0 moved.
    ---
    Colors: RED, [del: TAN][ins: SND][!1]

    Lining color: [del: Navy][ins: Olive]

    The color [del: SHOULD][ins: CANNOT] match.

    """
}

test "a Pantone code is listed if just its suffix or its name changed" {
  expect listed("Use Pantone code 186 U.", "Use Pantone code 186 CP.")
    == ["Pantone code 186 U>Pantone code 186 CP"]
  expect listed("Use Pantone Reflex Blue.", "Use Pantone Process Blue.")
    == ["Pantone Reflex Blue>Pantone Process Blue"]
}

test "a code in a list of colors is listed if it's in bold, or on the next line" {
  text = each("Colors: **RED**, **@**", "All of the shirts are to be dyed in one lot.\nColor:\n@")
  expect listed(text.replace("@", "DKNVY"), text.replace("@", "LTGRY")) == ["DKNVY>LTGRY"]
}

test "a Pantone code is listed whole, whatever leads up to its number" {
  lead = each("Pantone", "PANTONE™", "Pantone code", "Pantone color no.", "PMS ref.:", "PMS =")
  (was, now) = each(
    ("186 U", "186 CP"),
    ("19 4052 TCX", "18 4052 TCX"),
    ("19 - 4052", "19 - 4053"),
    ("Warm Red", "Rubine Red"),
  )
  expect_one_color_change(each("Dye it @.", "| Tape | @ | 20 |"), "{lead} {was}", "{lead} {now}")
}

table Recoloring | was: Str                | now: Str {
  suffix         | "Pantone 186 C"         | "Pantone 186 U"
  numbered       | "Pantone No. 186 C"     | "Pantone No. 187 C"
  named          | "PMS Cool Gray 11 U"    | "PMS Warm Gray 11 U"
  system         | "PMS 5013"              | "RAL 5013"
  textile        | "19-4052 TCX"           | "19-4052 TPX"
  hex            | "#1A2B3C"               | "#1A2B3D"
  enclosed       | "RGB(12, 34, 56)"       | "RGB(12, 35, 56)"
  spaced         | "RGB 12 134 156"        | "RGB 12 134 157"
  percents       | "CMYK 10%, 20%, 0%, 5%" | "CMYK 10%, 20%, 0%, 6%"
}

table Context | written: Str               | shown: Str                 | may_wrap: Bool {
  sentence    | "Dye it @ and dry it."     | "Dye it @ and dry it."     | true
  item        | "1. Use thread (@), 40 m." | "1. Use thread (@), 40 m." | true
  field       | "Color: @, 500 pcs"        | "Color: @, 500 pcs"        | true
  bars        | "| Tape | @ | 200 |"       | "| Tape | @ | 200 |"       | false
  tabs        | "Tape\t12\t@\t200"         | "Tape 12 @ 200"            | false
}

test "a color code of several words is marked and listed whole, wherever its line ends" {
  code = each(Recoloring.all)
  context = each(Context.all)
  before = context.written.replace("@", code.was)
  gap = if context.may_wrap { each(" ", "\n") } else { " " }
  after = context.written.replace("@", code.now.replace(" ", gap))
  expect marked(before, after)
    == context.shown.replace("@", "[del: {code.was}][ins: {code.now}][!1]")
  expect document(before, after).contains("[!1] Color changed: {code.was} → {code.now}\n")
}

test "a joined word with a common abbreviation in it changes as one code, wherever it is" (
  was: Code,
  now: Code,
  joint: Joint,
) {
  expect_one_color_change(
    each("Use @ thread.", "@ is for the body.", "Pack 20 pcs (@).", "| Tape | @ | 2 cm |"),
    "{was.written()}{joint.text}BLK",
    "GRY{joint.text}{now.written()}",
  )
}

table ColorField | text: Str {
  plain          | "Color: "
  tight          | "Lining colour:"
  capitals       | "COLORS: "
  plural         | "Colorways: "
  code           | "Color codes: "
  number         | "Shade no.: "
  bold           | "**Color:** "
  cell           | "| Color: | "
}

test "any word in capitals in a list of colors changes as one code" (
  field: ColorField,
  earlier: List<Code>,
  was: Code,
  now: Code,
  later: List<Code>,
) {
  start = earlier.map(code => "{code.written()}, ").join("")
  end = later.map(code => ", {code.written()}").join("")
  expect_one_color_change("{field.text}{start}@{end}", was.written(), now.written())
}

test "a list of colors is read the same, however its codes are set off and its lines end" (
  was: Code,
  now: Code,
) {
  (opening, closing) = each(("", ""), ("**", "**"), ("\"", "\""), ("“", "”"), ("`", "`"))
  start = each("Color:", "Color\u{ff1a}", "Colors: {opening}RED{closing},")
  item = "{each(" ", "\n")}{opening}@{closing}"
  expect_one_color_change(
    "All of the shirts in this order are to be dyed in one lot.\n{start}{item}",
    was.written(),
    now.written(),
  )
}
