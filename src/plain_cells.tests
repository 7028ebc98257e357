// In a row of three or more cells, a size or a plain number after "Color" isn't a color code.
import ./answers { answer, document, entry_titles, expect_one_color_change }
import ./blocks
import ./samples { Divider }

test "a size that's added to a breakdown isn't a color" {
  before = "Color\tS\tM\tL\nNavy\t100\t200\t300\n"
  after = "Color\tXS\tS\tM\tL\nNavy\t50\t100\t200\t300\n"
  expect answer(before, after) == """
    [!1] Size added: XS
         line 1: Navy = 50
    ---
    Paragraphs: 2 edited, 0 added, 0 deleted, 0 moved.
    ---
    Color [ins: XS][!1] S M L
    Navy [ins: 50] 100 200 300

    """
}

test "a breakdown that's added has no colors in its heading" {
  before = "Pack flat.\n"
  after = "Pack flat.\n\nColour code\tS\tM\nNavy\t100\t200\n"
  expect answer(before, after) == """
    [!1] Number added: 100
         line 4: Navy 100 200
    [!2] Number added: 200
         line 4: Navy 100 200
    ---
    Paragraphs: 0 edited, 2 added, 0 deleted, 0 moved.
    ---
    Pack flat.

    [ins: Colour code S M]
    [ins: Navy 100 200][!1][!2]

    """
}

test "a quantity or a size after \"Solid color\" isn't a color" {
  before = "Pack\tS\tM\nSolid color\t100\t200\n\nPack\tSize\tQty\nSelf color\tXL\t24\n"
  after = "Pack\tS\tM\nSolid color\t150\t200\n\nPack\tSize\tQty\nSelf color\tXXL\t24\n"
  expect answer(before, after) == """
    [!1] Number changed: 100 → 150
         line 2: Solid color, S
    ---
    Paragraphs: 2 edited, 0 added, 0 deleted, 0 moved.
    ---
    Pack S M
    Solid color [del: 100][ins: 150][!1] 200
    Pack Size Qty
    Self color [del: XL][ins: XXL] 24

    """
}

test "a size that's dropped from a breakdown lined up by spaces is only marked" {
  before = "Color    XS   S    M\nNavy     50   100  200\n"
  after = "Color    S    M\nNavy     100  200\n"
  expect answer(before, after) == """
    [!1] Number removed: 50
         line 2: Navy 50 100 200
    ---
    Paragraphs: 2 edited, 0 added, 0 deleted, 0 moved.
    ---
    Color [del: XS] S M
    Navy [del: 50][!1] 100 200

    """
}

test "a size in figures that's added to a breakdown is a size" {
  before = "Color\t28\t30\nNavy\t100\t200\n"
  after = "Color\t26\t28\t30\nNavy\t50\t100\t200\n"
  expect answer(before, after) == """
    [!1] Size added: 26
         line 1: Navy = 50
    ---
    Paragraphs: 2 edited, 0 added, 0 deleted, 0 moved.
    ---
    Color [ins: 26][!1] 28 30
    Navy [ins: 50] 100 200

    """
}

test "a color is still listed in a row of two cells, after a colon, or if it's another code" {
  before = "Color\t402\nColor:\t510\tNavy\nStyle\t4471\tColor\tINK\n"
  after = "Color\t405\nColor:\t512\tNavy\nStyle\t4471\tColor\tSKY\n"
  expect answer(before, after) == """
    [!1] Color changed: 402 → 405
         line 1: Color 405
    [!2] Color changed: 510 → 512
         line 2: Color: 512 Navy
    [!3] Color changed: INK → SKY
         line 3: Style 4471 Color SKY
    ---
    Paragraphs: 3 edited, 0 added, 0 deleted, 0 moved.
    ---
    Color [del: 402][ins: 405][!1]
    Color: [del: 510][ins: 512][!2] Navy
    Style 4471 Color [del: INK][ins: SKY][!3]

    """
}

table ColorWords | text: Str {
  plain          | "Color"
  capitals       | "COLOUR"
  code           | "Color code"
  solid          | "Solid color"
  short          | "Col."
  number         | "Shade no."
  sign           | "Colorway #"
}

table Plain | text: Str      | is_number: Bool {
  small     | "S"            | false
  medium    | "M"            | false
  large     | "L"            | false
  extra     | "XS"           | false
  largest   | "XXXL"         | false
  waist     | "28"           | true
  hundreds  | "402"          | true
  thousands | "1,200"        | true
  spaced    | "1 200"        | true
  decimal   | "52.5"         | true
  collar    | "15 1/2"       | true
  typeset   | "1⁵\u{2044}₁₆" | true
  negative  | "-5"           | true
}

// The cells before and after the two that matter.
table Neighbors | start: Str     | end: Str {
  note_after    | ""             | "~see note."
  dash_after    | ""             | "~-"
  code_after    | ""             | "~TAN"
  name_before   | "Shell~"       | ""
  label_before  | "1.~"          | ""
  both_sides    | "Style~Shell~" | "~Twill~late"
}

test "in a row of three cells, a size or a number after any word for color isn't called one" (
  words: ColorWords,
  was: Plain,
  now: Plain,
  divider: Divider,
  neighbors: Neighbors,
) {
  row = "{neighbors.start}{words.text}~@{neighbors.end}".replace("~", divider.text)
  (before, after) = (row.replace("@", was.text), row.replace("@", now.text))

  // Without tabs, "1 200" may be read as two numbers, whatever comes before it.
  if [was, now].has(:spaced) and not divider.text.has('\t') {
    found = entry_titles(before, after)
    expect found.is_empty() == (was == now) and found.all(title => title.starts_with("Number"))
    return
  }

  expected: List<Text> = if was == now {
    []
  } else if was.is_number and now.is_number {
    ["Number changed"]
  } else if was.is_number {
    ["Number removed"]
  } else if now.is_number {
    ["Number added"]
  } else {
    []
  }

  expect entry_titles(before, after) == expected
  expect entry_titles("", after) == if now.is_number { ["Number added"] } else { [] }
  expect entry_titles(before, "") == if was.is_number { ["Number removed"] } else { [] }
}

type Plains = List<Plain> where 2 <= it.size <= 6

fn row_of(divider: Divider, start: Str, cells: [Plain]) -> Text {
  "{start}{divider.text}{cells.map(cell => cell.text).join(divider.text)}"
}

test "a breakdown is marked and listed the same, whether or not its first cell says color" (
  was: Plains,
  now: Plains,
  divider: Divider,
) {
  (before, after) = (row_of(divider, "@", was), row_of(divider, "@", now))

  // The layout sees no gap in no-break spaces, so "Dyelot  L  52" may look like a title.
  if divider is :no_break
      and [before, after].any(row => blocks.read(row.replace("@", "Dyelot"))[0].kind is :heading) {
    return
  }

  documents = ["Color", "Dyelot"].map(name => {
    document(before.replace("@", name), after.replace("@", name)).replace(name, "@")
  })

  expect documents[0] == documents[1]
}

test "a blank cell or a dash doesn't make a color of the number beside it" {
  row = each("Solid color\t@\t", "\tSolid color\t@", "Solid color\t\t@", "Solid color  -  @")
  expect entry_titles(row.replace("@", "100"), row.replace("@", "150")) == ["Number changed"]
}

test "tabs or spaces set cells apart beside each other, and tabs beside bars" {
  row = each("Color\t@   M   L", "Color   @\tM", "Color\t@ | M", "| Pack | Color\t@|")
  expect entry_titles(row.replace("@", "S"), row.replace("@", "XS")).is_empty()
}

test "a size or a number is still a color in two cells, in the same cell or after a colon" (
  divider: Divider,
) {
  (was, now) = each(("402", "405"), ("S", "XL"))
  row = each(
    "Color~@",
    "   Color code~@  ",
    "| Color~@ |",
    "Color:~@~Navy",
    "Color no.:~@~Navy",
    "Color~:~@",
    "Color @~Navy~Twill",
    "Color~@ for the body~Twill",
    "Colors:\n- @~Shell~Twill",
    "Dye it.  Use color @  for the body.",
  )
  expect_one_color_change(row.replace("~", divider.text), was, now)
}

test "any other code is still a color in a row of three cells" (divider: Divider) {
  code = each("INK", "SKU", "XM", "SL", "S/M", "NV-402", "#12", "402-1", "402/403", "19-4052")
  row = each("Color~@~Twill", "Style~4471~Color~@", "Color~S~Trim color~@")
  expect_one_color_change(row.replace("~", divider.text), code, "SKY")
}

test "a size that stays isn't listed when its row of two cells gains or loses some" (
  size: Plain,
  added: Plains,
  divider: Divider,
) {
  if size.is_number { return }
  short = "Self color{divider.text}{size.text}"
  long = row_of(divider, short, added)
  expect (entry_titles(short, long) + entry_titles(long, short)).all(
    title => not title.starts_with("Color")
  )
}
