// In a table, the cells under "Color" are read as color codes.
import ./answers { answer, listed, summary_of }
import ./samples { RowStyle }

test "a cell under Color is a color in any table" {
  before = "Item\tColor\tQty\nButton\tECRU\t4\nThread\t402\t1\nTape\tNavy\t2\n"
  after = "Item\tColor\tQty\nButton\tSAND\t4\nThread\t405\t1\nTape\tOlive\t3\n"
  expect answer(before, after) == """
    [!1] Color changed: ECRU → SAND
         line 2: Button SAND 4
    [!2] Color changed: 402 → 405
         line 3: Thread 405 1
    [!3] Number changed: 2 → 3
         line 4: Tape Olive 3
    ---
    Paragraphs: 3 edited, 0 added, 0 deleted, 0 moved.
    ---
    Item Color Qty
    Button [del: ECRU][ins: SAND][!1] 4
    Thread [del: 402][ins: 405][!2] 1
    Tape [del: Navy][ins: Olive] [del: 2][ins: 3][!3]

    """
}

test "a chart's colors are listed, and its total isn't one" {
  before = "| Color | 2T | 3T |\n| ECRU | 100 | 200 |\n| DKNVY | 150 | 250 |\n"
  after = "| Color | 2T | 3T | 4T |\n| SAND | 100 | 200 | 80 |\n| DKNVY | 150 | 250 | 90 |\n| TOTAL | 250 | 450 | 170 |\n"
  expect answer(before, after) == """
    [!1] Size added: 4T
         line 1: SAND = 80; DKNVY = 90
    [!2] Color changed: ECRU → SAND
         line 2: SAND, Color
    [!3] Number added: 250
         line 4: TOTAL, 2T
    [!4] Number added: 450
         line 4: TOTAL, 3T
    [!5] Number added: 170
         line 4: TOTAL, 4T
    ---
    Paragraphs: 3 edited, 1 added, 0 deleted, 0 moved.
    ---
    | Color | 2T | 3T | [ins: 4T |][!1]
    | [del: ECRU][ins: SAND][!2] | 100 | 200 | [ins: 80 |]
    | DKNVY | 150 | 250 | [ins: 90 |]
    [ins: | TOTAL | 250 | 450 | 170 |][!3][!4][!5]

    """
}

test "a cell under Color is listed as it would be after the word and a colon" (style: RowStyle) {
  heading = each("Color", "COLOR", "Colour code", "**Color**")
  (was, now) = each(
    ("ECRU", "SAND"),
    ("402", "405"),
    ("Navy", "Olive"),
    ("RED, TAN", "RED, DKNVY"),
    ("**DKNVY**", "**LTGRY**"),
    ("20 pcs", "30 pcs"),
    ("DARK OLIVE", "DARK GREEN"),
    ("", "SAND"),
  )
  text =
    style.table(each("Item~#~Qty;Button~@~4", "#~Qty~Item;@~4~Button", "Item~Qty~#;Button~4~@"))
  (before, after) = (text.replace("@", was), text.replace("@", now))
  expect summary_of(before.replace("#", heading), after.replace("#", heading)).changes
      .map(change => change.difference)
    == summary_of("Color: {was}", "Color: {now}").changes.map(change => change.difference)
}

// A line above a table's headings, with at most one filled cell.
table Title | cells: Str {
  first     | "TRIMS~~"
  centered  | "~Trims for style 4471~"
  wider     | "TRIMS~~~~"
  color     | "~~Color"
  blank     | "~~"
}

test "whatever titles stand above a table, its list is the same" (
  style: RowStyle,
  above: List<Title>,
) {
  text =
    style.table(each("Item~Color~Qty;Button~@~4", "Color~S~M;@~4~5", "Item~Shade~Qty;Tape~4~@"))
  titled = above.map(title => style.table(title.cells)).join("") + text
  expect listed(titled.replace("@", "ECRU"), titled.replace("@", "SAND"))
    == listed(text.replace("@", "ECRU"), text.replace("@", "SAND"))
}

test "no other cell is read as a color" (style: RowStyle) {
  text = style.table(
    each(
      "Item~Color;Button~@",
      "Item~Shade~Qty;Button~@~4",
      "Item~Color~Note;Button~~@",
      "Item~Color~Qty;Button~@~4~late",
      "Item~Part~Qty;Tape~Color~Note;Button~@~4",
    )
  )
  expect listed(text.replace("@", "DKNVY"), text.replace("@", "LTGRY")).is_empty()
}

test "a total isn't a color" (style: RowStyle) {
  text = style.table("Color~Item~Qty;ECRU~Button~4")
  total = style.row([each("TOTAL", "**TOTAL**", "TOTAL:", "GRAND TOTAL"), "", "4"])
  expect listed(text, text + total) == ["+4"]
  expect listed(text, text + style.row(["SAND", "", "4"])) == ["+SAND", "+4"]
}

test "a color that stays isn't listed when its row or its table changes shape" (style: RowStyle) {
  before = style.table("Item~Color~Qty;Button~ECRU~4")
  after = style.table(
    each(
      "Item~Color~Qty;Button~ECRU~4~5",
      "Item~Shade~Qty~Spare;Button~ECRU~4~5",
      "Item~Color~Qty~Spare;Button~ECRU~4~5",
    )
  )
  expect listed(before, after) == ["+5"] and listed(after, before) == ["-5"]
}

expect listed("Item  Color  Qty\nButton  Navy  4", "Item\tColor\tQty\nButton\tSAND\t4") == ["+SAND"]

expect listed("Color\tItem\tQty\n1. ECRU\tTape\t4", "Color\tItem\tQty\n2. SAND\tTape\t4")
  == ["ECRU>SAND"]
