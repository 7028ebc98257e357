// Outside a chart, each cell of a row is compared with the one in its own place.
import ./answers { expect_both_versions_back, listed, marked }
import ./redline
import ./samples { RowStyle }
import ./tokens

test "a tab at either end of a row sets off a cell" {
  expect marked("Navy\t100\t200\t", "Navy\t\t200\t150") == "Navy [del: 100][!1] 200 [ins: 150][!2]"
  expect marked("\t100\t\t200", "100\t\t\t200") == "[ins: 100][!1] [del: 100][!2] 200"
  expect marked("S\tM\n100\t", "S\tM\n\t100") == "S M\n[del: 100][!1] [ins: 100][!2]"
}

test "a row can be renumbered, or change from bars to tabs" {
  expect marked("1.\tNavy\t100\t", "2.\tNavy\t\t100")
    == "2. [was 1.] Navy [del: 100][!1] [ins: 100][!2]"
  expect marked("Navy\t100\t", "| Navy | | 100 |")
    == "[ins: |] Navy [ins: |] [del: 100][ins: |][!1] [ins: 100 |][!2]"
}

test "a row is compared by its words if it gains a cell, or is lined up by spaces" {
  expect marked("Navy\t100\t200", "Navy\t\t100\t200") == "Navy 100 200"
  expect marked("Navy  100       200", "Navy       100  200") == "Navy 100 200"
}

test "a measurement or a color code changes as one piece, even with a tab in it" {
  expect marked("Hem\t2\tcm", "Hem\t3\tcm") == "Hem [del: 2 cm][ins: 3 cm][!1]"
  expect marked("Hem\t2\tcm deep", "Hem\t3\tcm deep") == "Hem [del: 2 cm][ins: 3 cm][!1] deep"
  expect marked("Hem\ttwo\tcm", "Hem\tsix\tcm\t") == "Hem [del: two cm][ins: six cm][!1]"
  expect marked("Navy\t9\tpcs", "Navy\t9\tsets") == "Navy [del: 9 pcs][ins: 9 sets][!1]"
  expect marked("PMS\t186\tC", "PMS\t187\tC") == "[del: PMS 186 C][ins: PMS 187 C][!1]"
  expect marked("Color\t\tINK", "Color\t\tSKY") == "Color [del: INK][ins: SKY][!1]"
  expect marked("Hem\t2\tcm", "Hem\t\tcm") == "Hem [del: 2][!1] cm"
  expect marked("Navy\t100\tM", "Navy\t120\tM") == "Navy [del: 100][ins: 120][!1] M"
}

// Side by side, some of these read as one value, as "12 050", "12 1/2" and "12 - 100" do.
table Cell  | text: Str   | is_value: Bool {
  blank     | ""          | false
  dozen     | "12"        | true
  hundred   | "100"       | true
  thousands | "1 200"     | true
  padded    | "050"       | true
  decimal   | "52.5"      | true
  fraction  | "1/2"       | true
  count     | "200 pcs"   | true
  code      | "NVY/WHT"   | true
  dash      | "-"         | false
  note      | "see note." | false
}

// Each cell of a row, as the old and the new version have it.
type Columns = List<(Cell, Cell)> where it.size > 0

fn change_in_cell(was: Cell, now: Cell) -> List<Text> {
  if was == now { return [] }

  // A color doesn't replace a number.
  if was.is_value and now.is_value and was is not :code and now is not :code {
    return ["{was.text}>{now.text}"]
  }

  var found = List<Text>()
  if was.is_value { found.push("-{was.text}") }
  if now.is_value { found.push("+{now.text}") }
  found
}

test "the list has just the values that changed in their own cells, from left to right" (
  old_style: RowStyle,
  other_style: RowStyle,
  columns: Columns,
  name_at: Size,
) {
  // Beside another style, inner bars with a blank cell at each end can't be told from a frame.
  new_style = if [old_style, other_style].has(:inner_bars) { old_style } else { other_style }
  var was = columns.map(pair => pair.0.text), now = columns.map(pair => pair.1.text)
  was.insert(name_at % (columns.size + 1), "Navy")
  now.insert(name_at % (columns.size + 1), "Navy")
  header = was.map(_ => "Size"[..])
  before = old_style.row(header) + old_style.row(was)
  after = new_style.row(header) + new_style.row(now)
  expect listed(before, after) == columns.flat_map(pair => change_in_cell(pair.0, pair.1))

  expect_both_versions_back(before, after)
  if old_style == new_style {
    for piece in redline.compare(before, after).flat_map(entry => entry.pieces) {
      expect piece.change() is :kept or not tokens.join(piece.before + piece.after).has('|')
    }
  }
}

type Order = blank | small | large
type Sizes = [(Order, Order); 3]

// No two rows have a quantity in common.
fn Order.quantity(self, row: Int) -> Text {
  if self is :blank { "" } else { "{row + 1}{Int(self)}0" }
}

test "wherever the blank cells are, each row is compared with its own other version" (
  style: RowStyle,
  rows: [Sizes; 4],
  is_reordered: Bool,
) {
  names: [Str; 2] = each(["Navy", "Black"], ["NVY", "BLK"], ["NVY/WHT", "BLK/WHT"])
  var was = List<Text>(), now = List<Text>(), changes = List<List<Text>>()
  for row, sizes in rows {
    cells = sizes.map(pair => (pair.0.quantity(row), pair.1.quantity(row)))
    name: List<Str> = [names[row % 2]]
    was.push(style.row(name + cells.map(pair => pair.0[..])))
    now.push(style.row(name + cells.map(pair => pair.1[..])))
    changes.push(cells.filter(pair => pair.0 != pair.1).map(((from, to)) => {
      if from.is_empty() { "+{to}" } else if to.is_empty() { "-{from}" } else { "{from}>{to}" }
    }))
  }

  if is_reordered {
    now.swap(0, 1)
    changes.swap(0, 1)
  }

  header = style.row(["Color", "Small", "Medium", "Large"])
  before = "SHIRTS\n\n{header}{was[0]}{was[1]}\nPANTS\n\n{header}{was[2]}{was[3]}"
  after = "SHIRTS\n\n{header}{now[0]}{now[1]}\nPANTS\n\n{header}{now[2]}{now[3]}"
  expect listed(before, after) == changes.flat_map(found => found)
}

test "a quantity that goes to the next row hasn't just been rewrapped" {
  expect listed("S\tM\n100\t\n200\t300", "S\tM\n100\t200\n\t300") == ["+200", "-200"]
  expect listed("| 10 | 20 | |\n| 30 | | |", "| 10 | | |\n| 20 | | 30 |") == ["-20", "30>20", "+30"]
}

test "rows aren't mixed up when each takes on the other's blank cell" {
  expect listed(
    "| NVY | 10 | 20 | |\n| BLK | | 50 | 60 |",
    "| NVY | | 20 | 30 |\n| BLK | 40 | 50 | |",
  ) == ["-10", "+30", "+40", "-60"]
}

test "a number with a space in it changes whole in its cell" {
  expect listed("| Navy | 1 200 | |", "| Navy | 1 300 | |") == ["1 200>1 300"]
}

test "values end where cells do in a row that's added, deleted or gains a cell" (style: RowStyle) {
  row = style.row(["Navy", "1 200", "12", "050"])
  expect listed("", row) == ["+1 200", "+12", "+050"]
  expect listed(row, "") == ["-1 200", "-12", "-050"]
  expect listed(row, style.row(["Navy", "1 300", "12", "050", "late"])) == ["1 200>1 300"]
}

test "a cell that stayed the same isn't listed when the cell before it stops naming a color" {
  cell = each("TAN", "DKNVY2 - 500 pcs", "A1 / B2", "RED, TAN, 402")
  expect listed("| Color: | {cell} | 2 |", "| Trim: | {cell} | 3 |") == ["2>3"]
}

test "a row that gains a blank cell isn't taken for a row of a wider table" {
  expect listed(
    "SHIRTS\n\nNavy\t10\nPANTS\n\nNavy\t30\t40",
    "SHIRTS\n\nNavy\t10\t\nPANTS\n\nNavy\t30\t40\t",
  ).is_empty()
}

test "a unit that changed in the cell after its number is listed" {
  expect listed("| Tape | 20 | m |", "| Tape | 20 | yd |") == ["m>yd"]
}

test "in any style of table, a change of unit gets one entry" (style: RowStyle, has_note: Bool) {
  units: [Str; 7] = ["m", "yd", "cm", "pcs", "SETS", "pair", "rolls"]
  (was, now) = (each(units), each(units))
  note: List<Str> = if has_note { ["see note."] } else { [] }
  start: List<Str> = ["Tape", "20"]
  found = listed(style.row(start + [was] + note), style.row(start + [now] + note))
  number = if style is :tabs { "20 " } else { "" }
  expect found == if was == now { [] } else { ["{number}{was}>{number}{now}"] }
}

expect listed("| 1 | Thread | 100 | M |", "| 1 | Needles | 100 | L |").is_empty()
