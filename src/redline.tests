import unicode
import ./answers { edits, roles }
import ./samples { Part }

expect roles("", "").is_empty()
expect roles("Sew.\n\nPress.", "Sew.\n\nFold.") == [:stayed, :deleted, :inserted]

test "both ends of a move have its number" {
  expect roles("- Cut\n- Sew\n- Press\n- Fold\n- Bag", "- Bag\n- Sew\n- Press\n- Fold\n- Cut")
    == [:moved_away(1), :moved_here(2), :stayed, :stayed, :stayed, :moved_away(2), :moved_here(1)]
}

table Gap       | text: Str {
  space         | " "
  wide          | "   "
  line_break    | "\r\n"
  indented_line | "\n  "
  blank_line    | "\n\n"
}

test "however the same words are laid out, nothing is marked" (parts: List<Part>, gaps: List<Gap>) {
  before = samples.document(parts)
  var after = ""
  for at, word in unicode.words(before) {
    after.add("{word}{if gaps.is_empty() { " " } else { gaps[at % gaps.size].text }}")
  }

  for found in compare(before, after) + compare(after, before) {
    expect found.role is :stayed and found.pieces.all(piece => piece.change() is :kept)
  }
}

expect edits("| | |\n\n||", "| |\n\n| ||").is_empty()
expect edits("cm\t1.\t||\t1.\n\n|", "cm 1.\n|| 1. |").is_empty()
expect edits("mm|\n##\n2.1\n|", "\tmm|\n## 2.1 |").is_empty()

const operations: List<Text> = [
  "Sew the side seams at 12 SPI.",
  "Turn the hem up by 2 cm, and press it.",
  "Turn the hem up by 3 cm, and press it.",
  "24 pcs go in each carton.",
  "Use NVY/WHT tape. Trim its ends.",
  "Bar tack the loops.",
  "BAR TACKS go on each pocket.",
  "1,200 pcs are for the first drop.",
  "5cm of tape goes on each cuff.",
  "3% is the most that may be short.",
]

type Operation = Int where 0 <= it < 10
type Operations = List<Operation> where 2 <= it.size <= 8
type FirstNumber = Int where 1 <= it <= 18
type WordsPerLine = Int where 1 <= it <= 12
type Numbering = dotted | enclosed | nested | lettered | step | bullet

fn Numbering.label(self, number: Int) -> Text {
  match self {
    :dotted => "{number}."
    :enclosed => "({number})"
    :nested => "2.{number}"
    :lettered => "{Char(u8(Int('a') + number - 1))})"
    :step => "Step {number}:"
    :bullet => "•"
  }
}

data ListStyle { numbering: Numbering, first: FirstNumber, words_per_line: WordsPerLine }

fn ListStyle.write(self, items: [Operation]) -> Text {
  var text = ""
  for at, item in items {
    lines = operations[item].words().list().chunks(@words_per_line).map(line => line.join(" "))
    text.add("{@numbering.label(@first + at)} {lines.join("\n   ")}\n")
  }

  text
}

test "a list that's renumbered and rewrapped at once has no edits and no moves" (
  items: Operations,
  old_style: ListStyle,
  new_style: ListStyle,
) {
  (before, after) = (old_style.write(items), new_style.write(items))
  expect edits(before, after) == []
  expect roles(before, after).all(role => role is :stayed)
}

test "a decimal that may be a quantity has its change marked" {
  text = each("bobbins for each garment.", "sew it.", "24 Navy", "1.5 cm deep.")
  expect edits("2.1 Sew.\n2.2 {text}", "3.1 Sew.\n3.2 {text}") == ["2.2>3.2"]
}

test "splitting or joining a paragraph shows only its edit" {
  joined = "Turn the hem up by 2 cm. Press it with a cool iron."
  split = "Turn the hem up by 3 cm.\n\nPress it with a cool iron."
  expect edits(joined, split) == ["2 cm>3 cm"]
  expect edits(split, joined) == ["3 cm>2 cm"]
}

test "a paragraph can be moved and split at once" {
  expect edits(
    "Pin the tag on. Then fold it in three.\n\nSew.\n\nPress.\n\nTrim.",
    "Sew.\n\nPress.\n\nTrim.\n\nPin the tag on.\n\nThen fold it in three.",
  ).is_empty()
}

test "a quantity that's wrapped to the start of a line isn't taken for renumbering" {
  start = "3. The stitch count of every side seam has to be"
  expect edits("{start}\n12. Use a new needle.", "{start}\n14. Use a new needle.") == ["12>14"]
}

test "text that's indented by tabs can be rewrapped, even below a row" {
  before = "Finish\tPress the seams\n\topen, and turn the hem up by\n\t2 cm"
  after = "Finish\tPress the\n\tseams open, and turn\n\tthe hem up by 2 cm"
  expect edits(before, after).is_empty() and edits(after, before).is_empty()
  expect compare(after, after).map(found => found.kind) == [:row, :paragraph]
}

test "a unit that's wrapped to the next line stays with its number, even in text like a row" {
  text = each(
    "Finish\tTurn the hem up by @\n\tcm and press it",
    "Turn  it  up  by  @\ncm  and  press  it",
  )
  expect edits(text.replace("@", "2"), text.replace("@", "3")) == ["2 cm>3 cm"]
}

test "a row that starts with a unit doesn't continue the row above it" {
  text = each("Size  8  @\ncm  52  54", "Size\t@\ncm\t52", "Navy\t@\nPcs are counted by hand.")
  expect edits(text.replace("@", "10"), text.replace("@", "12")) == ["10>12"]
}

test "a list is only renumbered if its labels are in bold, in headings or in tens" {
  text = each(
    "**@. Sewing**",
    "## Step @: Sewing",
    "@a. Sew the seams.",
    "SEWING\n10. Cut.\n\n20. Sew.\n\nPACKING\n@0. Fold.",
  )
  expect edits(text.replace("@", "3"), text.replace("20. ", "30. ").replace("@", "4")) == []
}

table Dress     | form: Str      | step: Int | width: Int {
  plain         | "@. "          | 1         | 0
  right_aligned | "@. "          | 1         | 2
  tight         | "@."           | 1         | 0
  tight_tens    | "@)"           | 10        | 0
  in_tens       | "@. "          | 10        | 0
  bold          | "**@.** "      | 1         | 0
  bold_step     | "**Step @:** " | 1         | 0
  heading_step  | "## Step @: "  | 1         | 0
  plus          | "+ "           | 1         | 0
}

fn Dress.write(self, items: [Text], ending: Str) -> Text {
  var text = "SEWING\n"
  for at, item in items {
    number = "{(at + 1) * @step}".pad_start(@width)
    text.add("{@form.replace("@", number)}{item}{ending}\n")
  }

  text
}

test "when an item is dropped from a list, nothing else is marked, however it's numbered" {
  parts = "collar cuff yoke placket hem pocket sleeve vent dart label loop tab".words()
  items = parts.map(part => "Sew the {part} with the machine that the buyer has approved")
  (dress, ending, dropped) = (each(Dress.all), each("", "."), each(0, 5, 9))
  var rest = copy items
  _ = rest.remove(dropped)
  (before, after) = (dress.write(items, ending), dress.write(rest, ending))
  expect edits(before, after) == ["{before.lines()[dropped + 1].trim()}>"]
}

test "outside a table, a bar tack or a whole quantity has a label wherever a verb has" {
  start = each("Bar tack", "Bar\nTacking", "24 pcs", "24\npcs", "1 200 pcs", "7-inch", "3 rolls")
  text = each(
    "2.1 Cut\n2.2 @ here\n2.3 Sew",
    "2.2 @ here.\n\n2.3 @ there.",
    "2.1\tCut.\n2.2\t@ here.",
    "2.1\t\tCut.\n2.2\t\t@ here.",
    "**2.1** Cut.\n**2.2** @ here.",
    "## 2.2 @ here",
    "2.7 @ here.",
    "2.1 Cut.\n\nThe width of the tape has to be\n2.7 @ here.",
  )

  // A heading or a cell ends with its line.
  words = if text.has('#') or text.has('\t') { start.replace("\n", " ") } else { "{start}" }
  with_verb = "Fold{words.trim_prefix(unicode.words(words)[0])}"
  expect blocks.read(text.replace("@", words)).map(block => block.label())
    == blocks.read(text.replace("@", with_verb)).map(block => block.label())
}

test "in a table, a decimal before a quantity or a bar tack is a value" {
  text = each(
    "Yards\tOrder\n1.1\t#\n@\t#",
    "1.1\t#\tNavy\n@\t#\tRed",
    "1.1 # | Navy\n@ # | Red",
    "Yards  Order  Color\n1.1  #  Navy\n@  #  Red",
  ).replace("#", each("24 pcs", "Bar tack"))
  for number in ["1.1", "@"] {
    (before, after) = (text.replace("@", "1.2"), text.replace(number, "1.3").replace("@", "1.2"))
    expect edits(before, after).map(found => found.replace(" Bar", ""))
      == ["{number.replace("@", "1.2")}>1.3"]
  }
}

// Each block's kind, label and text, without spaces.
fn reading(text: Str) -> List<(blocks.Kind, Text, Text)> {
  blocks.read(text).map(
    block => (block.kind, "{block.label().trim()}", tokens.join(block.body()).replace(" ", ""))
  )
}

table Opening | text: Str {
  sentence    | "Sew the hem."
  one_word    | "Sew"
  small       | "sew it"
  accented    | "Étiqueter"
  chinese     | "缝合"
  unit        | "pcs"
  field       | "Sew the hem: flat"
  colon       | "Quantity:"
  number_sign | "Use needle No."
  unfinished  | "The stitch count of every side seam has to be"
  row         | "Navy\t100\t200"
  sparse_row  | "Navy\t"
}

type ItemNumber = Int where 1 <= it <= 12

test "a number with a letter straight after it is a label wherever it would be with a space" (
  lines: List<(ItemNumber, Opening)>,
) {
  sign = each(".", ")")
  text = lines.map(((number, opening)) => "{number}{sign}@{opening.text}\n").join("")
  expect reading(text.replace("@", "")) == reading(text.replace("@", " "))
}

expect reading("1.Navy\n3.pcs\n2.Navy") == reading("1. Navy\n3. pcs\n2. Navy")
