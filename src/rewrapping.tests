// Text that's only laid out or numbered differently has no edits.
import unicode
import ./answers { edits, roles }
import ./redline
import ./samples { Part }

table Gap       | text: Str {
  space         | " "
  wide          | "   "
  line_break    | "\r\n"
  indented_line | "\n  "
  blank_line    | "\n\n"
}

test "however the same words are laid out, nothing is marked" (parts: List<Part>, gaps: List<Gap>) {
  before = samples.document(parts)
  var after = ""
  for at, word in unicode.words(before) {
    after.add("{word}{if gaps.is_empty() { " " } else { gaps[at % gaps.size].text }}")
  }

  for found in redline.compare(before, after) + redline.compare(after, before) {
    expect found.role is :stayed and found.pieces.all(piece => piece.change() is :kept)
  }
}

expect edits("| | |\n\n||", "| |\n\n| ||").is_empty()
expect edits("cm\t1.\t||\t1.\n\n|", "cm 1.\n|| 1. |").is_empty()
expect edits("mm|\n##\n2.1\n|", "\tmm|\n## 2.1 |").is_empty()

const operations: List<Text> = [
  "Sew the side seams at 12 SPI.",
  "Turn the hem up by 2 cm, and press it.",
  "Turn the hem up by 3 cm, and press it.",
  "24 pcs go in each carton.",
  "Use NVY/WHT tape. Trim its ends.",
  "Bar tack the loops.",
  "BAR TACKS go on each pocket.",
  "1,200 pcs are for the first drop.",
  "5cm of tape goes on each cuff.",
  "3% is the most that may be short.",
]

type Operation = Int where 0 <= it < 10
type Operations = List<Operation> where 2 <= it.size <= 8
type FirstNumber = Int where 1 <= it <= 18
type WordsPerLine = Int where 1 <= it <= 12
type Numbering = dotted | enclosed | nested | lettered | step | bullet

fn Numbering.label(self, number: Int) -> Text {
  match self {
    :dotted => "{number}."
    :enclosed => "({number})"
    :nested => "2.{number}"
    :lettered => "{Char(u8(Int('a') + number - 1))})"
    :step => "Step {number}:"
    :bullet => "•"
  }
}

data ListStyle { numbering: Numbering, first: FirstNumber, words_per_line: WordsPerLine }

fn ListStyle.write(self, items: [Operation]) -> Text {
  var text = ""
  for at, item in items {
    lines = operations[item].words().list().chunks(@words_per_line).map(line => line.join(" "))
    text.add("{@numbering.label(@first + at)} {lines.join("\n   ")}\n")
  }

  text
}

test "a list that's renumbered and rewrapped at once has no edits and no moves" (
  items: Operations,
  old_style: ListStyle,
  new_style: ListStyle,
) {
  (before, after) = (old_style.write(items), new_style.write(items))
  expect edits(before, after) == []
  expect roles(before, after).all(role => role is :stayed)
}

test "splitting or joining a paragraph shows only its edit" {
  joined = "Turn the hem up by 2 cm. Press it with a cool iron."
  split = "Turn the hem up by 3 cm.\n\nPress it with a cool iron."
  expect edits(joined, split) == ["2 cm>3 cm"]
  expect edits(split, joined) == ["3 cm>2 cm"]
}

test "a paragraph can be moved and split at once" {
  expect edits(
    "Pin the tag on. Then fold it in three.\n\nSew.\n\nPress.\n\nTrim.",
    "Sew.\n\nPress.\n\nTrim.\n\nPin the tag on.\n\nThen fold it in three.",
  ).is_empty()
}

test "text that's indented by tabs can be rewrapped, even below a row" {
  before = "Finish\tPress the seams\n\topen, and turn the hem up by\n\t2 cm"
  after = "Finish\tPress the\n\tseams open, and turn\n\tthe hem up by 2 cm"
  expect edits(before, after).is_empty() and edits(after, before).is_empty()
  expect redline.compare(after, after).map(found => found.kind) == [:row, :paragraph]
}

test "a unit that's wrapped to the next line stays with its number, even in text like a row" {
  text = each(
    "Finish\tTurn the hem up by @\n\tcm and press it",
    "Turn  it  up  by  @\ncm  and  press  it",
  )
  expect edits(text.replace("@", "2"), text.replace("@", "3")) == ["2 cm>3 cm"]
}

test "a row that starts with a unit doesn't continue the row above it" {
  text = each("Size  8  @\ncm  52  54", "Size\t@\ncm\t52", "Navy\t@\nPcs are counted by hand.")
  expect edits(text.replace("@", "10"), text.replace("@", "12")) == ["10>12"]
}
