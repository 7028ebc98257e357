// Which spellings make a label, and which a quantity.
import ./answers { answer, edits, listed }
import ./blocks
import ./tokens

test "a number that's taken for a label is counted in the header when it changes" {
  before = "Each polybag holds:\n\n(2) spare buttons\n(1) hangtag\n"
  after = "Each polybag holds:\n\n(3) spare buttons\n(1) hangtag\n"
  expect answer(before, after) == """
    None.
    ---
    The wording hasn't changed.
    Renumbered: 1.
    ---
    Each polybag holds:

    (3) [was (2)] spare buttons
    (1) hangtag

    """
}

test "a bar tack and an item that starts with a quantity are only renumbered" {
  before = "2.1 Cut the panels.\n2.2 Bar tack the loops.\n2.3 24 pcs go in each carton.\n"
  after = "2.1 Cut the panels.\n2.2 Fuse the collar.\n2.3 Bar tack the loops.\n2.4 24 pcs go in each carton.\n"
  expect answer(before, after) == """
    None.
    ---
    Paragraphs: 0 edited, 1 added, 0 deleted, 0 moved.
    Renumbered: 2.
    ---
    2.1 Cut the panels.
    [ins: 2.2 Fuse the collar.]
    2.3 [was 2.2] Bar tack the loops.
    2.4 [was 2.3] 24 pcs go in each carton.

    """
}

test "a pressure that starts a paragraph is a quantity" {
  before = "2.1 Fuse the collar.\n\n2.2 bar is enough.\n"
  after = "2.1 Fuse the collar.\n\n2.3 bar is enough.\n"
  expect answer(before, after) == """
    [!1] Quantity changed: 2.2 bar → 2.3 bar
         line 3: 2.3 bar is enough.
    ---
    Paragraphs: 1 edited, 0 added, 0 deleted, 0 moved.
    ---
    2.1 Fuse the collar.

    [del: 2.2 bar][ins: 2.3 bar][!1] is enough.

    """
}

test "a list typed with no space after its numbers is renumbered" {
  before = "1.Cut the panels.\n2.Sew a 2 cm hem.\n3.Press it flat.\n"
  after = "1.Cut the panels.\n2.Fuse the collar.\n3.Sew a 3 cm hem.\n4.Press it flat.\n"
  expect answer(before, after) == """
    [!1] Quantity changed: 2 cm → 3 cm
         item 3, line 3: Sew a 3 cm hem.
    ---
    Paragraphs: 1 edited, 1 added, 0 deleted, 0 moved.
    Renumbered: 2.
    ---
    1.Cut the panels.
    [ins: 2.Fuse the collar.]
    3.[was 2.]Sew a [del: 2 cm][ins: 3 cm][!1] hem.
    4.[was 3.]Press it flat.

    """
}

test "a quantity that starts a paragraph isn't taken for an item's number" {
  expect listed("Step 2 cm in from the edge.", "Step 3 cm in from the edge.") == ["2 cm>3 cm"]
  expect listed("Step\t2 cm\t2 cm", "Step\t3 cm\t2 cm") == ["2 cm>3 cm"]
  expect listed("(24) pcs per carton", "(36) pcs per carton")
    == ["(24) pcs per carton>(36) pcs per carton"]
  expect listed("3.1 X 4.5 CM LABEL", "4.1 X 4.5 CM LABEL") == ["3.1 X 4.5 CM>4.1 X 4.5 CM"]
}

test "a decimal that may be a quantity has its change marked" {
  text = each("bobbins for each garment.", "sew it.", "24 Navy", "1.5 cm deep.")
  expect edits("2.1 Sew.\n2.2 {text}", "3.1 Sew.\n3.2 {text}") == ["2.2>3.2"]
}

test "a list is only renumbered if its labels are in bold, in headings or in tens" {
  text = each(
    "**@. Sewing**",
    "## Step @: Sewing",
    "@a. Sew the seams.",
    "SEWING\n10. Cut.\n\n20. Sew.\n\nPACKING\n@0. Fold.",
  )
  expect edits(text.replace("@", "3"), text.replace("20. ", "30. ").replace("@", "4")) == []
}

test "outside a table, a bar tack or a whole quantity has a label wherever a verb has" {
  start = each("Bar tack", "Bar\nTacking", "24 pcs", "24\npcs", "1 200 pcs", "7-inch", "3 rolls")
  text = each(
    "2.1 Cut\n2.2 @ here\n2.3 Sew",
    "2.2 @ here.\n\n2.3 @ there.",
    "2.1\tCut.\n2.2\t@ here.",
    "2.1\t\tCut.\n2.2\t\t@ here.",
    "**2.1** Cut.\n**2.2** @ here.",
    "## 2.2 @ here",
    "2.7 @ here.",
    "2.1 Cut.\n\nThe width of the tape has to be\n2.7 @ here.",
  )

  // A heading or a cell ends with its line.
  words = if text.has('#') or text.has('\t') { start.replace("\n", " ") } else { "{start}" }
  with_verb = "Fold{words.trim_prefix(unicode.words(words)[0])}"
  expect blocks.read(text.replace("@", words)).map(block => block.label())
    == blocks.read(text.replace("@", with_verb)).map(block => block.label())
}

test "in a table, a decimal before a quantity or a bar tack is a value" {
  text = each(
    "Yards\tOrder\n1.1\t#\n@\t#",
    "1.1\t#\tNavy\n@\t#\tRed",
    "1.1 # | Navy\n@ # | Red",
    "Yards  Order  Color\n1.1  #  Navy\n@  #  Red",
  ).replace("#", each("24 pcs", "Bar tack"))
  for number in ["1.1", "@"] {
    (before, after) = (text.replace("@", "1.2"), text.replace(number, "1.3").replace("@", "1.2"))
    expect edits(before, after).map(found => found.replace(" Bar", ""))
      == ["{number.replace("@", "1.2")}>1.3"]
  }
}

// Each block's kind, label and text, without spaces.
fn reading(text: Str) -> List<(blocks.Kind, Text, Text)> {
  blocks.read(text).map(
    block => (block.kind, "{block.label().trim()}", tokens.join(block.body()).replace(" ", ""))
  )
}

table Opening | text: Str {
  sentence    | "Sew the hem."
  one_word    | "Sew"
  small       | "sew it"
  accented    | "Étiqueter"
  chinese     | "缝合"
  unit        | "pcs"
  field       | "Sew the hem: flat"
  colon       | "Quantity:"
  number_sign | "Use needle No."
  unfinished  | "The stitch count of every side seam has to be"
  row         | "Navy\t100\t200"
  sparse_row  | "Navy\t"
}

type ItemNumber = Int where 1 <= it <= 12

test "a number with a letter straight after it is a label wherever it would be with a space" (
  lines: List<(ItemNumber, Opening)>,
) {
  sign = each(".", ")")
  text = lines.map(((number, opening)) => "{number}{sign}@{opening.text}\n").join("")
  expect reading(text.replace("@", "")) == reading(text.replace("@", " "))
}

expect reading("1.Navy\n3.pcs\n2.Navy") == reading("1. Navy\n3. pcs\n2. Navy")
