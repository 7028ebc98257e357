// Compares numbered lists, above all those that have no full stops and are numbered unevenly.
import ./answers { answer, document, edits, listed, printed_entries, roles, summary_of }
import ./blocks

test "an operation that's slipped in is an added item" {
  before = "SEWING\n\n10. Join shoulders\n20. Attach sleeves\n30. Close sides\n"
  after = "SEWING\n\n10. Join shoulders\n15. Bind neck\n20. Attach sleeves\n30. Close sides\n"
  expect answer(before, after) == """
    None.
    ---
    Paragraphs: 0 edited, 1 added, 0 deleted, 0 moved.
    ---
    SEWING

    10. Join shoulders
    [ins: 15. Bind neck]
    20. Attach sleeves
    30. Close sides

    """
}

test "a change in an operation that was slipped in is placed in it" {
  before = "SEWING\n\n10. Join the shoulders with a four-thread overlock\n15. Bind neck 2 cm\n20. Attach sleeves\n"
  after = "SEWING\n\n10. Join the shoulders with a four-thread overlock\n15. Bind neck 3 cm\n20. Attach sleeves\n"
  expect answer(before, after) == """
    [!1] Quantity changed: 2 cm → 3 cm
         SEWING, item 15, line 4: Bind neck 3 cm
    ---
    Paragraphs: 1 edited, 0 added, 0 deleted, 0 moved.
    ---
    SEWING

    10. Join the shoulders with a four-thread overlock
    15. Bind neck [del: 2 cm][ins: 3 cm][!1]
    20. Attach sleeves

    """
}

test "an operation that goes down the list is one move" {
  before = "SEWING\n\n10. Join shoulders\n20. Sew care label\n30. Attach sleeves\n40. Close sides\n50. Hem bottom\n"
  after = "SEWING\n\n10. Join shoulders\n30. Attach sleeves\n40. Close sides\n45. Sew care label\n50. Hem bottom\n"
  expect answer(before, after) == """
    None.

    MOVES
    [move 1] Sew care label
         Moved. From SEWING, item 20, old line 4. To SEWING, item 45, line 6.
    ---
    Paragraphs: 0 edited, 0 added, 0 deleted, 1 moved.
    Renumbered: 1.
    ---
    SEWING

    10. Join shoulders
    [move 1 from here: Sew care label]
    30. Attach sleeves
    40. Close sides
    [move 1 to here] 45. [was 20.] Sew care label
    50. Hem bottom

    """
}

test "correcting the numbers is only renumbering" {
  before = "SEWING\n\n1. Cut panels\n3. Join shoulders\n4. Press flat\n\nPACKING\n\n1. Trim threads\n2. Fold neatly\n2. Bag singly\n3. Tape shut\n"
  after = "SEWING\n\n1. Cut panels\n2. Join shoulders\n3. Press flat\n\nPACKING\n\n1. Trim threads\n2. Fold neatly\n3. Bag singly\n4. Tape shut\n"
  expect answer(before, after) == """
    None.
    ---
    The wording hasn't changed.
    Renumbered: 4.
    ---
    SEWING

    1. Cut panels
    2. [was 3.] Join shoulders
    3. [was 4.] Press flat

    PACKING

    1. Trim threads
    2. Fold neatly
    3. [was 2.] Bag singly
    4. [was 3.] Tape shut

    """
}

test "a numbered title counts as the item above" {
  before = "2. SEWING\n10. Join shoulders\n20. Attach sleeves\n"
  after = "2. SEWING\n10. Fuse collar\n20. Join shoulders\n30. Attach sleeves\n"
  expect answer(before, after) == """
    None.
    ---
    Paragraphs: 0 edited, 1 added, 0 deleted, 0 moved.
    Renumbered: 2.
    ---
    2. SEWING

    [ins: 10. Fuse collar]
    20. [was 10.] Join shoulders
    30. [was 20.] Attach sleeves

    """
}

test "a number that's followed by a lower one, or comes after \"is\", is still a value" {
  before = "PACKING\n\n1. Pieces per carton\n24. Seal it\n2. Ship them by sea\n\nTRIMS\n\n10. The button count is\n12. Add a spare\n20. Attach hangtag\n"
  after = "PACKING\n\n1. Pieces per carton\n36. Seal it\n2. Ship them by sea\n\nTRIMS\n\n10. The button count is\n14. Add a spare\n20. Attach hangtag\n"
  expect answer(before, after) == """
    [!1] Number changed: 24 → 36
         PACKING, item 1, line 3: Pieces per carton 36. Seal it
    [!2] Number changed: 12 → 14
         TRIMS, item 10, line 9: The button count is 14. Add a spare
    ---
    Paragraphs: 2 edited, 0 added, 0 deleted, 0 moved.
    ---
    PACKING

    1. Pieces per carton [del: 24][ins: 36][!1]. Seal it
    2. Ship them by sea

    TRIMS

    10. The button count is [del: 12][ins: 14][!2]. Add a spare
    20. Attach hangtag

    """
}

test "a number that fits is still a value if it's indented further, or beside a full stop" {
  before = "PACKING\n\n10. Pieces per carton\n    12. Seal it\n20. Ship them\n\nSEWING\n\n10. Join shoulders\n20. Attach sleeves.\n30. Close sides\n"
  after = "PACKING\n\n10. Pieces per carton\n    14. Seal it\n20. Ship them\n\nSEWING\n\n10. Join shoulders\n15. Bind neck\n20. Attach sleeves.\n30. Close sides\n"
  expect answer(before, after) == """
    [!1] Number changed: 12 → 14
         PACKING, item 10, line 3: Pieces per carton 14. Seal it
    [!2] Number added: 15
         SEWING, item 10, line 9: Join shoulders 15. Bind neck
    ---
    Paragraphs: 2 edited, 0 added, 0 deleted, 0 moved.
    ---
    PACKING

    10. Pieces per carton [del: 12][ins: 14][!1]. Seal it
    20. Ship them

    SEWING

    10. Join shoulders [ins: 15. Bind neck][!2]
    20. Attach sleeves.
    30. Close sides

    """
}

test "a full stop only counts in the line's own item and its two neighbors" {
  expect printed_entries("10. Cut\n20. Sew\n30. Hem.", "10. Cut\n15. Pin\n20. Sew\n30. Hem.") == []
}

table LabelStyle | form: Str {
  dotted         | "@. "
  closed         | "@) "
  enclosed       | "(@) "
  tight          | "@."
  bold           | "**@.** "
  nested         | "2.@ "
  step           | "Step @: "
}

fn LabelStyle.label(self, number: Int) -> Text { @form.replace("@", "{number}") }

const operations: List<Text> = [
  "Join shoulders",
  "Bind neck 2 cm",
  "Attach sleeves",
  "Close sides",
  "Fuse collar",
  "Hem bottom",
]

table Ending | text: Str {
  short      | ""
  wide       | " with the machine that the buyer has approved"
  wrapped    | " with the machine\nthat the buyer has approved"
  hanging    | " with the machine\n    that the buyer has approved"
  count      | " if the count is\n999. Else leave it"
  enclosed   | " (width\n8.5) twice"
}

type Rise = Int where 0 <= it <= 12

// Each operation has its place, and how far its number is above the one before, or is left out.
data Draft { ranks: [u8; 6], rises: [Rise?; 6], is_right_aligned: Bool }

// The first line and the last keep their numbers.
fn Draft.items(self, style: LabelStyle, top: Str, endings: [Ending; 6]) -> List<Text> {
  var numbered: List<(Int, Text)> = [(1, top)], number = 1
  for at in List.filled_by(operations.size, index => index).sorted_by(index => @ranks[index]) {
    number += @rises[at] else continue
    numbered.push((number, "{operations[at]}{endings[at].text}"))
  }

  numbered.push((90, "Press flat"))
  numbered.push((91, "Bag singly"))
  numbered.map(((position, text)) => {
    "{if @is_right_aligned and position < 10 { " " } else { "" }}{style.label(position)}{text}"
  })
}

test "numbers that never go down are labels, as they are with empty lines between the items" (
  was: Draft,
  now: Draft,
  style: LabelStyle,
  endings: [Ending; 6],
) {
  top = each("SEWING", "Cut panels")
  (olds, news) = (was.items(style, top, endings), now.items(style, top, endings))
  (before, after) = (olds.join("\n"), news.join("\n"))

  // With no neighbor, a decimal among empty lines is a value. So the model has plain numbers.
  model = if style is :nested { LabelStyle.dotted } else { style }
  old_model = was.items(model, top, endings).join("\n\n")
  new_model = now.items(model, top, endings).join("\n\n")
  expect blocks.read(before).map(block => block.text())
    == olds.map(item => item.words().list().join(" "))
  expect printed_entries(before, after) == printed_entries(old_model, new_model)
  expect roles(before, after) == roles(old_model, new_model)
}

// An item, with an @ for the value that starts its second line. `may_be_label` is whether nothing
// but the numbers around it can show that it's a value.
table Wrapped | text: Str                           | may_be_label: Bool {
  terse       | "Pieces per carton\n@. Seal it"     | true
  count       | "The count is\n@. Seal it"          | false
  thread      | "Use thread color\n@. Press it"     | false
  coded       | "Use color no\n@. Press it"         | false
  bold        | "Use **colors**\n@. Press it"       | false
  field       | "Pieces per carton:\n@. Seal it"    | false
  needle      | "Use needle No.\n@. Press it"       | false
  sentence    | "Pieces per carton\n@. Seal it."    | false
  hanging     | "Pieces per carton\n    @. Seal it" | false
  enclosed    | "Tape it (width\n@) and seal it"    | false
}

type Number = Int where 2 <= it <= 40

test "a wrapped value is listed, unless it could be an item between its neighbors" (
  item: Wrapped,
  neighbors: (Number, Number),
  was: Number,
  now: Number,
) {
  (above, below) = neighbors
  if was == now { return }
  text = "PACKING\n\n{above}. {item.text}\n{below}. Ship by sea"
  found = printed_entries(text.replace("@", "{was}"), text.replace("@", "{now}"))
  for (value, verb) in [(was, "removed"), (now, "added")] {
    continues_list = value == above + 1 or (value == above + 10 and value % 10 == 0)
    starts_list = item is :field and value == 10
    fits = item.may_be_label and above <= value <= below
    if continues_list or starts_list or fits { continue }

    // The line may be shown as an item in only one version.
    endings = [" changed: {was} → {now}", " {verb}: {value}"]
    expect found.any(entry => endings.any(ending => entry.ends_with(ending)))
  }
}

test "an operation can be slipped in below any kind of title" {
  title = each("SEWING", "Sewing", "Steps:", "2. SEWING", "A. SEWING", "## 2. Sewing")
  text = "{title}\n10. Join shoulders\n@20. Attach sleeves\n30. Close sides"
  found = document(text.replace("@", ""), text.replace("@", "15. Bind neck\n"))
  expect found.contains("\nNone.\n") and found.contains("\n[ins: 15. Bind neck]\n")
}

test "the last item still continues its list past one that was slipped in" {
  expect printed_entries("10. Cut\n15. Sew\n20. Hem", "10. Cut\n20. Sew\n30. Hem") == []
  expect printed_entries("10. Cut", "10. Cut\n15. Check the color\n20. Hem") == []
}

test "a number that isn't between two items with no full stops is listed" {
  text = each(
    "10. Cut\n@. Sew",
    "10. Cut\n@. Sew\n\n20. Hem",
    "10. Cut\n@. Sew\n20) Hem",
    "10. Cut\n@. Sew\n20. Hem.",
    "10. Cut\n@. Sew the count is\n30. Hem",
    "10. Cut\n   a) left\n@. Sew\n20. Hem",
    "The count is\n10. Cut\n@. Sew\n20. Hem",
  )
  expect printed_entries(text.replace("@", "14"), text.replace("@", "15"))
    == ["Number changed: 14 → 15"]
}

expect printed_entries("2. SEWING\n  10. Cut\n  20. Sew", "2. SEWING\n  20. Cut\n  30. Sew") == []
expect printed_entries("2.1 Cut\n2.3 Sew\n2.4 Hem", "2.1 Cut\n2.2 Sew\n2.3 Hem") == []

test "a decimal between its neighbors is only a label if the one above is" {
  text = "2.2 Cut\n2.3 Sew\n2.@ Hem\n2.8 Press"
  expect printed_entries(text.replace("@", "5"), text.replace("@", "6")) == []

  widths = "2.2 Tape\n2.@ Elastic\n2.8 Twill"
  expect printed_entries(widths.replace("@", "5"), widths.replace("@", "6"))
    == ["Number changed: 2.5 → 2.6"]
}

test "a list with no full stops keeps its items apart where it skips a number" {
  padding = each("", " with the machine that the buyer has approved")
  (text, item) = each(
    ("1. Cut it#\n3. Hem @ cm", "3"),
    ("1. Cut it#\n3. Sew it.\n4. Hem @ cm.", "4"),
    ("2. SEWING\n10. Cut it#.\n20. Hem @ cm.", "20"),
    ("iv) Cut it#\nv) Hem @ cm", "v)"),
  )
  whole = text.replace("#", padding)
  [change] =
    summary_of(whole.replace("@", "2"), whole.replace("@", "3")).changes else panic("not one")
  expect change.place.contains("item {item},") and change.excerpt.starts_with("Hem 3 cm")
}

expect listed("1. Cut\n3. Sew", "1. Cut\n2. Sew") == ["3>2"]
expect listed("h) Cut\ni) Sew\nj) Hem", "h) Sew\ni) Hem").is_empty()

table Dress     | form: Str      | step: Int | width: Int {
  plain         | "@. "          | 1         | 0
  right_aligned | "@. "          | 1         | 2
  tight         | "@."           | 1         | 0
  tight_tens    | "@)"           | 10        | 0
  in_tens       | "@. "          | 10        | 0
  bold          | "**@.** "      | 1         | 0
  bold_step     | "**Step @:** " | 1         | 0
  heading_step  | "## Step @: "  | 1         | 0
  plus          | "+ "           | 1         | 0
}

fn Dress.write(self, items: [Text], ending: Str) -> Text {
  var text = "SEWING\n"
  for at, item in items {
    number = "{(at + 1) * @step}".pad_start(@width)
    text.add("{@form.replace("@", number)}{item}{ending}\n")
  }

  text
}

test "when an item is dropped from a list, nothing else is marked, however it's numbered" {
  parts = "collar cuff yoke placket hem pocket sleeve vent dart label loop tab".words()
  items = parts.map(part => "Sew the {part} with the machine that the buyer has approved")
  (dress, ending, dropped) = (each(Dress.all), each("", "."), each(0, 5, 9))
  var rest = copy items
  _ = rest.remove(dropped)
  (before, after) = (dress.write(items, ending), dress.write(rest, ending))
  expect edits(before, after) == ["{before.lines()[dropped + 1].trim()}>"]
}
