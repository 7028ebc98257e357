import ./answers { listed, summary_of }
import ./samples { Part }

expect listed("Hem 2 cm in PMS 186 C.", "Hem 2 mm in PMS 187 C.")
  == ["2 cm>2 mm", "PMS 186 C>PMS 187 C"]

expect listed("Order 50-1250 pcs.", "Order 50-1250 sets.") == ["50-1250 pcs>50-1250 sets"]
expect listed("## 2.1 mm19-4052 TCX", "") == ["-2.1 mm19-4052 TCX"]
expect listed("Sew on two buttons.", "Sew on three buttons.") == ["two>three"]
expect listed("Sew.\n\nHem 2 cm.", "Sew.\n\nPack 24 pcs.") == ["-2 cm", "+24 pcs"]
expect listed("The trim is 2 cm.", "The trim is #000080.") == ["-2 cm", "+#000080"]
expect listed("1. Hem 2 cm.", "2. Hem\n2 cm deep.").is_empty()

test "a value that's only respelled isn't listed" {
  expect listed("Hem 2 cm.", "Hem 2CM.").is_empty()
  expect listed("Use 180 g/m², 1 ½ in, 60 x40 cm.", "Use 180g/m², 1½ in, 60x40 cm.").is_empty()
  expect listed("Hem 5 cm.", "Hem 5cm, 3 mm.") == ["+3 mm"]
  expect listed("Hem 1 1/2 in.", "Hem 11/2 in.") == ["1 1/2 in>11/2 in"]
}

test "a change says where it is" {
  before = "## 2. Sewing\n1. Cut.\n2. Before you press it, turn the hem up by 2 cm all the way around the body.\n3. Add 4 pins."
  after =
    "## 2. Sewing\n1. Before you press it, turn the hem up by 3 cm all the way around the body."
  changes = summary_of(before, after).changes
  expect changes.map(change => change.place)
    == ["2 Sewing, item 1, line 2", "2 Sewing, item 3, old line 4"]
  expect changes.map(change => change.excerpt)
    == ["… it, turn the hem up by 3 cm all the way around …", "Add 4 pins."]
}

test "a move is listed, and so is a value that changed in it, once" {
  before = "SEWING\n\nSew.\n\nTrim to 2 cm.\n\nPACKING\n\nFold."
  after = "SEWING\n\nSew.\n\nPACKING\n\nFold.\n\nTrim to 3 cm."
  summary = summary_of(before, after)
  expect listed(before, after) == ["2 cm>3 cm"]
  expect summary.totals == "Paragraphs: 1 edited, 0 added, 0 deleted, 1 moved."
  expect summary.moves == [
    Move {
      opening_words: "Trim to 3 cm.",
      from: "SEWING, old line 5",
      to: "PACKING, line 9",
      is_edited: true,
    },
  ]
}

test "a value that one version has more often than the other is listed" (
  common: List<Part>,
  removed: List<Part>,
  added: List<Part>,
) {
  before = samples.document(common + removed)
  after = samples.document(added + common)
  all = listed(before, after).join(" ")
  for value in ["1.5 cm", "19-4052 TCX"] {
    if before.count(value) != after.count(value) { expect all.contains(value) }
  }
}

const instructions: List<Text> = [
  "Sew all side seams at VALUE and press them toward the back. Trim the thread ends.",
  "The spacing that the buyer has approved for this style is: VALUE. Check it on every garment.",
  "VALUE is the most that the inspector will accept on the collar stand.",
  "Fold the shirt around a board. Put it in a polybag, and mark the carton with VALUE",
]

table Revision | was: Str              | now: Str {
  decimal      | "1.5 cm"              | "1.6 cm"
  unit         | "12 SPI"              | "12 SPC"
  fraction     | "1 1/2 in"            | "1 1/4 in"
  range        | "10 - 12 mm"          | "10 - 14 mm"
  count        | "12"                  | "14"
  color        | "Pantone 19-4052 TCX" | "Pantone 19-4052 TPX"
}

type Width = Int where 30 <= it <= 100
type Instruction = Int where 0 <= it < 4

// Writes the instructions as a numbered list, in the given order.
fn wrapped_list(order: [Int], width: Width, value_in: fn(Int) -> Text) -> Text {
  var text = ""
  for at, id in order {
    var line = "{at + 1}."
    for word in instructions[id].replace("VALUE", value_in(id)).words() {
      if line.size + 1 + word.size > width { text.add("{replace(edit line, " ")}\n") }
      line.add(" {word}")
    }

    text.add("{line}\n")
  }

  text
}

test "one changed value is the whole list, however the items are moved and rewrapped" (
  revision: Revision,
  edited: Instruction,
  moved: Instruction,
  old_width: Width,
  new_width: Width,
) {
  order: List<Int> = [0, 1, 2, 3]
  before = wrapped_list(order, old_width, _ => "{revision.was}")
  after = wrapped_list(order.filter(id => id != moved) + [moved], new_width, id => {
    "{if id == edited { revision.now } else { revision.was }}"
  })

  expect listed(before, after) == ["{revision.was}>{revision.now}"]
}

type Fate = kept | reworded | respelled | value_changed | dropped | added

// Returns a clause as each version has it, and what the list should say about it.
fn Fate.clause(self, verb: Str, number: Int) -> (Text, Text, List<Text>) {
  was = "{verb} it by {number} cm,"
  match self {
    :kept => (was, was, [])
    :reworded => (was, "{verb} each piece just {number} cm or so,", [])
    :respelled => (was, "{verb} it by {number}CM,", [])
    :value_changed => (was, "{verb} it by {number} mm,", ["{number} cm>{number} mm"])
    :dropped => (was, "{verb} it,", ["-{number} cm"])
    :added => ("{verb} it,", was, ["+{number} cm"])
  }
}

test "in an edited sentence, the list has the values that changed and no others" {
  var before = "Before the finished shirt goes to the packing room,", after = copy before
  var expected = List<Text>()
  for at, verb in ["cut", "hem", "fold"] {
    (was, now, entries) = each(Fate.all).clause(verb, at + 2)
    before.add(" {was}")
    after.add(" {now}")
    expected.append(entries)
  }

  expect listed(before, after) == expected
}
