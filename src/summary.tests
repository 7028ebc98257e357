import ./answers { listed, listed_in, summary_of }
import ./samples { Part }

expect listed("Hem 2 cm in PMS 186 C.", "Hem 2 mm in PMS 187 C.")
  == ["2 cm>2 mm", "PMS 186 C>PMS 187 C"]

expect listed("Order 50-1250 pcs.", "Order 50-1250 sets.") == ["50-1250 pcs>50-1250 sets"]
expect listed("## 2.1 mm19-4052 TCX", "") == ["-2.1 mm19-4052 TCX"]
expect listed("Sew on two buttons.", "Sew on three buttons.") == ["two>three"]
expect listed("Sew.\n\nHem 2 cm.", "Sew.\n\nPack 24 pcs.") == ["-2 cm", "+24 pcs"]
expect listed("The trim is 2 cm.", "The trim is #000080.") == ["-2 cm", "+#000080"]
expect listed("1. Hem 2 cm.", "2. Hem\n2 cm deep.").is_empty()

test "a value that's only respelled isn't listed" {
  expect listed("Hem 2 cm.", "Hem 2CM.").is_empty()
  expect listed("Use 180 g/m², 1 ½ in, 60 x40 cm.", "Use 180g/m², 1½ in, 60x40 cm.").is_empty()
  expect listed("Hem 5 cm.", "Hem 5cm, 3 mm.") == ["+3 mm"]
  expect listed("Hem 1 1/2 in.", "Hem 11/2 in.") == ["1 1/2 in>11/2 in"]
}

test "a change says where it is" {
  before = "## 2. Sewing\n1. Cut.\n2. Before you press it, turn the hem up by 2 cm all the way around the body.\n3. Add 4 pins."
  after =
    "## 2. Sewing\n1. Before you press it, turn the hem up by 3 cm all the way around the body."
  changes = summary_of(before, after).changes
  expect changes.map(change => change.place)
    == ["2 Sewing, item 1, line 2", "2 Sewing, item 3, old line 4"]
  expect changes.map(change => change.excerpt)
    == ["… it, turn the hem up by 3 cm all the way around …", "Add 4 pins."]
}

test "a move is listed, and so is a value that changed in it, once" {
  before = "SEWING\n\nSew.\n\nTrim to 2 cm.\n\nPACKING\n\nFold."
  after = "SEWING\n\nSew.\n\nPACKING\n\nFold.\n\nTrim to 3 cm."
  summary = summary_of(before, after)
  expect listed(before, after) == ["2 cm>3 cm"]
  expect summary.totals == "Paragraphs: 1 edited, 0 added, 0 deleted, 1 moved."
  expect summary.moves == [
    Move {
      opening_words: "Trim to 3 cm.",
      from: "SEWING, old line 5",
      to: "PACKING, line 9",
      is_edited: true,
    },
  ]
}

test "a value that one version has more often than the other is listed" (
  common: List<Part>,
  removed: List<Part>,
  added: List<Part>,
) {
  before = samples.document(common + removed)
  after = samples.document(added + common)
  all = listed(before, after).join(" ")
  for value in ["1.5 cm", "19-4052 TCX"] {
    if before.count(value) != after.count(value) { expect all.contains(value) }
  }
}

const instructions: List<Text> = [
  "Sew all side seams at VALUE and press them toward the back. Trim the thread ends.",
  "The spacing that the buyer has approved for this style is: VALUE. Check it on every garment.",
  "VALUE is the most that the inspector will accept on the collar stand.",
  "Fold the shirt around a board. Put it in a polybag, and mark the carton with VALUE",
]

table Revision | was: Str              | now: Str {
  decimal      | "1.5 cm"              | "1.6 cm"
  unit         | "12 SPI"              | "12 SPC"
  fraction     | "1 1/2 in"            | "1 1/4 in"
  range        | "10 - 12 mm"          | "10 - 14 mm"
  count        | "12"                  | "14"
  color        | "Pantone 19-4052 TCX" | "Pantone 19-4052 TPX"
}

type Width = Int where 30 <= it <= 100
type Instruction = Int where 0 <= it < 4

// Writes the instructions as a numbered list, in the given order.
fn wrapped_list(order: [Int], width: Width, value_in: fn(Int) -> Text) -> Text {
  var text = ""
  for at, id in order {
    var line = "{at + 1}."
    for word in instructions[id].replace("VALUE", value_in(id)).words() {
      if line.size + 1 + word.size > width { text.add("{replace(edit line, " ")}\n") }
      line.add(" {word}")
    }

    text.add("{line}\n")
  }

  text
}

test "one changed value is the whole list, however the items are moved and rewrapped" (
  revision: Revision,
  edited: Instruction,
  moved: Instruction,
  old_width: Width,
  new_width: Width,
) {
  order: List<Int> = [0, 1, 2, 3]
  before = wrapped_list(order, old_width, _ => "{revision.was}")
  after = wrapped_list(order.filter(id => id != moved) + [moved], new_width, id => {
    "{if id == edited { revision.now } else { revision.was }}"
  })

  expect listed(before, after) == ["{revision.was}>{revision.now}"]
}

type Fate = kept | reworded | respelled | value_changed | dropped | added

// Returns a clause as each version has it, and what the list should say about it.
fn Fate.clause(self, verb: Str, number: Int) -> (Text, Text, List<Text>) {
  was = "{verb} it by {number} cm,"
  match self {
    :kept => (was, was, [])
    :reworded => (was, "{verb} each piece just {number} cm or so,", [])
    :respelled => (was, "{verb} it by {number}CM,", [])
    :value_changed => (was, "{verb} it by {number} mm,", ["{number} cm>{number} mm"])
    :dropped => (was, "{verb} it,", ["-{number} cm"])
    :added => ("{verb} it,", was, ["+{number} cm"])
  }
}

test "in an edited sentence, the list has the values that changed and no others" {
  var before = "Before the finished shirt goes to the packing room,", after = copy before
  var expected = List<Text>()
  for at, verb in ["cut", "hem", "fold"] {
    (was, now, entries) = each(Fate.all).clause(verb, at + 2)
    before.add(" {was}")
    after.add(" {now}")
    expected.append(entries)
  }

  expect listed(before, after) == expected
}

test "a change to just a measurement's unit or sign is listed" {
  (was, now) = each(
    ("2 cm-wide", "2 mm-wide"),
    ("5 oz/sq yd", "5 oz/sq m"),
    ("20 pcs. per inner box", "20 pcs. per master carton"),
    ("2 dozen pcs", "2 dozen pairs"),
    ("**20** pcs", "**20** sets"),
    ("40 ºC", "40 ºF"),
    ("<=3%", ">=3%"),
    ("–2 cm", "2 cm"),
  )
  expect listed("Use {was} here.", "Use {now} here.") == ["{was}>{now}"]
}

test "quantities that trade places between sections have changed, and haven't just moved" {
  expect listed(
    "SHIRT\n\nQuantity 500\n\nPANTS\n\nQuantity 600",
    "SHIRT\n\nQuantity 600\n\nPANTS\n\nQuantity 500",
  ) == ["500>600", "600>500"]
}

test "breakdowns that trade places between colors have changed, and haven't just moved" {
  expect listed(
    "Color: NVY\n\nS 100, M 200\n\nColor: BLK\n\nS 300, M 400",
    "Color: NVY\n\nS 300, M 400\n\nColor: BLK\n\nS 100, M 200",
  ) == ["100>300", "200>400", "300>100", "400>200"]
}

// The line that says what the lines below it are for.
table Caption | text: Str {
  heading     | "SHIRT @"
  numbered    | "Style 10@"
  color       | "Color: NVY/@"
  order       | "PO: 447@"
  field       | "PO:\t447@"
  two_values  | "Order 447@, color BLK/@:"
}

// Each @ is a quantity.
table Breakdown | text: Str {
  like_heading  | "Quantity @"
  sentence      | "Pack @ pcs."
  sizes         | "S @, M @"
  with_total    | "Qty: @\n\nS @, M @"
  with_note     | "Chest @\n\nMeasure it flat."
  items         | "- Size 8: @ pcs\n- Size 10: @ pcs"
  grid          | "| S | M |\n| @ | @ |"
}

type Lot = Int where 1 <= it <= 4

// The quantity in each section, as the old and the new version have it.
type Lots = List<(Lot, Lot)> where 2 <= it.size <= 12

test "a quantity that changed in its section is listed, whatever the other sections had" (
  caption: Caption,
  breakdown: Breakdown,
  lots: Lots,
) {
  var before = "", after = "", expected = List<Text>()
  for at, (was, now) in lots {
    name = caption.text.replace("@", "{Char(u8(Int('A') + at))}")
    before.add("{name}\n\n{breakdown.text.replace("@", "{was}0")}\n\n")
    after.add("{name}\n\n{breakdown.text.replace("@", "{now}0")}\n\n")
    if was != now { expected.grow_by(breakdown.text.count("@"), "{was}0>{now}0") }
  }

  expect listed(before, after).map(entry => entry.replace(" pcs", "")) == expected
}

test "breakdowns that trade places are listed when a color is added too" {
  expect listed(
    "Color: NVY\n\nS 10, M 20\n\nColor: BLK\n\nS 30, M 40",
    "Color: NVY\n\nS 30, M 40\n\nColor: BLK\n\nS 10, M 20\n\nColor: WHT\n\nS 5, M 6",
  ) == ["10>30", "20>40", "30>10", "40>20", "+WHT", "+5", "+6"]
}

test "sections named for an order or a season are paired like those named for a style" (
  lots: Lots,
  swapped: (Size, Size),
) {
  name = each("Order", "ORDER", "Spring", "Summer", "Fall", "Autumn", "Winter")
  heading = each("@ 20#", "@ 20#:")
  var was = List<Text>(), now = List<Text>(), expected = List<List<Text>>()
  for at, (from, to) in lots {
    start = heading.replace("#", "{27 + at}")
    was.push("{start}\n\nShip {from}0 pcs.")
    now.push("{start}\n\nShip {to}0 pcs.")
    expected.push(if from == to { [] } else { ["{from}0 pcs>{to}0 pcs"] })
  }

  now.swap(swapped.0 % lots.size, swapped.1 % lots.size)
  expected.swap(swapped.0 % lots.size, swapped.1 % lots.size)
  expect listed(was.join("\n\n").replace("@", name), now.join("\n\n").replace("@", name))
    == expected.flat_map(entries => entries)
}

test "a line that has more than an order or a season and its number gives a value" {
  line = each("Order quantity @", "Order @ Shirts", "Spring length @")
  (first, second) = (line.replace("@", "50"), line.replace("@", "60"))
  expect listed("SHIRT\n\n{first}\n\nPANTS\n\n{second}", "SHIRT\n\n{second}\n\nPANTS\n\n{first}")
    == ["50>60", "60>50"]
}

// Each @ is a quantity.
table Contents | text: Str {
  like_heading | "Quantity @"
  sentence     | "Pack @ pcs per carton."
  sizes        | "S @, M @"
  with_note    | "Chest @ cm\n\nMeasure it flat."
  chart        | "POM\tS\tM\nChest\t@\t99\nWaist\t77\t88"
  subsections  | "SEWING\n\nHem @ mm.\n\nPACKING\n\nPack @ pcs."
}

// A section's quantity in the longer version, and in the shorter one if that has the section.
type Sections = List<(Lot, Lot?)> where 1 <= it.size <= 6

test "whichever sections are added or dropped, each is listed as it would be by itself" (
  caption: Caption,
  contents: Contents,
  sections: Sections,
  is_added: Bool,
) {
  var longer = "", shorter = "", expected = List<Text>()
  for at, (lot, other) in sections {
    name = caption.text.replace("@", "{Char(u8(Int('A') + at))}")
    always = "{name}\n\n{contents.text.replace("@", "{lot}0")}\n\n"
    maybe = other.map(kept => "{name}\n\n{contents.text.replace("@", "{kept}0")}\n\n") else ""
    longer.add(always)
    shorter.add(maybe)
    expected.append(if is_added { listed(maybe, always) } else { listed(always, maybe) })
  }

  found = if is_added { listed(shorter, longer) } else { listed(longer, shorter) }
  expect found.sorted() == expected.sorted()
}

test "a paragraph stays in its section even if only another's has its new wording" {
  expect listed_in(
    "MEN / Pack 24 pcs per carton. / BOYS / Pack 36 pcs in each box.",
    "MEN / Pack 36 pcs in each box.",
  ) == ["24 pcs per carton>36 pcs", "-36 pcs"]
}

test "a style keeps its paragraphs when one style is dropped and another is added" {
  expect listed_in(
    "Style 1 / Hem 2 cm. / Style 2 / Pack 24 pcs.",
    "Style 2 / Pack 36 pcs. / Style 3 / Pack 24 pcs.",
  ) == ["-2 cm", "24 pcs>36 pcs", "1>3", "+24 pcs"]
}

test "a color under a heading is a value, and not a section" {
  expect listed_in("MEN / Color: NVY / BOYS / Color: BLK", "MEN / Color: BLK")
    == ["NVY>BLK", "-BLK"]
}

test "a paragraph with no other version still goes to an added section unlisted" {
  expect listed_in("MEN / Hem 2 cm. / Hem 3 cm.", "MEN / Hem 2 cm. / CUFFS / Hem 3 cm.").is_empty()
}

test "a chart's new row is listed even if a dropped chart had it, unless that was its other half" {
  (top, hem) = ("POM\tS\tM\n", "Hem\t4\t5")
  after = "MEN / {top}Chest\t1\t2\n{hem}"
  expect listed_in("MEN / {top}Chest\t1\t3 / BOYS / {top}Chest\t1\t2\n{hem}", after)
    == ["3>2", "-1", "-2", "-4", "-5", "+4", "+5"]
  expect listed_in("MEN / {top}Chest\t1\t2 / {top}{hem}", after).is_empty()
}

// A paragraph has a clause for each of some names. The # is a name, and the @ is its value.
table Phrasing | start: Str        | clause: Str           | joint: Str {
  sizes        | "The chest is "   | "# @ cm"              | ", "
  bare         | "Chest: "         | "# @ cm"              | " "
  sentences    | ""                | "# is set at @ cm"    | ". "
  abbreviated  | ""                | "# is max. @ cm"      | "; "
  named_after  | "Use "            | "@ cm for #"          | ", "
  joined       | "Cut "            | "@ cm of # tape"      | " and "
  two_values   | "Order "          | "#: @ cm, 5 pcs"      | "; "
  shared_words | "For the order, " | "size # is @ cm wide" | ", "
}

// Each name's value in the old and the new version. The fourth is in both.
type Clauses = [(Lot?, Lot?); 7]

test "when a paragraph gains or loses values, each that stays is compared with its namesake" (
  phrasing: Phrasing,
  clauses: Clauses,
  is_reversed: Bool,
) {
  names: [Str; 7] = each(
    ["XXS", "XS", "S", "M", "L", "XL", "XXL"],
    ["collar", "cuff", "yoke", "placket", "hem", "pocket", "vent"],
  )
  var long = List<Text>(), short = List<Text>(), changed = List<Text>(), lost = List<Text>()
  for at, (was, now) in clauses {
    (from, to) = if at == 3 { (was else 1, some(now else 1)) } else { (was else continue, now) }
    clause = phrasing.clause.replace("#", names[at])
    long.push(clause.replace("@", "{from}"))
    if to is some(value) {
      short.push(clause.replace("@", "{value}"))
      (first, second) = if is_reversed { (value, from) } else { (from, value) }
      if from != value { changed.push("{first} cm>{second} cm") }
    } else {
      lost.push("{if is_reversed { "+" } else { "-" }}{from} cm")
    }
  }

  ending = " Check these against the approved sample before bulk cutting starts, and keep a record."
  [whole, part] = [long, short].map(all => "{phrasing.start}{all.join(phrasing.joint)}.{ending}")
    else panic("not two")
  found = if is_reversed { listed(part, whole) } else { listed(whole, part) }
  expect found.filter(entry => not entry.ends_with(" pcs")).sorted() == (changed + lost).sorted()
}

test "the words around a value decide its partner" {
  (before, after, expected) = each(
    ("Fuse at 150 °C. Press at 120 °C.", "Fuse the collar at 120 °C.", "150 °C>120 °C; -120 °C"),
    ("Fuse at 150 °C for 9 s. Press at 120 °C.", "Fuse at 120 °C.", "150 °C>120 °C; -9 s; -120 °C"),
    ("Chest: S 50, M 52. Waist: S 40, M 42.", "Chest: S 40, M 42.", "50>40; 52>42; -40; -42"),
    ("Chest: S 1, M 2, L 3", "Chest: M 1, L 2, XL 3", "-1; 2>1; 3>2; +3"),
    ("Use NVY for the body and BLK for the trim.", "Use BLK for the body.", "NVY>BLK; -BLK"),
    (
      "NVY 1 pc, BLK 2 pcs, WHT 3 pcs",
      "NVY 2 pcs, BLK 3 pcs",
      "1 pc>2 pcs; 2 pcs>3 pcs; -WHT; -3 pcs",
    ),
    (
      "2 pcs NVY, 3 pcs BLK, 4 pcs WHT",
      "3 pcs NVY, 4 pcs BLK",
      "2 pcs>3 pcs; 3 pcs>4 pcs; -4 pcs; -WHT",
    ),
    ("Hem 2 cm, cuff 1 in.", "Hem 1 in.", "2 cm>1 in; -1 in"),
  )
  expect listed(before, after).join("; ") == expected
}

test "a value that stays isn't listed when another comes between it and its words" {
  (before, after, added) = each(
    ("Fuse at 150 °C.", "Fuse for 10 s at 150 °C.", "10 s"),
    ("Fuse at 150 °C for 10 s.", "Fuse at 150 °C and hold for 10 s at 2 bar.", "2 bar"),
    ("Sew at 12 SPI.", "Sew 2 seams at 12 SPI.", "2"),
    ("Hem 2 cm deep.", "Hem 2 cm and cuff 3 cm deep.", "3 cm"),
    ("Press at 120 °C.", "Press twice, using steam at 120 °C.", "twice"),
  )
  expect listed(before, after) == ["+{added}"] and listed(after, before) == ["-{added}"]
}

test "where the words can't decide, equal values are partners" {
  expect listed("Chest 50, 52, 54.", "Chest 52, 54.") == ["-50"]
  expect listed("Pack 24 pcs. Pack 36 pcs.", "Pack 36 pcs.") == ["-24 pcs"]
  expect listed("Fuse at 150 °C. Press at 120 °C.", "Bond at 120 °C.") == ["-150 °C"]
  expect listed("95% cotton, 5% elastane", "95% elastane, 5% cotton").is_empty()
}

expect listed_in("2.2 All / 2.5 All / 2.6 All", "2.6 All") == ["-2.2"]
expect listed_in("2.2 All / 2.5 All / 2.6 All / 2.9 All", "2.5 All / 2.9 All") == ["-2.2"]

test "a paragraph that's a little like one in its section only pairs with it if that's left over" {
  expect listed_in(
    "MEN / Hem 2 cm. / BOYS / Turn the hem up by 3 cm and press.",
    "MEN / Turn the hem up by 3 cm and press.",
  ) == ["2 cm>3 cm", "-3 cm"]
  expect listed_in(
    "MEN / Hem 2 cm. / BOYS / Turn the hem up by 3 cm and press.",
    "MEN / Turn the hem up by 3 cm and press. / CUFFS / Hem 2 cm.",
  ).is_empty()
}
