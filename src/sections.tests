// A paragraph is compared with its version in its own section, whatever the other sections have.
import ./answers { answer, listed, listed_in }
import ./samples { Lot }

test "two orders that trade places have moved, and aren't listed" {
  before = "Order 4471\n\nShip 500 pcs.\n\nOrder 4472\n\nShip 600 pcs.\n"
  after = "Order 4472\n\nShip 600 pcs.\n\nOrder 4471\n\nShip 500 pcs.\n"
  expect answer(before, after) == """
    None.

    MOVES
    [move 1] Order 4472
         Moved. From Order 4472, old line 5. To Order 4472, line 1.
    [move 2] Ship 600 pcs.
         Moved. From Order 4472, old line 7. To Order 4472, line 3.
    ---
    Paragraphs: 0 edited, 0 added, 0 deleted, 2 moved.
    ---
    [move 1 to here] Order 4472

    [move 2 to here] Ship 600 pcs.

    Order 4471

    Ship 500 pcs.

    [move 1 from here: Order 4472]

    [move 2 from here: Ship 600 pcs.]

    """
}

test "quantities that trade places between sections have changed, and haven't just moved" {
  expect listed(
    "SHIRT\n\nQuantity 500\n\nPANTS\n\nQuantity 600",
    "SHIRT\n\nQuantity 600\n\nPANTS\n\nQuantity 500",
  ) == ["500>600", "600>500"]
}

test "breakdowns that trade places between colors have changed, and haven't just moved" {
  expect listed(
    "Color: NVY\n\nS 100, M 200\n\nColor: BLK\n\nS 300, M 400",
    "Color: NVY\n\nS 300, M 400\n\nColor: BLK\n\nS 100, M 200",
  ) == ["100>300", "200>400", "300>100", "400>200"]
}

// The line that says what the lines below it are for.
table Caption | text: Str {
  heading     | "SHIRT @"
  numbered    | "Style 10@"
  color       | "Color: NVY/@"
  order       | "PO: 447@"
  field       | "PO:\t447@"
  two_values  | "Order 447@, color BLK/@:"
}

// Each @ is a quantity.
table Breakdown | text: Str {
  like_heading  | "Quantity @"
  sentence      | "Pack @ pcs."
  sizes         | "S @, M @"
  with_total    | "Qty: @\n\nS @, M @"
  with_note     | "Chest @\n\nMeasure it flat."
  items         | "- Size 8: @ pcs\n- Size 10: @ pcs"
  grid          | "| S | M |\n| @ | @ |"
}

// The quantity in each section, as the old and the new version have it.
type Lots = List<(Lot, Lot)> where 2 <= it.size <= 12

test "a quantity that changed in its section is listed, whatever the other sections had" (
  caption: Caption,
  breakdown: Breakdown,
  lots: Lots,
) {
  var before = "", after = "", expected = List<Text>()
  for at, (was, now) in lots {
    name = caption.text.replace("@", "{Char(u8(Int('A') + at))}")
    before.add("{name}\n\n{breakdown.text.replace("@", "{was}0")}\n\n")
    after.add("{name}\n\n{breakdown.text.replace("@", "{now}0")}\n\n")
    if was != now { expected.grow_by(breakdown.text.count("@"), "{was}0>{now}0") }
  }

  expect listed(before, after).map(entry => entry.replace(" pcs", "")) == expected
}

test "breakdowns that trade places are listed when a color is added too" {
  expect listed(
    "Color: NVY\n\nS 10, M 20\n\nColor: BLK\n\nS 30, M 40",
    "Color: NVY\n\nS 30, M 40\n\nColor: BLK\n\nS 10, M 20\n\nColor: WHT\n\nS 5, M 6",
  ) == ["10>30", "20>40", "30>10", "40>20", "+WHT", "+5", "+6"]
}

test "sections named for an order or a season are paired like those named for a style" (
  lots: Lots,
  swapped: (Size, Size),
) {
  name = each("Order", "ORDER", "Spring", "Summer", "Fall", "Autumn", "Winter")
  heading = each("@ 20#", "@ 20#:")
  var was = List<Text>(), now = List<Text>(), expected = List<List<Text>>()
  for at, (from, to) in lots {
    start = heading.replace("#", "{27 + at}")
    was.push("{start}\n\nShip {from}0 pcs.")
    now.push("{start}\n\nShip {to}0 pcs.")
    expected.push(if from == to { [] } else { ["{from}0 pcs>{to}0 pcs"] })
  }

  now.swap(swapped.0 % lots.size, swapped.1 % lots.size)
  expected.swap(swapped.0 % lots.size, swapped.1 % lots.size)
  expect listed(was.join("\n\n").replace("@", name), now.join("\n\n").replace("@", name))
    == expected.flat_map(entries => entries)
}

test "a line that has more than an order or a season and its number gives a value" {
  line = each("Order quantity @", "Order @ Shirts", "Spring length @")
  (first, second) = (line.replace("@", "50"), line.replace("@", "60"))
  expect listed("SHIRT\n\n{first}\n\nPANTS\n\n{second}", "SHIRT\n\n{second}\n\nPANTS\n\n{first}")
    == ["50>60", "60>50"]
}

test "a paragraph isn't paired with a dropped section's" {
  before = "MEN\n\nPack 24 pcs per carton.\n\nBOYS\n\nPack 36 pcs per carton.\n"
  after = "MEN\n\nPack 36 pcs per carton.\n"
  expect answer(before, after) == """
    [!1] Quantity changed: 24 pcs per carton → 36 pcs per carton
         MEN, line 3: Pack 36 pcs per carton.
    [!2] Quantity removed: 36 pcs per carton
         BOYS, old line 7: Pack 36 pcs per carton.
    ---
    Paragraphs: 1 edited, 0 added, 2 deleted, 0 moved.
    ---
    MEN

    Pack [del: 24 pcs per carton][ins: 36 pcs per carton][!1].

    [del: BOYS]

    [del: Pack 36 pcs per carton.][!2]

    """
}

test "a style that's copied and then edited has changed" {
  before = "Style 4471\n\nQuantity: 500 pcs\n"
  after = "Style 4471\n\nQuantity: 300 pcs\n\nStyle 4472\n\nQuantity: 500 pcs\n"
  expect answer(before, after) == """
    [!1] Quantity changed: 500 pcs → 300 pcs
         Style 4471, line 3: Quantity: 300 pcs
    [!2] Number added: 4472
         Style 4472, line 5: Style 4472
    [!3] Quantity added: 500 pcs
         Style 4472, line 7: Quantity: 500 pcs
    ---
    Paragraphs: 1 edited, 2 added, 0 deleted, 0 moved.
    ---
    Style 4471

    Quantity: [del: 500 pcs][ins: 300 pcs][!1]

    [ins: Style 4472][!2]

    [ins: Quantity: 500 pcs][!3]

    """
}

test "a chart isn't paired with a dropped section's" {
  before = "REGULAR\n\nPOM\tS\tM\tL\nChest\t50\t52\t54\n\nTALL\n\nPOM\tS\tM\tL\nChest\t50\t53\t54\n"
  after = "REGULAR\n\nPOM\tS\tM\tL\nChest\t50\t53\t54\n"
  expect answer(before, after) == """
    [!1] Number changed: 52 → 53
         REGULAR, line 4: Chest, M
    [!2] Number removed: 50
         TALL, old line 9: Chest 50 53 54
    [!3] Number removed: 53
         TALL, old line 9: Chest 50 53 54
    [!4] Number removed: 54
         TALL, old line 9: Chest 50 53 54
    ---
    Paragraphs: 1 edited, 0 added, 3 deleted, 0 moved.
    ---
    REGULAR

    POM S M L
    Chest 50 [del: 52][ins: 53][!1] 54

    [del: TALL]

    [del: POM S M L]
    [del: Chest 50 53 54][!2][!3][!4]

    """
}

// Each @ is a quantity.
table Contents | text: Str {
  like_heading | "Quantity @"
  sentence     | "Pack @ pcs per carton."
  sizes        | "S @, M @"
  with_note    | "Chest @ cm\n\nMeasure it flat."
  chart        | "POM\tS\tM\nChest\t@\t99\nWaist\t77\t88"
  subsections  | "SEWING\n\nHem @ mm.\n\nPACKING\n\nPack @ pcs."
}

// A section's quantity in the longer version, and in the shorter one if that has the section.
type Sections = List<(Lot, Lot?)> where 1 <= it.size <= 6

test "whichever sections are added or dropped, each is listed as it would be by itself" (
  caption: Caption,
  contents: Contents,
  sections: Sections,
  is_added: Bool,
) {
  var longer = "", shorter = "", expected = List<Text>()
  for at, (lot, other) in sections {
    name = caption.text.replace("@", "{Char(u8(Int('A') + at))}")
    always = "{name}\n\n{contents.text.replace("@", "{lot}0")}\n\n"
    maybe = other.map(kept => "{name}\n\n{contents.text.replace("@", "{kept}0")}\n\n") else ""
    longer.add(always)
    shorter.add(maybe)
    expected.append(if is_added { listed(maybe, always) } else { listed(always, maybe) })
  }

  found = if is_added { listed(shorter, longer) } else { listed(longer, shorter) }
  expect found.sorted() == expected.sorted()
}

test "a paragraph stays in its section even if only another's has its new wording" {
  expect listed_in(
    "MEN / Pack 24 pcs per carton. / BOYS / Pack 36 pcs in each box.",
    "MEN / Pack 36 pcs in each box.",
  ) == ["24 pcs per carton>36 pcs", "-36 pcs"]
}

test "a style keeps its paragraphs when one style is dropped and another is added" {
  expect listed_in(
    "Style 1 / Hem 2 cm. / Style 2 / Pack 24 pcs.",
    "Style 2 / Pack 36 pcs. / Style 3 / Pack 24 pcs.",
  ) == ["-2 cm", "24 pcs>36 pcs", "1>3", "+24 pcs"]
}

test "a color under a heading is a value, and not a section" {
  expect listed_in("MEN / Color: NVY / BOYS / Color: BLK", "MEN / Color: BLK")
    == ["NVY>BLK", "-BLK"]
}

test "a paragraph with no other version still goes to an added section unlisted" {
  expect listed_in("MEN / Hem 2 cm. / Hem 3 cm.", "MEN / Hem 2 cm. / CUFFS / Hem 3 cm.").is_empty()
}

test "a chart's new row is listed even if a dropped chart had it, unless that was its other half" {
  (top, hem) = ("POM\tS\tM\n", "Hem\t4\t5")
  after = "MEN / {top}Chest\t1\t2\n{hem}"
  expect listed_in("MEN / {top}Chest\t1\t3 / BOYS / {top}Chest\t1\t2\n{hem}", after)
    == ["3>2", "-1", "-2", "-4", "-5", "+4", "+5"]
  expect listed_in("MEN / {top}Chest\t1\t2 / {top}{hem}", after).is_empty()
}

expect listed_in("2.2 All / 2.5 All / 2.6 All", "2.6 All") == ["-2.2"]
expect listed_in("2.2 All / 2.5 All / 2.6 All / 2.9 All", "2.5 All / 2.9 All") == ["-2.2"]

test "a paragraph that's a little like one in its section only pairs with it if that's left over" {
  expect listed_in(
    "MEN / Hem 2 cm. / BOYS / Turn the hem up by 3 cm and press.",
    "MEN / Turn the hem up by 3 cm and press.",
  ) == ["2 cm>3 cm", "-3 cm"]
  expect listed_in(
    "MEN / Hem 2 cm. / BOYS / Turn the hem up by 3 cm and press.",
    "MEN / Turn the hem up by 3 cm and press. / CUFFS / Hem 2 cm.",
  ).is_empty()
}
