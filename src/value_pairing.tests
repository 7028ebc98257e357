// In a paragraph that gains or loses a value, the words around the values decide the partners.
import ./answers { answer, listed }
import ./samples { Lot }

test "a paragraph that loses a value has its other changes listed" {
  before = "FUSING\n\nFuse at 150 °C. Press at 120 °C.\n\nMEASUREMENTS\n\nChest: S 50 cm, M 52 cm, L 54 cm. XL 56 cm.\n\nWaist: S 40 cm, M 42 cm, L 44 cm.\n"
  after = "FUSING\n\nFuse at 120 °C.\n\nMEASUREMENTS\n\nChest: S 52 cm, M 54 cm, L 56 cm.\n\nWaist: M 42 cm, L 44 cm.\n"
  expect answer(before, after) == """
    [!1] Quantity changed: 150 °C → 120 °C
         FUSING, line 3: Fuse at 120 °C.
    [!2] Quantity removed: 120 °C
         FUSING, line 3: Fuse at 150 °C. Press at 120 °C.
    [!3] Quantity changed: 50 cm → 52 cm
         MEASUREMENTS, line 7: Chest: S 52 cm, M 54 cm, L …
    [!4] Quantity changed: 52 cm → 54 cm
         MEASUREMENTS, line 7: Chest: S 52 cm, M 54 cm, L 56 cm.
    [!5] Quantity changed: 54 cm → 56 cm
         MEASUREMENTS, line 7: … : S 52 cm, M 54 cm, L 56 cm.
    [!6] Quantity removed: 56 cm
         MEASUREMENTS, line 7: … , M 52 cm, L 54 cm. XL 56 cm.
    [!7] Quantity removed: 40 cm
         MEASUREMENTS, line 9: Waist: S 40 cm, M 42 cm, L …
    ---
    Paragraphs: 3 edited, 0 added, 0 deleted, 0 moved.
    ---
    FUSING

    Fuse at [del: 150 °C][ins: 120 °C][!1]. [del: Press at 120 °C.][!2]

    MEASUREMENTS

    Chest: S [del: 50 cm][ins: 52 cm][!3], M [del: 52 cm][ins: 54 cm][!4], L [del: 54 cm][ins: 56 cm][!5]. [del: XL 56 cm.][!6]

    Waist: [del: S 40 cm,][!7] M 42 cm, L 44 cm.

    """
}

// A paragraph has a clause for each of some names. The # is a name, and the @ is its value.
table Phrasing | start: Str        | clause: Str           | joint: Str {
  sizes        | "The chest is "   | "# @ cm"              | ", "
  bare         | "Chest: "         | "# @ cm"              | " "
  sentences    | ""                | "# is set at @ cm"    | ". "
  abbreviated  | ""                | "# is max. @ cm"      | "; "
  named_after  | "Use "            | "@ cm for #"          | ", "
  joined       | "Cut "            | "@ cm of # tape"      | " and "
  two_values   | "Order "          | "#: @ cm, 5 pcs"      | "; "
  shared_words | "For the order, " | "size # is @ cm wide" | ", "
}

// Each name's value in the old and the new version. The fourth is in both.
type Clauses = [(Lot?, Lot?); 7]

test "when a paragraph gains or loses values, each that stays is compared with its namesake" (
  phrasing: Phrasing,
  clauses: Clauses,
  is_reversed: Bool,
) {
  names: [Str; 7] = each(
    ["XXS", "XS", "S", "M", "L", "XL", "XXL"],
    ["collar", "cuff", "yoke", "placket", "hem", "pocket", "vent"],
  )
  var long = List<Text>(), short = List<Text>(), changed = List<Text>(), lost = List<Text>()
  for at, (was, now) in clauses {
    (from, to) = if at == 3 { (was else 1, some(now else 1)) } else { (was else continue, now) }
    clause = phrasing.clause.replace("#", names[at])
    long.push(clause.replace("@", "{from}"))
    if to is some(value) {
      short.push(clause.replace("@", "{value}"))
      (first, second) = if is_reversed { (value, from) } else { (from, value) }
      if from != value { changed.push("{first} cm>{second} cm") }
    } else {
      lost.push("{if is_reversed { "+" } else { "-" }}{from} cm")
    }
  }

  ending = " Check these against the approved sample before bulk cutting starts, and keep a record."
  [whole, part] = [long, short].map(all => "{phrasing.start}{all.join(phrasing.joint)}.{ending}")
    else panic("not two")
  found = if is_reversed { listed(part, whole) } else { listed(whole, part) }
  expect found.filter(entry => not entry.ends_with(" pcs")).sorted() == (changed + lost).sorted()
}

test "the words around a value decide its partner" {
  (before, after, expected) = each(
    ("Fuse at 150 °C. Press at 120 °C.", "Fuse the collar at 120 °C.", "150 °C>120 °C; -120 °C"),
    ("Fuse at 150 °C for 9 s. Press at 120 °C.", "Fuse at 120 °C.", "150 °C>120 °C; -9 s; -120 °C"),
    ("Chest: S 50, M 52. Waist: S 40, M 42.", "Chest: S 40, M 42.", "50>40; 52>42; -40; -42"),
    ("Chest: S 1, M 2, L 3", "Chest: M 1, L 2, XL 3", "-1; 2>1; 3>2; +3"),
    ("Use NVY for the body and BLK for the trim.", "Use BLK for the body.", "NVY>BLK; -BLK"),
    (
      "NVY 1 pc, BLK 2 pcs, WHT 3 pcs",
      "NVY 2 pcs, BLK 3 pcs",
      "1 pc>2 pcs; 2 pcs>3 pcs; -WHT; -3 pcs",
    ),
    (
      "2 pcs NVY, 3 pcs BLK, 4 pcs WHT",
      "3 pcs NVY, 4 pcs BLK",
      "2 pcs>3 pcs; 3 pcs>4 pcs; -4 pcs; -WHT",
    ),
    ("Hem 2 cm, cuff 1 in.", "Hem 1 in.", "2 cm>1 in; -1 in"),
  )
  expect listed(before, after).join("; ") == expected
}

test "a value that stays isn't listed when another comes between it and its words" {
  (before, after, added) = each(
    ("Fuse at 150 °C.", "Fuse for 10 s at 150 °C.", "10 s"),
    ("Fuse at 150 °C for 10 s.", "Fuse at 150 °C and hold for 10 s at 2 bar.", "2 bar"),
    ("Sew at 12 SPI.", "Sew 2 seams at 12 SPI.", "2"),
    ("Hem 2 cm deep.", "Hem 2 cm and cuff 3 cm deep.", "3 cm"),
    ("Press at 120 °C.", "Press twice, using steam at 120 °C.", "twice"),
  )
  expect listed(before, after) == ["+{added}"] and listed(after, before) == ["-{added}"]
}

test "where the words can't decide, equal values are partners" {
  expect listed("Chest 50, 52, 54.", "Chest 52, 54.") == ["-50"]
  expect listed("Pack 24 pcs. Pack 36 pcs.", "Pack 36 pcs.") == ["-24 pcs"]
  expect listed("Fuse at 150 °C. Press at 120 °C.", "Bond at 120 °C.") == ["-150 °C"]
  expect listed("95% cotton, 5% elastane", "95% elastane, 5% cotton").is_empty()
}
