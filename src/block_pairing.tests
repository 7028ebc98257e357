import ./answers { text_of }

// Blocks are separated by " / ". For each old one, shows its new position, with a * if it moved, or
// a - if it was deleted.
fn fates(before: Str, after: Str) -> Text {
  found = pair(blocks.read(text_of(before)), blocks.read(text_of(after)))
  var shown = List<Text>()
  for i, partner in found.pairs.of_old {
    shown.push(
      if partner is some(j) { "{j}{if found.is_moved[i] { "*" } else { "" }}" } else { "-" }
    )
  }

  shown.join(" ")
}

expect fates("", "Sew.") == ""
expect fates("Sew.", "") == "-"
expect fates("1. Sew. / 2. Press.", "1. Cut. / 2. Sew. / 3. Press.") == "1 2"
expect fates("Sew. / Press the seams. / Fold.", "Sew. / Trim the threads. / Fold.") == "0 - 2"
expect fates("SEWING / Press.", "STITCHING / Press.") == "0 1"

test "a block is found when it was both moved and edited" {
  expect fates(
    "Attach the hangtag to the left cuff with a pin. / Sew. / Press. / Fold.",
    "Sew. / Press. / Fold. / Attach the hangtag to the right cuff with a string.",
  ) == "3* 0 1 2"
}

test "a paragraph moves past a heading, and not the heading past it" {
  expect fates(
    "SEWING / Sew. / Press. / PACKING / Fold.",
    "SEWING / Sew. / PACKING / Press. / Fold.",
  ) == "0 1 3* 2 4"
}

test "values that are swapped between sections are edits" {
  expect fates("SHIRT / Hem 2 cm. / PANTS / Hem 3 cm.", "SHIRT / Hem 3 cm. / PANTS / Hem 2 cm.")
    == "0 1 2 3"
  expect fates(
    "Style 1 / Hem 2 cm, 10 SPI. / Style 2 / Hem 3 cm, 12 SPI.",
    "Style 1 / Hem 3 cm, 12 SPI. / Style 2 / Hem 2 cm, 10 SPI.",
  ) == "0 1 2 3"
}

test "a repeated line stays with its section when that moves" {
  expect fates(
    "SHIRT / Hem 2 cm. / PANTS / Hem 3 cm. / Press. / Fold.",
    "PANTS / Hem 2 cm. / Press. / Fold. / SHIRT / Hem 2 cm.",
  ) == "4* 5* 0 1 2 3"
}

test "sorted rows have moved" {
  expect fates(
    "Size 8: 100 pcs / Size 10: 200 pcs / Size 12: 300 pcs",
    "Size 10: 200 pcs / Size 12: 300 pcs / Size 8: 100 pcs",
  ) == "2* 0 1"
}

table Sample | text: Str {
  heading    | "SEWING"
  hem        | "Hem 2 cm."
  deeper_hem | "Hem 3 cm."
  press      | "Press the seams flat."
  press_open | "Press the seams open."
  rule       | "---"
}

test "a document pairs with itself, with no moves" (samples: List<Sample>) {
  same = blocks.read(samples.map(sample => sample.text).join("\n\n"))
  found = pair(same, same)
  for i, partner in found.pairs.of_old { expect partner == i and not found.is_moved[i] }
}
