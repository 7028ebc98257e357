import unicode

// Returns the words, with a ¶ wherever a block starts after the first.
fn outline(text: Str) -> Text {
  read_words(text)
    .map(word => "{if word.starts_block { "¶ " } else { "" }}{word.text}")
    .join(" ")
    .trim_prefix("¶ ")
}

expect outline("") == ""

expect outline("Press the\r\n  seams\u{a0}open.\r\n \r\n\r\nFold it.\n")
  == "Press the seams open. ¶ Fold it."

expect outline("# Sewing\npress it") == "# Sewing ¶ press it"
expect outline("Sewing\n------\npress it") == "Sewing ¶ ------ ¶ press it"
expect outline("SEWING\nPress all of the seams open") == "SEWING ¶ Press all of the seams open"
expect outline("Fabric: cotton\nColor: navy") == "Fabric: cotton ¶ Color: navy"

expect outline("Body fabric: 100% cotton oxford, 140 g/m²\nColor: navy").count("¶") == 1

test "each list item starts a block" {
  expect outline("Do this\n1. Sew\n   the hem\n2. Press\n   a) left\n   b) right\n3. Fold")
    == "Do this ¶ 1. Sew the hem ¶ 2. Press ¶ a) left ¶ b) right ¶ 3. Fold"
  expect outline("Steps:\n10. Sew\n20. Press") == "Steps: ¶ 10. Sew ¶ 20. Press"
  expect outline("10. Sew\r20. Press") == "10. Sew ¶ 20. Press"
  expect outline("- Size 10\n- 20 pcs") == "- Size 10 ¶ - 20 pcs"
  expect outline("1.\tSew the\nhem.\n2.\tPress") == "1. Sew the hem. ¶ 2. Press"
}

test "each table row starts a block" {
  expect outline("| a | b |\n| 1 | 2 |") == "| a | b | ¶ | 1 | 2 |"
  expect outline("chest  52  54\nwaist\t40") == "chest 52 54 ¶ waist 40"
}

test "wrapping doesn't start a block" {
  text = each(
    "3. The stitch count of every side seam has to be\n12. Use a new needle.",
    "Quantity:\n500. Ship them by sea.",
    "The seam is 10\n- 12 mm wide.",
    "Sew 12\nSPI along the whole of the side seam.",
    "Press the seams open and let them cool.\nThen fold the shirt along its middle and\nbag it.",
    "Press it.  Let it cool.  Fold it and\nbag it.",
  )
  expect not outline(text).contains("¶")
}

test "in text that isn't wrapped, each line is a paragraph" {
  line = "Press it. ".repeat(13)
  expect outline("{line}\n{line}").count("¶") == 1
  expect outline("Press the seams.\nFold the shirt.") == "Press the seams. ¶ Fold the shirt."
}

test "a last line with no full stop doesn't show that the text is wrapped" {
  expect outline("Dye all of it in one lot.\nColors: RED, ÉCRU/NVY/WHT").count("¶") == 1
}

test "in wrapped text, a sentence that ends with its line doesn't end the paragraph" {
  expect outline("Cut the cloth and\nsew it.\n\nPress the seams.\nFold the shirt.").count("¶") == 1
}

test "no word is lost" (text: Text) {
  expect read_words(text).map(word => "{word.text}")
    == unicode.words(text.trim_prefix("\u{feff}")).map(word => "{word}")
}
