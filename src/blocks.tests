fn kinds(text: Str) -> List<Kind> { read(text).map(block => block.kind) }

test "a heading is marked as one, or is a short title" {
  expect kinds(each("# Sew it now.", "SEWING", "Care label:", "3. Packing and Marking"))
    == [:heading]
}

expect kinds("3. Fold neatly\n- Fold\n\na) Fold it.") == [:item, :item, :item]
expect kinds("Fold it.\n\nFabric: cotton\n\nHem 2 cm") == [:paragraph, :paragraph, :paragraph]
expect kinds("NVY/WHT TRIMS\n\nUse NVY/WHT tape") == [:heading, :paragraph]
expect kinds("Chest | 52") == [:row]
expect kinds("Sew it now.\n===") == [:heading, :paragraph]

test "a block keeps its label apart, and knows its line" {
  found = read("SEWING\n\n  12. Hem 2\n  cm deep.")
  expect found.map(block => block.line_number) == [1, 3]
  expect found[1].label() == "12. " and found[1].indent == 2
  expect found[1].body().map(token => token.text) == ["Hem", " ", "2 cm", " ", "deep", "."]
}

test "a decimal is a label only among others like it" {
  expect read("2.5 Cotton tape").map(block => block.label()) == [""]
  expect read("2.4 Thread\n\n2.5 Cotton tape").map(block => block.label()) == ["2.4 ", "2.5 "]
}
