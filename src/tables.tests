// The line numbers of each chart's rows.
fn charts(text: Str) -> List<List<Int>> {
  read(text).tables
    .filter(found => found.is_chart)
    .map(found => found.rows.map(row => row.line_number))
}

test "a chart starts at its table's first row with two sizes, if rows follow" {
  expect charts("Style\t4471\tM\nPOM\tS\tM\nChest\t1\t2\nPOM\tL\tXL\nHem\t1\t2") == [[2, 3, 4, 5]]
  expect charts("Chest\t1\t2\nPOM\tS\tM").is_empty()
  expect charts("| POM | S | M |\n|---|---|---|").is_empty()
  expect charts("POM  S  M\nChest  1  2").is_empty()
}

test "a line with no bar or tab ends a table, however lines end" {
  text = "\u{feff}S\tM\n1\t2\n{each("", " ", "Notes")}\nS|M\n1|2\n"
  expect charts(text.replace("\n", each("\n", "\r\n", "\r"))) == [[1, 2], [4, 5]]
}

test "an empty row is a spacer if the next row has digits under two sizes" {
  expect charts("POM\tS\tM\nChest\t1\t2\n\t\t\nHem\t1\t2") == [[1, 2, 4]]
  expect charts("POM\tS\tM\n\t\t\nTOPS\t\t\n\t\nHem\t½\t2 cm") == [[1, 3, 5]]
  expect charts("POM | S | M\nChest | 1 | 2\n\t\n---|---|---\n | 3 | 4") == [[1, 2, 5]]
}

test "a row with more or fewer cells has its digits counted by their places" {
  text = "POM\tS\tM\tL\nChest\t1\t2\t3\n\t\n@\nHem\t1\t2\t3"
  expect charts(text.replace("@", each("Cuff\t1\t2", "Cuff\t\t2\t3\tflat"))) == [[1, 2, 5]]
  expect charts(text.replace("@", each("1\t2", "Cuff\t\t\t3\t4"))) == [[1, 2]]
}

test "an empty row ends a table before any row that could have headings, however lines end" {
  top = each("Size\t28\t30", "\t2T\t3T", "No.\t**COLOUR**", "| 1 | Color code |")
  text = "\u{feff}{each("POM\tS\tM", "Item\tPart\tQty")}\nA\t1\t2\n\t\t\n{top}\n"
  expect read(text.replace("\n", each("\n", "\r\n", "\r"))).empty_rows.ends.keys() == [3]
}

test "sizes with no row of values below their empty row make no chart" {
  expect charts("Sizes\tS\tM\n\t\t\nCarton\t60 cm\t").is_empty()
}

test "a rule, or a row with more or fewer cells, isn't under the headings" {
  expect charts("| POM | S | M |\n|:--|---|--:|\n| Note |\n| A | 1 | 2 | 3 |\n| B | | |\nC\t1\t2")
    == [[1, 5, 6]]
}

test "a row's blank first and last cells aren't taken for a frame" {
  expect read("POM | S | M\n | 52 | ").tables[0].rows[1].cells == ["", "52", ""]
}

test "a heading row is found however its cells are dressed" {
  top = each("Point  of measure|28|30", "|\u{a0}**Size** |28|30|", "\t**s** \t__2T__\u{a0}")
  expect charts("{top}\nChest|1|2") == [[1, 2]]
}
