// The line numbers of each chart's rows.
fn charts(text: Str) -> List<List<Int>> {
  read(text).filter(found => found.is_chart).map(found => found.rows.map(row => row.line_number))
}

test "a chart starts at its table's first row with two sizes, if rows follow" {
  expect charts("Style\t4471\tM\nPOM\tS\tM\nChest\t1\t2\nPOM\tL\tXL\nHem\t1\t2") == [[2, 3, 4, 5]]
  expect charts("Chest\t1\t2\nPOM\tS\tM").is_empty()
  expect charts("| POM | S | M |\n|---|---|---|").is_empty()
  expect charts("POM  S  M\nChest  1  2").is_empty()
}

test "a line with no bar or tab ends a table, however lines end" {
  text = "\u{feff}S\tM\n1\t2\n{each("", " ", "Notes")}\nS|M\n1|2\n"
  expect charts(text.replace("\n", each("\n", "\r\n", "\r"))) == [[1, 2], [4, 5]]
}

test "a spreadsheet's empty row doesn't end a table" {
  expect charts("POM\tS\tM\nChest\t1\t2\n\t\t\nHem\t1\t2") == [[1, 2, 4]]
}

test "a rule, or a row with more or fewer cells, isn't under the headings" {
  expect charts("| POM | S | M |\n|:--|---|--:|\n| Note |\n| A | 1 | 2 | 3 |\n| B | | |\nC\t1\t2")
    == [[1, 5, 6]]
}

test "a row's blank first and last cells aren't taken for a frame" {
  expect read("POM | S | M\n | 52 | ")[0].rows[1].cells == ["", "52", ""]
}

test "a heading row is found however its cells are dressed" {
  top = each("Point  of measure|28|30", "|\u{a0}**Size** |28|30|", "\t**s** \t__2T__\u{a0}")
  expect charts("{top}\nChest|1|2") == [[1, 2]]
}
