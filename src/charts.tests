import ./block_pairing
import ./redline

fn charts_in(text: Str) -> List<Chart> { find(blocks.read(text), tables.read(text).tables) }

fn paired(before: Str, after: Str) -> block_pairing.Pairing {
  block_pairing.pair(blocks.read(before), blocks.read(after), charts_in(before), charts_in(after))
}

test "a row's name is its cells before the first size, without its label or tolerance" {
  text = "No.\tPOM\tTol\tPart\tS\tNote\tM\n1.\tA\t1\tChest\t5\tflat\t6\n2. B\t\t1\tHem\t5\t\t6"
  expect charts_in(text)[0].rows.map(row => row.name) == ["No. POM Part", "A Chest", "B Hem"]
}

test "rows of the same name are partners, in order, whatever their values" {
  expect paired(
    "POM\tS\tM\n1\t10\t20\n2\t30\t40\n2\t50\t60",
    "POM\tS\tM\n2\t50\t60\n1\t30\t40\n2\t10\t20",
  ).pairs.of_old == [0, 2, 1, 3]
}

test "rows with no name go by their values if one has come or gone" {
  expect paired("S\tM\n1\t2\n3\t4", "S\tM\n5\t6\n1\t2\n3\t4").pairs.of_old == [0, 2, 3]
  expect paired("S\tM\n1\t2", "M\tL\tXL\n3\t4\t5").pairs.of_old == [0, 1]
}

test "charts with the same rows pair by their sections, even if one takes on the other's sizes" {
  expect paired(
    "SHIRT\n\nPOM\tS\tM\nChest\t1\t2\n\nCOAT\n\nPOM\tM\tL\nChest\t2\t3",
    "SHIRT\n\nPOM\tM\tL\nChest\t2\t3\n\nCOAT\n\nPOM\tL\tXL\nChest\t3\t4",
  ).charts.of_old == [0, 1]
}

test "charts that trade places pair by their words" {
  (top, pants) = ("POM\tS\tM\nChest\t1\t2\n\n", "POM\tS\tM\nWaist\t3\t4\n\n")
  expect paired(top + pants, pants + top.replace("S\t", "L\t")).charts.of_old == [1, 0]
}

test "a chart has no partner in a paragraph, or in a chart with none of its words" {
  after = each("POM S M Chest 1 2", "Color\t2T\t3T\nNavy\t100\t200")
  expect paired("POM\tS\tM\nChest\t1\t2", after).charts.of_old == [none]
}

test "a chart's row is a block of its own, however few of its cells are filled" {
  text = "POM\tS\tM\nChest\t1\t2\n\t\t\nTops\t\t\nhem\t\t\nCuff\t1\t2\nyoke\t\t\nand so on"
  expect redline.compare(text, text).map(entry => entry.kind)
    == [:row, :row, :row, :row, :row, :row, :paragraph]
}
