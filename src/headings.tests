fn row(cells: Str) -> List<Text> { cells.split(',').map(cell => "{cell}") }

fn key_of(heading: Str) -> Text { read(row("POM,{heading}"))[1].key }

test "sizes are letters, or forms with a number" {
  size = each("S", "M", "L", "XS", "XXXL", "2XL", "3XS", "2T", "18M", "8Y", "**XL**", "xl")
  expect has_sizes(row("Point,L,{size}"))
}

test "anything else isn't a size" {
  cell = each("", "X", "XM", "SL", "T", "2", "2X", "S/M", "S (36)", "2 T", "Size M", "m", "6m")
  expect not has_sizes(row("Point,L,{cell}"))
}

test "a whole number is a size if the first cell calls for one" {
  first = each("Size", "POM", "Point of measure", "Color", "Colour", "COLOR", "**Size**")
  expect has_sizes(row("{first},28,30")) and has_sizes(row("{first},3m,6m"))
  expect not has_sizes(row("{first},28,30.5")) and not has_sizes(row("Waist,{first},28,30"))
}

test "a heading's key ignores case, bold and how a size is spelled" {
  (was, now) = each(("XXL", "2XL"), ("XXXS", "3xs"), ("Tol", "**TOL**"), ("Colour", "COLOR"))
  expect key_of(was) == key_of(now)
}

expect key_of("XXL") != key_of("3XL") and key_of("2XS") != key_of("2XL")

test "the columns before the first size name the row, apart from a tolerance" {
  tolerance = each("Tol", "Tolerance (cm)", "TOL.", "±", "+/-")
  expect read(row("POM,{tolerance},,S,{tolerance},M")).map(heading => heading.kind)
    == [:name, :tolerance, :name, :size, :other, :size]
}
