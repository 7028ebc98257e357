fn headings_of(row: Str) -> List<Heading> { headings.read(row.words().map(word => "{word}")) }

// What stands in each place. A column that moved goes out as <, and comes in as >.
fn marked(before: Str, after: Str) -> Text {
  (olds, news) = (headings_of(before), headings_of(after))
  found = align(olds, news)
  var places: List<Text> = List.filled_by(found.width, _ => Text())
  for i, place in found.old_places {
    places[place] = "{if found.pairs.of_old[i] is none { "-" } else { "<" }}{olds[i].text}"
  }

  for j, place in found.new_places {
    sign = if found.pairs.of_new[j] is none { "+" } else { ">" }
    places[place] = "{if places[place].is_empty() { sign } else { "" }}{news[j].text}"
  }

  places.join(" ")
}

test "a dropped column stands where it stood, before any that's added there" {
  expect marked("POM S M L", "POM M L XL") == "POM -S M L +XL"
  expect marked("POM S M L", "POM XS M Grade") == "POM -S +XS M -L +Grade"
}

test "leftover columns before the first size match in order" {
  expect marked("Point Name S M", "POM S M") == "POM -Name S M"
  expect marked("POM Note S M", "Code POM S M") == ">Code POM <Note S M"
  expect marked("POM S M Note", "POM S M Grade") == "POM S M -Note +Grade"
}

test "headings that repeat match in order" {
  expect align(headings_of("S M S M"), headings_of("s S m")).pairs.of_old == [0, 2, 1, none]
}

test "as few columns move as can" {
  expect marked("POM Tol L XL XXL", "POM L XL 2XL Tol") == "POM <Tol L XL 2XL >Tol"
  expect marked("POM S M L", "POM L S M") == "POM >L S M <L"
}
