// Shows an edit as <old|new>, and a renumbering as (old|new).
fn marked(before: Str, after: Str) -> Text {
  shown = compare(blocks.read(before)[0], blocks.read(after)[0]).map(piece => {
    (was, now) = (tokens.join(piece.before), tokens.join(piece.after))
    match piece.change() {
      :kept => now
      :renumbered => "({was}|{now})"
      :edited => "<{was}|{now}>"
    }
  })

  shown.join("")
}

expect marked("Press it flat.", "Press it open.") == "Press it <flat|open>."
expect marked("Press seams.", "Press all seams.") == "Press <|all >seams."
expect marked("3. Press it.", "4. Press it.") == "(3. |4. )Press it."
expect marked("Press it.", "1. Press it.") == "(|1. )Press it."
expect marked("Sew, press.", "Sew , press.") == "Sew<| >, press."

test "a measurement changes as one piece" {
  expect marked("Hem 1.5 cm deep.", "Hem 1.6 cm deep.") == "Hem <1.5 cm|1.6 cm> deep."
  expect marked("Hem 15 cm deep.", "Hem 15 mm deep.") == "Hem <15 cm|15 mm> deep."
  expect marked("Hem 1 in deep.", "Hem 1 1/2 in deep.") == "Hem <1 in|1 1/2 in> deep."
  expect marked("Hem (2 cm) deep.", "Hem 2 cm deep.") == "Hem <(|>2 cm<)|> deep."
}

test "values that shift along a row have each changed" {
  expect marked("Chest\t52\t54\t56", "Chest\t54\t56\t58") == "Chest <52|54> <54|56> <56|58>"
  expect marked("Chest\t52\t56", "Chest\t52\t54\t56") == "Chest 52 <|54 >56"
}

test "a rewritten phrase is one change" {
  expect marked("Then fold the sleeves inward.", "Then tuck the cuffs inward.")
    == "Then <fold the sleeves|tuck the cuffs> inward."
}

test "the pieces spell both blocks" (before: List<Token>, after: List<Token>) {
  found = compare_text(before, after)
  expect found.flat_map(piece => piece.before) == before
  expect found.flat_map(piece => piece.after) == after
}
