// The other version may show that a numbered line is an item, and not wrapped text.
import ./answers { has_edit, listed }
import ./redline
import ./samples { garment_parts }

test "an untouched item with no full stop above it isn't listed when the one before it goes" {
  expect listed("SEWING\n2.1 Cut.\n2.2 Sew.", "SEWING\n2.2 Sew.").is_empty()
  expect listed("SEWING\n1. Cut.\n2. Sew 2 cm.", "SEWING\n2. Sew 3 cm.") == ["2 cm>3 cm"]

  first = "1. Join the shoulders with a four-needle overlock\n"
  last = "3. Close the side seams"
  expect listed("{first}2. Attach the sleeves\n{last}", "{first}{last}").is_empty()
}

test "whichever items are dropped without renumbering, the rest have no edits" (
  is_dropped: [Bool; 7],
) {
  label = each("#. ", "#)", "2.# ", "(#) ")
  gap = each(" ", "\n   ")
  var whole = "{each("", "SEWING\n", "Steps:\n")}", rest = copy whole
  for at, part in garment_parts {
    item = "{label.replace("#", "{at + 1}")}{part} seams are to be sewn with the machine{gap}that the buyer has approved\n"
    whole.add(item)
    if not is_dropped[at] { rest.add(item) }
  }

  for (before, after) in [(whole, rest), (rest, whole)] {
    entries = redline.compare(before, after)
    expect entries.all(entry => entry.role is :deleted | :inserted or not has_edit(entry))
    expect entries.count(entry => entry.role is not :stayed) == is_dropped.count(is_gone => is_gone)
  }
}

test "a changed number is still listed if the line above it is intact, but calls for a value" {
  text = each(
    "3. Quantity:\n@. Ship them by sea.",
    "3. Sew it with needle No.\n@. Then press it.",
    "3. The stitch count of every side seam has to be\n@. Use a new needle.",
    "3. Cut.\n\nThe stitch count has to be\n@. Use a new needle.",
  )
  expect listed(text.replace("@", "4"), text.replace("@", "6")).has("+6")
}

test "an untouched item isn't listed if it's out of sequence in both versions" {
  ending = "with the machine that the buyer has approved"
  short = "1. Cut {ending}\n4. Press it"
  long = "1. Cut {ending}\n2. Sew {ending} for it\n4. Press it"
  expect listed(short, long).is_empty() and listed(long, short).is_empty()
}
