// A value that's wrapped to the start of a line isn't taken for a label.
import ./answers { answer, edits, listed }

test "a value that wraps in a narrow item is listed" {
  before = "PACKING\n\n- The number of pieces per carton is\n24. Seal each carton with tape.\n\nSEWING\n\n1. Sew the seams with thread color\n402. Press them flat.\n"
  after = "PACKING\n\n- The number of pieces per carton is\n36. Seal each carton with tape.\n\nSEWING\n\n1. Sew the seams with thread color\n405. Press them flat.\n"
  expect answer(before, after) == """
    [!1] Number changed: 24 → 36
         PACKING, line 3: The number of pieces per carton is 36. Seal each carton …
    [!2] Color changed: 402 → 405
         SEWING, item 1, line 8: Sew the seams with thread color 405. Press them flat.
    ---
    Paragraphs: 2 edited, 0 added, 0 deleted, 0 moved.
    ---
    PACKING

    - The number of pieces per carton is [del: 24][ins: 36][!1]. Seal each carton with tape.

    SEWING

    1. Sew the seams with thread color [del: 402][ins: 405][!2]. Press them flat.

    """
}

test "a quantity that's wrapped to the start of a line isn't taken for renumbering" {
  start = "3. The stitch count of every side seam has to be"
  expect edits("{start}\n12. Use a new needle.", "{start}\n14. Use a new needle.") == ["12>14"]
}

test "a number that's wrapped to the start of a line isn't taken for an item's number" {
  text = each(
    "Sew the side seams with needle No.\n@. Then press them.",
    "Fold the shirt in the way that's shown in\nstep @ and put it in the bag.",
  )
  expect listed(text.replace("@", "12"), text.replace("@", "14")) == ["12>14"]
}

table Lead     | text: Str {
  verb         | "has to be"
  colon        | "is as follows:"
  number_sign  | "needs needle No."
  abbreviation | "is approx."
  limit        | "is MAX."
  step         | "is as in step"
  section      | "is given in Section"
}

type Count = Int where 2 <= it <= 999

test "wherever a sentence is wrapped, a number that changed in it is listed" (
  lead: Lead,
  was: Count,
  now: Count,
) {
  if was == now { return }
  ending = each(". Then press it flat.", " for all of the sizes.", " mm from the edge.")
  sentence = "On every shirt in this order, the seam of the collar {lead.text} @{ending}"
  words = sentence.words().list()
  cut = each(10..words.size)
  text = "{words[..cut].join(" ")}\n{words[cut..].join(" ")}"
  expect not listed(text.replace("@", "{was}"), text.replace("@", "{now}")).is_empty()
}

// An item, with an @ for the value that starts its second line.
table Wrapped | text: Str                         | is_letter: Bool {
  count       | "The count is\n@. Seal it."       | false
  named       | "Pieces per carton\n@. Seal it."  | false
  unfinished  | "The count is\n@. Seal it"        | false
  terse       | "Pieces per carton\n@. Seal it"   | false
  capitals    | "PIECES PER CARTON\n@. SEAL IT."  | false
  enclosed    | "Tape it (width\n@) and seal it." | false
  thread      | "Use thread color\n@. Press it"   | false
  pantone     | "Print Pantone 186\n@. Cure it"   | true
}

table ItemLabel | first: Str | second: Str {
  bullet        | "-"        | "-"
  dotted        | "1."       | "2."
  closed        | "1)"       | "2)"
  lettered      | "A."       | "B."
  step          | "Step 1:"  | "Step 2:"
}

// A 1 would start a list, and a 2 would continue it.
type WrappedNumber = Int where 3 <= it <= 999
type Padding = Int where 0 <= it <= 12

test "however wide an item is, a value that wraps in it is listed as it is on one line" (
  item: Wrapped,
  label: ItemLabel,
  padding: Padding,
  numbers: (WrappedNumber, WrappedNumber),
) {
  (was, now) = if item.is_letter { ("C", "U") } else { ("{numbers.0}", "{numbers.1}") }
  start = "PACKING\n\n{label.first} {"NOW ".repeat(padding)}"
  end = each("", "\n{label.second} Ship it.")
  (wrapped, whole) = (start + item.text + end, start + item.text.replace("\n", " ") + end)
  for old_value in [was, "10"] {
    if item.is_letter and old_value != was { continue }
    expect listed(wrapped.replace("@", old_value), wrapped.replace("@", now))
      == listed(whole.replace("@", old_value), whole.replace("@", now))
  }

  expect listed("PACKING", wrapped.replace("@", now)) == listed("PACKING", whole.replace("@", now))
}
