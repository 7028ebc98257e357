// A measurement is marked and listed whole, however it's spelled or typeset.
import ./answers { answer, entry_titles, listed, marked }
import ./marked_text { as_written }
import ./samples { Amount }

test "a measurement is marked whole, whichever part changed and wherever its line ends" (
  amount: Amount,
  changes_unit: Bool,
  is_wrapped: Bool,
) {
  unit = each("cm", "INCHES", "g", "pcs", "pcs per carton", "stitches/3 cm")
  sentence = each("Use @ here.", "1. Use (@), then press.", "Dye RGB 1, 2, 3, @ in all.")
  was = "{amount.was} {unit}"
  now = if changes_unit { "{amount.was} mm" } else { "{amount.now} {unit}" }
  expect marked(
    sentence.replace("@", was),
    sentence.replace("@", if is_wrapped { now.replace(" ", "\n") } else { now }),
  ) == sentence.replace("@", "[del: {was}][ins: {now}][!1]")
}

// Each form has a # for its number, and an @ for another part that can change.
table Spelling | form: Str         | was: Str  | now: Str {
  adjective    | "# @-wide"        | "cm"      | "inch"
  range        | "# @-90 cm"       | "cm"      | "mm"
  size         | "# @x40 cm"       | "cm"      | "mm"
  per_area     | "# oz/sq @"       | "yd"      | "m"
  abbreviated  | "# oz./sq. @"     | "yd"      | "m"
  tight        | "# g/sq.@"        | "m"       | "yd"
  rate         | "# pcs. per @"    | "carton"  | "bag"
  container    | "# pcs per @ box" | "inner"   | "master"
  dozens       | "# dozen @"       | "pcs"     | "pairs"
  scaled       | "# @ pcs"         | "million" | "thousand"
  days         | "# @ days"        | "working" | "calendar"
  ordinal_sign | "# º@"            | "C"       | "F"
  ring         | "#˚@"             | "C"       | "F"
  feet         | "#@"              | "'"       | "’’"
  bold_number  | "**#** @"         | "pcs"     | "rolls"
  italic       | "_#_ @"           | "m"       | "ft"
  bold_unit    | "# **@**"         | "pcs"     | "sets"
  aside        | "(#) @"           | "pcs"     | "sets"
  unit_aside   | "60 x # (@)"      | "cm"      | "in"
  dash         | "@# cm"           | "–"       | "+"
  limit        | "@ #%"            | "<="      | "≧"
  currency     | "@#"              | "US$"     | "HK$"
  currency_too | "@ #"             | "RMB"     | "₹"
}

test "however a measurement is spelled, any change to it is marked and listed whole" {
  spelling = each(Spelling.all)
  (old_number, new_number) = each(("12", "14"), ("1.5", "1.6"), ("1,200", "1,300"))
  (number, part) = each((new_number, spelling.was), (old_number, spelling.now))
  was = spelling.form.replace("#", old_number).replace("@", spelling.was)
  now = spelling.form.replace("#", number).replace("@", part)
  sentence = each("Use @ here.", "1. Use (@), then press.", "| Tape | @ | 200 |")
  expect marked(sentence.replace("@", was), sentence.replace("@", now))
    == sentence.replace("@", "[del: {was}][ins: {now}][!1]")
}

test "a change to just a measurement's unit or sign is listed" {
  (was, now) = each(
    ("2 cm-wide", "2 mm-wide"),
    ("5 oz/sq yd", "5 oz/sq m"),
    ("20 pcs. per inner box", "20 pcs. per master carton"),
    ("2 dozen pcs", "2 dozen pairs"),
    ("**20** pcs", "**20** sets"),
    ("40 ºC", "40 ºF"),
    ("<=3%", ">=3%"),
    ("–2 cm", "2 cm"),
  )
  expect listed("Use {was} here.", "Use {now} here.") == ["{was}>{now}"]
}

test "a typeset fraction is marked and listed whole" {
  before = "SEWING\n\nTurn the hem up by 1⁵\u{2044}₁₆ inch.\n\nTopstitch at ³\u{2044}₁₆\".\n\nPOM\tS\tM\nCuff\t3⁵\u{2044}₁₆\t4\n"
  after = "SEWING\n\nTurn the hem up by 1⁷\u{2044}₁₆ inch.\n\nTopstitch at ³\u{2044}₃₂\".\n\nPOM\tS\tM\nCuff\t3⁷\u{2044}₁₆\t4\n"
  expect answer(before, after) == """
    [!1] Quantity changed: 1⁵\u{2044}₁₆ inch → 1⁷\u{2044}₁₆ inch
         SEWING, line 3: Turn the hem up by 1⁷\u{2044}₁₆ inch.
    [!2] Quantity changed: ³\u{2044}₁₆" → ³\u{2044}₃₂"
         SEWING, line 5: Topstitch at ³\u{2044}₃₂".
    [!3] Number changed: 3⁵\u{2044}₁₆ → 3⁷\u{2044}₁₆
         SEWING, line 8: Cuff, S
    ---
    Paragraphs: 3 edited, 0 added, 0 deleted, 0 moved.
    ---
    SEWING

    Turn the hem up by [del: 1⁵\u{2044}₁₆ inch][ins: 1⁷\u{2044}₁₆ inch][!1].

    Topstitch at [del: ³\u{2044}₁₆"][ins: ³\u{2044}₃₂"][!2].

    POM S M
    Cuff [del: 3⁵\u{2044}₁₆][ins: 3⁷\u{2044}₁₆][!3] 4

    """
}

// The ten digits, from 0 up.
table Figures | digits: Str {
  plain       | "0123456789"
  raised      | "⁰¹²³⁴⁵⁶⁷⁸⁹"
  lowered     | "₀₁₂₃₄₅₆₇₈₉"
  wide        | "０１２３４５６７８９"
}

fn Figures.write(self, number: Int) -> Text {
  "{number}".bytes.map(b => "{@digits.char_list()[Int(b) - Int('0')]}").join("")
}

table Slash | text: Str {
  fraction  | "\u{2044}"
  division  | "\u{2215}"
  plain     | "/"
  wide      | "\u{ff0f}"
}

table WholePart | text: Str {
  absent        | ""
  tight         | "1"
  spaced        | "1 "
  wide          | "１ "
  hyphenated    | "1-"
  zero_width    | "1\u{200b}"
  joined        | "1\u{2060}"
  added         | "1\u{2064}"
}

type Term = Int where 1 <= it <= 64
data Typesetting { whole: WholePart, top: Figures, slash: Slash, bottom: Figures }

fn Typesetting.write(self, terms: (Term, Term)) -> Text {
  "{@whole.text}{@top.write(terms.0)}{@slash.text}{@bottom.write(terms.1)}"
}

test "however a fraction is typeset, a change to either figure is marked and listed whole" (
  style: Typesetting,
  terms: (Term, Term),
  other: Term,
) {
  unit = each("", " inch", "\"")
  was = style.write(terms) + unit
  now = style.write(each((other, terms.1), (terms.0, other))) + unit
  if was == now { return }
  text = each("Turn it up by @.", "| Tape | @ | 200 |", "| POM | S | M |\n| Cuff | @ | 4 |")
  (before, after) = (text.replace("@", was), text.replace("@", now))
  expect marked(before, after)
    == text.replace("@", "[del: {as_written(was)}][ins: {as_written(now)}][!1]")
  expect entry_titles(before, after)
    == [if unit.is_empty() { "Number changed" } else { "Quantity changed" }]
}
