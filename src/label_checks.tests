// The rest of its document, or its block's partner, may show that a number isn't a label.
import ./answers { answer, has_edit, listed }
import ./redline
import ./samples { garment_parts }
import ./tokens

test "deleting an item doesn't get its neighbors' numbers listed" {
  before = "2.4 Join the shoulders.\n\n2.5 Attach the sleeves flat.\n\n2.6 Close the side seams.\n"
  after = "2.4 Join the shoulders.\n\n2.6 Close the side seams.\n"
  expect answer(before, after) == """
    None.
    ---
    Paragraphs: 0 edited, 0 added, 1 deleted, 0 moved.
    ---
    2.4 Join the shoulders.

    [del: 2.5 Attach the sleeves flat.]

    2.6 Close the side seams.

    """
}

test "changing a row's first number doesn't get the next row's listed" {
  before = "Yards\tPart\tFabric\n1.3\tShell\tTwill\n1.5\tLining\tTaffeta\n"
  after = "Yards\tPart\tFabric\n1.4\tShell\tTwill\n1.5\tLining\tTaffeta\n"
  expect answer(before, after) == """
    [!1] Number changed: 1.3 → 1.4
         line 2: 1.4 Shell Twill
    ---
    Paragraphs: 1 edited, 0 added, 0 deleted, 0 moved.
    ---
    Yards Part Fabric
    [del: 1.3][ins: 1.4][!1] Shell Twill
    1.5 Lining Taffeta

    """
}

test "the first value in a row of grading steps isn't an item's number" {
  expect listed("Step\t2\t2\t", "Step\t3\t\t2") == ["2>3", "-2", "+2"]
  expect listed("Step\t2\tSew", "Step\t3\tSew").is_empty()
  expect listed("Step 2\t12 SPI", "Step 3\t12 SPI").is_empty()
}

test "a decimal or a date that's out of sequence isn't taken for an item's number" {
  expect listed("52.5\tNavy\n52.7\tRed", "52.9\tNavy\n52.7\tRed") == ["52.5>52.9"]
  expect listed("12.01.27 Ship by sea", "19.01.27 Ship by sea") == ["12.01.27>19.01.27"]
}

// Which versions have a line.
type Presence = both | old_only | new_only | neither

test "an untouched line has no edit, whichever decimals come and go around it" (
  lines: [Presence; 7],
) {
  number = each("2.#", "**2.#**", "12.01.2#")
  form = each(" Sew the @.\n", " @\n\n", " Press.\n", " All\n\n", "\t@\tTwill\n", "\tNavy\t20\n")
  var before = "", after = "", untouched = List<Text>()
  for at, presence in lines {
    line = "{number}{form}".replace("#", "{at + 1}").replace("@", garment_parts[at])
    if presence is :both | :old_only { before.add(line) }
    if presence is :both | :new_only { after.add(line) }
    if presence is :both { untouched.push(line.words().list().join(" ")) }
  }

  for entry in redline.compare(before, after) {
    if redline.Version.all.any(version => untouched.has(tokens.quote(entry.tokens(version)))) {
      // Of items that differ only in their labels, any may be the one that came or went. If some
      // came and others went, all may have been renumbered.
      may_be_another = not form.has('@')
        and (entry.role is :deleted | :inserted or (lines.has(:old_only) and lines.has(:new_only)))
      expect may_be_another or not has_edit(entry)
    }
  }
}

type Tenth = Int where 2 <= it <= 9

test "a changed decimal is listed as one change, unless both versions have it in a sequence" (
  tenths: [(Tenth, Tenth); 4],
  is_reversed: Bool,
) {
  form = each(" Sew the @.\n", " @\n\n", "\t@\tTwill\n")
  var was = List<Text>(), now = List<Text>(), expected = List<Text>()
  for at, (from, to) in tenths {
    rest = form.replace("@", garment_parts[at])
    was.push("1.{from}{rest}")
    now.push("1.{to}{rest}")
    is_label = tenths.any(other => (other.0 - from).abs() == 1)
      and tenths.any(other => (other.1 - to).abs() == 1)
    if from != to and not is_label { expected.push("1.{from}>1.{to}") }
  }

  if is_reversed {
    now.reverse()
    expected.reverse()
  }

  expect listed(was.join(""), now.join("")) == expected
}

test "a decimal that the words after it make a label in only one version isn't listed" {
  other = each("2.2 fold it flat.", "2.2: Fold it flat.")
  (labeled, unlabeled) = ("2.1 Cut.\n\n2.2 Fold it flat.", "2.1 Cut.\n\n{other}")
  expect listed(labeled, unlabeled).is_empty() and listed(unlabeled, labeled).is_empty()
}

test "a line whose decimal changed isn't paired with another that took its number" {
  expect listed(
    "1.2 Sew the collar.\n1.4 Sew the cuff.\n1.4 Sew the yoke.\n1.2 Sew the hem.",
    "1.3 Sew the hem.\n1.2 Sew the yoke.\n1.2 Sew the cuff.\n1.2 Sew the collar.",
  ) == ["1.2>1.3", "1.4>1.2", "1.4>1.2"]
}

expect listed("2.2 Press.\n2.4 Press.", "2.4 Press.\n2.6 Press.") == ["2.2>2.6"]

test "a cell such as 2.Sew isn't listed when the blank cell before it is filled" {
  expect listed("\t2.Sew\t100", "40\t2.Sew\t100") == ["+40"]
}
