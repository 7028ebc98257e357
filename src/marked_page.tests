import unicode
import ./answers { page_of }
import ./marked_text
import ./page_views
import ./samples { Part }

// The tags and classes that the page's own style hides in a view.
fn hidden_in(page: Str, view: Str) -> List<Str> {
  rule = page.cut_text("#{view}:checked ~ main :is(").1 else panic("no rule for the view")
  rule.cut(')').0.split_text(", ").map(selector => selector.trim_prefix("."))
}

// The words that a browser shows below the header.
fn visible_words(page: Str, view: Str) -> List<Text> {
  hidden = hidden_in(page, view)
  main_part = page.cut_text("<main>").1 else panic("no main")
  var shown = "", open_elements = List<Bool>()
  for part in main_part.cut_text("</main>").0.split_text("<")[1..] {
    (tag, text) = part.cut('>')
    if tag.starts_with("/") {
      _ = open_elements.pop()
    } else {
      classes = tag.cut_text("class='").1?.cut('\'').0 else ""
      open_elements.push(
        hidden.has(tag.cut(' ').0) or classes.words().any(name => hidden.has(name))
      )
    }

    if not open_elements.has(true) { shown.add(text else panic("an unclosed tag")) }
  }

  quoted = shown.replace("&quot;", "\"").replace("&#39;", "'")
  plain = quoted.replace("&lt;", "<").replace("&gt;", ">").replace("&amp;", "&")
  unicode.words(plain).map(word => "{word}")
}

test "each version's view shows its exact words" (
  start: List<Part>,
  moved: List<Part>,
  passed: List<Part>,
  removed: List<Part>,
  added: List<Part>,
) {
  before = samples.document(start + moved + removed + passed)
  after = samples.document(start + passed + moved + added)
  page = page_of(before, after)
  expect visible_words(page, "old") == unicode.words(before).map(word => "{word}")
  expect visible_words(page, "new") == unicode.words(after).map(word => "{word}")
}

// The page has to have the text form's list, and one flag for each entry.
fn expect_same_list(entries: [Entry]) {
  page = write(entries, "v1", "v2")
  var lines = List<Text>()
  for at, row in page.split_text("<tr id=")[1..] {
    plain = row.cut_text("</tr>").0
      .replace("<del>", "")
      .replace("<mark>", "")
      .replace("&quot;", "\"")
      .replace("&#39;", "'")
      .replace("&gt;", ">")
    [_, _, title, was, now, _] =
      plain.split_text("<td>").map(cell => "{cell.cut('<').0}") else panic("a row has five cells")
    lines.push(
      "[!{at + 1}] {title}: {[was, now].filter(value => not value.is_empty()).join(" → ")}"
    )
    expect page.count("id='flag-{at + 1}'") == 1
  }

  expect page.count("id='flag-") == lines.size
  text = marked_text.write(entries, "v1", "v2")
  expect lines
    == text.cut_text("\n\n").0.lines().filter(line => line.starts_with("[!")).map(line => "{line}")
}

test "the page lists the same changes as the text form, and flags each once" (
  common: List<Part>,
  removed: List<Part>,
  added: List<Part>,
) {
  expect_same_list(
    redline.compare(
      "Cut 2 cm.\n\n" + samples.document(common + removed),
      "Cut 3 cm.\n\n" + samples.document(added + common),
    )
  )
}

test "a moved and edited block shows both, and its measurement is highlighted" {
  page = page_of("Trim to 2 cm.\n\nSew.\n\nPress.", "Sew.\n\nPress.\n\nTrim to 3 cm.")
  expect page.contains(
    "<td>Quantity changed</td><td><del>2 cm</del></td><td><mark>3 cm</mark></td>"
  )
  expect page.contains("Move 1 from here: Trim to 3 cm.</a>")
  expect page.contains(
    "Move 1 to here: </a>Trim to <del><mark>2 cm</mark></del><ins><mark>3 cm</mark></ins>"
  )
}

test "a row that moved is compared cell by cell" {
  others = "| Red | 1 | 2 | 3 |\n| Tan | 4 | 5 | 6 |\n"
  page = page_of("| Navy | 100 | 200 | |\n{others}", "{others}| Navy | | 200 | 150 |")
  expect page.count("<tr id=") == 2
  expect page.contains("<td>Number removed</td><td><del>100</del></td><td></td>")
  expect page.contains("<td>Number added</td><td></td><td><mark>150</mark></td>")
  expect page.contains("Move 1 to here: </a>| Navy | <del><mark>100</mark> </del>")
  expect page.contains("</a>| 200 | <ins><mark>150</mark> </ins>")
}

expect not page_of("", "# <script>\n\n<script> 5 cm").contains("<script>")

test "both headers count the notes of old labels, if there are any" (
  start: List<Part>,
  moved: List<Part>,
  passed: List<Part>,
) {
  before = samples.document(start + moved + passed)
  after = samples.document(start + passed + moved).replace("\n1. ", each("\n1. ", "\n(7) ", "\n\n"))
  entries = redline.compare(before, after)
  (header, some(body)) =
    marked_text.write(entries, "v1", "v2").cut_text(marked_text.divider) else panic("no divider")
  page_header = write(entries, "v1", "v2").cut_text("</header>").0

  count = body.count("[was ")
  if count == 0 {
    expect not header.contains("Renumbered") and not page_header.contains("Renumbered")
  } else {
    expect header.contains("\nRenumbered: {count}.\nKey: ")
    expect page_header.contains("<br>Renumbered: {count}.<")
  }
}

// The text of each cell in the page's charts, with - and + before what was deleted and inserted.
fn drawn(before: Str, after: Str) -> List<Text> {
  page = page_of(before, after)
  expect page_views.yields(page, :before, before) and page_views.yields(page, :after, after)
  rows = (page.cut_text("<main>").1 else panic("no main")).split_text("<tr")[1..]
  rows.map(row => {
    var text = ""
    for part in row.cut_text("</tr>").0
        .replace("<span class='bar'>|", "<span>")
        .split_text("<")[1..] {
      (tag, content) = part.cut('>')
      if tag is "/td" | "/th" { text = "{text.trim_end()};" }
      if tag == "del" { text.push('-') }
      if tag == "ins" { text.push('+') }
      if tag.contains("flag") { text = "{text.trim_end()}!" }
      text.add(content else "")
    }

    text.replace("; ", ";").trim()
  })
}

test "a chart is drawn with each cell under its heading" {
  expect drawn(
    "Size\t28\t30\t32\nWaist\t71\t76\t81\nKnee\t\t41\t42\nInseam\t\t80\t82",
    "Size\t30\t32\t34\nWaist\t77\t81\t86\nInseam\t\t82\t\nHem\t\t9\t10",
  )
    == [
      "Size;-28!1;30;32;+34!2;",
      "Waist;-71;-76+77!3;81;+86;",
      "-Knee;;-41!4;-42!5;;",
      "Inseam;;-80!6;82;;",
      "+Hem;;;+9!7;+10!8;",
    ]
}

test "a line that isn't under the headings spans the chart, and doesn't end it" {
  before = "| POM | S | M |\n| Note |\n| Chest | 1 | 2 |\n\nWash it."
  after = "| POM | S | M |\n| Note |\n| Chest | 1 | 2 |\n| Hem | | 3 |"
  expect drawn(before, after)
    == ["POM;S;M;", "| Note |;", "Chest;1;2;", "-Wash it.;", "+| Hem |;+|;+3 |!1;"]
  page = page_of(before, after)
  expect page.count("<table class='chart'>") == 1 and page.count("colspan='3'") == 2
}

test "each chart of a spreadsheet is drawn as its own table, with its title above it" {
  text = "POM\tS\tM\nA\t1\t2\n\t\t\nB\t3\t4\n\t\t\nWOMEN\t\t\nPOM\tM\tL\nA\t@\t6\n\t\t"
  (before, after) = (text.replace("@", "5"), text.replace("@", "7"))
  expect drawn(before, after) == ["POM;S;M;", "A;1;2;", "B;3;4;", "POM;M;L;", "A;-5+7!1;6;"]
  expect page_of(before, after)
    .contains("</table>\n<div class='heading stayed'>WOMEN</div>\n<table")
}

test "a chart with no partner is drawn too" {
  chart = "POM\tS\tM\tUnit\n1. Chest\t\t54\tcm"
  expect drawn("", chart) == ["+POM;+S;+M;+Unit;", "+1. Chest;;+54!1;+cm;"]
  expect drawn("POM  S  M  Unit\n2. Chest  53  cm", chart)
    == ["POM;S;M;Unit;", "2. 1. (was 2.) Chest;;-53 cm+54;+cm!1;"]
}

test "a row that moved is drawn under the headings at both of its places" {
  expect drawn("POM\tS\tM\nA\t1\t2\nB\t3\t4\nC\t5\t6", "POM\tM\tL\nB\t4\t\nC\t6\t\nA\t7\t8") == [
    "POM;-S!1;M;+L!2;",
    "Move 1 from here: A 7 8A;1;2;;",
    "B;-3;4;;",
    "C;-5;6;;",
    "Move 1 to here: A;-1;-2+7!3;+8;",
  ]
}

test "a moved cell that was emptied is flagged at its new place" {
  expect drawn("POM\tTol\tS\tM\nA\t1\t2\t3", "POM\tS\tM\tTol\nA\t2\t3\t")
    == ["POM;-Tol;S;M;+Tol;", "A;-1;2;3;!1;"]
}

test "a version's view doesn't cut a word like |52|54| into cells" {
  chart = "|POM|S|M|\n| Chest | 52 | 54 |"
  expect page_of(chart, chart).count(" tight'>") == 1
}

test "the page's list has a chart's columns" {
  page = page_of("POM\tS\tM\nChest\t1\t2", "POM\tM\tL\tGrade\nChest\t2\t3\t")
  expect page.contains(
    "<td>Size removed</td><td><del>S</del></td><td></td>\n<td>line 1<br><small>Chest = 1<"
  )
  expect page.contains(
    "<td>Column added</td><td></td><td><mark>Grade</mark></td>\n<td>line 1<br><small>blank<"
  )
}

test "a footer that comes or goes among a chart's rows has each flag in its own cell" {
  chart = "POM\tS\tM\nChest\t52\t54\n\t\t\n@Hem\t50\t51"
  (plain, paged) =
    (chart.replace("@", ""), chart.replace("@", "Rev 2\t500 pcs\tNVY Page 1 of 2\n\t\t\n"))
  expect drawn(plain, paged)[2] == "+Rev 2;+500 pcs!1;+NVY Page 1 of 2!2;"
  expect drawn(paged, plain)[2] == "-Rev 2;-500 pcs!1;-NVY Page 1 of 2!2;"
  expect drawn("", paged)[2] == "+Rev 2;+500 pcs!3;+NVY Page 1 of 2!4;"
  expect drawn(paged, "")[2] == "-Rev 2;-500 pcs!3;-NVY Page 1 of 2!4;"
}

test "a footer's flags are in their own cells even if one mark runs through them" {
  after = "Sew.\n\nPOM\tS\tM\n\t\t\nNVY\t500 pcs\tPage 1 of 2"
  expect drawn("Sew.\n\nStyle, Page 1 of 2", after)[1] == "-Style,+NVY!1;+500 pcs!2;Page 1 of 2;"
}

table FooterCell | text: Str {
  blank          | ""
  word           | "Printed"
  style          | "Style 4471"
  date           | "2027-01-05"
  time           | "5 Jan, 15:30 hrs"
  quantity       | "500 pcs"
  revised        | "Rev 2, 3 cm"
  color          | "NVY"
}

// Where a version has its footer.
type Placing = no_chart | nowhere | among_rows | too_wide | below_chart | by_itself

data Paged { placing: Placing, cells: [FooterCell; 4], is_hem_longer: Bool }

fn Paged.write(self) -> Text {
  row = "{@cells[0].text}\t{@cells[1].text}\t{@cells[2].text}\t7\t{@cells[3].text} Page 1 of 2"
  sentence = row.replace("\t", ", ")
  top = "SHIRT\n\nPOM\tS\tM\tL\tXL\nChest\t52\t54\t56\t58\n\t\t\n"
  end = "Hem\t50\t{if @is_hem_longer { 53 } else { 51 }}\t55\t57"
  match @placing {
    :no_chart => "SHIRT"
    :nowhere => "{top}{end}"
    :among_rows => "{top}{row}\n\t\t\n{end}"
    :too_wide => "{top}Rev 2\t{row}\n\t\t\n{end}"
    :below_chart => "{top}{end}\n\n{sentence}"
    :by_itself => "SHIRT\n\n{sentence}"
  }
}

test "wherever a footer comes or goes, the page has the same list, with each flag by its value" (
  was: Paged,
  now: Paged,
) {
  (before, after) = (was.write(), now.write())
  entries = redline.compare(before, after)
  page = write(entries, "v1", "v2")
  expect page_views.yields(page, :before, before) and page_views.yields(page, :after, after)
  expect_same_list(entries)

  cells = (page.cut_text("<main>").1 else panic("no main")).split_text("<td")
  for at, change in summary.summarize(entries).changes {
    value = match change.difference {
      :removed(token) | :added(token) | :replaced(_, token) => token.text
      :column(_) => panic("the sizes are the same")
    }

    // Against a footer with no cells, "7 ⇥ 500 pcs" is one value. It's flagged where it starts.
    marks = ["<mark>{value}</mark>", "<mark>{value.cut(' ').0} </mark>"]
    cell = cells.first_where(each => each.contains("id='flag-{at + 1}'")) else panic("no flag")
    expect marks.any(mark => cell.contains(mark))
  }
}
