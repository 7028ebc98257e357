# Buyer Revision Redliner

Compares two versions of a buyer's garment instructions. It writes one document with the insertions,
deletions and moves marked, headed by a list of the changed quantities and color codes. Rewrapping
and renumbering don't count as changes.

## Running it

Build it with `stet release -o out/redline`. Save both versions as UTF-8 plain text or Markdown.
Word and PDF files aren't read until they're saved as text, and only English words are recognized.

    out/redline compare examples/old.txt examples/new.txt                      # print it
    out/redline compare examples/old.txt examples/new.txt -o marked.txt        # save it
    out/redline compare examples/old.txt examples/new.txt --html -o marked.html
    out/redline old marked.txt                                                 # the old words
    out/redline new marked.txt                                                 # the new words

[examples/marked.txt](examples/marked.txt) is the whole result. An entry in its list looks like this:

    [!3] Quantity changed: 1 cm → 1.2 cm
         SEWING, item 2, line 10: Sew all side seams with a 1.2 cm seam allowance at 12 stitches per inch …

| Mark | Meaning |
|-|-|
| `[del: 1 cm][ins: 1.2 cm]` | Deleted and inserted text |
| `[!3]` | This change is number 3 in the list at the top |
| `[move 1 from here: Attach the …]` | A paragraph has left this place |
| `[move 1 to here]` | It's here now, with any edits marked |
| `2. [was 1.]` | An item was only renumbered. The header counts these: `Renumbered: 3.` |
| `3.[was 2.]Sew` | The same, typed with no space. In `3.[was 2. ]Sew`, only the old version had one |
| `\[`, `\]`, `\\` | The buyer's own brackets and backslashes |

The web page shows the same in color, with the changed values highlighted, and has buttons that show
either version by itself. `old` and `new` read only the text form.

The exit code is 0 whether or not the versions differ, 2 for a wrong option or unreadable input, and
3 if the output couldn't be written.

## What's listed

Every changed number is listed, even a date or "see step 4", unless it's an item's label, or has no
unit and is in a page footer. In a size chart, those of an added or dropped column share one entry. A
fraction is one value with its whole number, however it's typeset: `1 5/16`, `1⅝`, `1⁵⁄₁₆` or
`1 ⁵/₁₆`. Raised and lowered figures are digits wherever they stand, so a changed footnote mark is
listed too.

The limits:
- A value doesn't change when only the words that name it do. These are marked but not listed:
  `max 3%` to `min 3%`, `Qty (pcs): 20` to `Qty (sets): 20`, and column headings that trade places
  outside a size chart. See below for a paragraph that loses one name and gains another.
- A line that's broken at a hyphen, and the `>` that starts each line of a quoted e-mail, change the
  words. So rewrapping those is marked, and may get a value listed.

## A paragraph that gains or loses a value

The words around the values decide which are partners, even if other values are equal. The nearest words
count most, and partners have to share a meaningful one in their own clauses. So `Fuse at 150 °C. Press
at 120 °C.` to `Fuse at 120 °C.` lists a change from 150 °C, and the pressing's 120 °C as removed.
With as many values as before, they go by their places, unless one name went and another came, as when
the sizes S, M, L become M, L, XL.

Where the words can't decide, equal values are partners, so a change to one that stood elsewhere isn't
listed. That's so for:
- values with no meaningful word between them, if they're fewer or more than before. `Chest 50, 52, 54`
  to `Chest 52, 54` only lists the 50;
- values with the same words, as in `Pack 24 pcs. Pack 36 pcs.`, or whose own words were all replaced;
- a word that names over 100 values in one paragraph, and a name that runs into a number, as in `50/M`;
- a color, a length or a temperature whose words now stand by another kind of value.

Partners keep their order. Several values in one mark may be listed as removed and added.

## Added and dropped sections

A paragraph or chart that has a changed version in its own section pairs with that, rather than with the
same words in a section that was added, dropped or renamed. A section starts at a heading, or at a line
such as `Color: NVY` or `PO: 4471`. A heading that repeats, such as each style's PACKING, belongs to the
section above it.

The limits:
- The changed version has to share about half of its meaningful words, or a little less if both have
  values. A paragraph with no such version may still pair with the added or dropped section's. It then
  shows as moved, or has no mark if just a heading came or went above it.
- If a section's heading is replaced while the section beside it is dropped, neither is the new one's own.
- If as many lines like `Color: NVY` were added as dropped, they may be read as colors that changed.

## Page footers

A footer is a line that ends with "Page N of M", in any case, such as `Printed 2027-01-05, Page 3 of 13`.
N and M are whole numbers, and only white space may follow M. It has an empty line, or the file's start
or end, above and below it. A line of just white space, such as a form feed or tabs, counts as empty.

- A color code or a number with a known unit is listed and flagged like any other, once for each footer,
  even one that was added or deleted. A currency counts as a unit. Among a chart's rows, the web page
  has each flag in its value's cell.
- Other numbers aren't listed, since `Qty 1200` can't be told from `Rev 2`. Nor are dates and times, like
  `05-JAN-27`, `5th January 2027, 3pm` or `15:30 hrs`. Those are marked, and counted under "Paragraphs:".
- What could be either, such as `11-2026` or `10/12/14`, is a date unless the words next to it say
  otherwise, as in `Color: 11-2026`, `Pantone 11-2026`, `11-2026 TCX` and `10/12/14 cm`. `15 h` is a time
  after a date or "at", and otherwise a quantity.
- A paragraph that's a footer in only one of its two versions is listed like any other.
- A footer never names a section. What follows it stays in the section above it.

The limits:
- These are read like other text: `Page 1/3`, `Page 3`, `Page one of two`, `Page 1 of 1,200`,
  `Webpage 1 of 2`, `Fold as on page 2 of 5.` and a page's header. So is `Page 1 of 2` with text on the
  line above or below it, even after a form feed. They may be listed, and may name a section.
- With no full stop, `Sew 4 buttons as on page 2 of 5` is a footer if it stands by itself, and so is such
  a row between spacers. "Buttons" isn't a known unit, so the 4 isn't listed. Nor is the 20 in `20 | pcs`.
- What only looks like a quantity is listed: `Rev 2C`, `Rev 2 - 500 pcs` as a range, and a date that's
  joined to one with no space, as in `500 pcs/05.01.27`. Only English months and the years 20xx are known.
- If a footer is also a chart's heading row, an added or dropped column is still listed, unless it's
  blank.
- When a page ends in another place, its footer or the text that passed it shows as moved.
- A footer still ends a paragraph or a list of colors, and the empty lines around it end a table. So if
  a page ends in the middle of one in just one version, values that stayed the same may be listed.
- A deleted footer may be taken for the old version of a similar line that was added, or the other way
  around. Then it's a footer in only one version.

## Item numbers

The text can't always tell an item's label from a quantity, so a list with no full stops has one rule.
A numbered line is an item, and its number is a label, if the items straight above and below it are
numbered in the same style, and the three numbers never go down. That covers the 15 in 10, 15, 20, the
3 in 1, 3, 4 and each 2 in 1, 2, 2, 3. A numbered title counts as the item above, as in `2. SEWING`,
`10. Join shoulders`, `20. Attach sleeves`. An item's width makes no difference.

That rule's limits:
- A wrapped value that happens to fit between its neighbors is taken for a label. So on the lines
  `10. Pieces per carton`, `12. Seal it` and `20. Ship them`, changing 12 to 14 only counts as
  renumbering. If it fits in just one version, that version's value may be left off the list.
- It leaves out a number after a comma, a colon, an abbreviation such as "No.", or a word such as "is",
  "of" or "color". The words are in src/endings.stet. It also leaves out one that would be part of the
  value above it, as in `Pantone` and `186.`, or `row 2` and `115.`
- It leaves out a line that's indented further than both its neighbors, and one where any of the three
  items ends with a full stop.
- It leaves out a list's last item, its first under any other kind of title, and an item with an empty
  line, a paragraph or a nested item between it and a neighbor. Such a number may be listed: see below.

The limits for all lists:
- `500. Ship it` and `(2) spare buttons` have labels. A change to either number isn't listed, and is
  only counted as renumbering.
- Renumbering `2 Sew`, `2.2 sew` or `| 2 | Sew |` is listed.
- `2.Sew` and `2)Sew` have labels. `2.1Sew`, `(2)Sew`, `b)Sew`, `**2.Sew**` and `## 2.Sew` don't have
  their numbers taken for labels.
- Outside a table, `2.2 Bar tack` and `2.3 24 pcs` have labels. `2.2 cm`, `2.2 bar`, `2.3 1.5 cm` and
  `2.3 10-12 SPI` don't.
- A decimal such as 2.5 needs a 2.1, 2.4 or 2.6 to make it a label, unless it skips a number under the
  rule above, straight below one that's a label. If it isn't one in both versions, renumbering it
  is listed.
- Any other numbered line that doesn't continue its list, and has no blank line or full stop above it,
  may be wrapped text. It's read as part of the paragraph above, unless the other version has that
  number, and has one of the two paragraphs word for word. So if the number changed, it's listed. The
  width of the item above makes no difference.
- Below an item, such a line is shown as an item too if the next one continues from its number, or if
  it's numbered in the same style and has no full stop, as in `1. Cut` and `3. Sew`. That isn't so after
  a word such as "is" or "color". Its number is still listed if it changed, or was added or deleted,
  unless the item has a code in a list of colors.
- A wrapped number that's 1, or 10 after a colon, or that happens to continue the list, is taken for a
  label.

## Spreadsheets

A table is an unbroken run of lines with bars or tabs. A spreadsheet that's saved with tabs (⇥) has
its empty rows as lines of just tabs, and one of those may end a table. That goes by the next row with
two or more filled cells, in the same run of lines. The empty row ends the table if:
- there's no such row;
- that row could be a chart's heading row, or has a cell that's just "Color" or "Color code"; or
- the table is a chart, and that row has digits under fewer than two of its sizes.

It then counts as an empty line in every way, so a title below it names a section. Any other empty row
is a spacer, and its table goes on. In a chart or a column of colors, it may have any number of tabs.

The limits:
- Two tables with no empty row between them are one. A second heading row is read as an ordinary row.
- A table with neither sizes nor "Color" in its first row is taken for more of the table above, unless
  that's a chart. Below a chart, so is one whose first row has digits under two of the sizes. A title
  between the two is then a row, and names no section, since trim lists have subtitles. An empty
  line always ends a table.
- An empty row ends a chart if the next row is like `Collar ⇥ 40 ⇥ - ⇥ -`, even straight below the
  heading row. The rows from there on are compared like other tables.
- Each version goes by its own rows, so an empty row may end a table in only one of them.
- A row with more or fewer cells than the heading row has them counted from the left.
- Spaces among the tabs don't matter, but `| | | |` is an ordinary row. A `|---|` line is passed over.

## Size charts

A table's first row with two or more sizes is a chart's heading row, if rows follow. Sizes are S, M, L,
S or L after X's, and a number followed by XS, XL, T, M or Y. So are whole numbers, if the row's first
cell is Size, POM, Point of measure or Color. Case and bold don't matter, and "Colour" is "Color". A
chart's two versions pair by their words and sections, as paragraphs do.

    [!1] Size removed: S
         MEASUREMENTS, line 3: Chest = 46; Body length = 62
    [!2] Number changed: 68 → 69
         MEASUREMENTS, line 5: Body length, XL

- **Columns** match by heading, in order if a heading repeats. XXL is 2XL, and so on, so respelling a
  size is marked but not listed. Leftover columns before the first size match in order, as renamed.
  Any others were added or dropped.
- **Rows** of the same name are partners, in order, whatever their values. A row's name is its cells
  before the first size, without its label or a tolerance column (headed Tol…, ± or +/-). Other rows
  pair by their words.
- **Each cell** is compared with the one for the same row and column, and its end always ends a value.
  An entry gives the row's name and the heading as the new version has them, unless the row was deleted.
- **An added or dropped column** is one entry, flagged on its heading. It gives all the filled cells,
  or "blank". An added or deleted row's values are left out there, and listed one by one with that row.
- **The marks.** Each cell of such a column is its own mark, with the bar after it. A dropped column
  stands where it stood, before any added there. As few columns as possible count as moved. Those are
  marked deleted and inserted, and only their changed values are listed, at the new place.
- **The web page** draws a chart as a table, with each cell under its heading.

The limits:
- These are compared like other tables: a chart with no partner, a `|---|` line, a row with more or
  fewer cells than its heading row, and the other version of such a row. Their cells are left out of
  a column's entry. On the page, a `|---|` line or a row that doesn't fit spans the table.
- A chart that has grown or shrunk to about ten times its size may have no partner.
- A chart that's lined up only by spaces isn't one. Its rows stay together, with or without decimals,
  if they have three cells besides labels and dashes. `Chest  50.5` may be taken for a section's heading.
- `S/M`, `2X`, `0-3M` and `S (36)` aren't sizes. With a small m, `6m` and `m` don't make a heading row,
  unless its first cell would allow whole numbers.
- Names have to be the same, even in case. A renamed row that shares few words or values with its old
  self shows as deleted and added. Rows with no name pair in order only if there are as many as before.
- A row that went to another chart shows as moved. It's compared by heading, and a value in a column
  that only one of the two charts has is listed by itself.
- A label is read as part of its cell if its column isn't one of the name's, or was added, dropped or
  moved, or if the other version has text before it. Then renumbering is listed.
- A column with no heading and no filled cell isn't listed. In a row set apart by tabs, a blank cell
  has no mark, so its flag stands alone.
- In a row like `|52|54|`, one word runs through the cells. The page's old and new views show such a
  row as a line.

## Other tables

If both versions of a row have the same number of cells, set apart by bars or tabs, each cell is
compared with the one in its own place. A blank cell counts: a value is listed as removed from a cell
that was emptied, and as added to one that was filled. Each tab separates two cells, even at the
row's start or end, unless it's only padding beside a bar.

The limits:
- A row whose number of cells changed, or that's lined up only by spaces, is compared word by word.
  There a quantity that only went to a blank cell isn't noticed.
- Cells go by their places, and not by their columns' headings.
- A tab is shown as a space, so the marked row doesn't show a cell that's blank in both versions.
- A first cell that reads as an item's label, such as `3.` or `2.1`, can only be renumbered, unless
  the row starts with a bar.
- A number with its unit after a tab is still one measurement. In `| 20 | m |` the number and the
  unit are each listed when they change, but apart.

## Color codes

Besides Pantone and similar codes, these are listed, each as one piece:
- A word in capitals after a word such as "color" and a colon: `Colorway: DKNVY`, `Color: BLACK`.
- Each further word in capitals that continues that list after a comma: `Colors: RED, TAN`.
- The same at the start of each item of a list that comes directly after such a colon, with or
  without blank lines: `- DKNVY for the body` under `Colors:`. Nested items count too. The list ends at
  anything else, such as an item with another style of label, or one whose number goes back.
- Anywhere, a word in capitals with slashes or hyphens, if one part is a common abbreviation:
  `NVY/WHT`, `DK-NVY`. The abbreviations are in src/colors.stet.

The text can't always tell a code from a name. These are marked but not listed: `Navy`, `RED/TAN` or
`DKNVY` with no "Color:" before it, the second word of `Color: DARK OLIVE`, and the TAN in
`Colors: RED and TAN` or `Colors: Navy, TAN`. The SEE in `Color: SEE CHART` is taken for a code.
`NVY-100 pcs` is listed as a quantity, so that it keeps its unit. A heading such as `3. PACKING` is
taken for a color if it comes straight after color number 2.

### A column of colors

In any table of three or more columns, a cell under "Color" or "Color code" is read as if it followed
"Color:", unless it has the word TOTAL. So ECRU to SAND and 402 to 405 are listed as colors, and Navy
to Olive is only marked. Outside a chart, the headings are in the table's first row with two or more
filled cells, so a title such as `TRIMS ⇥ ⇥ ⇥` may stand above them.

The limits:
- A title with two filled cells, such as `TRIMS ⇥ Rev 2 ⇥ ⇥`, is taken for the headings, unless an empty
  row follows it. A row whose only filled cell is "Color" is taken for a title.
- Other headings, such as "Shade" or "Body color", make no codes. Nor does "Color" in a table that's
  lined up by spaces, or for a row with more or fewer cells than there are headings.
- Rows are paired before this is applied. So if a row's code and all its quantities change, it may
  show as deleted and added.
- Outside a chart, a number with a unit in the next cell is still a quantity, as in `402 ⇥ pcs`.

### Sizes and quantities in a row

The text can't always tell a heading from a field's name, so there's one rule. In a row of three or
more cells, set apart by tabs or lined up by spaces, words such as "color" or "color code" with no
colon never make a color code of a size or a plain number that fills the next cell. The size is only
marked, as in `Color ⇥ S ⇥ M`. The number is listed as a number, as in
`Solid color ⇥ 100 ⇥ 200`.

The sizes are S, M, L, and S or L after any number of X's. Plain numbers are like `100`, `1,200`,
`52.5`, `-5` and `15 1/2`.

These are still listed as colors:
- A row of two cells: `Color ⇥ 402`.
- Anything that's a code after a colon: `Color: ⇥ 402 ⇥ Navy`.
- Other codes: `Style ⇥ 4471 ⇥ Color ⇥ INK`, and `#12`, `402-1` or `402/403` in the place of INK.
- A code that shares its cell: `Color 402 ⇥ Navy ⇥ 100` and `Color ⇥ 402 Navy ⇥ 100`.

The limits:
- The heading SKU in `Color ⇥ SKU ⇥ Qty` is taken for a code. So are sizes written in other ways, such
  as `S/M`, `10-12` and `S (36)`, and the only size in `Color ⇥ S`.
- A real code is listed as a number in `Color ⇥ 402 ⇥ Navy` and `Pantone color ⇥ 186 ⇥ Red`, and isn't
  listed at all if it's spelled like a size. A colon after "color" makes it a code again.
- A blank cell between tabs or at either end counts, and so does an item's label in a cell of its own.
  So `Color ⇥ ⇥ 402` and `1. ⇥ Color ⇥ 402` have three cells.
- For this rule, any two spaces set cells apart, even in a sentence, unless the line has a bar.

## How sure it is

The numbers are those of the rules in [NOTES.md](NOTES.md). The proofs are about runs that finish:
none says that the program can't crash.

Rules 1 and 6 hold however the program reads the two versions. The other proofs start from that
reading, and share three gaps. Each of these is only tested:
- **What's a label, a chart or a footer.** If a number is mistaken for an item's label, its change only
  counts as renumbering. If a row is mistaken for a chart's headings, or a line for a footer, its
  changes may be missing from the list. Where a paragraph or a cell ends is only tested too.
- **Which old paragraph, row or chart became which new one.** If one is paired with the same words from
  another section, its changed values aren't listed. It shows as moved, or may have no mark at all.
- **The marks and the web page.** What's proved of the list is about the text form. It isn't proved that
  the web page can always be written and has the same list, or that each mark is written where its
  change is.

[REVIEWS.md](REVIEWS.md) has cases where the first two go wrong.

**1. The exact words**
- *Proved:* the comparison has each text's exact words, once and in order, from the text that was
  read through its paragraphs and cells, however those are paired.
- *Checked on every run:* `compare` reads back the text form or the web page, whichever it's about to
  write, and stops unless that gives the exact words of both versions. It's proved that what it then
  writes is that document. The page is read by its markup and its rules for hiding things, and not
  by a browser. It also stops if a blank cell would split a word like `2.Sew`, and the proof above
  relies on that.

**2. Whole measurements and color codes**
- *Proved:* within a paragraph or a cell, no change starts or ends inside a word, a number such as
  `1,200.5`, `3/8` or `5cm`, or a code such as `NVY/WHT` or `19-4052`, as long as that's in ASCII.
  Nor does one come between a digit and the word mm, cm, inch, inches, yds, kg, oz, gsm, SPI, pcs or
  cartons after it, even in `2 cm-wide`. src/cuts.stet has the exact rule.
- *Proved:* the rule for labels never takes the number right before one of those units. It may take
  `2.` or `2)`, and a number before `Cartons` or `CARTONS`, which may be a title.
- *Only tested:* other units and scripts, typeset fractions, values with spaces in them such as
  `1 200`, `60 x 40 cm` and `Pantone 186 C`, the `#` of a hex code, and telling a color code from a
  word.

**3. The list**
- *Proved:* every digit from 0 to 9 is part of a value, unless it's in an item's label. The list has
  each value in the changed text, whole, once and in order, even in an added, deleted or moved
  paragraph. It only leaves one out if the other version has it in the same place, apart from case and
  spacing. That goes for a footer too, apart from the values that are read as its dates, times and
  plain numbers (see rule 10). Less is proved for charts, as is said below.
- *Proved:* nothing is listed from unchanged text, or from a change that leaves its values the same.
  No entry says that a value changed to itself.
- *Only tested:* which two values count as being in the same place. If a new value is matched with an
  equal one from elsewhere in its paragraph, it's unchanged text to those proofs.
- *Only tested:* recognizing values with no digits, and the place that an entry names. So is keeping
  each change short: an untouched value that's caught up in one may be listed as removed and added.

**3. The list, in rows outside a chart**
- *Proved:* when two versions of a row have as many cells, and both or neither are framed by bars,
  each cell is compared with just the one in its own place. A cell whose text and padding are the same
  has no change, and so no entry in the list. That leaves out rows where a tab cuts a value in two, as
  in `2 ⇥ cm`. A bar never counts as doing that, and nor does a tab between two digits.
- *Only tested:* those rows, a row that gains or loses its frame, recognizing a line as a row, and
  that each row is handed to that comparison, along with its own other version.

**3. The list, in size charts**
- *Proved:* no column has two partners. Two columns are only partners if their headings match, or both
  come before the first size.
- *Proved:* for each old and new cell that the program picks to check, the list has their changed values
  once, and nothing if their text is the same. A column that it reports as added or dropped is one entry.
- *Only tested:* that it picks every cell that it should, with the right partner, and reports the right
  columns. So this rule as a whole is only tested, against a plain model on generated charts.
- *Only tested:* which headings are sizes and which match, moving the fewest columns, the names and
  cells that an entry gives, the page's table, and columns of colors.

**4. Moves**
- *Proved:* no paragraph has two partners. A paragraph that moved away has a new place, where the
  comparison holds both its old wording and its new.
- *Only tested:* spotting which paragraphs moved, and keeping each in its own section.

**5. Rewrapping and renumbering**
- *Proved:* two paired paragraphs with the same words after their labels have no edits, however
  they're wrapped or numbered. That leaves out a single line with bars or tabs, which may be a row.
  Text counts as unchanged only if it's the same, and only a label can count as renumbered.
- *Only tested:* that both versions get the same paragraphs and labels, and that those are paired. So
  is the rule for lists with no full stops.
- *Only tested:* that a decimal is a label in both versions or in neither, and that an untouched
  paragraph keeps its bounds and its partner when the numbers around it change.

**6. The buyer's files**
- *Proved:* only `compare` can change a file, and it saves nothing until a check has shown that the
  output file is neither of the two versions.
- *Only tested:* that the check sees through links and other spellings of a path.

**7. The count of renumbered items**
- *Proved:* the count takes in each stretch of text that changed but isn't marked as an edit, once,
  even in a paragraph that moved.
- *Only tested:* that both headers show that count, and that each of those stretches has its note.

**8. Sizes and quantities after "color"**
- *Proved:* what rule 3 says of digits and of the list, which holds for a number and a color alike.
- *Only tested:* counting a row's cells, and that its size or plain number isn't called a color.

**9. Empty rows**
- *Only tested:* which empty rows end a table, against a plain model. So is that the text and the page
  are then the same as with empty lines, and that spacers change nothing in a chart or a column of
  colors.

**10. Page footers**
- *Proved:* values are only kept off the list as a footer's if each version that has the paragraph has a
  footer with the same words. Outside a chart, the list has all of a footer's changed values but those
  that were read as dates, times or plain numbers, and none of those.
- *Proved:* the rule for which values count always takes a color code, and a number followed by a space
  and one of the units that are named under rule 2.
- *Only tested:* finding a footer's dates and times, and applying that rule to the rest of it. So are the
  other units, that no footer names a section, and that new dates and page numbers get nothing else
  listed. So this rule isn't proved as a whole.

**11. The web page**
- *Only tested:* that it's written whenever the text form is, with the same list and one flag for each
  entry.

Most of what's tested is tried on generated cases too. A script runs 20,000 paragraphs that were all
moved and edited, tables of 20,000 edited rows and 20,000 colors, which takes a few seconds. Another
runs 40,000 paragraphs on one line, and a third a chart of 20,000 rows, 2,000 charts and 5,000 sizes.
A fourth runs a spreadsheet of 4,000 tables, and a chart with 60,000 spacers. A fifth runs 20,000
pages with footers. A sixth runs 10,000 styles of which half are dropped, a paragraph of 20,000 named
values, and 20,000 footers with quantities. A seventh runs 20,000 unevenly numbered operations, and
the page of a chart with 10,000 added footers.
