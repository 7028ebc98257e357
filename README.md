# Buyer Revision Redliner

Buyers resend their sewing and packing instructions without saying what changed. This command compares
the two versions for the factory's merchandiser. It writes one document with the insertions, deletions
and moves marked, headed by a list of the changed quantities and color codes. Text that was only
rewrapped or renumbered doesn't count as changed.

## Running it

Save both versions as UTF-8 plain text or Markdown. Word and PDF files can't be read until they're saved
as text, and only English words are recognized. These commands build the program, write two small
versions and compare them:

    stet release -o out/redline
    printf 'SEWING\n1. Hem 2 cm.\n2. Use NVY thread.\n' > old.txt
    printf 'SEWING\n1. Press it.\n2. Hem 3 cm.\n3. Use BLK thread.\n' > new.txt
    out/redline compare old.txt new.txt

The last one prints this:

    CHANGED QUANTITIES AND COLOR CODES
    [!1] Quantity changed: 2 cm → 3 cm
         SEWING, item 2, line 3: Hem 3 cm.
    [!2] Color changed: NVY → BLK
         SEWING, item 3, line 4: Use BLK thread.

    Old: old.txt
    New: new.txt
    Paragraphs: 2 edited, 1 added, 0 deleted, 0 moved.
    Renumbered: 2.
    Key: [del: deleted] [ins: inserted] [!1] is listed above, [was 3.] is only renumbered

    ======== MARKED INSTRUCTIONS ========

    SEWING

    [ins: 1. Press it.]
    2. [was 1.] Hem [del: 2 cm][ins: 3 cm][!1].
    3. [was 2.] Use [del: NVY][ins: BLK][!2] thread.

The marks mean the following, and [examples/](examples/) has a longer pair with a move and a chart.

| Mark | Meaning |
|-|-|
| `[del: 1 cm][ins: 1.2 cm]` | Deleted and inserted text |
| `[!3]` | This change is number 3 in the list at the top |
| `[move 1 from here: Attach the …]` | A paragraph has left this place |
| `[move 1 to here]` | It's here now, with any edits marked |
| `2. [was 1.]` | An item was only renumbered. The header counts these: `Renumbered: 3.` |
| `3.[was 2.]Sew` | The same, typed with no space. In `3.[was 2. ]Sew`, only the old version had one |
| `\[`, `\]`, `\\` | The buyer's own brackets and backslashes |

To save the document, add `-o marked.txt`. `out/redline old marked.txt` then prints the old version's
words from it, and `out/redline new marked.txt` prints the new version's.

To get a web page, add `--html -o marked.html`. The page shows the same in color, with the changed values
highlighted, and has buttons that show either version by itself. `old` and `new` don't read the page.

The exit code is 0 whether or not the versions differ, 2 for a wrong option or unreadable input, and
3 if the output couldn't be written.

## What's proved, and what's only tested

The compiler proves these for every run that finishes. [The limits of the proofs](#the-limits-of-the-proofs)
says exactly how far each goes.

- The comparison has the exact words of both versions, once and in order.
- In ASCII text, no change starts or ends inside a word, a number or a code, or between a number and a
  common unit in the same cell.
- The list has the changed values from all the text that's found to differ, and none from the rest. That
  leaves out labels and a footer's dates and plain numbers, and less is proved for charts.
- A paragraph that's found to have moved has both its old wording and its new at its new place.
- Two paired paragraphs with the same words have no edits, however they're wrapped or numbered. The
  count of renumbered items takes in every change that's passed over.
- Nothing is saved until a check has shown that the output file is neither of the buyer's versions.

One thing is checked on every run. `compare` reads back the text or the page that it's about to write,
and stops unless that gives the exact words of both versions.

The rest is only tested, on examples, on generated documents and on very large ones:

- The program has to guess which numbers are labels, which lines are charts or footers, and where a
  paragraph or a cell ends. A wrong guess can keep a change off the list.
- It has to guess which old paragraph, row or chart became which new one. If it pairs one with the same
  words from another section, a changed value shows as a move, or has no mark at all.
- It isn't proved that each mark is written where its change is, that the web page can always be written
  and has the same list and flags, or that the program can't crash.

## Known wrong answers

Here and below, ⇥ stands for a tab. The missed changes come first. The rules further down give other
limits, such as the words that are marked but never listed.

1. **Not listed or marked:** a chart's rows below a footer, or from a cell with a line break in it on
   down, when only the sizes above them change.
2. **Not listed or marked:** a row that takes on the values of a dropped row with the same name, as with
   a `Length` under both `FRONT` and `BACK`. If it keeps its own values, they're listed as changed.
   Repeated sizes, as in `S ⇥ M ⇥ S ⇥ M`, are mixed up in the same way when the first is dropped.
3. **Not shown as moved:** one of the two paragraphs under `BOYS` and `GIRLS`, when those headings trade
   places.
4. **Taken for renumbering,** with "The wording hasn't changed.":
   - `step 4` to `step 1`, if it wraps to a line's start, and `Section 4 of the manual applies` to
     `Section 7 …` at a paragraph's start;
   - a date or a decimal with no neighbor, as in `## 15.03.27 Ex-factory`, `## 2.5 AQL`, `15.01 Ex-factory`
     to `29.01 …`, and `1.1 ⇥ Elastic` to `2.1 ⇥ Elastic`;
   - `2.5 Major defects` in a document with an item 2.1, and `102) Black` under `Thread colors:`.
5. **Shown only as moves:** `Hem 2 cm.` and `Turn the hem 3 cm.` when they trade sections, and charts or
   quantities that trade places under two rows like `Style ⇥ 4471 ⇥ PO ⇥ 9001`.
6. **Marked but not listed:**
   - HTHGR to CHRCL below a footer in a list of colors;
   - `15 March` to `15 April`, `CAD 4.50` to `AUD 4.50`, `- 1 cm` to `1 cm`, `Pantone 186 Coated` to
     `Uncoated`, `Hex: FFFFFF` to `Hex: EEEEEE`, and `| 20 | Cones |` to `| 20 | Rolls |`;
   - the two colors in `Color ⇥ 402 ⇥ 403` trading places, since any row with two cells like sizes starts
     a chart. In `Zipper ⇥ L ⇥ M ⇥ 100`, a new quantity is listed as a column removed and added.
7. `old` and `new` don't notice that a marked document was cut short at a line's end.
8. In a row that's lined up by spaces, `1 200` to `1 300` is marked and listed as 200 → 300.
9. An item that was only rewrapped between its sentences can be marked, and its values listed, if a
   similar item is added.
10. A change under `STYLE 4472: BOYS` is placed under the heading before it, such as `Style 4471`.
11. `Color 402A` to `Color 403A` is called a changed quantity.

## The rules in detail

[NOTES.md](NOTES.md) has the rules that must always hold, and the smaller ones that aren't given here.

### What's listed

Every changed number is listed, even a date or "see step 4", unless it's an item's label or the rules
for page footers leave it out. A fraction is one value with its whole number, however it's typeset:
`1 5/16`, `1⅝`, `1⁵⁄₁₆` or `1 ⁵/₁₆`. Raised and lowered figures are digits wherever they stand, so a
changed footnote mark is listed too.

A value doesn't change when only the words that name it do. So `max 3%` to `min 3%`, `Qty (pcs): 20` to
`Qty (sets): 20`, and new column headings outside a size chart are marked but not listed.

It's only rewrapping if the words stay the same. A line that's broken at a hyphen, and the `>` that
starts each line of a quoted e-mail, change the words. So those are marked, and may get a value listed.

### A paragraph that gains or loses a value

The words around the values decide which are partners, even if other values are equal. The nearest words
count most, and partners have to share a meaningful one in their own clauses. So `Fuse at 150 °C. Press
at 120 °C.` to `Fuse at 120 °C.` lists a change from 150 °C, and the pressing's 120 °C as removed.
With as many values as before, they go by their places, unless one name went and another came, as when
the sizes S, M, L become M, L, XL. Partners keep their order, and several values in one mark may be
listed as removed and added.

Where the words can't decide, equal values are partners, so a change to one that stood elsewhere isn't
listed. That's so for:
- values with no meaningful word between them, as in `Chest 50, 52, 54` to `Chest 52, 54`;
- values with the same words, as in `Pack 24 pcs. Pack 36 pcs.`, or whose own words were all replaced;
- a word that names over 100 values in one paragraph, and a name that runs into a number, as in `50/M`;
- a color, a length or a temperature whose words now stand by another kind of value.

### Added and dropped sections

A paragraph or chart that has a changed version in its own section pairs with that, rather than with the
same words in a section that was added, dropped or renamed. A section starts at a heading, or at a line
such as `Color: NVY` or `PO: 4471`. A heading that repeats, such as each style's PACKING, belongs to the
section above it.

- The changed version has to share about half of its meaningful words, or a little less if both have
  values. A paragraph with no such version may still pair with the added or dropped section's.
- If a section's heading is replaced while the section beside it is dropped, neither is the new one's own.
- If as many lines like `Color: NVY` were added as dropped, they may be read as colors that changed.

### Page footers

A footer is a line that ends with "Page N of M", in any case, such as `Printed 2027-01-05, Page 3 of 13`.
N and M are whole numbers, and only white space may follow M. It has an empty line, or the file's start
or end, above and below it. A line of just white space, such as a form feed or tabs, counts as empty.
So `Sew 4 buttons as on page 2 of 5` is a footer if it stands by itself, as is such a row between spacers.

- A color code, or a number with a known unit or a currency, is listed and flagged once for each footer,
  even one that was added or deleted. Among a chart's rows, the page has each flag in its value's cell.
- Other numbers are only marked, since `Qty 1200` can't be told from `Rev 2`. That goes for `4 buttons`
  and `20 | pcs`, and for dates and times, like `05-JAN-27`, `5th January 2027, 3pm` or `15:30 hrs`.
  They're counted under "Paragraphs:". Only English months and the years 20xx are known.
- What could be either, such as `11-2026` or `10/12/14`, is a date unless the words next to it say
  otherwise, as in `Color: 11-2026`, `Pantone 11-2026`, `11-2026 TCX` and `10/12/14 cm`. `15 h` is a time
  after a date or "at", and otherwise a quantity. What only looks like a quantity is listed: `Rev 2C`,
  `Rev 2 - 500 pcs` as a range, and a date that's joined to one, as in `500 pcs/05.01.27`.
- A paragraph that's a footer in only one of its two versions is listed like any other. That can happen
  when a deleted footer is taken for the old version of a similar line, or the other way around.
- What follows a footer stays in the section above it. When a page ends in another place, its footer or
  the text that passed it shows as moved.
- A footer ends a paragraph, a list of colors or a table. So if a page ends in the middle of one in just
  one version, values that stayed the same may be listed.
- If a footer is also a chart's heading row, an added or dropped column is listed unless it's blank.
- These aren't footers, so they may be listed, and may name a section: `Page 1/3`, `Page 3`,
  `Page one of two`, `Page 1 of 1,200`, `Webpage 1 of 2`, `Fold as on page 2 of 5.` and a page's header.
  Nor is `Page 1 of 2` with text on the line above or below it, even after a form feed.

### Item numbers

A change to an item's label is only counted as renumbering, so it matters which numbers are labels.
The width of an item makes no difference to that.

- `500. Ship it` and `(2) spare buttons` have labels, but `2 Sew`, `2.2 sew` and `| 2 | Sew |` don't.
- `2.Sew` and `2)Sew` have labels wherever they would with a space. The numbers in `2.1Sew`, `(2)Sew`,
  `b)Sew`, `**2.Sew**` and `## 2.Sew` aren't labels.
- Outside a table, `2.2 Bar tack` and `2.3 24 pcs` have labels. `2.2 cm`, `2.2 bar`, `2.3 1.5 cm` and
  `2.3 10-12 SPI` don't.
- A decimal such as 2.5 needs another paragraph that starts with 2.1, 2.4 or 2.6 to make it a label,
  unless it fits between its neighbors, straight below one that's a label. It's a label in both
  versions of its paragraph, or in neither.

A numbered line with no blank line or full stop above it may be wrapped text. The first of these rules
that applies decides:

1. **It starts or continues a list.** A 1 is a label, and so is the list's next number, or a 10 after a
   colon or a title in capitals. That goes for a wrapped value that happens to be one of those, too.
2. **It fits between its neighbors.** Its number is a label if the items straight above and below it are
   numbered in the same style, none of the three ends with a full stop, and the numbers never go down.
   That covers the 15 in 10, 15, 20, the 3 in 1, 3, 4 and each 2 in 1, 2, 2, 3. A numbered title, such
   as `2. SEWING`, counts as the item above. So on the lines `10. Pieces per carton`, `12. Seal it` and
   `20. Ship them`, changing 12 to 14 is only renumbering. If a value fits in just one version, that
   version's value may be left off the list. This rule leaves out:
   - a number after a comma, a colon, an abbreviation such as "No.", or a word such as "is", "of" or
     "color" (the words are in src/endings.stet), and one that would be part of the value above it, as
     in `Pantone` and `186.`, or `row 2` and `115.`;
   - a line that's indented further than both its neighbors;
   - a list's last item, its first under any other kind of title, and an item with an empty line, a
     paragraph or a nested item between it and a neighbor.
3. **It skips a number.** Below an item, it's shown as an item too if the next one continues from its
   number, or if it's numbered in the same style and has no full stop, as in `1. Cut` and `3. Sew`. That
   isn't so after a word such as "is" or "color". Its number is still listed if it changed, or was added
   or deleted, unless the item has a code in a list of colors.
4. **Otherwise** it's part of the paragraph above, and its number is listed if it changed. It's an item
   after all if the other version has that number, and has one of the two paragraphs word for word.

### Spreadsheets

A table is an unbroken run of lines with bars or tabs. A spreadsheet that's saved with tabs has
its empty rows as lines of just tabs, and one of those may end a table. That goes by the next row with
two or more filled cells, in the same run of lines. The empty row ends the table if:
- there's no such row;
- that row could be a chart's heading row, or has a cell that's just "Color" or "Color code"; or
- the table is a chart, and that row has digits under fewer than two of its sizes.

It then counts as an empty line in every way, so a title below it names a section. Any other empty row
is a spacer, and its table goes on. In a chart or a column of colors, it may have any number of tabs.

- Two tables with no empty row between them are one. A second heading row is read as an ordinary row.
- A table with neither sizes nor "Color" in its first row is taken for more of the table above, unless
  that's a chart. Below a chart, so is one whose first row has digits under two of the sizes. A title
  between the two is then a row, and names no section, since trim lists have subtitles. An empty
  line always ends a table.
- An empty row ends a chart if the next row is like `Collar ⇥ 40 ⇥ - ⇥ -`, even straight below the
  heading row. The rows from there on are compared like other tables.
- Each version goes by its own rows, so an empty row may end a table in only one of them.
- A row with more or fewer cells than the heading row has them counted from the left.
- Spaces among the tabs don't matter, but `| | | |` is an ordinary row. A `|---|` line is passed over.

### Size charts

A table's first row with two or more sizes is a chart's heading row, if rows follow. Sizes are S, M, L,
S or L after X's, and a number followed by XS, XL, T, M or Y. So are whole numbers, if the row's first
cell is Size, POM, Point of measure or Color. Case and bold don't matter, and "Colour" is "Color". A
chart's two versions pair by their words and sections, as paragraphs do.

- **Columns** match by heading, in order if a heading repeats. XXL is 2XL, and so on, so respelling a
  size is marked but not listed. Leftover columns before the first size match in order, as renamed.
  Any others were added or dropped.
- **Rows** of the same name are partners, in order, whatever their values. A row's name is its cells
  before the first size, without its label or a tolerance column (headed Tol…, ± or +/-). Other rows
  pair by their words.
- **Each cell** is compared with the one for the same row and column, and its end always ends a value.
  An entry gives the row's name and the heading as the new version has them, unless the row was deleted.
- **An added or dropped column** is one entry, flagged on its heading. It gives all the filled cells,
  as in `Chest = 46; Body length = 62`, or "blank". An added or deleted row's values are left out there,
  and listed one by one with that row.
- **The marks.** Each cell of such a column is its own mark, with the bar after it. A dropped column
  stands where it stood, before any added there. As few columns as possible count as moved. Those are
  marked deleted and inserted, and only their changed values are listed, at the new place.
- **The web page** draws a chart as a table, with each cell under its heading.

Charts have these limits:
- These are compared like other tables: a chart with no partner, a `|---|` line, a row with more or
  fewer cells than its heading row, and the other version of such a row. Their cells are left out of
  a column's entry. On the page, a `|---|` line or a row that doesn't fit spans the table.
- A chart that has grown or shrunk to about ten times its size may have no partner.
- A chart that's lined up only by spaces isn't one. Its rows stay together, with or without decimals,
  if they have three cells besides labels and dashes. `Chest  50.5` may be taken for a section's heading.
- `S/M`, `2X`, `0-3M` and `S (36)` aren't sizes. With a small m, `6m` and `m` don't make a heading row,
  unless its first cell would allow whole numbers.
- Names have to be the same, even in case. A renamed row that shares few words or values with its old
  self shows as deleted and added. Rows with no name pair in order only if there are as many as before.
- A row that went to another chart shows as moved. It's compared by heading, and a value in a column
  that only one of the two charts has is listed by itself.
- A label is read as part of its cell if its column isn't one of the name's, or was added, dropped or
  moved, or if the other version has text before it. Then renumbering is listed.
- A column with no heading and no filled cell isn't listed. In a row set apart by tabs, a blank cell
  has no mark, so its flag stands alone.
- In a row like `|52|54|`, one word runs through the cells. The page's old and new views show such a
  row as a line.

### Other tables

If both versions of a row have the same number of cells, set apart by bars or tabs, each cell is
compared with the one in its own place. A blank cell counts: a value is listed as removed from a cell
that was emptied, and as added to one that was filled. Each tab separates two cells, even at the
row's start or end, unless it's only padding beside a bar.

- A row whose number of cells changed, or that's lined up only by spaces, is compared word by word.
  There a quantity that only went to a blank cell isn't noticed.
- Cells go by their places, and not by their columns' headings.
- A tab is shown as a space, so the marked row doesn't show a cell that's blank in both versions.
- A first cell that reads as an item's label, such as `3.` or `2.1`, can only be renumbered, unless
  the row starts with a bar.
- A number with its unit after a tab is still one measurement. In `| 20 | m |` the number and the
  unit are each listed when they change, but apart.

### Color codes

Besides Pantone and similar codes, these are listed, each as one piece:
- A word in capitals after a word such as "color" and a colon: `Colorway: DKNVY`, `Color: BLACK`.
- Each further word in capitals that continues that list after a comma: `Colors: RED, TAN`.
- The same at the start of each item of a list that comes directly after such a colon, with or
  without blank lines: `- DKNVY for the body` under `Colors:`. Nested items count too. The list ends at
  anything else, such as an item with another style of label, or one whose number goes back.
- Anywhere, a word in capitals with slashes or hyphens, if one part is a common abbreviation:
  `NVY/WHT`, `DK-NVY`. The abbreviations are in src/colors.stet.

The text can't always tell a code from a name. These are marked but not listed: `Navy`, `RED/TAN` or
`DKNVY` with no "Color:" before it, the second word of `Color: DARK OLIVE`, and the TAN in
`Colors: RED and TAN` or `Colors: Navy, TAN`. The SEE in `Color: SEE CHART` is taken for a code.
`NVY-100 pcs` is listed as a quantity, so that it keeps its unit. A heading such as `3. PACKING` is
taken for a color if it comes straight after color number 2.

#### A column of colors

In any table of three or more columns, a cell under "Color" or "Color code" is read as if it followed
"Color:", unless it has the word TOTAL. So ECRU to SAND and 402 to 405 are listed as colors, and Navy
to Olive is only marked. Outside a chart, the headings are in the table's first row with two or more
filled cells, so a title such as `TRIMS ⇥ ⇥ ⇥` may stand above them.

- A title with two filled cells, such as `TRIMS ⇥ Rev 2 ⇥ ⇥`, is taken for the headings, unless an empty
  row follows it. A row whose only filled cell is "Color" is taken for a title.
- Other headings, such as "Shade" or "Body color", make no codes. Nor does "Color" in a table that's
  lined up by spaces, or for a row with more or fewer cells than there are headings.
- Rows are paired before this is applied. So if a row's code and all its quantities change, it may
  show as deleted and added.
- Outside a chart, a number with a unit in the next cell is still a quantity, as in `402 ⇥ pcs`.

#### Sizes and quantities in a row

In a row of three or more cells, set apart by tabs or lined up by spaces, words such as "color" with no
colon may be a heading. So a size that fills the next cell is only marked, as in `Color ⇥ S ⇥ M`, and a
plain number is listed as a number, as in `Color ⇥ 402 ⇥ Navy`, even if either is really a code. Here the
sizes are S, M, L, and S or L after X's. Plain numbers are like `100`, `1,200`, `52.5`, `-5` and `15 1/2`.

- A code is still a color in a row of two cells (`Color ⇥ 402`, `Color ⇥ S`), after a colon
  (`Color: ⇥ 402 ⇥ Navy`), or if it shares its cell (`Color 402 ⇥ Navy ⇥ 100`, `Color ⇥ 402 Navy ⇥ 100`).
- So is anything else that could be a code, such as INK, `#12`, `402-1` or `402/403`. That takes in the
  heading SKU, and sizes like `S/M`, `10-12` and `S (36)`.
- A blank cell between tabs or at either end counts, and so does an item's label in a cell of its own.
  So `Color ⇥ ⇥ 402` and `1. ⇥ Color ⇥ 402` have three cells.
- For this rule, any two spaces set cells apart, even in a sentence, unless the line has a bar.

## The limits of the proofs

The numbers are those of the rules in [NOTES.md](NOTES.md). Rules 1 and 6 hold however the two versions
are read. The other proofs start from the program's guesses, and are about the text form.

**1. The exact words.** It's proved that what `compare` writes is the document that it checked. The page
is read back by its markup and its rules for hiding things, and not by a browser. The program also stops
if a blank cell would split a word like `2.Sew`, and the proof relies on that.

**2. Whole values.** The proof is about values within a paragraph or a cell, such as `1,200.5`, `3/8`,
`5cm`, `NVY/WHT` and `19-4052`. The common units are mm, cm, inch, inches, yds, kg, oz, gsm, SPI, pcs and
cartons, and src/cuts.stet has the exact rule. It's also proved that a label never takes the number right
before one of those, though it may take `2.` or `2)`, or a number before `Cartons` or `CARTONS`. Other
units and scripts, typeset fractions, values with spaces in them, the `#` of a hex code, and telling a
color code from a word are only tested.

**3. The list.** Every digit from 0 to 9 is proved to be part of a value, unless it's in a label. Each
value in changed text is listed whole, once and in order, even in an added, deleted or moved paragraph,
unless the other version has it in the same place, apart from case and spacing. Nothing is listed from a
change that leaves its values the same, and no entry says that a value changed to itself. It's only
tested which two values count as being in the same place, which values with no digits are recognized,
what place an entry names, and that a change doesn't catch up an untouched value.

- **In a row outside a chart,** each cell is proved to be compared with just the one in its own place, if
  both versions have as many cells, and both or neither are framed by bars. That leaves out rows where a
  tab cuts a value in two, as in `2 ⇥ cm`, which a bar or a tab between two digits never does. Those rows,
  a row that gains or loses its frame, and that each row is handed to that comparison are only tested.
- **In a chart,** it's proved that no column has two partners, and that partners have matching headings or
  both come before the first size. The cells that the program picks to compare have their changed values
  listed once, and a column that it reports as added or dropped is one entry. That it picks the right
  cells and columns is only tested, against a plain model. So is everything else about charts.

**4. Moves.** It's also proved that no paragraph has two partners.

**5 and 7. Rewrapping and renumbering.** The proof leaves out a single line with bars or tabs, which may
be a row. It's also proved that text only counts as unchanged if it's the same, and that only a label can
count as renumbered. It's only tested that an untouched paragraph keeps its bounds and its partner when
the numbers around it change, that both headers show the count, and that each such label has its note.

**6. The buyer's files.** It's also proved that only `compare` can change a file. That its check sees
through links and other spellings of a path is only tested.

**8, 9 and 11.** The rules for sizes after "color", for empty rows and for the web page are only tested.

**10. Page footers.** The list leaves out just those of a footer's values that are read as dates, times or
plain numbers. It's proved that this only happens if each version that has the paragraph has it as a
footer, and that the rule for which values count takes every color code, and every number with a space
and a common unit after it. The first relies on a check on every run, that the paragraphs which haven't
moved keep their order. Finding the dates and times and applying that rule are only tested. So is that no
footer names a section, and that new dates and page numbers get nothing else listed.

## Working on it

`compare` in src/redline.stet runs the steps of a comparison in order, and each file in src/ starts by
saying what it does. The top of src/labels.stet says how a number comes to be a label. A rule's tests are
in the file that's named for it, such as src/color_lists.tests, and share src/answers.tests and
src/samples.tests. The scripts in test/ run the built program, mostly on tens of thousands of paragraphs
or rows. A change has to pass `stet prove --thorough`, and then `stet test --thorough --scripts`.
