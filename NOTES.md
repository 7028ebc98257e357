# Notes

## Rules that must always hold
1. I can get the exact words of either version back from the marked document, as text or as a page,
   however an item's number is typed.
2. No mark falls inside a number, however it's typeset, or inside a color code, and a code is listed
   whole. A measurement and its unit change as one piece, unless they're in two cells of a chart, or
   have a bar between them.
3. Every quantity, number or color code that changed is in the list at the top, even if its new value
   stood elsewhere before.
   - In a chart, that goes by its row and column, wherever the column stands, and it's listed once.
     The values of an added or dropped column share one entry, and a size that's only respelled
     hasn't changed.
   - In any other row that keeps its number of cells, it goes by its cell. In both, nothing is listed
     from a cell that stayed the same.
   - In a page footer, a quantity needs its unit. A wrapped value that fits between its neighbors'
     numbers counts as a label.
4. A paragraph that was moved and edited shows both the move and the edit.
5. Text that was only rewrapped or renumbered isn't marked as changed. A paragraph that's the same in
   both versions has no edit and no entry, whatever became of the numbers around it. A chart's row may
   have both, if the headings above it changed. The same words in an added or dropped section aren't
   that paragraph, if its own section has a changed version of it.
6. The buyer's files are never overwritten.
7. The header counts every change that was passed over as renumbering.
8. In a row of three or more cells, a size or a plain number that fills its cell is never listed as
   a color just because the cell before it says "color" with no colon.
9. Where an empty row ends a table, no entry below it names that table's headings, and I get the
   same answer as with an empty line there. A spacer never cuts a chart or a column of colors short.
10. If only the page numbers and print dates in the footers changed, the list says "None." No entry or
    move gives a footer as its section.
11. Whenever I can get the text form, I can get the web page, with the same list and one flag for each
    entry.

## Other rules that a user would notice
These are the ones that neither SPEC.md nor README.md gives.

### Words and paragraphs
- A word is whatever stands between white space. The versions that come back have one paragraph on
  each line, with single spaces, so wrapping and a table's alignment aren't restored.
- Splitting or joining paragraphs is rewrapping, and the new version's layout is shown. That needs
  the three words on each side of the break to be the same, apart from their numbers. Otherwise the
  split-off text may show as deleted and inserted.
- In the text form, a control character is written as `\u` and four hex digits.

### Values
- A change of case, punctuation or spacing ("5 cm" to "5cm") is marked. A value whose case or spacing
  alone changed isn't listed.
- Values aren't converted, so "1 cm" to "10 mm" is listed.
- A range, a size or a rate is one measurement: "10-12 SPI", "60 x 40 x 30 cm", "24 pcs per carton".
  Its sign or currency is part of it, and so are the signs in `**20** pcs` and `60 x 40 (cm)`.
  Numbers in words count too. The units are in src/measurements.stet. With an unknown unit, the
  number is marked and listed by itself.
- The values in an added or deleted paragraph are listed as added or removed. A value that goes
  elsewhere in its sentence may be listed as both.

### Color codes
- Pantone, PMS, RAL, hex, RGB and CMYK codes are color codes wherever they stand, and so are common
  abbreviations such as NVY. So is a code that follows a word such as "color".
- A code that ends with a digit is a quantity if a word follows that can only be a unit, as in
  "50-1250 pcs".
- In a list under a line such as "Colors:", each item's first word is read as if it followed that
  colon, whether or not it's in capitals. Reordering the items shows only as moves.

### Moves and sections
- A paragraph has moved if about half of its meaningful words are the same. With fewer, it shows as
  deleted and inserted. Each paragraph of a moved section is a move of its own.
- A move is listed with the sections that it left and entered. The values in a paragraph that only
  moved aren't listed.
- Values that trade places between sections have changed. That goes for the lines under "Color: NVY"
  and "Color: BLK" too. Sections that differ only in their values can be reordered without being
  listed if their headings start with a # or a word such as "Style", or have no number after a word.
  So can those headed by just Order, Spring, Summer, Fall, Autumn or Winter and a number, with or
  without a colon after it.
- A row that a chart gained or lost is listed even if an added or dropped copy of the chart has it,
  unless it shows as moved.

### Labels
- Labels are numbers, letters, Roman numerals, bullets, Markdown's # signs, "3a." to "3f.", and
  "Step 3" or "Section 3", and may be in bold. The sizes S, M and L aren't labels, and nor is a
  number with its unit, as in "Step 2 cm".
- Adding or dropping the space in "2. Sew" or "2) Sew" counts as renumbering. The exception is a row
  like "⇥ 2.Sew" whose other version fills the blank cell, where rule 3 comes first.
- What README.md says of a decimal label goes for a number like a date too, such as "12.01.27".
- After a decimal label has to come a word with a capital that isn't a unit or, outside a table,
  "Bar tack" or a whole number with its unit. "Bar tacks" and "BAR TACKING" count too. Three columns
  set apart by spaces are a table, with the decimal as one.
- A "Step 4" that starts a line in mid-sentence, and a number on the line after an abbreviation such
  as "No.", go by README.md's rules for a numbered line that may be wrapped text.

### Rows
- Three cells set apart by wide gaps make a row, and so do two with a tab. A row never names a section.
  A label or a lone dash isn't a cell. A decimal is one, unless it starts the line or ends its label,
  and the next cell has a letter, as in "2.1 ⇥ Hem". The unit of another decimal doesn't count for that.
- A line with tabs but little text is a row if it has as many tabs as the row above it, or if a value
  fills a cell and the line ends with a tab or has two after its first word.
- Outside a chart, a value only runs on past a tab if it does so in both versions. "Pantone ⇥ 186 C"
  is then one value, as a number and its unit are. A bar always separates values.
- A row that isn't compared cell by cell is compared as a paragraph. If it was added, deleted or changed
  its number of cells, its values still end where its cells do.
- A size or a number that stays the same isn't listed when its row goes from two cells to more, or
  back. If it changes too, each version goes by its own cells: "Color ⇥ 402" to "Color ⇥ 405 ⇥ Navy"
  is a color removed and a number added.
