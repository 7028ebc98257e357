# Notes

## Open questions about the spec
- Should a numbered line that's indented further than both its neighbors be an item if its number fits
  between theirs? For now it isn't, since that's how wrapped text is indented. So its number is listed.
- Does one full stop make a list one "with full stops"? For now only the line's own item and its two
  neighbors count. So the 15 is listed if `20. Attach sleeves.` has one, but not if item 30 has.

## Rules that must always hold
1. I can get the exact words of either version back from the marked document, as text or as a page,
   however an item's number is typed.
2. A measurement and its unit change as one piece, unless they're in two cells of a chart, or have a
   bar between them. No mark falls inside a number, however it's typeset.
3. Every quantity or color code that changed is in the list at the top, even if its new value stood
   elsewhere before. In a page footer, a quantity needs its unit, and that goes for rules 7, 12 and 13 too.
   A wrapped value that fits between its neighbors' numbers counts as a label.
4. A paragraph that was moved and edited shows both the move and the edit.
5. Text that was only rewrapped or renumbered isn't marked as changed.
6. The buyer's files are never overwritten.
7. Outside a chart, in a row that keeps its number of cells, the list has every value that changed in
   its cell, and none from a cell that stayed the same.
8. A color code that changed is listed whole, and no mark falls inside it.
9. The header counts every change that was passed over as renumbering.
10. A paragraph that's the same in both versions has no edit and no entry, whatever became of the
    numbers around it. A chart's row may have both, if the headings above it changed. The same words in
    an added or dropped section aren't that paragraph, if its own section has a changed version of it.
11. In a row of three or more cells, a size or a plain number that fills its cell is never listed as
    a color just because the cell before it says "color" with no colon.
12. A number that changed is still in the list, whatever it's called there. Those in a chart's added
    or dropped column share one entry, and a size that's only respelled hasn't changed.
13. In a chart, the list has every value that changed for its row and column, once, and none that
    stayed the same, wherever the column stands.
14. Where an empty row ends a table, no entry below it names that table's headings, and I get the
    same answer as with an empty line there.
15. A spacer never cuts a chart or a column of colors short.
16. If only the page numbers and print dates in the footers changed, the list says "None."
17. No entry or move gives a footer as its section.
18. Whenever I can get the text form, I can get the web page, with the same list and one flag for each
    entry.

## Other rules that a user would notice
- The instructions are read as UTF-8 plain text or Markdown, in English.
- An item's old number is kept in a quiet note beside its new one, and doesn't count as an edit.
- Every changed number that isn't a label or in a footer is listed, even a date, an order number or a
  reference such as "see step 4".
- A footer is a line that ends with "Page N of M" and stands by itself. Its color codes and numbers
  with a known unit are listed. Its dates, times and other numbers are only marked, unless it's a footer
  in just one of its two versions. What could be a date is one, unless a unit or a word such as "color"
  says otherwise. README.md has the limits.
- If a footer is also a chart's heading row, an added or dropped column with filled cells is still
  listed, since rule 13 comes first for the rows below it.
- Outside a chart, where both versions have a number, a tab and a unit, they are one value, and so is
  "Pantone ⇥ 186 C". A bar always separates values.
- Outside a chart, a value doesn't change when only the words that name it do, unless its paragraph lost
  one name and gained another, so that the rest have shifted along.
- A chart's columns match by their headings, and its rows by their names. README.md has the rules.
- In a table of three or more columns, a cell under "Color" or "Color code" is read as if it followed
  "Color:", unless it says TOTAL. That has no say in which rows are paired.
- It's only rewrapping if the words stay the same.
- A word is whatever stands between white space. The versions that come back have one paragraph on
  each line, with single spaces, so wrapping and a table's alignment aren't restored.
- A change of case, punctuation or spacing ("5 cm" to "5cm") is marked. A value whose case or spacing
  alone changed isn't listed.
- In a paragraph that gains or loses a value, the words around the values decide which are partners.
  README.md has the limits.
- A value that goes elsewhere in its sentence may be listed as removed and added.
- Values aren't converted, so "1 cm" to "10 mm" is listed.
- A range, a size or a rate is one measurement: "10-12 SPI", "60 x 40 x 30 cm", "24 pcs per carton".
  Its sign or currency is part of it, and so are the signs in `**20** pcs` and `60 x 40 (cm)`.
  Numbers in words count too. The units are in src/measurements.stet. With an unknown unit, the
  number is marked and listed by itself.
- Color codes are Pantone, PMS, RAL, hex, RGB and CMYK codes, common abbreviations such as NVY, and a
  code that follows a word such as "color". README.md has the rules for words in capitals, and
  for sizes and numbers in a row. A color's plain name is marked, but isn't listed.
- A size or a number that stays the same isn't listed when its row goes from two cells to more, or
  back. If it changes too, each version goes by its own cells: "Color ⇥ 402" to "Color ⇥ 405 ⇥ Navy"
  is a color removed and a number added.
- When a list comes directly after a line that ends with a word such as "color" and a colon, each
  item's first word is read as if it followed that colon. The list ends at the first paragraph,
  heading or row that isn't one of its items. Reordering its items shows only as moves.
- A code that ends with a digit is a quantity if a word follows that can only be a unit, as in
  "50-1250 pcs".
- The values in an added or deleted paragraph are listed as added or removed. Those in a paragraph
  that only moved aren't, but the move is listed, with the sections that it left and entered.
- Values that trade places between sections have changed. That goes for the lines under "Color: NVY"
  and "Color: BLK" too. Sections that differ only in their values can be reordered without being
  listed if their headings start with a # or a word such as "Style", or have no number after a word.
  So can those headed by just Order, Spring, Summer, Fall, Autumn or Winter and a number, with or
  without a colon after it.
- Labels are numbers, letters, Roman numerals, bullets, Markdown's # signs, "3a." to "3f.", and
  "Step 3" or "Section 3", and may be in bold. The sizes S, M and L aren't labels, and nor is a
  number with its unit, as in "Step 2 cm".
- "2." or "2)" at a line's start, with a letter straight after it, is a label wherever it would be
  with a space between. Adding or dropping that space counts as renumbering. The exception is a row
  like "⇥ 2.Sew" whose other version fills the blank cell, where rule 7 comes first.
- A decimal such as 2.5 is only a label if another paragraph starts with 2.1, 2.4 or 2.6, or if it
  skips a number between two items with no full stops, and the upper one's is a label. A number
  like a date needs such a neighbor too. After the decimal has to come a word with a capital that
  isn't a unit or, outside a table, "Bar tack" or a whole number with its unit. "Bar tacks" and
  "BAR TACKING" count too. Three columns set apart by spaces are a table, with the decimal as one.
- When both versions of a paragraph or row start with a decimal, or a number like a date, it's a
  label in both or in neither. If only one version would take it for a label, neither does.
- A number or a "Step 4" that starts a line in mid-sentence, or after an abbreviation such as "No.",
  is only a label if it starts or continues a list, or if the other version has the same item, word
  for word. It's also one if the other version has both that label and the paragraph above it.
  In a list with no full stops, it's one if the items straight above and below are numbered in the same
  style, and the three numbers never go down. README.md has the limits. Any other number that such a
  list skips to is a label as long as it doesn't change. An item's width has no say in any of this.
- Splitting or joining paragraphs is rewrapping, and the new version's layout is shown. That needs
  the three words on each side of the break to be the same, apart from their numbers. Otherwise the
  split-off text may show as deleted and inserted.
- A row that a chart gained or lost is listed even if an added or dropped copy of the chart has it,
  unless it shows as moved.
- A paragraph has moved if about half of its meaningful words are the same. With fewer, it shows as
  deleted and inserted. Each paragraph of a moved section is a move of its own.
- A row that isn't compared cell by cell (see README.md) is compared as a paragraph, and its values
  by their places if there are as many as before. If it was added, deleted or changed its number of
  cells, its values still end where its cells do.
- Three cells set apart by wide gaps make a row, and so do two with a tab. A row never names a section.
  A label or a lone dash isn't a cell. A decimal is one, unless it starts the line or ends its label,
  and the next cell has a letter, as in "2.1 ⇥ Hem". The unit of another decimal doesn't count for that.
- A line with tabs but little text is a row if it has as many tabs as the row above it, or if a value
  fills a cell and the line ends with a tab or has two after its first word.
- In the text form, a control character is written as `\u` and four hex digits.
