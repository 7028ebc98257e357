# Reviews

## 2027-01-08, of ee63722

In the inputs, ¶ is an empty line, ↵ a line's end and ⇥ a tab. All were run through the built program.

### What I tried
- About 80 cases by hand: signs, units, other scripts, color codes, charts, spreadsheets, footers, markup
  in the buyer's text, and a marked document as input.
- 40,000 random pairs of odd text and tables, as text and as a page. None crashed or lost a word.
- 60,000 documents that were rewrapped, edited or given footers. Rewrapping alone, or changing only the
  footers, never got anything listed. This found bug 2.
- 40,000 documents whose sections were edited, added, deleted or reordered. This found bug 1.
- Large inputs, up to 3 MB, 20,000 rows or 16,000 columns. The slowest took 2.4 seconds.
- Pipes, an output that can't be written, and `-o` naming an input through a link, which is refused.

I read the page's markup, but haven't seen it in a browser.

### Bugs

**1. When a section is dropped or added, the changed value in the section above it can go unmarked.**

    Old: MEN ¶ Pack 24 pcs per carton. ¶ BOYS ¶ Pack 36 pcs per carton.
    New: MEN ¶ Pack 36 pcs per carton.

- *Right:* under MEN, 24 pcs per carton changed to 36, and under BOYS, 36 was removed (rule 3). With 30
  in place of the new 36, the program does say that.
- *Got:* one entry, `Quantity removed: 24 pcs per carton`. The 36 is nowhere in the list, no move is
  reported, and `Pack 36 pcs per carton.` stands with no mark, in the text and on the page.

It takes a new value that the dropped section had. The same happens under `## 1. Men`, `Style 4471` and
`Color: NVY`, and with charts:

    Old: REGULAR ¶ POM ⇥ S ⇥ M ⇥ L ↵ Chest ⇥ 50 ⇥ 52 ⇥ 54 ↵ Waist ⇥ 40 ⇥ 42 ⇥ 44 ¶ TALL ¶ the same chart, with 53 for 52
    New: REGULAR ¶ the chart with 53

- *Right:* REGULAR's Chest, M changed from 52 to 53, and its other values stayed (rule 13).
- *Got:* all six of REGULAR's values are listed as removed. The 53 is neither listed nor marked.

It also happens the other way around, when a buyer copies a section and then edits the original:

    Old: Style 4471 ¶ Quantity: 500 pcs
    New: Style 4471 ¶ Quantity: 300 pcs ¶ Style 4472 ¶ Quantity: 500 pcs

- *Right:* style 4471 went from 500 pcs to 300 pcs, and 500 pcs were added for style 4472.
- *Got:* `Quantity added: 300 pcs` and `Number added: 4472`. Neither the cut from 500 nor the new style's
  500 pcs is listed or marked.

**2. A changed reference that wraps to a line's start can be passed off as renumbering.**

    Old: Sew the care label into the left side seam, as shown in ↵ step 4 of the vendor manual.
    New: Sew the care label into the left side seam, as shown in ↵ step 1 of the vendor manual.

- *Right:* `Number changed: 4 → 1`, as it is for step 4 to step 5. README.md says that "see step 4" is
  listed. By NOTES.md this "step 4" is no label: it's in mid-sentence, doesn't start or continue a list,
  and isn't in the other version.
- *Got:* "None.", "The wording hasn't changed." and "Renumbered: 1."

The same goes for 1 to 4, for "Section", and for `Step 7` to `Step 3` inside the item `Step 2:`.

**3. A color code that ends with a letter is called a quantity.** This one is small.

    Old: Color 402A
    New: Color 403A

- *Right:* `Color changed`, since NOTES.md counts a code that follows "color".
- *Got:* `Quantity changed: 402A → 403A`.

### For the owner to decide
These follow a rule or a limit in README.md or NOTES.md, but could hurt. The worst come first.

1. **Should an ordinary row be able to start a size chart, below a table's real headings?** Any row with
   two cells that look like sizes does.
   - In `Part ⇥ Body ⇥ Trim ↵ Color ⇥ 402 ⇥ 403 ↵ Fabric ⇥ Jersey ⇥ Jersey`, swapping the two colors
     gives "None."
   - In `Item ⇥ Size ⇥ Unit ⇥ Qty ↵ Zipper ⇥ L ⇥ M ⇥ 100 ↵ Tape ⇥ 10 mm ⇥ M ⇥ 200`, changing 100 to 120
     gives `Column removed: 100` and `Column added: 120`, and marks the tape's 200 as changed.
2. **Should the header say "The wording hasn't changed." when a number was only guessed to be a label?**
   It does, with "None.", for each of these:
   - `2.5 Major defects` to `1.5 Major defects`, in a document that has items 1.1 and 2.1.
   - `2.5 ⇥ Elastic` to `2.8 ⇥ Elastic` under `Width (cm) ⇥ Item`, in one that has an item 2.1.
   - `(2) spare buttons` to `(3) spare buttons`, and `102) Black` to `105) Black` under `Thread colors:`.
3. **Should a chart go on past a footer?** In `POM ⇥ S ⇥ M ⇥ L ↵ Chest ⇥ 50 ⇥ 52 ⇥ 54 ¶ Page 1 of 2 ¶
   Waist ⇥ 40 ⇥ 42 ⇥ 44`, change the sizes to M, L and XL. The chest's changes are listed, but the
   waist's are neither listed nor marked.
4. **Should a quantity in a footer be listed?** This is the open question in NOTES.md. Changing 500 to
   800 in `Order quantity 500 pcs      Page 1 of 2` gives "None."
5. **Should a form feed end a footer when the next page's text follows it on the same line?** With
   `Page 1 of 2 ↵`, a form feed and `1. Seam 1 cm.`, a new page count is listed, and the seam's change
   has "Page 1 of 3" as its section. That's what the last ticket complained of.
6. **Should these be listed?** Each is marked, but gives "None.":
   - `95% cotton, 5% elastane` to `95% elastane, 5% cotton`, and `max 3%` to `min 3%`.
   - `Chest tolerance: - 1 cm` to `Chest tolerance: 1 cm`.
   - S, M, L to M, L, XL above the same values, in a chart that's lined up by spaces.
   - `Hem 2 cm.` under BOYS trading places with `Turn the hem 3 cm.` under GIRLS, which shows as two moves.
7. **Should `old` and `new` notice a marked document that was cut short?** If it ends at a line's end,
   with no move left open, they print what's there and exit with 0.

## 2027-01-08, of a7b5835

The code is the same as in the review above, so its bugs still stand, and aren't repeated here. The
inputs are written the same way, and all were run through the built program.

### What I tried
- About 100 cases by hand: several values in one paragraph, narrow columns, dates, Markdown headings,
  typeset fractions, headings that trade places, and charts with subtitles or repeated sizes.
- 30,000 documents that were rewrapped while items were also edited, added, deleted, copied or moved.
  Every new or lost value was listed, but some untouched ones were too. This found bug 6.
- 60,000 documents whose values were changed, swapped or copied between sections, under 20 kinds of
  heading. The list was exact, except under a heading that's a row (question 3).
- 30,000 pairs of charts. Every entry had its flag, every link on the page had its target, and the
  page's old and new views had each cell under its own heading.
- 17 large inputs, such as a rewritten paragraph of 60,000 words, a 2 MB inline image and a million
  empty rows. The slowest took 2.1 seconds.
- `-o` naming an input by a hard link or behind /dev/stdin, which is refused. Empty files, and `old`
  on a marked document with Windows line ends, which work.

The page still hasn't been seen in a browser, since I had none.

### Bugs

**1. When a paragraph gains or loses a value, its other changed values can go unlisted and unmarked.**

    Old: Chest: S 50 cm, M 52 cm, L 54 cm, XL 56 cm.
    New: Chest: S 52 cm, M 54 cm, L 56 cm.

- *Right:* S, M and L each grew by 2 cm, and XL was dropped (rule 3). If the new version ends with
  `XL 58 cm`, the program does list each size's change.
- *Got:* one entry, `Quantity removed: 50 cm`. The 52, 54 and 56 cm have no mark:
  `S [del: 50 cm, M][!1] 52 cm, [del: L][ins: M] 54 cm, [del: XL][ins: L] 56 cm.`

It takes a new value that stood elsewhere in the old paragraph, as graded sizes often do. Also:

    Old: Fuse at 150 °C. Press at 120 °C.
    New: Fuse at 120 °C.

- *Right:* `150 °C → 120 °C`, and the pressing's 120 °C removed. The program does say that if the old
  sentences are two paragraphs.
- *Got:* only `Quantity removed: 150 °C`. The new fusing temperature is neither listed nor marked.

Going from `Fuse at 150 °C.` to `Fuse at 120 °C. Press at 150 °C.` gives only `Quantity added: 120 °C`.
This is like the first review's bug 1, but needs no sections, and happens inside one paragraph.

**2. In a narrow list item, a value that wraps to the second line is passed off as renumbering.**

    Old: - The number of pieces per carton is ↵ 24. Seal each carton with tape.
    New: - The number of pieces per carton is ↵ 36. Seal each carton with tape.

- *Right:* `Number changed: 24 → 36`, as it is without the bullet. README.md says of a numbered line that
  doesn't continue its list, with no full stop above it: "if the number changed, it's listed."
- *Got:* "None.", "The wording hasn't changed." and "Renumbered: 1."

The same goes for color codes: 402 to 405 in `1. Sew the seams with thread color ↵ 402. Press them`, and
C to U in `1. Print the logo in Pantone 186 ↵ C. Cure it for 30 seconds.` It takes an item whose first
line is under 40 characters.

**3. A date or a decimal with no numbered neighbor can be passed off as renumbering.**

| Old | New |
|-|-|
| `## 15.03.27 Ex-factory` | `## 26.04.27 Ex-factory` |
| `## 2.5 AQL for major defects` | `## 1.5 AQL for major defects` |
| `SHIP DATES ¶ 15.01 Ex-factory` | `SHIP DATES ¶ 29.01 Ex-factory` |
| `Width ⇥ Item ↵ 1.1 ⇥ Elastic` | `Width ⇥ Item ↵ 2.1 ⇥ Elastic` |

- *Right:* `Number changed`. By NOTES.md, such a number is only a label if *another* paragraph starts
  with a neighboring one, and here none does. The first two are listed without the `##`, and the third
  is listed for dates in February.
- *Got:* "None.", "The wording hasn't changed." and "Renumbered: 1."

**4. A typeset fraction such as ⁵⁄₁₆ isn't listed, and is cut by the mark.**

    Old: Turn the hem up by 1⁵⁄₁₆ inch.
    New: Turn the hem up by 1⁷⁄₁₆ inch.

- *Right:* one changed quantity, marked whole (rules 2 and 3), as `⅝"` to `⅞"` is. Sixteenths have no
  single character, so this is how they're typeset.
- *Got:* "None.", and `1[del: ⁵][ins: ⁷]⁄₁₆ inch`. The same goes for `³⁄₁₆"` to `³⁄₃₂"`, and in a chart.

**5. When two headings trade places, a paragraph can change its section with no move or mark.**

    Old: BOYS ¶ Hem 2 cm. ¶ GIRLS ¶ Pack 30 pcs.
    New: GIRLS ¶ Hem 2 cm. ¶ BOYS ¶ Pack 30 pcs.

- *Right:* the packing went from GIRLS to BOYS, as the hem went the other way. NOTES.md says that a move
  is listed with the sections that it left and entered.
- *Got:* moves for the hem and for the heading ("From GIRLS … To GIRLS"). Nothing mentions
  `Pack 30 pcs.`, and it stands unmarked under BOYS.

**6. An item that was only rewrapped is marked and listed, if a similar item is added.**

    Old: 1. Topstitch the collar 6 mm from the edge. Press the seam at 120 °C.
    New: 1. Topstitch the collar 6 mm from the edge. ↵ Press the seam at 120 °C. ↵
         2. Topstitch the cuffs 8 mm from the edge. ↵ Press the seam open.

- *Right:* item 1 has no marks, and only the 8 mm is listed (rule 5). The three words on each side of
  the break are the same, as NOTES.md asks. Without item 2, the wording "hasn't changed".
- *Got:* item 1's second sentence is deleted and inserted, and its 120 °C is listed as removed and added.

**7. An entry can name the wrong style.** This one is small, since the line number is right.

    Old: Style 4471 ¶ Pack 24 pcs. ¶ STYLE 4472: BOYS ¶ Hem 2 cm.
    New: the same, with 3 cm

- *Right:* the change is under STYLE 4472, or at least not under another style. The title in
  examples/old.txt has this form.
- *Got:* `Style 4471, line 7: Hem 3 cm.`

### For the owner to decide
These follow a rule or a limit in README.md or NOTES.md, but could hurt. The worst come first.

1. **Should a chart's repeated names match in order, whatever stands above them?**
   - Take `POM ⇥ S ⇥ M ⇥ L ↵ FRONT ⇥ ⇥ ⇥ ↵ Length ⇥ 60 ⇥ 62 ⇥ 64 ↵ BACK ⇥ ⇥ ⇥ ↵ Length ⇥ 70 ⇥ 72 ⇥ 74`.
     Drop the two FRONT rows, and the back length is listed as changed from 60 to 70, though it wasn't.
     If it does change to 60, 62 and 64, those are neither listed nor marked.
   - With two size runs side by side, `S ⇥ M ⇥ L ⇥ S ⇥ M ⇥ L`, dropping the first S reports the second
     one's values as removed, and a change from the first one's to the second one's.
2. **Should a chart go on past a cell with a line break in it?** A spreadsheet saves that as
   `"Waist ↵ relaxed" ⇥ 40 ⇥ 42 ⇥ 44`, which ends the chart. If S, M, L then become M, L, XL, no change
   is listed or marked from that row down.
3. **Should a row such as `Style ⇥ 4471 ⇥ PO ⇥ 9001` name a section?** If the charts or the packing
   quantities under two such rows trade places, the list says "None.", and they only show as moves.
4. **Should a second heading row start a new chart?** With `POM ⇥ 4Y ⇥ 6Y ⇥ 8Y` straight below an S, M, L
   chart, a change to the chest of 6Y is listed as "Chest, M".
5. **Should a sentence that starts with a reference have a label?** `Section 4 of the vendor manual
   applies to all cartons.` to `Section 7 …` gives "The wording hasn't changed."
6. **Should these be listed?** Each is marked, but gives "None.":
   - `Ship by 15 March 2027.` to `15 April 2027`.
   - `Pantone 186 Coated` to `Uncoated`, and `Hex: FFFFFF` to `Hex: EEEEEE`.
   - `CAD 4.50` to `AUD 4.50`, and `| Thread | 20 | Cones |` to `| Thread | 20 | Rolls |`.
