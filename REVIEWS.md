# Reviews

## 2027-01-08, of ee63722

In the inputs, ¶ is an empty line, ↵ a line's end and ⇥ a tab. All were run through the built program.

### What I tried
- About 80 cases by hand: signs, units, other scripts, color codes, charts, spreadsheets, footers, markup
  in the buyer's text, and a marked document as input.
- 40,000 random pairs of odd text and tables, as text and as a page. None crashed or lost a word.
- 60,000 documents that were rewrapped, edited or given footers. Rewrapping alone, or changing only the
  footers, never got anything listed. This found bug 2.
- 40,000 documents whose sections were edited, added, deleted or reordered. This found bug 1.
- Large inputs, up to 3 MB, 20,000 rows or 16,000 columns. The slowest took 2.4 seconds.
- Pipes, an output that can't be written, and `-o` naming an input through a link, which is refused.

I read the page's markup, but haven't seen it in a browser.

### Bugs

**1. When a section is dropped or added, the changed value in the section above it can go unmarked.**

    Old: MEN ¶ Pack 24 pcs per carton. ¶ BOYS ¶ Pack 36 pcs per carton.
    New: MEN ¶ Pack 36 pcs per carton.

- *Right:* under MEN, 24 pcs per carton changed to 36, and under BOYS, 36 was removed (rule 3). With 30
  in place of the new 36, the program does say that.
- *Got:* one entry, `Quantity removed: 24 pcs per carton`. The 36 is nowhere in the list, no move is
  reported, and `Pack 36 pcs per carton.` stands with no mark, in the text and on the page.

It takes a new value that the dropped section had. The same happens under `## 1. Men`, `Style 4471` and
`Color: NVY`, and with charts:

    Old: REGULAR ¶ POM ⇥ S ⇥ M ⇥ L ↵ Chest ⇥ 50 ⇥ 52 ⇥ 54 ↵ Waist ⇥ 40 ⇥ 42 ⇥ 44 ¶ TALL ¶ the same chart, with 53 for 52
    New: REGULAR ¶ the chart with 53

- *Right:* REGULAR's Chest, M changed from 52 to 53, and its other values stayed (rule 13).
- *Got:* all six of REGULAR's values are listed as removed. The 53 is neither listed nor marked.

It also happens the other way around, when a buyer copies a section and then edits the original:

    Old: Style 4471 ¶ Quantity: 500 pcs
    New: Style 4471 ¶ Quantity: 300 pcs ¶ Style 4472 ¶ Quantity: 500 pcs

- *Right:* style 4471 went from 500 pcs to 300 pcs, and 500 pcs were added for style 4472.
- *Got:* `Quantity added: 300 pcs` and `Number added: 4472`. Neither the cut from 500 nor the new style's
  500 pcs is listed or marked.

**2. A changed reference that wraps to a line's start can be passed off as renumbering.**

    Old: Sew the care label into the left side seam, as shown in ↵ step 4 of the vendor manual.
    New: Sew the care label into the left side seam, as shown in ↵ step 1 of the vendor manual.

- *Right:* `Number changed: 4 → 1`, as it is for step 4 to step 5. README.md says that "see step 4" is
  listed. By NOTES.md this "step 4" is no label: it's in mid-sentence, doesn't start or continue a list,
  and isn't in the other version.
- *Got:* "None.", "The wording hasn't changed." and "Renumbered: 1."

The same goes for 1 to 4, for "Section", and for `Step 7` to `Step 3` inside the item `Step 2:`.

**3. A color code that ends with a letter is called a quantity.** This one is small.

    Old: Color 402A
    New: Color 403A

- *Right:* `Color changed`, since NOTES.md counts a code that follows "color".
- *Got:* `Quantity changed: 402A → 403A`.

### For the owner to decide
These follow a rule or a limit in README.md or NOTES.md, but could hurt. The worst come first.

1. **Should an ordinary row be able to start a size chart, below a table's real headings?** Any row with
   two cells that look like sizes does.
   - In `Part ⇥ Body ⇥ Trim ↵ Color ⇥ 402 ⇥ 403 ↵ Fabric ⇥ Jersey ⇥ Jersey`, swapping the two colors
     gives "None."
   - In `Item ⇥ Size ⇥ Unit ⇥ Qty ↵ Zipper ⇥ L ⇥ M ⇥ 100 ↵ Tape ⇥ 10 mm ⇥ M ⇥ 200`, changing 100 to 120
     gives `Column removed: 100` and `Column added: 120`, and marks the tape's 200 as changed.
2. **Should the header say "The wording hasn't changed." when a number was only guessed to be a label?**
   It does, with "None.", for each of these:
   - `2.5 Major defects` to `1.5 Major defects`, in a document that has items 1.1 and 2.1.
   - `2.5 ⇥ Elastic` to `2.8 ⇥ Elastic` under `Width (cm) ⇥ Item`, in one that has an item 2.1.
   - `(2) spare buttons` to `(3) spare buttons`, and `102) Black` to `105) Black` under `Thread colors:`.
3. **Should a chart go on past a footer?** In `POM ⇥ S ⇥ M ⇥ L ↵ Chest ⇥ 50 ⇥ 52 ⇥ 54 ¶ Page 1 of 2 ¶
   Waist ⇥ 40 ⇥ 42 ⇥ 44`, change the sizes to M, L and XL. The chest's changes are listed, but the
   waist's are neither listed nor marked.
4. **Should a quantity in a footer be listed?** This is the open question in NOTES.md. Changing 500 to
   800 in `Order quantity 500 pcs      Page 1 of 2` gives "None."
5. **Should a form feed end a footer when the next page's text follows it on the same line?** With
   `Page 1 of 2 ↵`, a form feed and `1. Seam 1 cm.`, a new page count is listed, and the seam's change
   has "Page 1 of 3" as its section. That's what the last ticket complained of.
6. **Should these be listed?** Each is marked, but gives "None.":
   - `95% cotton, 5% elastane` to `95% elastane, 5% cotton`, and `max 3%` to `min 3%`.
   - `Chest tolerance: - 1 cm` to `Chest tolerance: 1 cm`.
   - S, M, L to M, L, XL above the same values, in a chart that's lined up by spaces.
   - `Hem 2 cm.` under BOYS trading places with `Turn the hem 3 cm.` under GIRLS, which shows as two moves.
7. **Should `old` and `new` notice a marked document that was cut short?** If it ends at a line's end,
   with no move left open, they print what's there and exit with 0.
