# Buyer Revision Redliner

Compares two versions of a buyer's garment instructions. It writes one document with the insertions,
deletions and moves marked, headed by a list of the changed quantities and color codes. Rewrapping
and renumbering don't count as changes.

## Running it

Build it with `stet release -o out/redline`. Save both versions as UTF-8 plain text or Markdown.

    out/redline compare examples/old.txt examples/new.txt                      # print it
    out/redline compare examples/old.txt examples/new.txt -o marked.txt        # save it
    out/redline compare examples/old.txt examples/new.txt --html -o marked.html
    out/redline old marked.txt                                                 # the old words
    out/redline new marked.txt                                                 # the new words

[examples/marked.txt](examples/marked.txt) is the whole result. An entry in its list looks like this:

    [!3] Quantity changed: 1 cm → 1.2 cm
         SEWING, item 2, line 10: Sew all side seams with a 1.2 cm seam allowance at 12 stitches per inch …

| Mark | Meaning |
|-|-|
| `[del: 1 cm][ins: 1.2 cm]` | Deleted and inserted text |
| `[!3]` | This change is number 3 in the list at the top |
| `[move 1 from here: Attach the …]` | A paragraph has left this place |
| `[move 1 to here]` | It's here now, with any edits marked |
| `2. [was 1.]` | An item was only renumbered |
| `\[`, `\]`, `\\` | The buyer's own brackets and backslashes |

The web page shows the same in color, with the changed values highlighted, and has buttons that show
either version by itself. `old` and `new` read only the text form.

The exit code is 0 whether or not the versions differ, 2 for a wrong option or unreadable input, and
3 if the output couldn't be written.

## Tables

If both versions of a row have the same number of cells, set apart by bars or tabs, each cell is
compared with the one in its own place. A blank cell counts: a value is listed as removed from a cell
that was emptied, and as added to one that was filled. Each tab separates two cells, even at the
row's start or end, unless it's only padding beside a bar.

The limits:
- A row whose number of cells changed, or that's lined up only by spaces, is compared word by word.
  There a quantity that only went to a blank cell isn't noticed.
- Cells go by their places, and not by their columns' headings.
- A tab is shown as a space, so the marked row doesn't show a cell that's blank in both versions.
- A first cell that reads as an item's label, such as `3.` or `2.1`, can only be renumbered, unless
  the row starts with a bar.
- A number with its unit after a tab is still one measurement.

## Color codes

Besides Pantone and similar codes, these are listed, each as one piece:
- A word in capitals after a word such as "color" and a colon: `Colorway: DKNVY`, `Color: BLACK`.
- Each further word in capitals that continues that list after a comma: `Colors: RED, TAN`.
- Anywhere, a word in capitals with slashes or hyphens, if one part is a common abbreviation:
  `NVY/WHT`, `DK-NVY`. The abbreviations are in src/colors.stet.

The text can't always tell a code from a name. These are marked but not listed: `Navy`, `RED/TAN` or
`DKNVY` with no "Color:" before it, the second word of `Color: DARK OLIVE`, and the TAN in
`Colors: RED and TAN` or `Colors: Navy, TAN`. The SEE in `Color: SEE CHART` is taken for a code.
`NVY-100 pcs` is listed as a quantity, so that it keeps its unit.

## How sure it is

**Proved**
- Cutting a paragraph into words, measurements and punctuation loses nothing, and the comparison
  never splits one of those units. Recognizing a number and its unit as one unit is only tested.
- However the paragraphs are paired, the comparison holds each version's paragraphs whole, once and
  in order, and no paragraph has two partners. At a moved paragraph's new place, it holds both the
  old wording and the new. That splitting a row into cells loses no word is checked on every run.
- Text counts as unchanged only if it's the same, and only an item's label can count as renumbered.
  Telling a label from a quantity is only tested.
- In a stretch of changed text, each recognized value is reported, unless the other version has it
  in the same place. Ignoring its case and spacing there, and printing the list, are only tested.
- Nothing is saved until a check has shown that the output file is neither of the two versions.

**Checked on every run.** Before it writes anything, `compare` reads the text form back, and stops
unless that gives the exact words of both versions.

**Only tested:** finding where paragraphs start, pairing them and spotting moves, ignoring rewrapping,
comparing rows cell by cell, recognizing color codes, and the web page. Rows and codes are tested on
generated cases too. The page's tests read its markup, and don't use a browser. A script runs 20,000
paragraphs that were all moved and edited, and 20,000 edited rows, which takes a few seconds.
