CHANGED QUANTITIES AND COLOR CODES
[!1] Color changed: Pantone 19-4052 TCX → Pantone 19-4024 TCX
     line 4: Color: Pantone 19-4024 TCX
[!2] Quantity added: 150 °C
     SEWING, item 1, line 9: Fuse the collar and cuffs at 150 °C before sewing.
[!3] Quantity changed: 1 cm → 1.2 cm
     SEWING, item 2, line 10: Sew all side seams with a 1.2 cm seam allowance at 12 stitches per inch …
[!4] Number changed: 52 → 54
     MEASUREMENTS, line 20: Chest, S
[!5] Number changed: 54 → 56
     MEASUREMENTS, line 20: Chest, M
[!6] Number changed: 56 → 58
     MEASUREMENTS, line 20: Chest, L
[!7] Quantity changed: 10 cm → 12 cm
     PACKING, line 25: … hangtag to the third button with a 12 cm cotton string. Do …
[!8] Quantity changed: 24 pcs per carton → 20 pcs per carton
     PACKING, line 32: Pack 20 pcs per carton. Cartons measure 60 x 40 x 30 cm, …

MOVES
[move 1] Attach the hangtag to the third …
     Moved and edited. From SEWING, item 3, old line 13. To PACKING, line 25.

Old: examples/old.txt
New: examples/new.txt
Paragraphs: 6 edited, 1 added, 1 deleted, 1 moved.
Renumbered: 3.
Key: [del: deleted] [ins: inserted] [!1] is listed above, [was 3.] is only renumbered

======== MARKED INSTRUCTIONS ========

STYLE 4471: MEN'S OXFORD SHIRT

Body fabric: 100% cotton oxford, 140 g/m²

Color: [del: Pantone 19-4052 TCX][ins: Pantone 19-4024 TCX][!1]

Order quantity: 12,000 pcs

SEWING

[ins: 1. Fuse the collar and cuffs at 150 °C before sewing.][!2]
2. [was 1.] Sew all side seams with a [del: 1 cm][ins: 1.2 cm][!3] seam allowance at 12 stitches per inch, and press them toward the back.
3. [was 2.] Topstitch the collar 1/4" from the edge, using Tex 40 thread that matches the body fabric.
[move 1 from here: Attach the hangtag to the third …]
4. Turn the bottom hem up by 1.5 cm and stitch it down.
5. Sew two spare buttons inside the [del: left][ins: right] side seam.

MEASUREMENTS

| Point (cm) | S | M | L | Tolerance |
| Chest | [del: 52][ins: 54][!4] | [del: 54][ins: 56][!5] | [del: 56][ins: 58][!6] | ±1 |
| Sleeve | 62 | 63 | 64 | ±0.5 |

PACKING

[move 1 to here] [was 3.] Attach the hangtag to the [del: second][ins: third] button with a [del: 10 cm][ins: 12 cm][!7] cotton string. Do not use a plastic fastener, which can tear the placket.

Fold each shirt around a collar board, and put it in its own polybag with the suffocation warning facing up.

Pack [del: 24 pcs per carton][ins: 20 pcs per carton][!8]. Cartons measure 60 x 40 x 30 cm, and must not weigh more than 12 kg.

[del: Put a silica gel sachet in each polybag.]
