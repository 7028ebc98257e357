STYLE 4471: MEN'S OXFORD SHIRT

Body fabric: 100% cotton oxford, 140 g/m²
Color: Pantone 19-4052 TCX
Order quantity: 12,000 pcs

SEWING

1. Sew all side seams with a 1 cm seam allowance at 12 stitches per inch, and
   press them toward the back.
2. Topstitch the collar 1/4" from the edge, using Tex 40 thread that matches the
   body fabric.
3. Attach the hangtag to the second button with a 10 cm cotton string. Do not
   use a plastic fastener, which can tear the placket.
4. Turn the bottom hem up by 1.5 cm and stitch it down.
5. Sew two spare buttons inside the left side seam.

MEASUREMENTS

| Point (cm) | S  | M  | L  | Tolerance |
| Chest      | 52 | 54 | 56 | ±1        |
| Sleeve     | 62 | 63 | 64 | ±0.5      |

PACKING

Fold each shirt around a collar board, and put it in its own polybag with the
suffocation warning facing up.

Pack 24 pcs per carton. Cartons measure 60 x 40 x 30 cm, and must not weigh more
than 12 kg.

Put a silica gel sachet in each polybag.
