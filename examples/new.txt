STYLE 4471: MEN'S OXFORD SHIRT

Body fabric: 100% cotton oxford, 140 g/m²
Color: Pantone 19-4024 TCX
Order quantity: 12,000 pcs

SEWING

1. Fuse the collar and cuffs at 150 °C before sewing.
2. Sew all side seams with a 1.2 cm seam allowance at 12
   stitches per inch, and press them toward the back.
3. Topstitch the collar 1/4" from the edge, using Tex 40
   thread that matches the body fabric.
4. Turn the bottom hem up by 1.5 cm and stitch it down.
5. Sew two spare buttons inside the right side seam.

MEASUREMENTS

| Point (cm) | S  | M  | L  | Tolerance |
| Chest      | 54 | 56 | 58 | ±1        |
| Sleeve     | 62 | 63 | 64 | ±0.5      |

PACKING

Attach the hangtag to the third button with a 12 cm cotton
string. Do not use a plastic fastener, which can tear the
placket.

Fold each shirt around a collar board, and put it in its own
polybag with the suffocation warning facing up.

Pack 20 pcs per carton. Cartons measure 60 x 40 x 30 cm, and
must not weigh more than 12 kg.
