#!/bin/sh
# One version has 40,000 paragraphs, and the other has all of their words on one line. That takes a
# few seconds, unless the line is read again for each paragraph.
set -eu

awk 'BEGIN { for (n = 1; n <= 40000; n++) printf "Sew the side seam of piece %d flat.\n\n", n }' > split
{ printf '\t'; tr -s '\n' ' ' < split; } > joined
timeout 60 "$PROGRAM" compare joined split -o marked
grep -q "^The wording hasn't changed" marked
