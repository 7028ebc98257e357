#!/bin/sh
# One version has 40,000 paragraphs, and the other has all of their words on one line. That takes a
# second or two, unless the line is read again for each paragraph.
set -eu

for mark in '' '\t' '|'; do
  awk -v mark="$mark" 'BEGIN {
    printf "%s", mark
    for (n = 1; n <= 40000; n++) printf "Sew the side seam of piece %d flat.\n\n", n
  }' > split
  tr -s '\n' ' ' < split > joined

  for versions in 'joined split' 'split joined'; do
    timeout 60 "$PROGRAM" compare $versions -o marked
    grep -q "^The wording hasn't changed" marked
  done
done

# The line stays one paragraph, and is scored against 40,000 that have nothing to do with it.
awk 'BEGIN { for (n = 1; n <= 80000; n++) printf "Sew it flat, " }' > joined
awk 'BEGIN { for (n = 1; n <= 40000; n++) printf "Press open.\n\n" }' > split
for versions in 'joined split' 'split joined'; do
  timeout 60 "$PROGRAM" compare $versions -o marked
  grep -Eq '^Paragraphs: 0 edited, (40000 added, 1|1 added, 40000) deleted' marked
done
