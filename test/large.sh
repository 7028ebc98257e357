#!/bin/sh
# Runs the built program on 20,000 paragraphs, which are all moved, rewrapped and edited, and then
# on tables of 20,000 rows and a list of 20,000 colors.
set -eu

# Arguments: the step between paragraphs, the words on each line, and the unit.
write_version() {
  awk -v step="$1" -v per_line="$2" -v unit="$3" 'BEGIN {
    count = 20000
    for (n = 0; n < count; n++) {
      id = (n * step) % count
      seed = id + 1
      printf "Sew"
      for (w = 1; w <= 20; w++) {
        seed = (seed * 16807) % 2147483647
        word = seed % 676
        printf "%sst%c%c", (w % per_line ? " " : "\n"), 97 + word % 26, 97 + int(word / 26)
      }
      printf " %d %s.\n\n", id % 90 + 1, unit
    }
  }'
}

words() { tr -s ' \n' '\n\n' < "$1"; }

write_version 1 12 cm > v1
write_version 7919 7 mm > v2
"$PROGRAM" compare v1 v2 -o marked
grep -q '^Paragraphs: 20000 edited, 0 added, 0 deleted' marked
test "$(grep -c '^\[![0-9]*\] Quantity changed: \([0-9]*\) cm → \1 mm$' marked)" = 20000

"$PROGRAM" old marked > back
words v1 > expected
words back | cmp - expected

"$PROGRAM" new marked > back
words v2 > expected
words back | cmp - expected

"$PROGRAM" compare v1 v2 --html -o marked.html
test "$(grep -c '^<tr id=' marked.html)" = 20000

# In each of 20,000 rows, a quantity goes to the blank cell beside it.
awk 'BEGIN { for (n = 1; n <= 20000; n++) printf "Navy\t%d\t\t200\n", n }' > v1
awk 'BEGIN { for (n = 1; n <= 20000; n++) printf "Navy\t\t%d\t200\n", n }' > v2
"$PROGRAM" compare v1 v2 -o marked
grep -q '^Paragraphs: 20000 edited, 0 added, 0 deleted, 0 moved' marked
test "$(grep -c '^Navy \[del: \([0-9]*\)\]\[![0-9]*\] \[ins: \1\]\[![0-9]*\] 200$' marked)" = 20000

# Each of 20,000 colors, in a list typed like "1.RED", is changed and renumbered.
awk 'BEGIN { print "Colors:"; for (n = 1; n <= 20000; n++) printf "1.RED for lot %d\n", n }' > v1
sed 's/^1\.RED/1)TAN/' v1 > v2
"$PROGRAM" compare v1 v2 -o marked
grep -q '^Renumbered: 20000\.$' marked
test "$(grep -c '^\[![0-9]*\] Color changed: RED → TAN$' marked)" = 20000

# A quantity changes after each of 20,000 "Solid color" cells, set apart by tabs and then by spaces.
for gap in '\t' '   '; do
  awk -v gap="$gap" 'BEGIN { for (n = 1; n <= 20000; n++) print "Solid color" gap 10 gap n }' > v1
  sed 's/10/15/' v1 > v2
  "$PROGRAM" compare v1 v2 -o marked
  test "$(grep -c '^\[![0-9]*\] ' marked)" = 20000
  test "$(grep -c '^\[![0-9]*\] Number changed: 10 → 15$' marked)" = 20000
done
