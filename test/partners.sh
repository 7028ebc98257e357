#!/bin/sh
# Runs the built program on 10,000 styles of which half are dropped, on a paragraph of 20,000 named
# values that loses one, and on 20,000 footers with a color and a quantity.
set -eu

count() { grep -c "^\[![0-9]*\] $1" marked; }

# Each style that's kept takes on the quantity of the dropped one below it.
awk 'BEGIN { for (n = 1; n <= 10000; n++) printf "Style %d\n\nPack %d pcs.\n\n", n, n }' > v1
awk 'BEGIN { for (n = 1; n <= 10000; n += 2) printf "Style %d\n\nPack %d pcs.\n\n", n, n + 1 }' > v2
"$PROGRAM" compare v1 v2 -o marked
test "$(count 'Quantity changed')" = 5000
test "$(count 'Quantity removed')" = 5000

# Arguments: the number of values, and what's added to each.
write_paragraph() {
  awk -v last="$1" -v more="$2" 'BEGIN {
    for (n = 1; n <= last; n++) {
      printf "Cut q%c%c%c%c to %d cm, ", 97 + n % 26, 97 + int(n / 26) % 26, 97 + int(n / 676) % 26,
        97 + int(n / 17576), n + more
    }
  }'
}

write_paragraph 20000 0 > v1
write_paragraph 19999 1 > v2
"$PROGRAM" compare v1 v2 -o marked
test "$(count 'Quantity changed')" = 19999
test "$(count 'Quantity removed: 20000 cm')" = 1

# Arguments: the print date, and the quantity on page 10,000.
write_pages() {
  awk -v date="$1" -v other="$2" 'BEGIN {
    for (n = 1; n <= 20000; n++) {
      printf "Sew it.\n\nNVY, %d pcs - %s, Page %d of 20000\n\n", n == 10000 ? other : n % 7, date, n
    }
  }'
}

write_pages 2026-11-02 8 > v1
write_pages '5th January 2027, 3pm' 9 > v2
"$PROGRAM" compare v1 v2 -o marked
test "$(count '')" = 1
test "$(count 'Quantity changed: 8 pcs → 9 pcs')" = 1
