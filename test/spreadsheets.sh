#!/bin/sh
# Runs the built program on a spreadsheet of 4,000 tables, and on a chart with 60,000 spacers.
set -eu

count() { grep -c "$1" marked; }

# Argument: the line between the tables.
write_styles() {
  awk -v gap="$1" 'BEGIN {
    for (n = 1; n <= 2000; n++) {
      printf "STYLE %d\t\t\t\nPOM\tS\tM\tL\nChest\t52\t54\t56\n%s\n", n, gap
      printf "TRIMS %d\t\t\t\nItem\tPlace\tColor\tQty\nButton %d\tCuff\tECRU\t3\n%s\n", n, n, gap
    }
  }'
}

compare() {
  sed 's/ECRU/SAND/; s/\([[:space:]]\)54\([[:space:]]56\)/\155\2/' v1 > v2
  "$PROGRAM" compare v1 v2 -o marked
  "$PROGRAM" compare v1 v2 --html -o page
}

write_styles '' > v1
compare
mv marked expected
mv page expected_page

write_styles '\t\t\t' > v1
compare
cmp marked expected
cmp page expected_page
test "$(count '^\[![0-9]*\] ')" = 4000
test "$(count '^\[![0-9]*\] Color changed: ECRU → SAND$')" = 2000
test "$(count '^     STYLE [0-9]*, line [0-9]*: Chest, M$')" = 2000

# Each of 20,000 rows has a spacer above it, and the last has 40,000 more.
awk 'BEGIN {
  print "POM\tS\tM\tL"
  for (n = 1; n <= 20000; n++) {
    if (n == 20000) for (k = 0; k < 40000; k++) print "\t\t\t"
    printf "\t\t\t\nPoint %d\t52\t54\t56\n", n
  }
}' > v1
compare
test "$(count '^\[![0-9]*\] ')" = 20000
test "$(count ': Point [0-9]*, M$')" = 20000
test "$(grep -c "^<table class='chart'>" page)" = 1
