#!/bin/sh
# Runs the built program on 20,000 pages that each have a footer.
set -eu

# Arguments: the print date, the first page's number, the last page's, and the hem on page 10,000.
write_pages() {
  awk -v date="$1" -v first="$2" -v last="$3" -v hem="$4" 'BEGIN {
    print "SEWING\n"
    for (n = 1; first + n - 1 <= last; n++) {
      if (n <= 20000) printf "Turn the hem up by %d cm.\n\n", n == 10000 ? hem : n % 7 + 1
      printf "Printed %s, Page %d of %d\n\f\n", date, first + n - 1, last
    }
  }'
}

write_pages 2026-11-02 1 20000 8 > v1

# Only the page numbers have changed.
write_pages 2026-11-02 2 20001 8 > v2
"$PROGRAM" compare v1 v2 -o marked
test "$(sed -n 2p marked)" = None.
grep -qx 'Paragraphs: 20000 edited, 0 added, 0 deleted, 0 moved.' marked

# There's a page more, a new date and one real change.
write_pages 2027-01-05 1 20001 9 > v2
"$PROGRAM" compare v1 v2 -o marked
test "$(grep -c '\[![0-9]*\][ .]' marked)" = 3  # the entry, the key and the flag
test "$(sed -n 2p marked)" = '[!1] Quantity changed: 8 cm → 9 cm'
test "$(sed -n 3p marked)" = '     SEWING, line 39999: Turn the hem up by 9 cm.'
"$PROGRAM" compare v1 v2 --html -o page
test "$(grep -c "^<tr id='change-" page)" = 1
