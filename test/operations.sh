#!/bin/sh
# Runs the built program on 20,000 unevenly numbered operations, and on a chart with 10,000 footers.
set -eu

# In each of 5,000 lists, operation 15 is slipped in.
awk 'BEGIN {
  for (n = 1; n <= 5000; n++) {
    printf "Style %d\n\n10. Join shoulders\n15. Bind neck\n20. Attach sleeves\n30. Close sides\n\n", n
  }
}' > v2
grep -v '^15' v2 > v1
"$PROGRAM" compare v1 v2 -o marked
test "$(sed -n 2p marked)" = None.
grep -qx 'Paragraphs: 0 edited, 5000 added, 0 deleted, 0 moved.' marked

# One list has the same number on all its lines but the first and the last, and that's corrected.
awk 'BEGIN { print "1. Cut"; for (n = 1; n <= 20000; n++) print "5. Sew seam " n " flat"; print "7. Bag" }' > v1
sed 's/^5\./6./' v1 > v2
"$PROGRAM" compare v1 v2 -o marked
test "$(sed -n 2p marked)" = None.
grep -qx 'Renumbered: 20000\.' marked

# A footer is added below each row.
awk 'BEGIN {
  print "POM\tS\tM"
  for (n = 1; n <= 10000; n++) {
    printf "Point %d\t52\t54\n\t\t\n2027-01-05\t500 pcs\tPage %d of 10000\n\t\t\n", n, n
  }
}' > v2
grep -v Page v2 > v1
"$PROGRAM" compare v1 v2 --html -o page
test "$(grep -c "^<tr id='change-" page)" = 10000
test "$(grep -c "<mark>500 pcs</mark> </ins><a class='note flag'[^<]*</a></td>" page)" = 10000
