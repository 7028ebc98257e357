#!/bin/sh
# Runs the built program on a chart of 20,000 rows, on 2,000 charts and on one of 5,000 sizes.
set -eu

count() { grep -c "$1" marked; }

# Arguments: the number of charts, the rows in each, the first size and the number of sizes. A cell
# has its row's number plus its size, so it's the same wherever it stands.
write_charts() {
  awk -v charts="$1" -v rows="$2" -v first="$3" -v sizes="$4" 'BEGIN {
    for (c = 1; c <= charts; c++) {
      printf "STYLE %d\n\nPOM", c
      for (s = first; s < first + sizes; s++) printf "\t%d", s
      for (r = 1; r <= rows; r++) {
        printf "\nPoint %d", r
        for (s = first; s < first + sizes; s++) printf "\t%d", r + s
      }
      printf "\n\n"
    }
  }'
}

# Arguments: the number of charts, the rows in each and the number of sizes. The sizes shift by one,
# and one value in each chart changes.
check_shift() {
  write_charts "$1" "$2" 28 "$3" > v1
  write_charts "$1" "$2" 29 "$3" | sed 's/^\(Point 2[[:space:]]\)31/\199/' > v2
  "$PROGRAM" compare v1 v2 -o marked
  test "$(count '^\[![0-9]*\] ')" = $((3 * $1))
  test "$(count '^\[![0-9]*\] Size removed: 28$')" = "$1"
  test "$(count '^\[![0-9]*\] Number changed: 31 → 99$')" = "$1"
  test "$(count ': Point 2, 29$')" = "$1"
  test "$(count "; Point $2 = $(($2 + 28))\$")" = "$1"

  "$PROGRAM" compare v1 v2 --html -o marked
  test "$(count "^<table class='chart'>")" = "$1"
}

check_shift 1 20000 5
check_shift 2000 5 5
check_shift 1 5 5000
