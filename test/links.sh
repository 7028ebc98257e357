#!/bin/sh
# Neither version can be overwritten through another name for it, on a real file system.
set -eu

echo 'Hem 2 cm.' > v1
echo 'Hem 3 cm.' > v2
mkdir folder
ln -s . here

for version in v1 v2; do
  ln -s "$version" "soft-$version"
  ln "$version" "hard-$version"
  for out in "soft-$version" "hard-$version" "here/$version" "folder/../$version" "$PWD/$version"; do
    code=0
    "$PROGRAM" compare v1 v2 -o "$out" 2> message || code=$?
    test "$code" = 2
    grep -q 'names one of the two versions' message
  done
done

test "$(cat v1)" = 'Hem 2 cm.'
test "$(cat v2)" = 'Hem 3 cm.'
