#!/bin/sh
# Runs all the tests of fonts at each size above the usual one, or at the sizes given. Run it from
# the project's top. Each size takes about two minutes.
set -eu
[ $# -gt 0 ] || set -- 17 18 19 20 21 22 23 24
for size; do
  echo "A font of $size"
  test/large_font.sh "$size" --only "at any font"
done
