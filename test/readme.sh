#!/bin/sh
# Checks that README.md's example runs as it's shown there.
set -e
top=$(dirname "$0")/..

# Prints README.md's indented lines, from the first that matches $1 to the next that matches $2.
shown() {
  sed -n "/^    $1/,/$2/s/^    //p" "$top/README.md" | grep -vx '\.\.\.'
}

shown 'A Treatise' 'stain on H2' > shown.txt
grep . "$top/examples/bees.txt" | cmp - shown.txt

cp "$top/examples/bees.txt" bees.txt
status=0
"$PROGRAM" bees.txt --checklist > checklist.txt || status=$?
test "$status" = 1

shown 'Checklist' 'Inspected by' > shown.txt

# Both plates have the same row, which is shown once.
grep -Fxf shown.txt checklist.txt | awk '!seen[$0]++' | cmp - shown.txt
