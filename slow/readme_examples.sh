#!/bin/sh
# Each of README.md's examples can be released unchanged, and prints what README.md shows.

. test/helpers/importer.sh

# Prints README.md's block of code that's marked $1, and is number $2 of those.
block() {
  awk -v fence="\`\`\`$1" -v wanted="$2" '
    /^```/ { is_inside = $0 == fence && ++seen == wanted; next }
    is_inside' README.md
}

count=$(grep -c '^```stet$' README.md)
for number in $(seq "$count"); do
  echo "example $number"
  expect_release "$(block stet "$number")" "$(block text "$number")"
done
