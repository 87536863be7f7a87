#!/bin/sh
# Releases each example in README.md as a new user would, and checks that it prints what's shown.
. test/helpers/importer.sh

# Prints README.md's block number $2 among those in the language $1.
block() {
  awk -v language="$1" -v wanted="$2" '
    $0 == "```" { inside = 0 }
    inside { print }
    $0 == "```" language && ++count == wanted { inside = 1 }
  ' "$package/README.md"
}

examples=$(grep -c '^```stet$' README.md)
for example in $(seq "$examples"); do
  new_importer
  block stet "$example" > src/main.stet
  expect_release "$(block text "$example")"
done
