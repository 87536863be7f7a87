#!/bin/sh
# Does what README.md tells a new user to do, and ships the result.
. test/helpers/importer.sh

new_importer
sed -n '/^```stet$/,/^```$/p' "$package/README.md" | sed '/^```/d' > src/main.stet

expect_release \
  'meter is 1000 mm, by its alias' \
  'meter or mile' \
  'no such unit' \
  'English foot or Roman foot' \
  'm now means meter or mile or millimeter'
