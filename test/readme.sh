#!/bin/sh
# Does what README.md tells a new user to do, and ships the result.
set -eu
package=$PWD
scratch=$(mktemp -d)
trap 'rm -rf "$scratch"' EXIT

stet new "$scratch/example" tool empty
cd "$scratch/example"
stet add "$package" local/aliasmap
sed -n '/^```stet$/,/^```$/p' "$package/README.md" | sed '/^```/d' > src/main.stet

stet release
out/main > "$scratch/printed"
diff - "$scratch/printed" <<'END'
meter is 1000 mm, by its alias
meter or mile
no such unit
English foot or Roman foot
m now means meter or mile or millimeter
END
