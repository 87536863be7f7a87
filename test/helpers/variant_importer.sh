# For the scripts that release a new project whose names are a variant. Read it with `.`.
set -eu
package=$PWD
scratch=$(mktemp -d)
trap 'rm -rf "$scratch"' EXIT

# Enters a new project that imports the package. Its `Unit` has $1 cases: u0, u1 and so on.
new_importer() {
  project=$(mktemp -d "$scratch/XXXXXX")/importer
  stet new "$project" tool empty
  cd "$project"
  stet add "$package" local/aliasmap
  { echo 'pub type Unit ='; seq -f '  | u%g' 0 $(($1 - 1)); } > src/unit.stet

  # This claim needs what `lookup` promises, so a release proves the package's rules for Unit.
  cat > src/choices.stet <<'END'
import local/aliasmap { AliasMap }

import ./unit { Unit }

pub fn choices(map: AliasMap<Unit, Int>, name: Unit) -> Int {
  claim result != 1

  if map.lookup(name) is :ambiguous(units) { units.size } else { 0 }
}
END
}

# Releases the project, and checks that it prints $1. A cache could supply a proof that a new
# machine wouldn't find.
expect_release() {
  stet release --fresh
  out/main > printed
  echo "$1" | diff - printed
}
