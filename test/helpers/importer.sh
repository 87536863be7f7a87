# For the scripts in test/, which each release and run a project that imports the package. Read it
# with `.`.
#
# A release proves the package's rules again if the project relies on one, but only for the types
# that it uses and the calls that it makes. So a small program can fail where a larger one passes,
# and every_call.sh doesn't stand in for the scripts that make fewer calls.
set -eu
package=$PWD
scratch=$(mktemp -d)
trap 'rm -rf "$scratch"' EXIT

# Enters a new project that imports the package.
new_importer() {
  project=$(mktemp -d "$scratch/XXXXXX")/importer
  stet new "$project" tool empty
  cd "$project"
  stet add "$package" local/aliasmap
  release_flags=
}

# Enters a new project whose names are a variant. Its `Unit` has $1 cases: u0, u1 and so on.
new_variant_importer() {
  new_importer
  { echo 'pub type Unit ='; seq -f '  | u%g' 0 $(($1 - 1)); } > src/unit.stet

  # This claim needs what `lookup` promises, so a release proves the package's rules for Unit.
  cat > src/choices.stet <<'END'
import local/aliasmap { AliasMap }

import ./unit { Unit }

pub fn choices(map: AliasMap<Unit, Int>, name: Unit) -> Int {
  claim result != 1

  if map.lookup(name) is :ambiguous(units) { units.size } else { 0 }
}
END

  # A cache could supply a proof that a new machine wouldn't find.
  release_flags=--fresh
}

# Releases the project and runs it. It has to print just the arguments, each as a line.
expect_release() {
  stet release $release_flags
  out/main > printed
  printf '%s\n' "$@" | diff - printed
}
