// What the proofs need in order to hold for any variant as the type of name. An importer's release
// proves the package's rules again for its own types, so a proof that holds here, for Int and Text,
// can still fail there. slow/every_variant.sh finds out.

// A name, wrapped for the prover's sake. No running code makes one, and no user sees one.
//
// Write `every name: ProofName<K>`, and never `every name: K`. They say the same, but if K is a
// variant of up to 64 cases, the prover tries the second at each case in turn. Most proofs then run
// out of steps, and with them the release of any importer that relies on one.
pub data ProofName<K: Key + Copy + Owned> { raw: K }

// These two say that equal names are found alike. The prover knows that already, unless K is a
// variant of one case. It then sees that any two names are equal, but not that a Set or a Map gives
// the same answer for both. So each step that's marked "For a variant of one case" tells it that.
// The package's own proofs pass without those steps, but test/every_call_one_case.sh doesn't.
pub proof fn set_finds_alike<K: Key + Copy + Owned>(names: Set<K>, name: K) {
  claim every other: ProofName<K> {
    if other.raw == name { names.has(other.raw) == names.has(name) }
  }
}

pub proof fn map_finds_alike<K: Key + Copy + Owned, V: Owned>(map: Map<K, V>, name: K) {
  claim every other: ProofName<K> {
    if other.raw == name { identical(map.get(other.raw), map.get(name)) }
  }
}
