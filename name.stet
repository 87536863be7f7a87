// How a claim speaks of every name.

// Write `every name: Name<K>`, and never `every name: K`. They say the same, but if K is a variant
// of up to 64 cases, the prover tries the second at each case in turn. Most proofs then run out of
// steps, and with them the release of any importer that relies on one.
pub data Name<K: Key + Copy + Owned> { raw: K }
