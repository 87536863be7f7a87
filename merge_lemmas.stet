// The lemma that the proofs about merges use. None of this is compiled.

part of aliasmap

// Two merges by the same names leave the same names.
internal proof fn AliasMap.merges_alike(
  self,
  other: AliasMap<K, V>,
  before: AliasMap<K, V>,
  kept: K,
  absorbed: K,
) {
  require @has_merged(before, kept, absorbed), other.has_merged(before, kept, absorbed)
  claim @has_same_names_as(other)

  // The roles agree, so the same names are owned, and those two decide where a name leads.
  prove every name: ProofName<K>, id: Id { @role(id, name.raw) == other.role(id, name.raw) }
  prove every name: ProofName<K> { @owners.has(name.raw) == other.owners.has(name.raw) }
}
