// Rules that can only be stated about a caller. This file has no `pub module` line, so the
// package's users can't import it.

// This covers the whole package. In aliasmap.stet it would also make each importer's release prove
// the map's claims again for its own types, which is slow, and refuse it if that didn't succeed.
must only panic explicitly

import ./aliasmap { AliasMap, Refusal }

pub data Overflow {}

// The order of its arguments matters, and it can fail, but it can't panic.
fn difference(kept: Int, absorbed: Int) -> Int fails Overflow {
  kept.checked_sub(absorbed) else fail Overflow {}
}

// `merge` can't claim these itself, since they're about the function that it's given. This call
// also has its own claims proved for a function that can fail.
pub fn merge_by_difference(edit map: AliasMap<Text, Int>, kept: Text, absorbed: Text)
    fails Refusal<Text> | Overflow {
  claim never panics

  // The function is called once, or not at all if the merge is refused.
  claim difference.calls.size == if fails Refusal(_) { 0 } else { 1 }

  // Its failure is the merge's.
  claim (fails Overflow(_)) == (difference failed _)

  map.merge(kept, absorbed, difference)
}

// Once the package calls `merge`, its claims are only proved for the functions that it's given.
// Nothing calls this, so here they're proved for a function about which nothing is known.
pub fn merge_by_any<E>(
  edit map: AliasMap<Int, Int>,
  kept: Int,
  absorbed: Int,
  combine: fn(Int, Int) -> Int fails E,
) fails Refusal<Int> | E {
  map.merge(kept, absorbed, combine)
}

// `value` lends a place, and such a function can't have claims. So these two read and write it.
pub fn get_value(map: AliasMap<Text, Int>, name: Text) -> Int fails Refusal<Text> {
  claim never panics
  claim if fails refusal { map.cannot_pick(name, refusal) }
  claim if succeeds { map.picks_value(name, result) }

  map.value(name)
}

pub fn set_value(edit map: AliasMap<Text, Int>, name: Text, value: Int) fails Refusal<Text> {
  claim never panics
  claim if fails refusal { (old map).cannot_pick(name, refusal) }
  claim if fails { identical(map, old map) } else { map.changes_only_value(old map, name, value) }

  map.value(name) = value
}
