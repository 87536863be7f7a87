// Rules that can only be stated about a caller. This file has no `pub module` line, so the
// package's users can't import it.
import ./aliasmap { AliasMap, Refusal }

pub data Overflow {}

// The order of its arguments matters, and it can fail, but it can't panic.
fn difference(kept: Int, absorbed: Int) -> Int fails Overflow {
  kept.checked_sub(absorbed) else fail Overflow {}
}

// `merge` can't claim these itself, since they're about the function that it's given. This call
// also has its own claims proved for a function that can fail.
pub fn merge_by_difference(edit map: AliasMap<Text, Int>, kept: Text, absorbed: Text)
    fails Refusal<Text> | Overflow {
  claim never panics

  // The function is called once, or not at all if the merge is refused.
  claim difference.calls.size == if fails Refusal(_) { 0 } else { 1 }

  // Its failure is the merge's.
  claim (fails Overflow(_)) == (difference failed _)

  map.merge(kept, absorbed, difference)
}
