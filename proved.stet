// Rules that can only be stated about a caller. This file has no `pub module` line, so the
// package's users can't import it.

// This covers the whole package. In aliasmap.stet it would also make each importer's release prove
// the map's claims again for its own types, which is slow, and refuse it if that didn't succeed.
must only panic explicitly

import ./aliasmap { AliasMap, LoadRefusal, Refusal, Report, Row }

pub data Overflow {}

// The order of its arguments matters, and it can fail, but it can't panic.
fn difference(kept: Int, absorbed: Int) -> Int fails Overflow {
  kept.checked_sub(absorbed) else fail Overflow {}
}

// `merge` can't claim these itself, since they're about the function that it's given. This call
// also has its own claims proved for a function that can fail.
pub fn merge_by_difference(edit map: AliasMap<Text, Int>, kept: Text, absorbed: Text)
    fails Refusal<Text> | Overflow {
  claim never panics

  // The function is called once, or not at all if the merge is refused.
  claim difference.calls.size == if fails Refusal(_) { 0 } else { 1 }

  // Its failure is the merge's.
  claim (fails Overflow(_)) == (difference failed _)

  map.merge(kept, absorbed, difference)
}

// Once the package calls `merge`, its claims are only proved for the functions that it's given.
// Nothing calls this, so here they're proved for a function about which nothing is known.
pub fn merge_by_any<E>(
  edit map: AliasMap<Int, Int>,
  kept: Int,
  absorbed: Int,
  combine: fn(Int, Int) -> Int fails E,
) fails Refusal<Int> | E {
  map.merge(kept, absorbed, combine)
}

// The order of its arguments matters, and it can't panic.
fn subtract(edit kept: Int, take absorbed: Int) { kept = kept -% absorbed }

// `merge_in_place` can't claim these itself either.
pub fn merge_by_subtracting(edit map: AliasMap<Text, Int>, kept: Text, absorbed: Text)
    fails Refusal<Text> {
  claim never panics

  // The function is called once, or not at all if the merge is refused.
  claim subtract.calls.size == if fails { 0 } else { 1 }

  // It's given the two values, and what it leaves is the combined entry's value.
  claim every a: Int, b: Int {
    if succeeds and (old map).picks_value(kept, a) and (old map).picks_value(absorbed, b) {
      map.picks_value(kept, a -% b)
    }
  }

  map.merge_in_place(kept, absorbed, subtract)
}

// Whatever their functions do, the two merges refuse the same calls, and leave every name leading
// to the same entries. Nothing calls this, so it also has `merge_in_place` proved for any `fold`.
pub fn merges_agree(
  map: AliasMap<Int, Int>,
  kept: Int,
  absorbed: Int,
  combine: fn(Int, Int) -> Int,
  fold: fn(edit Int, take Int),
) -> ProofOnly<Bool> {
  claim result

  var merged = copy map, folded = copy map
  var merge_refusal: Refusal<Int>? = none, fold_refusal: Refusal<Int>? = none
  merged.merge(kept, absorbed, combine) catch refusal { merge_refusal = refusal }
  folded.merge_in_place(kept, absorbed, fold) catch refusal { fold_refusal = refusal }
  prove if merge_refusal is none { folded.has_same_names_as(merged) } by {
    folded.merges_alike(merged, map, kept, absorbed)
  }

  proof_only(fold_refusal == merge_refusal and folded.has_same_names_as(merged))
}

// `value` lends a place, and such a function can't have claims. So these two read and write it.
pub fn get_value(map: AliasMap<Text, Int>, name: Text) -> Int fails Refusal<Text> {
  claim never panics
  claim if fails refusal { map.cannot_pick(name, refusal) }
  claim if succeeds { map.picks_value(name, result) }

  map.value(name)
}

pub fn set_value(edit map: AliasMap<Text, Int>, name: Text, value: Int) fails Refusal<Text> {
  claim never panics
  claim if fails refusal { (old map).cannot_pick(name, refusal) }
  claim if fails { identical(map, old map) } else { map.changes_only_value(old map, name, value) }

  map.value(name) = value
}

// Nothing calls this, so it has `load` proved for any `fold`.
pub fn load_by_any(
  edit map: AliasMap<Int, Int>,
  rows: List<Row<Int, Int>>,
  fold: fn(edit Int, take Int),
) -> Report<Int> fails LoadRefusal<Int> {
  map.load(rows, fold)
}

// `load` can't claim these itself, since they're about the function that it's given.
pub fn load_by_subtracting(
  edit map: AliasMap<Text, Int>,
  rows: List<Row<Text, Int>>,
) -> Report<Text> fails LoadRefusal<Text> {
  claim never panics except [AliasMap.out_of_ids]
  claim if fails { subtract never called }

  map.load(rows, subtract)
}

// If a table loads, so do its rows in any other order. That goes both ways, so the order never
// decides whether a load is refused.
pub proof fn order_never_decides(
  map: AliasMap<Int, Int>,
  rows: List<Row<Int, Int>>,
  shuffled: List<Row<Int, Int>>,
  order: List<Int>,
) {
  require aliasmap.is_drawn_from(shuffled, rows, order)
  claim if map.can_load(rows) { map.can_load(shuffled) }
}

// A preview gives just the report or the refusal that the load does.
pub fn preview_agrees(
  edit map: AliasMap<Int, Int>,
  rows: List<Row<Int, Int>>,
  fold: fn(edit Int, take Int),
) -> Bool {
  claim result

  var previewed: Report<Int>? = none, loaded: Report<Int>? = none
  var preview_refusal: LoadRefusal<Int>? = none, load_refusal: LoadRefusal<Int>? = none
  { previewed = map.preview(rows) } catch refusal { preview_refusal = refusal }
  { loaded = map.load(rows, fold) } catch refusal { load_refusal = refusal }
  previewed == loaded and preview_refusal == load_refusal
}

// A map's rows always load into an empty map, which then has the same entries in the same order.
pub fn rows_rebuild(map: AliasMap<Int, Int>, fold: fn(edit Int, take Int)) -> ProofOnly<Bool>
    fails LoadRefusal<Int> {
  claim succeeds and result

  rows = (copy map).into_rows()
  var rebuilt = AliasMap<Int, Int>.new()
  spec empty = rebuilt
  spec given = rows
  proof map.rows_can_be_loaded(given, empty)
  rebuilt.load(rows, fold)
  proof map.rows_are_kept(given, empty, rebuilt)

  // The two maps have the same rows, so each mirrors the other.
  proof {
    map.same_rows_mirror(given, rebuilt)
    rebuilt.same_rows_mirror(given, map)
  }

  proof_only(map.is_mirrored_in(rebuilt) and rebuilt.is_mirrored_in(map))
}
