#!/bin/sh
# Releases a program that makes every call, with names that hold values and with values that can't
# be copied. A release checks generic code again for each importer, so it can fail while the
# package's proof and the importer's both pass.
. test/helpers/importer.sh

new_importer

# This `must` line needs the package's claims, so the release has to prove those for these types.
cat > src/stock.stet <<'END'
must not panic

import local/aliasmap { AliasMap }

pub type Name = word(Text) | code(Int)

// This can't be copied, so the package has to move or lend it.
pub unique type Stock { pub grams: Int }

pub fn describe(pantry: AliasMap<Name, Stock>, name: Name) -> Text {
  :found(entry, role) = pantry.lookup(name) else return "not found"
  "{entry.value.grams} g by its {role.name}"
}
END

cat > src/main.stet <<'END'
must only panic explicitly

import local/aliasmap { AliasMap, Part, Row }

import ./stock { Name, Stock, describe }

data TooHeavy {}

fn pooled(kept: Stock, absorbed: Stock) -> Stock {
  Stock { grams: kept.grams.checked_add(absorbed.grams) else fail TooHeavy {} }
}

fn keep_heavier(edit kept: Stock, take absorbed: Stock) {
  if absorbed.grams > kept.grams { kept = absorbed }
}

fn main() {
  var pantry = AliasMap<Name, Stock>.new()
  pantry.insert(:word("salt"), Stock { grams: 1 })
  pantry.insert(:word("halite"), Stock { grams: 2 })
  pantry.add_alias(:word("salt"), :code(7))
  pantry.add_nickname(:code(7), :word("s"))
  pantry.promote(:code(7))
  pantry.value(:word("s")).grams = 10
  pantry.remove_name(:word("s"), :word("salt"))
  pantry.merge(:word("s"), :word("halite"), pooled)
  Console.print(describe(pantry, :word("halite")))

  pantry.insert(:word("sea salt"), Stock { grams: 30 })
  pantry.merge_in_place(:word("s"), :word("sea salt"), keep_heavier)
  Console.print(describe(pantry, :word("sea salt")))

  _ = pantry.split(:code(7), [
    Part { key: :code(8), names: [:code(7), :word("sea salt")], value: Stock { grams: 4 } },
    Part { key: :word("halite"), names: [:word("s")], value: Stock { grams: 8 } },
  ])
  _ = pantry.remove(:word("s")) catch :only_nickname(_, _) { Console.print("only a nickname") }
  Console.print("{pantry.remove(:word("halite")).value.grams} g removed")
  Console.print("{pantry.size()} left: {pantry.entries().map(entry => entry.value.grams)}")

  var shop = AliasMap<Name, Stock>.new()
  shop.load([
    Row { key: :code(9), aliases: [:code(7)], value: Stock { grams: 50 } },
    Row { key: :word("sugar"), nicknames: [:word("s")], value: Stock { grams: 60 } },
  ], keep_heavier)
  rows = shop.into_rows()
  previewed = pantry.preview(rows)
  Console.print("as previewed: {pantry.load(rows, keep_heavier) == previewed}")
  Console.print(describe(pantry, :code(8)))
  Console.print(describe(pantry, :word("s")))

  _ = pantry.split(:word("sugar"), [
    Part { key: :word("cane"), names: [:word("sugar"), :word("s")], value: Stock { grams: 20 } },
    Part { key: :word("beet"), names: [:word("sugar")], value: Stock { grams: 40 } },
  ])
  if pantry.lookup(:word("sugar")) is :ambiguous(sugars) {
    Console.print("shared by {sugars.map(entry => entry.value.grams)}")
  }
}
END

stet prove --thorough
expect_release \
  '12 g by its alias' \
  '30 g by its alias' \
  'only a nickname' \
  '8 g removed' \
  '1 left: [4]' \
  'as previewed: true' \
  '50 g by its key' \
  '60 g by its nickname' \
  'shared by [20, 40]'
