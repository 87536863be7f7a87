// Tidies up a pantry whose ingredients go by several names. Each value is the grams in stock.
import aliasmap { AliasMap, Part }

fn show(pantry: AliasMap<Text, Int>, name: Str) {
  answer = match pantry.lookup(name) {
    :found(entry, role) => "{entry.value} g of {entry.key}, by its {role.name}"
    :ambiguous(entries) => "do you mean {entries.map(entry => entry.key).join(" or ")}?"
    :missing => "not in the pantry"
  }

  Console.print("  {name}: {answer}")
}

fn main() {
  var pantry = AliasMap<Text, Int>.new()
  pantry.insert("scallion", 120)
  pantry.add_alias("scallion", "green onion")
  pantry.insert("spring onion", 80)
  pantry.insert("coriander", 70)
  pantry.add_alias("coriander", "cilantro")
  for name in ["scallion", "spring onion"] { pantry.add_nickname(name, "onion") }

  Console.print("At first")
  for name in ["green onion", "onion", "leek"] { show(pantry, name) }

  Console.print("The two onions are the same thing")
  pantry.merge("scallion", "spring onion", (kept, absorbed) => kept + absorbed)
  pantry.promote("green onion")
  for name in ["spring onion", "onion"] { show(pantry, name) }

  Console.print("Coriander's seeds and leaves are not")
  pantry.add_nickname("coriander", "dhania")
  pantry.split("coriander", [
    Part { key: "coriander", names: ["dhania"], value: 20 },
    Part { key: "cilantro", names: ["dhania"], value: 50 },
  ])
  for name in ["cilantro", "dhania"] { show(pantry, name) }

  Console.print("A real onion arrives, and the cilantro runs out")
  pantry.insert("onion", 300)
  pantry.remove("cilantro")
  for name in ["onion", "cilantro", "dhania"] { show(pantry, name) }

  pantry.add_alias("onion", "scallion") catch refusal { Console.print("Refused: {refusal}") }
}
