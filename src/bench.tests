import ./samples { leach, mix_of }

test "adjustments leave the original as it was, and can be undone" {
  var bench = Bench.starter()
  bench.set_weight("Silica", 35)
  bench.set_weight("Talc", 5)
  bench.remove_ingredient("Whiting")
  expect bench.recipe().current().keys() == ["Potash feldspar", "Silica", "Kaolin", "Talc"]
  expect bench.recipe().current()["Silica"] == 35 and bench.recipe().original == leach()

  bench.undo_adjustments()
  expect bench.recipe() == Recipe { original: leach() }
}

test "a weight that's put back is no longer an adjustment" {
  var bench = Bench.starter()
  bench.set_weight("Silica", 31)
  bench.set_weight("Silica", 30)
  expect bench.recipe().adjusted is none
}

test "replacing the original drops the adjustments too" {
  var bench = Bench.starter()
  bench.set_weight("Silica", 31)
  bench.replace_original(mix_of([("Talc", 1)]))
  expect bench.recipe() == Recipe { original: mix_of([("Talc", 1)]) }
}

test "a new recipe can't take another's name" {
  var bench = Bench.starter()
  expect bench.add_recipe(each("Leach 4321", " leach 4321 "), Map()) fails :name_taken
  expect bench.add_recipe("  ", Map()) fails :blank_name
  expect bench == Bench.starter()

  bench.add_recipe(" Tenmoku ", Map())
  expect bench.open == "Tenmoku" and bench.recipes.keys() == ["Leach 4321", "Tenmoku"]
}

test "any recipe but the open one can be deleted" {
  var bench = Bench.starter()
  bench.add_recipe("Tenmoku", Map())
  expect bench.delete_recipe("Tenmoku") fails :recipe_open

  bench.open_recipe("Leach 4321")
  bench.delete_recipe("Tenmoku")
  expect bench == Bench.starter()
}

test "a material runs out and comes back" {
  var bench = Bench.starter()
  bench.toggle_out("Whiting")
  expect bench.shelf["Whiting"].is_out
  bench.toggle_out("Whiting")
  expect bench == Bench.starter()
}

test "a bar changes no weight, and outlasts undoing and replacing" {
  var bench = Bench.starter()
  bench.toggle_steer("Whiting", :barred)
  expect bench.recipe()
    == Recipe { original: leach(), steers: Map.of_pairs([("Whiting", :barred)]) }

  bench.remove_ingredient("Whiting")
  bench.undo_adjustments()
  bench.replace_original(mix_of([("Talc", 1)]))
  expect bench.recipe().steers.keys() == ["Whiting"]

  bench.toggle_steer("Whiting", :barred)
  expect bench.recipe().steers.is_empty()
}

test "a deleted material takes its bars from every recipe" {
  var bench = Bench.starter()
  for name in ["Talc", "Zircon"] { bench.toggle_steer(name, :barred) }
  bench.add_recipe("Second", leach(), bench.recipe().steers)
  bench.delete_material("Talc")
  expect bench.recipes.all((_, recipe) => recipe.steers.keys() == ["Zircon"])
}

test "holding clears a bar, and barring clears a hold" {
  var bench = Bench.starter()
  for steer in [Steer.barred, :held, :barred] {
    bench.toggle_steer("Kaolin", steer)
    expect bench.recipe() == Recipe { original: leach(), steers: Map.of_pairs([("Kaolin", steer)]) }
  }
}

test "a material that the recipe doesn't list can't be held, and keeps its bar" {
  var bench = Bench.starter()
  bench.remove_ingredient("Kaolin")
  name = each("Kaolin", "Talc")
  bench.toggle_steer(name, :barred)
  expect bench.toggle_steer(name, :held) fails :not_listed
  expect bench.recipe().steers.values() == [:barred]
}

test "a hold goes just when the recipe no longer lists its ingredient" {
  var bench = Bench.starter()
  bench.set_weight("Talc", 5)
  for name in ["Talc", "Kaolin"] { bench.toggle_steer(name, :held) }
  bench.set_weight("Talc", 0)
  expect bench.recipe().steers.size == 2

  match each(0..4) {
    0 => bench.remove_ingredient("Talc")
    1 => bench.undo_adjustments()
    2 => bench.replace_original(leach())
    else => bench.add_recipe("Second", leach(), bench.recipe().steers)
  }

  expect bench.recipe().steers.keys() == ["Kaolin"]
}
