// All that the potter keeps: her shelf, her recipes, her batch, her scale's step and her choice of
// substitute.
import json { Json }
import unicode
import ./analysis { Analysis }
import ./material { Material, Shelf, starter_shelf }
import ./mix { Batch, Mix, Weight, in_grams }
import ./scale { Step, can_show }
import ./steering { Aim, Steer, Steers }

// Her changes go in `adjusted`, so that she can always go back to the original.
pub data Recipe { original: Mix, adjusted: Mix? = none, steers: Steers = Map() }

pub fn Recipe.current(self) -> Mix { @adjusted else @original }

// A recipe that's being typed in has no original yet. All of its weights are in `adjusted`.
pub fn Recipe.is_new(self) -> Bool { @original.is_empty() }

// A hold goes when its ingredient does.
fn steers_for(weights: Mix, take steers: Steers) -> Steers {
  var kept = steers
  kept.retain((name, steer) => steer is :barred or weights.has(name))
  kept
}

// `open` names the recipe that's on the screen.
pub type Bench {
  pub readonly open: Text,
  pub readonly batch: Batch,
  pub readonly step: Step = 0.01,
  pub aim: Aim = :closest,
  pub readonly recipes: Map<Text, Recipe>,
  pub readonly shelf: Shelf,
}
  claim @recipes.has(@open), "the open recipe isn't among the recipes"
  // Every ingredient has an analysis.
  claim every _, recipe in @recipes { describes_recipe(@shelf, recipe) },
    "a recipe names a material that isn't under shelf"
  // The batch stays a whole number of steps.
  claim every method {
    if can_show(old @step, old @batch) { can_show(@step, @batch) }
  }
  // An original recipe survives everything but being replaced or deleted.
  claim every method except [replace_original, delete_recipe] {
    every name, recipe in old @recipes {
      @recipes.get(name) is some(kept) and identical(kept.original, recipe.original)
    }
  }
  // A recipe with no original yet is her only copy. Its weights survive everything but those two,
  // and a change to one of its ingredients.
  claim every method except [
    replace_original,
    delete_recipe,
    set_weight,
    remove_ingredient,
    adjust,
  ] {
    every name, recipe in old @recipes {
      not recipe.original.is_empty()
        or (@recipes.get(name) is some(kept)
          and identical(kept.original, recipe.original)
          and identical(kept.adjusted, recipe.adjusted))
    }
  }
  // Only these two put an analysis on the shelf.
  claim every method except [add_material, set_analysis] {
    every name, material in @shelf {
      (old @shelf).get(name) is some(earlier) and identical(earlier.analysis, material.analysis)
    }
  }

pub Bench is Json { is_saved = true }

pub table Refusal | message: Str {
  blank_name      | "It needs a name."
  name_taken      | "That name is taken."
  recipe_open     | "That recipe is open. Open another one first."
  material_used   | "A recipe uses that material. You can mark it as out."
  no_original     | "There's no original to go back to."
  not_listed      | "Only an ingredient of the recipe can be held."
}

// A batch that isn't a whole number of steps. No weights that her scale can show add up to it.
pub data UnevenBatch { batch: Batch, step: Step }

pub UnevenBatch is Shown {
  fn text(self) -> Text {
    "A batch of {in_grams(@batch)} can't be weighed in steps of {in_grams(@step)}."
  }
}

pub fn describes(shelf: Shelf, weights: Mix) -> Bool {
  every name, _ in weights { shelf.has(name) }
}

fn describes_recipe(shelf: Shelf, recipe: Recipe) -> Bool {
  describes(shelf, recipe.original)
    and (if recipe.adjusted is some(weights) { describes(shelf, weights) } else { true })
}

// Whether a recipe bars a material that isn't on the shelf, or holds one that it doesn't list.
pub fn Bench.has_stray_steer(self) -> Bool {
  @recipes.any((_, recipe) => recipe.steers.any((name, steer) => match steer {
    :held => not recipe.current().has(name)
    :barred => not @shelf.has(name)
  }))
}

// A bench with the starter materials, and a classic recipe to try them on.
pub fn Bench.starter() -> Bench {
  shelf = starter_shelf()
  original: Mix =
    Map.of_pairs([("Potash feldspar", 40), ("Silica", 30), ("Whiting", 20), ("Kaolin", 10)])
  if not describes(shelf, original) { panic("the starter recipe uses starter materials") }

  var recipes = Map<Text, Recipe>()
  recipes["Leach 4321"] = Recipe { original }
  Bench { open: "Leach 4321", batch: 1000, recipes, shelf }
}

pub fn Bench.recipe(self) -> read Recipe { @recipes[@open] }

// The grams to weigh out of each material for her batch. It's empty if the mix weighs nothing.
pub fn Bench.grams_of(self, weights: Mix) -> Mix {
  grams = mix.batch_weights(weights, @batch, @step) else return Map()
  var by_name: Mix = Map()
  for at, name in weights.keys() { by_name[name] = Weight(grams[at]) }
  by_name
}

pub fn Bench.set_weighing(edit self, batch: Batch, step: Step) {
  claim fails == (batch.units % step.units != 0)
  claim if fails { identical(self, old self) } else { @batch == batch and @step == step }
  claim identical(self, Bench { ..old self, batch: @batch, step: @step })

  if not can_show(step, batch) { fail UnevenBatch { batch, step } }
  (@batch, @step) = (batch, step)
}

// Sets an ingredient's weight in the open recipe, and adds it if it's new there.
pub fn Bench.set_weight(edit self, material: Str, weight: Weight) {
  require @shelf.has(material)

  var weights = @recipe().current()
  weights[material] = weight
  @adjust(weights)
}

pub fn Bench.remove_ingredient(edit self, material: Str) {
  var weights = @recipe().current()
  weights.retain((name, _) => name != material)
  @adjust(weights)
}

pub fn Bench.undo_adjustments(edit self) {
  if @recipe().is_new() { fail Refusal.no_original }
  edit recipe = @recipes[@open]
  recipe.adjusted = none
  recipe.steers = steers_for(recipe.original, recipe.steers)
}

fn Bench.adjust(edit self, take weights: Mix) {
  proved require describes(@shelf, weights)

  edit recipe = @recipes[@open]
  recipe.steers = steers_for(weights, recipe.steers)
  recipe.adjusted = if weights == recipe.original { none } else { weights }
}

// Holds or bars a material in the open recipe, in place of the other. If it's so already, that
// ends.
pub fn Bench.toggle_steer(edit self, material: Str, steer: Steer) {
  require @shelf.has(material)
  claim identical(@shelf, old @shelf) and identical(@recipe().current(), old @recipe().current())
  claim every name, recipe in old @recipes {
    name == old @open or (@recipes.get(name) is some(kept) and identical(kept, recipe))
  }

  if steer is :held and not @recipe().current().has(material) { fail Refusal.not_listed }
  edit steers = @recipes[@open].steers
  if steers.get(material) == steer {
    _ = steers.swap_remove(material)
  } else {
    steers[material] = steer
  }
}

// Makes these weights the open recipe's original, in place of the old one and its adjustments.
pub fn Bench.replace_original(edit self, take weights: Mix) {
  require describes(@shelf, weights)
  claim identical(@recipe().original, old weights) and @recipe().adjusted is none
  claim every name, recipe in old @recipes {
    name == old @open or (@recipes.get(name) is some(kept) and identical(kept, recipe))
  }

  steers = steers_for(weights, @recipe().steers)
  @recipes[@open] = Recipe { original: weights, steers }
}

// Adds a recipe beside the others, and opens it.
pub fn Bench.add_recipe(edit self, typed_name: Str, take weights: Mix, steers: Steers = Map()) {
  require describes(@shelf, weights)

  name = new_name(typed_name, @recipes.keys())

  // `new_name` has ruled this out, but the original's safety shouldn't rest on how it compares.
  if @recipes.has(name) { fail Refusal.name_taken }
  @recipes[name] = Recipe { original: weights, steers: steers_for(weights, steers) }
  @open = name
}

pub fn Bench.open_recipe(edit self, name: Str) {
  require @recipes.has(name)

  @open = name
}

pub fn Bench.delete_recipe(edit self, name: Str) {
  claim if name == old @open {
    fails and @recipes.has(name)
  } else {
    succeeds and not @recipes.has(name)
  }

  claim every other, recipe in old @recipes {
    other == name or (@recipes.get(other) is some(kept) and identical(kept, recipe))
  }

  if name == @open { fail Refusal.recipe_open }
  @recipes.retain((other, _) => other != name)
}

pub fn Bench.toggle_out(edit self, material: Str) {
  @shelf[material].is_out = not @shelf[material].is_out
}

pub fn Bench.new_material_name(self, typed_name: Str) -> Text {
  new_name(typed_name, @shelf.keys())
}

pub fn Bench.add_material(edit self, typed_name: Str, take supplied: Analysis) {
  name = @new_material_name(typed_name)
  @shelf[name] = Material { analysis: supplied }
}

// A new analysis is no longer that of the material's ideal formula.
pub fn Bench.set_analysis(edit self, material: Str, take supplied: Analysis) {
  edit entry = @shelf[material]
  if supplied != entry.analysis {
    entry = Material { analysis: supplied, is_out: entry.is_out }
  }
}

pub fn Bench.delete_material(edit self, material: Str) {
  if @recipes.any((_, recipe) => recipe.original.has(material) or recipe.current().has(material)) {
    fail Refusal.material_used
  }

  for name in @recipes.keys() { _ = @recipes[name].steers.swap_remove(material) }
  @shelf.retain((name, _) => name != material)
}

// Names that differ only in case, or in the spaces around them, count as the same.
fn new_name(typed: Str, taken: [Text]) -> Text {
  name = unicode.trim(typed)
  if name.is_empty() { fail Refusal.blank_name }
  key = unicode.name_key(name)
  if taken.any(other => unicode.name_key(other) == key) { fail Refusal.name_taken }
  name
}
