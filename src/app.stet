// The state of the interface, and what the user can do to it. This module knows nothing about how
// it's drawn.
import ./analysis { Analysis }
import ./analysis_form { AnalysisForm }
import ./bench { Bench }
import ./closest
import ./mix { Amount, Batch, Mix, Weight, max_amount }
import ./scale { Step }
import ./simplest
import ./steering { Steer, Steers }
import ./substitute { Obstacle, Substitute }
import ./typing { as_decimal }

pub type Screen = recipe | substitute(Proposal) | shelf | recipes
pub type Proposal = found(Substitute) | blocked(Obstacle)

// What a dialog asks, along with what the answer will apply to.
pub type Question =
  | weight(Text)
  | batch
  | step
  | new_recipe(Mix, Steers)
  | replace(Mix)
  | delete_recipe(Text)
  | delete_material(Text)
  // The form stays open below this one.
  | fired_sheet(AnalysisForm, Analysis)

pub data App {
  bench: Bench,
  screen: Screen = :recipe,
  // The selected row of each screen.
  row: Size = 0,
  proposal_row: Size = 0,
  shelf_row: Size = 0,
  recipes_row: Size = 0,
  question: Question? = none,
  // The answer so far.
  typed: Text = "",
  form: AnalysisForm? = none,
  // These two are shown until the next key. A complaint says why an answer or a form was refused.
  complaint: Text = "",
  notice: Text = "",
  // This is shown until a save succeeds.
  save_problem: Text? = none,
}

// Whether every recipe that had an original still has it.
pub spec fn keeps_originals(earlier: Bench, now: Bench) -> Bool {
  every name, recipe in earlier.recipes {
    recipe.original.is_empty()
      or (now.recipes.get(name) is some(kept) and identical(kept.original, recipe.original))
  }
}

pub fn App.weights(self) -> Mix { @bench.recipe().current() }

pub fn App.steers(self) -> read Steers { @bench.recipe().steers }

pub fn App.selected_ingredient(self) -> Text? { @weights().keys().get(@row) }

// Raises or lowers the selected ingredient. Holding the key down stops at the end of the range.
pub fn App.nudge(edit self, step: Amount) {
  claim keeps_originals(old @bench, @bench)

  name = @selected_ingredient() else return
  weight: Weight = (@weights()[name] + step).clamp(0, max_amount)
  @bench.set_weight(name, weight)
}

pub fn App.remove_ingredient(edit self) {
  claim keeps_originals(old @bench, @bench)

  name = @selected_ingredient() else return
  @bench.remove_ingredient(name)
  @notice = "Removed {name}."
}

pub fn App.undo_adjustments(edit self) {
  claim keeps_originals(old @bench, @bench)

  @bench.undo_adjustments() catch refusal { @notice = refusal.message }
}

pub fn App.toggle_out(edit self, name: Str) {
  claim keeps_originals(old @bench, @bench)

  @bench.toggle_out(name)
  @notice = if @bench.shelf[name].is_out {
    "{name} is out."
  } else {
    "{name} is back on the shelf."
  }
}

pub fn App.toggle_steer(edit self, name: Str, steer: Steer) {
  claim keeps_originals(old @bench, @bench)

  @bench.toggle_steer(name, steer) catch refusal {
    @notice = refusal.message
    return
  }

  @notice = match (steer, @steers().has(name)) {
    (:held, true) => "{name} is held at its share."
    (:held, false) => "{name} is released."
    (:barred, true) => "{name} is barred from this recipe's substitutes."
    (:barred, false) => "{name} is allowed again."
  }
}

// Call this again if the shelf or the steering changes while the substitute is on the screen.
pub fn App.find_substitute(edit self) {
  claim identical(@bench, old @bench)
  claim if @screen is :substitute(:found(found)) {
    substitute.is_sound(found, @weights(), @bench.shelf, @steers())
  }

  proposal = Proposal.found(match @bench.aim {
    :closest => closest.find(@weights(), @bench.shelf, @steers())
    :simplest => simplest.find(@weights(), @bench.shelf, @steers())
  }) catch obstacle {
    Proposal.blocked(obstacle)
  }

  if @screen is not :substitute(_) { @proposal_row = 0 }
  @screen = :substitute(proposal)
}

pub fn App.list_recipes(edit self) {
  @recipes_row = @bench.recipes.keys().find(@bench.open) else panic("the open recipe is there")
  @screen = :recipes
}

pub fn App.open_recipe(edit self, name: Str) {
  @bench.open_recipe(name)
  @row = 0
  @screen = :recipe
}

// Makes the adjustments the original. A new recipe has no original to lose, so it isn't asked
// about.
pub fn App.save_over_original(edit self) {
  claim keeps_originals(old @bench, @bench)

  if @bench.recipe().is_new() {
    // allow(slow-guard): a recipe is short, and this runs once for each key.
    @bench.replace_original(@weights())
  } else {
    @ask(:replace(@weights()))
  }
}

pub fn App.ask(edit self, take question: Question) {
  @question = question
  @typed.clear()
}

// Acts on what's been typed, or on a yes. An answer that's refused leaves the question open.
pub fn App.answer(edit self) {
  claim keeps_originals(old @bench, @bench)
    or old @question is some(:replace(_) | :delete_recipe(_))

  // Setting the step changes no recipe, nor the shelf, the batch or the substitute that's shown.
  claim if old @question is some(:step) {
    identical(@bench.recipes, old @bench.recipes)
      and identical(@bench.shelf, old @bench.shelf)
      and @bench.batch == old @bench.batch
      and identical(@screen, old @screen)
  }

  question = @question else return
  match question {
    :weight(name) => {
      weight = read_weight(@typed) else return @refuse("Type a number from 0 to {amount_limit()}.")
      @bench.set_weight(name, weight)
      @row = @weights().keys().find(name) else panic("it has just been set")
      @screen = :recipe
    }
    :batch => {
      batch = read_batch(@typed) else return @refuse("Type a number from 0.01 to {amount_limit()}.")
      @bench.set_weighing(batch, @bench.step) catch uneven {
        return @refuse("{uneven} Type another batch, or change the step first.")
      }
    }
    :step => {
      step = read_step(@typed) else return @refuse("Type 0.01, 0.1, 0.5, 1, 2 or 5.")
      @bench.set_weighing(@bench.batch, step) catch uneven {
        return @refuse("{uneven} Type another step, or change the batch first.")
      }
    }
    :new_recipe(weights, steers) => {
      // allow(slow-guard): a recipe is short, and this runs once for each answer.
      @bench.add_recipe(@typed, weights, steers) catch refusal { return @refuse(refusal.message) }
      @screen = :recipe
    }
    :replace(weights) => {
      // allow(slow-guard): a recipe is short, and this runs once for each answer.
      @bench.replace_original(weights)
      @screen = :recipe
      @notice = "Replaced {@bench.open}."
    }
    :delete_recipe(name) => @bench.delete_recipe(name) catch refusal { @notice = refusal.message }
    :delete_material(name) => @bench.delete_material(name) catch refusal {
      @notice = refusal.message
    }
    :fired_sheet(form, supplied) => @save_form(form, supplied)
  }

  @question = none
}

// A form that's refused stays open. A sheet for the fired material is asked about first, since a
// slip such as an LOI of 30 for .30 looks just like one.
pub fn App.submit_form(edit self) {
  claim keeps_originals(old @bench, @bench)

  form = @form else return

  // The form shows what's wrong with its numbers all the time.
  supplied = form.read() catch _ { return @refuse("Correct that first.") }
  if form.is_new {
    _ = @bench.new_material_name(form.name) catch refusal { return @refuse(refusal.message) }
  }

  match supplied.basis() {
    :raw => @save_form(form, supplied)
    :fired => @ask(:fired_sheet(form, supplied))
  }
}

fn App.save_form(edit self, form: AnalysisForm, supplied: Analysis) {
  claim keeps_originals(old @bench, @bench)

  if form.is_new {
    @bench.add_material(form.name, supplied) catch refusal { return @refuse(refusal.message) }
    @shelf_row = @bench.shelf.size - 1
  } else {
    @bench.set_analysis(form.name, supplied)
  }

  @form = none
}

fn App.refuse(edit self, complaint: Str) { @complaint = complaint }

fn amount_limit() -> Text {
  "{max_amount.text().without_trailing_zeros()}, with up to two decimals"
}

fn read_weight(typed: Str) -> Weight? { Weight.of(try Amount.read(as_decimal(typed))) }

fn read_batch(typed: Str) -> Batch? { Batch.of(try Amount.read(as_decimal(typed))) }

fn read_step(typed: Str) -> Step? { Step.of(try Amount.read(as_decimal(typed))) }
