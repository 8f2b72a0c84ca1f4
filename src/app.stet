// The state of the interface, and what the user can do to it. This module knows nothing about how
// it's drawn.
import ./bench { Bench }
import ./mix { Amount, Mix, Weight, max_amount }

// `row` is the selected ingredient. `notice` is shown until the next key, and `save_problem`
// until a save succeeds.
pub data App { bench: Bench, row: Size = 0, notice: Text = "", save_problem: Text? = none }

pub fn App.weights(self) -> Mix { @bench.recipe().current() }

pub fn App.selected_ingredient(self) -> Text? { @weights().keys().get(@row) }

// Raises or lowers the selected ingredient. Holding the key down stops at the end of the range.
pub fn App.nudge(edit self, step: Amount) {
  name = @selected_ingredient() else return
  weight: Weight = (@weights()[name] + step).clamp(0, max_amount)
  @bench.set_weight(name, weight)
}

pub fn App.remove_ingredient(edit self) {
  name = @selected_ingredient() else return
  @bench.remove_ingredient(name)
  @notice = "Removed {name}."
}
