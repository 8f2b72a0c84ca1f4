# Notes

## Open questions
None.

## Rules that must always hold
1. A substitute never calls for a negative amount, for anything that I'm out of, or for what I've
   barred from that recipe.
2. I'm never told that a substitute is close when it isn't, and I'm told every oxide that's off.
3. If my shelf can make a close match that keeps my holds and bars, I get one.
4. What's shown as the simplest is a close match, and no close match that keeps my holds and bars
   has fewer new materials.
5. The closest is never further from my recipe than the simplest, beyond rounding and the pinches
   that are left out.
6. A held ingredient that's in stock keeps its share in every substitute that I'm shown.
7. A gum never makes up weight.
8. I'm told of every watched oxide that a substitute loses or gains, by the verdict or by the line
   below it.
9. The formula counts only what stays in the glaze after firing, and its fluxes total one.
10. My scale can show every batch weight, and they add up to the batch that I asked for.
11. On either screen, I'm told of every oxide that rounding the grams puts off.
12. Changing the step never changes a recipe.
13. My original recipe survives unless I choose to replace or delete it.
14. An analysis that I type is never saved as a sheet for the fired material unless I say yes.
15. My file is never half written, and never written over if it can't be read or someone else has
    changed it.

Weights in hundredths put two limits on rules 3 and 4. A match can be missed if it needs the last
thousandth of a tolerance, or if the recipe has so little flux that its formula totals over 50,000
moles.

## Other rules

### The formula and the verdict
- The fluxes are Li2O, Na2O, K2O, MgO, CaO, SrO, BaO, ZnO and PbO. B2O3 and the colorants aren't. A
  recipe with no flux has no formula and no substitute, and the screen says so.
- The formula, the verdict and what's lost or gained go by the parts, and not by the grams. A match
  is close if no oxide of the unity formula is further from the original than this:

  | Moles | Oxides |
  |-|-|
  | 0.1 | SiO2 |
  | 0.02 | Na2O, K2O, MgO, CaO, SrO, Al2O3, B2O3 |
  | 0.01 | Li2O, ZnO, P2O5, TiO2, ZrO2, SnO2 |
  | 0.005 | BaO, Fe2O3, MnO |
  | 0.002 | CuO, NiO |
  | 0.001 | PbO, CoO, Cr2O3 |

- The watched oxides are PbO, BaO, SnO2, MnO, CuO, NiO, CoO and Cr2O3. One is lost if the substitute's
  unrounded unity formula has less than half of the old moles, and gained if it has more than twice.
  A gum is lost if the old recipe has some and the substitute has none.
- Close match or not, these lines follow the verdict, each only if it has something to say:
  1. Na2O and K2O are both off, but their total matches.
  2. These watched oxides and gums are lost or gained, besides the oxides that the verdict names.
  3. These materials have a weight but come to no steps, so they're too little to weigh.
  4. Rounding the new grams puts these other oxides off from the old formula, or leaves no flux.

  The recipe has the last two for its own grams and formula, and only there are the old grams judged.
  At 80 by 24 none is cut short. Past eight rows the second and third scroll together, and Tab moves
  to them.

### The substitute
- A substitute matches the recipe as adjusted. A recipe that needs nothing that's out or barred is
  its own substitute, whatever its total.
- Of the close matches that a view allows, I get the one with the least sum of misses, though it may
  use all of a tolerance. With no close match, I get the recipe with the least sum. Each miss counts
  in its oxide's tolerances, with Na2O + K2O as one more, and ties go to the recipe that changes
  least. Only rounding and the pinches that are left out may cost anything.
- A substitute's usual total is the recipe's, but at least 100 and at most a million. If rounding to
  that would put a close match just off, some weights move by a few hundredths so that it fits.
  Failing that, it leaves the last hundredth of each tolerance unused, if that keeps the usual total
  and costs under a quarter of a tolerance. Otherwise it gets another total: one that suits its
  rounded fluxes, or one that's 10 to 10,000 times as large. A match that can't be close may lose less
  than one tolerance to rounding.
- A pinch is a new material under 0.5% of a substitute. It's left out if no other oxide goes off
  without it, and the usual total isn't lost. All that's left out may cost less than one tolerance.
- A material is new unless the adjusted recipe lists it, if only at a weight of 0. The simplest has
  up to two new materials, and may move or drop any ingredient that isn't held. If there's none, a
  line says so, and the closest is shown.
- A gum is never a new material, and unless it's held it keeps its proportion to the fluxes. Its ash
  counts in the formula, but a match that needs more or less gum isn't one that my shelf can make. So
  if all that's left of the recipe's fluxes is the ash of a gum that isn't held, there's no
  substitute, and the screen says that only gum has any flux.

### Holds and bars
- Only what the adjusted recipe lists can be held. It keeps the share that it has there, even if that
  costs a close match, and rounding moves it by under 0.01 parts. While it's out it's left out, and
  the hold waits. If the holds leave no recipe with flux, there's no substitute, and the screen names
  those in stock.
- A barred material keeps a row on the substitute's screen, even when there's no substitute. Holding
  clears a bar, and barring clears a hold.
- Holds and bars are saved with the recipe. `k` copies them, `u` and `s` leave them, and a recipe
  that's started empty has none. A hold goes when the adjusted recipe no longer lists its ingredient,
  and a bar goes when its material is deleted.

### Weighing
- Weights and batches go up to a million, in hundredths. Raising and lowering stop at the ends.
- A batch or a step is refused unless the batch is a whole number of steps. `g` works when there's no
  substitute too, since that screen may list the old grams.
- A batch weight has as many decimals as the step. Each is rounded down, and the steps left over go
  to those that lost most, or to the earlier of two.
- The old and new batches have the same dry weight, so they may fire to different weights. Those come
  from the parts, in tenths of a gram at any step.
- No list cuts a name or a figure short. A name with no room beside its weights goes above them.

### Materials, recipes and the file
- A material is in stock or out, with no amount, and that goes for every recipe. The less common
  starter materials begin as out.
- Only the 22 oxides in src/oxide.stet can be entered. Fluorine and sulfur go in with the LOI.
- An analysis has to total 97 to 103 with its LOI, and is used as typed. One that's been saved over
  can't be got back.
- If its oxides alone total 99 to 101 and the LOI takes it past 101, it's a sheet for the fired
  material, and the oxides are read as shares of that. Saving one asks first, and says what percent
  would burn away. `n` or Esc goes back to the form as it was typed. A name that's blank or taken is
  refused before that, and opening a file asks nothing.
- `k` keeps a recipe as a new one whether it's adjusted or not. Any adjustments stay on the old one
  too, until they're undone.
- A new recipe gets its original at `s`, which doesn't ask first. Until then the screen says so, `u`
  is refused, and `d` drops an ingredient without asking.
- The open recipe can't be deleted, nor can a material that a recipe uses. Names can't be changed,
  and a new one can't differ from another only in case.
- The step and the choice of closest or simplest are saved, and go for every recipe. They begin as
  0.01 g and the closest. An older file opens with those, and with no holds or bars. Once it's been
  saved, older versions of the program can't read it.
- The file is made at the first change. While it can't be saved, as when another copy has changed
  it, the screen says so. If that lasts until the end, the work is printed and the exit code is 1.
