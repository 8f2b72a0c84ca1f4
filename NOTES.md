# Notes

## Open questions
None.

## Rules that must always hold
1. A substitute never calls for a negative amount, or for anything that I'm out of.
2. I'm never told that a substitute is close when it isn't, and I'm told every oxide that's off.
3. If my shelf can make a close match that keeps my holds and bars, I get one.
4. My original recipe survives unless I choose to replace or delete it.
5. The formula counts only what stays in the glaze after firing, and its fluxes total one.
6. The batch weights add up to the batch that I asked for.
7. My file is never half written, and never written over if it can't be read or someone else has
   changed it.
8. I'm told of every watched oxide that a substitute loses or gains, by the verdict or by the line
   below it.
9. An analysis that I type is never saved as a sheet for the fired material unless I say yes.
10. A substitute never calls for what I've barred from that recipe.
11. A held ingredient that's in stock keeps its share in every substitute that I'm shown.
12. What's shown as the simplest is a close match, and no close match that keeps my holds and bars
    has fewer new materials.
13. Every batch weight that I'm shown is one that my scale can show.
14. Changing the step never changes a recipe.
15. On either screen, I'm told of every oxide that rounding the grams puts off.
16. A gum never makes up weight.
17. The closest is never further from my recipe than the simplest, beyond rounding and the pinches
    that are left out.

## Other rules
- The fluxes are Li2O, Na2O, K2O, MgO, CaO, SrO, BaO, ZnO and PbO. B2O3 and the colorants aren't.
- A match is close if no oxide of the unity formula is further from the original than this:

  | Moles | Oxides |
  |-|-|
  | 0.1 | SiO2 |
  | 0.02 | Na2O, K2O, MgO, CaO, SrO, Al2O3, B2O3 |
  | 0.01 | Li2O, ZnO, P2O5, TiO2, ZrO2, SnO2 |
  | 0.005 | BaO, Fe2O3, MnO |
  | 0.002 | CuO, NiO |
  | 0.001 | PbO, CoO, Cr2O3 |

- Soda and potash are judged apart. When both are off but their total matches, a line says so.
- Only the fired chemistry decides the verdict, so a close match may have no clay.
- The watched oxides are PbO, BaO, SnO2, MnO, CuO, NiO, CoO and Cr2O3. One is lost if the substitute's
  unrounded unity formula has less than half of the old moles, and gained if it has more than twice.
- Close match or not, a line below the verdict names each watched oxide that's lost or gained, unless
  the verdict names it as off. It also names as lost each gum, if the old recipe has some and the
  substitute has none. With nothing to name there's no line.
- The next line names each material of a substitute whose new grams come to no steps as too little
  to weigh. That doesn't change the verdict. At 80 by 24 nothing in these two lines is cut short.
  Past eight rows they scroll together, and Tab moves to them.
- The recipe has that line too, for each ingredient that has a weight but comes to no steps.
- `g` works when there's no substitute too, since that screen may list the old grams.
- The scale's step is 0.01, 0.1, 0.5, 1, 2 or 5 g. It's saved, goes for every recipe, and begins as
  0.01, in older files too. The parts, the formulas and the choice of substitute don't depend on it.
- A batch weight is less than one step from its exact share, and has as many decimals as the step.
  Each is rounded down, and the steps left over go to those that lost most, or to the earlier of two.
  What a batch fires to isn't weighed out, so it's from the parts, in tenths of a gram at any step.
- A recipe with no flux has no formula and no substitute, and the screen says so.
- An analysis has to total 97 to 103 with its LOI, and is used as typed. If its oxides alone total 99
  to 101 and the LOI takes it past 101, the oxides are read as shares of the fired material.
- Saving such a sheet asks first, and says what percent would burn away. Only `y` saves it, and `n`
  or Esc goes back to the form as it was typed. A name that's blank or taken is refused before that.
  Opening a file asks nothing.
- An analysis that's been saved over can't be got back.
- Only the 22 oxides in src/oxide.stet can be entered. Fluorine and sulfur go in with the LOI.
- The closest recipe has the least sum of misses, each counted in its oxide's tolerances, with
  Na2O + K2O as one more. But a close match is preferred to a nearer one that has an oxide off, and
  ties go to the recipe that changes least.
- Of the close matches that a view allows, I get the one with the least sum, though it may use all of
  a tolerance. Only rounding and the pinches that are left out may cost anything.
- If rounding would put such a match just off, some weights move by a few hundredths so that it fits.
  Failing that, it may leave the last hundredth of each tolerance unused, if that keeps the usual total
  and costs under a quarter of a tolerance.
- Weights in hundredths put two limits on rules 3 and 12. A match can be missed if it needs the last
  thousandth of a tolerance, or if the recipe has so little flux that its formula totals over 50,000
  moles.
- A new material under 0.5% of a substitute is left out if no other oxide goes off without it, and
  the usual total isn't lost. All that's left out may cost less than one tolerance.
- A substitute matches the recipe as adjusted. It has the same total, but at least 100 and at most
  a million, and its batch has the same dry weight, so the two may fire to different weights.
- A recipe that needs nothing that's out or barred is its own substitute, whatever its total.
- If rounding to the usual total would still spoil the match, a substitute gets another: one that
  suits its rounded fluxes, or one that's 10 to 10,000 times as large. A match that can't be close may
  lose less than one tolerance to rounding.
- The verdict is on a substitute's weights. If rounding its new grams to the scale's step puts any
  other oxide off from the old formula, a line below the verdict names it, or says that the flux
  rounds to nothing. The recipe has the same line for its own grams and formula, below any about too
  little to weigh. That's the only place where the old grams are judged.
- A held ingredient has the same share of a substitute's total as of the adjusted recipe's, even if
  that costs a close match. It's solved for exactly, and rounding moves it by under 0.01 parts. Only
  what the adjusted recipe lists can be held. While it's out it's left out, and the hold waits.
- A gum is any material with an LOI of 80 or more. It's never a new material, and unless it's held it
  keeps its proportion to the fluxes. Its ash counts in the formula, but a match that needs more or
  less gum isn't one that my shelf can make. So if all that's left of the recipe's fluxes is the ash
  of a gum that isn't held, there's no substitute, and the screen says that only gum has any flux.
- If the holds leave no recipe with flux, there's no substitute, and the screen names those in stock.
- A barred material is out for that recipe's substitutes alone, and keeps a row on their screen, even
  when there's no substitute. Holding clears a bar, and barring clears a hold.
- Holds and bars are saved with the recipe, and change none of its weights. `k` copies them, `u` and
  `s` leave them, and a recipe that's started empty has none. A hold goes when the adjusted recipe no
  longer lists its ingredient, and a bar goes when its material is deleted. Older files have none.
- A material is new unless the adjusted recipe lists it, if only at a weight of 0. The simplest is a
  close match with the fewest new materials, up to two, and the closest of those. If there's none, a
  line says so, and the closest is shown. It may move or drop any ingredient that isn't held.
- The choice of closest or simplest is saved, goes for every recipe, and begins as the closest.
- Weights and batches go up to a million, in hundredths. Raising and lowering stop at the ends.
- No list cuts a name or a figure short. A name with no room beside its weights goes above them.
- A material is in stock or out, with no amount, and that goes for every recipe. The less common
  starter materials begin as out.
- `k` keeps a recipe as a new one whether it's adjusted or not. Any adjustments stay on the old one
  too, until they're undone.
- A new recipe gets its original at `s`, which doesn't ask first. Until then the screen says so, and
  `u` is refused.
- The open recipe can't be deleted, nor can a material that a recipe uses. Names can't be changed,
  and a new one can't differ from another only in case.
- A file keeps the analyses that it was saved with, even if a starter material has changed since.
- The file is made at the first change. While it can't be saved, as when another copy has changed
  it, the screen says so. If that lasts until the end, the work is printed and the exit code is 1.
