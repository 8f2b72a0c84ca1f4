# Notes

## Open questions
- **Is soda for potash a close match?** Many potters count K2O and Na2O as one. The spec doesn't, so
  they're kept apart here, and such a swap is reported as off. The solver does prefer it to any other
  flux, and the screen says when the two together still match.
- **What is close?** The spec gives no number. Each oxide has a tolerance of its own, listed below.
- **How much is left in a bin?** The spec speaks only of running out, so a material is either on the
  shelf, in any amount, or out.
- **Is ideal nepheline good enough for nepheline syenite?** The rock has no ideal formula, so the
  starter is pure nepheline, with 41% SiO2. What's sold has about 60%, so enter its analysis.
  It's what the starter recipe gets when its feldspar is out, and mixed with the real thing that
  substitute has 4.37 moles of SiO2 where the screen says 3.71. It could begin as out instead.
- **May a close match lose a whole addition, or gain a trace of lead?** Only the tolerances decide. In
  the starter recipe it's still close without 0.4 parts of tin oxide, 0.04 of chrome oxide or any
  amount of gum, or with 0.0008 moles of PbO from an impure lime. The tables show these, and the
  verdict doesn't. It could name whatever is lost or gained altogether.
- **Should a substitute keep some clay?** Only the fired chemistry counts, so alumina hydrate and
  silica are a close match for kaolin, though that glaze would settle in the bucket.
- **When do typed weights become the original?** At `s`, since the program can't tell when the typing
  is done. Until then, raising or dropping one can't be undone. The first raise could do it instead,
  but then `u` would lose whatever was typed after that.
- **Should a sheet for the fired material be asked about?** It's told by its total, so a feldspar's
  LOI typed as 30 for .30 is accepted, with a line in the form that says how it's read. An analysis
  that's been saved over can't be got back.

## Rules that must always hold
1. A substitute never calls for a negative amount, or for anything that I'm out of.
2. I'm never told that a substitute is close when it isn't, and I'm told every oxide that's off.
3. If my shelf can make a close match, I get one.
4. My original recipe survives unless I choose to replace or delete it.
5. The formula counts only what stays in the glaze after firing, and its fluxes total one.
6. The batch weights add up to the batch that I asked for.
7. My file is never half written, and never written over if it can't be read or someone else has
   changed it.

## Other rules
- The fluxes are Li2O, Na2O, K2O, MgO, CaO, SrO, BaO, ZnO and PbO. B2O3 and the colorants aren't.
- A match is close if no oxide of the unity formula is further from the original than this:

  | Moles | Oxides |
  |-|-|
  | 0.1 | SiO2 |
  | 0.02 | Na2O, K2O, MgO, CaO, SrO, Al2O3, B2O3 |
  | 0.01 | Li2O, ZnO, P2O5, TiO2, ZrO2, SnO2 |
  | 0.005 | BaO, Fe2O3, MnO |
  | 0.002 | CuO, NiO |
  | 0.001 | PbO, CoO, Cr2O3 |

- A recipe with no flux has no formula and no substitute, and the screen says so.
- An analysis has to total 97 to 103 with its LOI, and is used as typed. If its oxides alone total 99
  to 101 and the LOI takes it past 101, the oxides are read as shares of the fired material.
- Only the 22 oxides in src/oxide.stet can be entered. Fluorine and sulfur go in with the LOI.
- The closest recipe has the least sum of misses, each counted in its oxide's tolerances, with
  Na2O + K2O as one more. But a close match is preferred to a nearer one that has an oxide off, and
  ties go to the recipe that changes least.
- Weights in hundredths put two limits on rule 3. A match can be missed if it needs the last
  thousandth of a tolerance, or if the recipe has so little flux that its formula totals over 50,000
  moles.
- A new material under 0.5% of a substitute is left out if no other oxide goes off without it, and
  the usual total isn't lost. All that's left out may cost less than one tolerance.
- A substitute matches the recipe as adjusted. It has the same total, but at least 100 and at most
  a million, and its batch has the same dry weight, so the two may fire to different weights.
- A recipe that needs nothing that's out is its own substitute, whatever its total.
- If rounding to the usual total would spoil the match, a substitute gets another: one that suits its
  rounded fluxes, or one that's 10 to 10,000 times as large. A match that can't be close may lose
  less than one tolerance to rounding.
- The verdict is on a substitute's weights. If rounding its batch to hundredths of a gram puts any
  other oxide off, a line below the verdict names it.
- Weights and batches go up to a million, in hundredths. Raising and lowering stop at the ends.
- No list cuts a name or a figure short. A name with no room beside its weights goes above them.
- A material that's out is out for every recipe. The less common starter materials begin as out.
- Keeping adjustments as a new recipe leaves them on the old one too, until they're undone.
- A new recipe has no original until `s` is pressed, which doesn't ask first. Until then the screen
  says so, and `u` is refused.
- The open recipe can't be deleted, nor can a material that a recipe uses. Names can't be changed,
  and a new one can't differ from another only in case.
- The file is made at the first change. While it can't be saved, as when another copy has changed
  it, the screen says so. If that lasts until the end, the work is printed and the exit code is 1.
