# Glaze Recipe Bench

A terminal form for potters. Raise or lower a glaze's ingredients and watch its oxide formula
follow. When a material runs out, mark it, and get the closest recipe from what's on your shelf.

It does arithmetic on chemistry. It makes no promise about how a glaze will fire, or that it's food
safe.

    stet build
    tmp/main               # keeps your shelf and recipes in glaze.json
    tmp/main studio.json   # or in a file that you name

It needs a terminal of 80 by 24 or more, and starts with Leach's 4321 glaze. Press Down twice and
then `o`, to run out of whiting:

      Material             Old   New  Old g  New g
      Potash feldspar    40.00 43.86 400.00 438.60
      Silica             30.00 19.73 300.00 197.30
    ✗ Whiting            20.00     - 200.00      -
      Kaolin             10.00 10.96 100.00 109.60
      Wollastonite           - 25.45      - 254.50

That's a close match. Run out of the feldspar instead, and it says
`No close match: Na2O is 0.198 high, K2O is 0.198 low.`

Only the fired chemistry decides that verdict. A substitute with less clay may settle in the bucket,
so hold the clay if you need it.

Even a close match can lose or gain a trace that matters, so a line below the verdict says so, as in
`PbO is gained, Cr2O3 is lost, Gum is lost.` It watches for under half or over twice the PbO, BaO,
SnO2, MnO, CuO, NiO, CoO and Cr2O3, and for a lost gum.

A gum is any material with an LOI of 80 or more. Its ash counts in the formula, but it's never used
to make up weight: a substitute brings in no new gum, and keeps yours in proportion to the fluxes
unless you hold it.

## Your scale

Press `g` to say what your scale reads to: 0.01, 0.1, 0.5, 1, 2 or 5 g. Every batch weight is then a
whole number of those steps, and they still add up to the batch. So the batch has to be a whole
number of steps too, and a batch or a step that would break that is refused. The step is saved, goes
for every recipe, and changes no parts or formulas.

On the recipe and on the substitute, a line names any material that has a weight but comes to no
steps, as too little to weigh. Another names each oxide that rounding the grams puts off, or says
that the flux rounds to nothing.

## Steering the substitute

- **Hold** an ingredient with `h`, and it keeps its share of the total while the rest is solved around
  it, even if that costs the match. It's marked `=`. While it's out, marked `✗`, the hold waits.
- **Bar** a material with `x`, and this recipe's substitutes do without it. It's marked `⊘`, and stays
  in stock for your other recipes.
- **The simplest** substitute is the close match with the fewest materials that your recipe doesn't
  list: none, one or two. `v` switches between that and the closest. With 100 materials in stock it
  takes up to about a second. It may have to try every pair, so 1,000 can take over a minute.

Holds and bars are saved with the recipe, and `v` goes for every recipe. Older files open as they
are, but once this version has saved one, older versions of the program can't read it.

## Keys

| Key | On the recipe |
|-|-|
| Up, Down | Select an ingredient. Tab moves to the formula, to scroll a long one |
| `+` `-`, or Right and Left | Raise or lower it by 1. `]` and `[` move it by 0.1, and Enter lets you type it |
| `a`, `d` | Add an ingredient, or drop one |
| `o` | Mark it as out and see a substitute, or mark it back in |
| `f` | See the substitute again |
| `h` | Hold or release it. This works on a substitute too |
| `x` | Bar or allow it. This works on a substitute too, and on the list of materials |
| `v` | On a substitute, switch between the closest and the simplest |
| `b` | Set the grams of dry glaze in the batch |
| `g` | Set the step that your scale reads to. This works on a substitute too |
| `u` | Revert to the original, undoing all adjustments |
| `k`, `s` | Keep what's shown as a new recipe, or save it over the original. Both work on a substitute too |
| `m` | List materials. There, `o` marks one out or in, `e` edits its analysis, and `n` enters a new one |
| `r` | List recipes, to open, start or delete one. Once a new one is typed in, `s` makes that its original |
| `q` | Quit. Your work is saved as you go, with adjustments kept apart from the original |

The starter materials use ideal formulas, and an ideal formula only comes near to what's sold. Mark
those that you don't have as out, and enter your supplier's analyses, in percent by weight with the
loss on ignition (LOI). If the oxides total about 100 without the LOI, they may be shares of the
fired material, or the LOI may be a slip. So you're told what would burn away, and only `y` saves it.

A saved file keeps its own analyses. If yours lists Nepheline syenite as `K2O·3Na2O·4Al2O3·8SiO2`, it
has far too little silica. Select it under `m`, press `e`, and type Na2O 10.51, K2O 5.32, Al2O3 23.05
and SiO2 61.12. That changes the formula of each recipe that uses it.

## What's proved

- **Substitutes.** A substitute calls for a positive weight of each of its materials, and all of them
  are in stock and not barred when it's found. None that's new is a gum. If a recipe has flux, and all
  of its ingredients are in stock, aren't barred and weigh something, it's its own closest substitute.
- **Holding or barring** doesn't change the recipe's adjusted weights, the shelf or another recipe.
- **The simplest.** A substitute is only headed as the simplest if it's a close match. That none has
  fewer new materials is only tested.
- **The verdict** says "Close match" exactly when every oxide is within the tolerance that NOTES.md
  lists. Otherwise it says "No close match", and names each oxide that's off.
- **Lost and gained traces.** Each of the eight watched oxides that a substitute loses or gains is
  named, by the verdict or in the line below it. Each lost gum is found. That the line names it is
  only tested.
- **The warning about the grams** names each oxide of the weighed formula that's beyond its tolerance,
  unless the verdict has. That both screens show it, for the grams that they print, is only tested.
- **Sheets for the fired material** are only put on the shelf when you press `y`, whether the material
  is new or edited. A sheet counts as one if its oxides total 99 to 101, and the LOI takes it past 101.
- **The formula** counts just what the analyses say is left after firing, down to the least trace, and
  its nine fluxes total one, to twelve places. A recipe has a formula exactly when some flux is left.
  The proof takes the molar masses and the analyses as given.
- **Your originals.** A recipe's original weights are only replaced or deleted when you press `y`,
  and that leaves every other recipe alone. A recipe that you start empty has no original until you
  press `s`. Until then `u` can't wipe it, but `d` drops an ingredient without asking.
- **Batch weights** add up to the batch. Each is a whole number of steps, and less than one step from
  its exact share. An ingredient counts as too little to weigh exactly when it has a weight but comes
  to no steps.
- **The step.** Answering `g` changes no recipe, nor the shelf, the batch or the substitute's parts.
  The batch stays a whole number of steps, whatever you change.
- **Your file** is only ever replaced whole, and never if it couldn't be read. Each save first checks
  that nobody else has changed it. The proof trusts Stet's library to check and replace it.

The formula, the verdict and the lost and gained traces go by the parts, in hundredths, and not by
the grams that you weigh. One step can be a lot of a colorant: in steps of 5 g, a share of 2.7 g can
become 5 g. Both screens warn if that puts an oxide off.

The proofs stop short of the screen, so it's only tested that each line can be read, and that the
right figure is beside each name. Nor is it proved that the program never crashes.

## What's only tested

- That a substitute is found, that it's the closest, and that it's close whenever one can be. The
  tests draw glazes, slips with little flux, additions down to 0.01 and suppliers' analyses. NOTES.md
  gives two limits on this.
- That only rounding and the pinches that are left out keep a close match from the least sum of misses,
  so that the closest is no further off than the simplest, and that a tie goes to the recipe that
  changes least. The tests draw glazes with holds.
- That no close match has fewer new materials than the simplest, and that none with as few is closer,
  against trying every choice of them. The same two limits apply.
- That a match is found around your holds, that a gum keeps its proportion to the fluxes, when holds
  and bars are copied or dropped, and how they're marked.
- That both screens print the grams in your step, with its decimals, and the line about what's too
  little to weigh. Which steps `g` takes, and that the substitute that's found is the same at each.
- The molar masses and each starter material, against their atoms, and how much a batch loses in
  the firing. Each starter is also compared, loosely, with a typical analysis of what's sold.
- That the line below the verdict names the lost gums and nothing that it shouldn't, and that it can
  all be read at 80 by 24.
- What the question about a fired sheet says, that `n` and Esc keep the form, and that other analyses
  save without it.
- The figures on the screen, against a second version of the arithmetic. That includes by how much
  an oxide is off, and that each screen warns of just the oxides that its printed grams put off.
- That no list cuts a name or a figure short at 80 columns, and that needless pinches are left out.
- The keys, including that a substitute on the screen is never left over from another shelf, that
  `y` only answers the question that's shown, and that no other key loses more than one weight of a
  new recipe.
- That your work is saved and reads back, with a failing disk, a power cut, a kill, a damaged file
  and two copies running at once. Another program that writes to the file in the very instant of a
  save can still lose its change.

## What's checked as it runs

Each substitute that's solved for is checked, once it's rounded, for keeping every held ingredient
that's in stock within 0.01 parts of its share. It's proved that none is offered that doesn't.

The file is checked each time it's read: weights, the totals of analyses, that every ingredient and
barred material has one, that only ingredients are held, and that the step is one of the six and goes
into the batch. What you type is checked in the same way.

[NOTES.md](NOTES.md) has the open questions and the finer rules.
