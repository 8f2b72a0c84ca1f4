# Glaze Recipe Bench

This is a terminal program for potters. You raise or lower a glaze's ingredients, and its oxide
formula follows. When a material runs out, it finds the closest recipe from what's on your shelf.

It only does arithmetic on chemistry. It makes no promise about how a glaze will fire, or that it's
food safe.

## Get a substitute

Build the program, and start it in a terminal of 80 by 24 or more:

    stet build
    tmp/main

It saves your work as you go, in glaze.json or in a file that you name, as in `tmp/main studio.json`.
With no file yet, it opens Leach's 4321 glaze. Press Down twice to select the whiting, and then `o`
to mark it as out. It says `Close match: every oxide is within its tolerance.`, and shows the old and
new recipes in parts and in grams:

      Material             Old   New  Old g  New g
      Potash feldspar    40.00 43.86 400.00 438.60
      Silica             30.00 19.73 300.00 197.30
    ✗ Whiting            20.00     - 200.00      -
      Kaolin             10.00 10.96 100.00 109.60
      Wollastonite           - 25.45      - 254.50

Press `k` to keep the substitute as a new recipe, or Esc to go back to your own.

When no match is close, the verdict names the oxides that are off. The lines below it warn you if a
trace such as lead or cobalt is lost or gained, if a gum is lost, or if your scale is too coarse for
the batch. A gum is any material with a loss on ignition (LOI) of 80 or more.

Only the fired chemistry decides the verdict. A substitute with less clay may settle in the bucket,
so hold the clay if you need it.

## Keys

| Key | What it does |
|-|-|
| Up, Down | These select an ingredient. Tab moves to the formula, so that you can scroll it. |
| `+` `-`, Right, Left | These raise or lower it by 1. `]` and `[` move it by 0.1, and Enter lets you type it. |
| `a`, `d` | These add an ingredient, or drop one. |
| `o` | This marks it as out (`✗`) and shows a substitute, or marks it back in. |
| `f` | This shows the substitute again. |
| `h` | This holds it (`=`) at its share of the total in every substitute, or releases it. |
| `x` | This bars it (`⊘`) from this recipe's substitutes, or allows it again. |
| `v` | On a substitute, this switches between the closest and the simplest, which is the close match with the fewest new materials. |
| `b` | This sets the grams of dry glaze in the batch. |
| `g` | This sets the step that your scale reads to: 0.01, 0.1, 0.5, 1, 2 or 5 g. |
| `u` | This undoes all of your adjustments, which are kept apart from the original. |
| `k`, `s` | These keep what's shown as a new recipe, or save it over the original. |
| `m` | This lists the materials. There, `o` marks one out or in, `x` bars it, `e` edits it and `n` enters a new one. |
| `r` | This lists the recipes, so that you can open, start or delete one. |
| `q` | This quits. |

`o`, `h`, `x`, `b`, `g`, `k` and `s` work on a substitute too.

## Your own materials

The starter materials use ideal formulas, which only come near to what's sold. Under `m`, mark those
that you don't have as out, and enter your supplier's analyses in percent by weight, with the LOI.

A file keeps the analyses that it was saved with. If yours lists Nepheline syenite as
`K2O·3Na2O·4Al2O3·8SiO2`, it has far too little silica. Edit it to Na2O 10.51, K2O 5.32, Al2O3 23.05
and SiO2 61.12. That changes the formula of each recipe that uses it.

## Limits

- At 80 columns, a long "Out:" line and a long recipe name in the title are cut short.
- The "No substitute" screen lists `b`, `k` and `s`, which do nothing there.
- A new material loses its row once it's marked out, so a second `o` marks another one. You can put
  it back on the list of materials.
- A gain that's too small to see can change which materials a substitute uses.
- Around a hold, a little of something like zircon or bone ash may make up weight, and no line says
  so.
- The simplest takes up to about a second with 100 materials in stock, and can take over a minute
  with 1,000.

## What's proved

- A substitute calls for a positive weight of each of its materials. They're all in stock and not
  barred when it's found, and no new one is a gum.
- A recipe with flux is its own closest substitute if all of its ingredients are in stock, aren't
  barred and weigh something.
- The verdict says "Close match" exactly when every oxide is within its tolerance, and otherwise
  names each one that's off. Only a close match is headed as the simplest.
- Each watched trace that a substitute loses or gains is named, and each lost gum is found.
- The warning about the grams names each oxide that they put off, unless the verdict has.
- The formula counts just what the analyses say is left after firing, and its fluxes total one. A
  recipe has a formula exactly when some flux is left. The proof takes the molar masses and the
  analyses as given.
- The batch weights add up to the batch. Each is a whole number of steps, and less than one step
  from its exact share. An ingredient is too little to weigh exactly when it has a weight but comes
  to no steps.
- Setting the step changes no recipe, nor the shelf, the batch or the substitute's parts. The batch
  stays a whole number of steps.
- Holding or barring doesn't change the recipe's adjusted weights, the shelf or another recipe.
- A recipe's original is only replaced or deleted when you press `y`, and that leaves the other
  recipes alone. `u` can't wipe a recipe that has no original yet.
- An analysis that looks like one for the fired material is only saved when you press `y`.
- Your file is only replaced whole, never if it couldn't be read, and only after a check that nobody
  else has changed it. The proof trusts Stet's library to check and replace it.

Some rules are checked as the program runs. Each substitute that's solved for is checked for keeping
your holds to within 0.01 parts, and it's proved that none is offered that fails. Your file is
checked each time that it's read, and so is what you type.

It isn't proved that the program never crashes.

## What's only tested

- The search is only tested. The tests check that it finds a substitute, a close one whenever there
  is one, and the closest or the simplest that there is, within the limits in NOTES.md. They also
  cover holds, ties, needless pinches, and a gum's proportion to the fluxes.
- The screens are only tested. The tests compare the figures with a second version of the
  arithmetic, and check that the lists and warnings can be read at 80 by 24. They also check that
  lost gums are named, and that each screen warns about just the grams that it prints.
- What the other keys and the questions do is only tested, including when holds and bars are copied
  or dropped, and that a substitute is never left over from another shelf.
- The molar masses, the starter materials and the weight that's lost in firing are only tested.
- Saving and reading back are tested with a failing disk, a power cut, a kill, a damaged file and two
  copies at once. Another program that writes to the file in the very instant of a save can still
  lose its change.

[NOTES.md](NOTES.md) has the tolerances and the finer rules.
