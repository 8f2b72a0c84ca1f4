# Glaze Recipe Bench

A terminal form for potters. Raise or lower a glaze's ingredients and watch its oxide formula
follow. When a material runs out, mark it, and get the closest recipe from what's on your shelf.

It does arithmetic on chemistry. It makes no promise about how a glaze will fire, or that it's food
safe.

    stet build
    tmp/main               # keeps your shelf and recipes in glaze.json
    tmp/main studio.json   # or in a file that you name

It needs a terminal of 80 by 24 or more, and starts with Leach's 4321 glaze. Press Down twice and
then `o`, to run out of whiting:

      Material             Old   New  Old g  New g
      Potash feldspar    40.00 43.86 400.00 438.60
      Silica             30.00 19.73 300.00 197.30
    ✗ Whiting            20.00     - 200.00      -
      Kaolin             10.00 10.96 100.00 109.60
      Wollastonite           - 25.45      - 254.50

That's a close match. Run out of the feldspar instead, and it says
`No close match: Na2O is 0.198 high, K2O is 0.198 low.`

## Keys

| Key | On the recipe |
|-|-|
| Up, Down | Select an ingredient. Tab moves to the formula, to scroll a long one |
| `+` `-`, or Right and Left | Raise or lower it by 1. `]` and `[` move it by 0.1, and Enter lets you type it |
| `a`, `d` | Add an ingredient, or drop one |
| `o` | Mark it as out and see a substitute, or mark it back in |
| `f` | See the substitute again |
| `b` | Set the grams of dry glaze in the batch |
| `u` | Undo all adjustments, back to the original |
| `k`, `s` | Keep what's shown as a new recipe, or save it over the original. Both work on a substitute too |
| `m` | List materials. There, `o` marks one out or in, `e` edits its analysis, and `n` enters a new one |
| `r` | List recipes, to open, start or delete one |
| `q` | Quit. Your work is saved as you go, with adjustments kept apart from the original |

The starter materials use ideal formulas. Mark those that you don't have as out, and enter your
supplier's analyses, in percent by weight with the loss on ignition (LOI).

## What's proved

- A substitute calls for a positive weight of each of its materials, and all of them are in stock.
- The formula that a substitute is judged by is worked out from its rounded weights, the ones that
  you're given.
- Comparing two formulas names exactly the oxides that differ by more than their tolerance. One that
  isn't named is never out by more than 0.1 moles.
- Of the changes that can be made to your shelf and recipes, only replacing or deleting a recipe
  touches an original, and those two leave every other recipe alone.
- Batch weights add up to the batch, and each is within 0.01 g of its exact share.

## What's only tested

- The chemistry: molar masses, what burns away, and the unity formula.
- That a substitute is found, that it's the closest, and that it's close whenever one can be.
- The screens and keys, including that they show the figures above, and that an original is replaced
  or deleted only when you say yes.
- Saving, with a failing disk, a kill, a damaged file and two copies running at once.

The file is checked each time it's read: weights, the totals of analyses, and that every ingredient
has one. [NOTES.md](NOTES.md) has the open questions and the finer rules.
