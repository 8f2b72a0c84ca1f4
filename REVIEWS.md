# Reviews

## 2027-01-06, at 146401b

I ran the built program at 80 by 24: steps and uneven batches, holds, crowded warnings, weights of a
million, shelves of 100 and 1,000, odd names, a paste, and fired sheets. I gave it files that were
cut short, hand-edited, linked, replaced while in use and open twice. None was wrongly written over.

I also checked the substitutes for 20,000 random benches, with holds and bars, against a solver of my
own. None missed a close match, and no simplest had a rival with fewer new materials. Comparing the
closest with the simplest, for 13,700 recipes from the starter shelf, turned up bugs 1 and 2.

### Bugs, worst first

Each was seen in the built program, with the starter shelf. A "sum of misses" is in tolerances, as
NOTES.md defines it.

1. **A needless pinch of cobalt goes into a glaze that has no colorant.**
   - Input: add 10 of Wollastonite to Leach 4321. Hold Potash feldspar, Silica and Kaolin, and mark
     Wollastonite as out.
   - Right: no cobalt. NOTES.md leaves out a new material under 0.5% if no oxide goes off without it.
     With the cobalt's 0.03 given to the Whiting, the match is still close, the holds and the total of
     110 are kept, and the sum of misses falls from 8.17 to 7.42.
   - Did: it calls for Cobalt carbonate 0.03, with Whiting 25.91, Soda feldspar 1.71, Colemanite 0.76,
     Bone ash 0.86, Zircon 0.51 and Red iron oxide 0.22. It does say "CoO is gained."
   - With no hold: take Silica 5, Kaolin 40, Nepheline syenite 20 and Soda feldspar 35, and mark Silica
     as out. It calls for Zircon 0.10. `v` shows a close match of the same materials without the
     Zircon, which has the same total and is closer, at 1.97 against 2.38.
2. **The closest substitute isn't the closest, and opens bags that it doesn't need.**
   - Input: take Silica 25, Kaolin 20, Whiting 30 and Soda feldspar 10. Hold Kaolin, and mark Whiting
     as out.
   - Right: the close match with the least sum of misses, as NOTES.md says. That's at most 4.28, since
     `v` shows Silica 10.52, Kaolin 23.53, Soda feldspar 18.38 and Wollastonite 47.57.
   - Did: the "closest" has a sum of 6.34, and five new materials in place of one: Nepheline syenite
     12.23, Wollastonite 44.63, Colemanite 0.95, Bone ash 1.07 and Zircon 0.58. The gap is twice what
     NOTES.md allows for pinches.
   - Bug 1's first input does it too, at 8.17 against 4.86. So does Leach 4321 with 3 of Red iron oxide
     held and Whiting out: five new materials at 5.22, where Wollastonite alone gives 4.94.
3. **The recipe's "Out:" line is cut short at 80 by 24.** This one is small.
   - Input: a recipe whose Potash feldspar, Nepheline syenite and Lithium carbonate are out.
   - Right: the whole line. The step's ticket says of both screens that nothing is cut short.
   - Did: it ends "Press f for a subst…". With Strontium carbonate and Tin oxide out too, the hint and
     the last name are gone. The ✗ marks in the list are still right.
4. **The "No substitute" screen lists `b`, and ignores it.** This one is small too.
   - Input: Silica 50 and Kaolin 50, with a batch of 1002. Press `f`, then `g`, and type 5. It says to
     change the batch first. Press Esc and `b`.
   - Right: it asks for the batch, or doesn't list the key.
   - Did: nothing. It also lists `k` and `s`, with nothing to keep or save.

### For the owner to decide

These break no rule, but could hurt a user. I tried each.

- **Should the recipe warn when its grams are rounded up too far?** Add 0.25 of Cobalt carbonate to
  Leach 4321, set the step to 5, and mark Whiting as out. The substitute gives 5 g of cobalt for a
  share of 2.7 g, and says that rounding puts CoO off. Keep it with `k`, and the recipe gives the same
  5 g with no warning. That's the screen she'll mix from next time.
- **May a substitute use colorants and opacifiers just to make up weight?** Add 8 of Zinc oxide to
  Leach 4321, hold it, and mark Whiting as out. The close match has seven new materials, with Red iron
  oxide 0.25, Titanium dioxide 0.25 and Zircon 0.56. Those oxides aren't watched, so no line warns.
- **Should work that can't be saved go to a second file?** Open two copies, and change the first. Keep
  a recipe in the second, which says "Not saved", and close its terminal. The recipe is gone, since
  it's only printed there.
- **Should `u`, `d` or saving an analysis ask first?** `u` drops every adjustment, `d` on a new recipe
  drops her only copy of that weight, and an edited analysis changes the formula of every original
  that uses it. None can be taken back.
- **Should more sheets be asked about?** CaO 98.9 with an LOI of 4 totals 102.9, and is saved as a raw
  sheet with no question. If it was for the fired material, its oxides are counted 4% too high.
- **Should losing all the clay be named?** Take Soda feldspar 30, Potash feldspar 10, Silica 30,
  Whiting 20 and Kaolin 10, with Alumina hydrate in stock and Kaolin out. The close match has no clay,
  and only README.md says that it may settle.
- **Should a new material keep its row once it's marked out, as a barred one does?** Mark Leach 4321's
  Whiting as out, select Wollastonite in the substitute, and press `o` twice. The second press doesn't
  put it back. It marks Bone ash as out for every recipe, and says so.

## 2027-01-07, at e9e10de

The code is the same as above, so those bugs stand. I looked where that review didn't.

I checked about 30,000 substitutes against a solver of my own, with frits, suppliers' analyses, gums
and holds. This time I looked at ties, at matches that can't be close, and at how close the simplest
is. Of 12,000 random benches, none was refused a substitute that it could have had. With 1,000
materials, the simplest took under 5 seconds.

In the built program I tried terminals down to 1 by 1, resizing under a question, Ctrl-Z, four signals
and a closed terminal just after a key, stray keys, odd numbers, and a recipe with every ingredient
dropped. I also tried odd paths, pipes, a file with a byte-order mark, one moved away and back, and an
older file. Nothing crashed, and no work was lost.

### Bugs, worst first

Each was seen in the built program, with the starter shelf and no holds or bars.

1. **The closest substitute swaps out an ingredient that's in stock, and gains nothing by it.**
   - Input: take Potash feldspar 35, Nepheline syenite 5, Silica 30, Wollastonite 20 and Kaolin 10.
     Mark Nepheline syenite as out.
   - Right: Potash feldspar 36.57, Silica 28.98, Wollastonite 20, Kaolin 10 and Soda feldspar 4.45,
     which `v` shows. It matches exactly before rounding, and NOTES.md says that ties go to the recipe
     that changes least. It's closer after rounding too, with a sum of misses of 0.005 against 0.012.
   - Did: it drops all the Wollastonite and opens the Whiting: Potash feldspar 34.00, Silica 36.56,
     Kaolin 9.29, Soda feldspar 4.13 and Whiting 16.02. In a grid of 4,152 cases with two feldspars
     and one of them out, 156 did this.
2. **The simplest isn't the closest of its kind.** This may be the last review's bug 2 again. But it
   needs no hold, and `v` is no way around it.
   - Input: take Nepheline syenite 30, Kaolin 40, Whiting 20 and Silica 10. Mark Whiting as out, and
     press `v`.
   - Right: a sum of at most 1.67, since NOTES.md says that the simplest is the closest of those with
     as few new materials. Nepheline syenite 32.52, Kaolin 42.32 and Wollastonite 25.16 gives that. Its
     worst oxide uses 0.97 of its tolerance, so the limit of the last thousandth doesn't apply.
   - Did: both views give 31.53, 42.94 and 25.53 of the same materials, with a sum of 2.87.
3. **The title cuts a long recipe name short at 80 by 24.** This one is small.
   - Input: keep Leach 4321 as "Leach 4321 with wollastonite, cone 10 reduction, January test 2", and
     press `+`.
   - Right: the whole name, and "(adjusted)". The step's ticket says that nothing is cut short.
   - Did: it ends "January …", so test 1 and test 2 look alike, and "(adjusted)" is gone.

### For the owner to decide

These break no rule, but could hurt a user. I tried each.

- **Should a gum that leaves a little ash count as a gum?** Enter CMC as Na2O 1 with an LOI of 99. In
  Leach 4321, hold Potash feldspar and mark Whiting as out. The close match makes up weight with 7.36
  of CMC, which the recipe never had, and no line warns. With Na2O 11 and an LOI of 89, a recipe's 1 of
  CMC becomes 3.84. And when the first CMC is in a recipe and runs out, no line says that it's lost.
- **Should an older file's Nepheline syenite be warned about on the screen?** Only README.md says that
  it's wrong. In such a file, take Soda feldspar 30, Potash feldspar 10, Silica 30, Whiting 20 and
  Kaolin 10, and mark Soda feldspar as out. It says "Close match", with Silica 48.05. By today's
  analysis that mixes to an SiO2 of 4.41 in place of 3.74, which is nearly seven tolerances off.
- **Should a gain that's too small to see count as a tie?** Take Soda feldspar 30, Potash feldspar 10,
  Silica 35, Whiting 20 and Kaolin 5, and mark Kaolin as out. The closest trades nearly all of both
  feldspars for Nepheline syenite 32.66, with a sum of 3.528. Keeping them gives 3.535, with the same
  oxide off. No match is close, so `v` doesn't help.
