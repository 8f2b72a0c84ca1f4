# Notes

## Open questions
- **Is soda for potash a close match?** Many potters count K2O and Na2O as one. The spec doesn't, so
  they're kept apart here, and such a swap is reported as off. The solver does prefer it to any other
  flux, and the screen says when the two together still match.
- **What is close?** The spec gives no number. Each oxide has a tolerance of its own, in src/oxide.stet.
- **How much is left in a bin?** The spec speaks only of running out, so a material is either on the
  shelf, in any amount, or out.

## Rules that must always hold
1. A substitute never calls for a negative amount, or for anything that I'm out of.
2. I'm never told that a substitute is close when it isn't, and I'm told every oxide that's off.
3. If my shelf can make a close match, I get one.
4. My original recipe survives unless I choose to replace or delete it.
5. The formula counts only what stays in the glaze after firing, and its fluxes total one.
6. The batch weights add up to the batch that I asked for.
7. My file is never half written, and never written over if it can't be read or someone else has
   changed it.
