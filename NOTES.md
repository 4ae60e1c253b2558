# Notes

## Open questions
None.

## Rules that must always hold
1. The fruit plus the sugar minus the water that I'm shown is the batch weight that I'm shown.
2. The fruit, sugar and batch are the exact answers, rounded once to the nearest gram.
3. I never get a recipe with less fruit than my minimum, before or after rounding.
4. I'm never told to take sugar out, to add water, or to boil off more water than the fruit holds.
5. My target is only rejected for a reason that's true, and I'm told that reason.
6. The Brix and the fruit content that I'm shown are those of the rounded recipe, and not those of
   the figures that I gave.
7. No figure that I give is ever silently ignored.
8. Every recipe that I'm shown has at least 1 g of fruit, whatever my minimum is.
9. `max` gives me a batch that works, and no larger one does, counting in whole grams, or in whole
   jars if I gave a jar. A batch works if typing it as `--batch` gets a recipe, with the same sugar
   limit if I gave one.
10. A rejection's ending is true: every whole-gram batch that it offers works, and no other does.
11. The full jars and what's over add up to the batch that I'm shown.
12. I'm never shown a recipe with more sugar to add than my limit.
13. I'm warned just when the Brix that I'm shown is more than 1 from my target.
14. "Limited by" names every limit that stops the next gram or jar, and no other.
15. The reason that a rejected `max` gives for a weight is the one that I'd get by typing that weight.
16. Any figure that a message suggests is one that its option accepts.

## Other rules
- A target that works exactly, but fails once rounded, is rejected, and the reason says that
  rounding caused it, unless it's too much sugar. It's never nudged by a gram.
- A batch that rounds to 0 g is rejected, and so is a rounded recipe that boils off more water than
  the fruit holds.
- Only one reason is given. The exact recipe is checked before the rounded one, and each in this
  order: empty batch, too little fruit, negative sugar, negative water, more water than there is, no
  fruit. Too much sugar comes after all of those, exact or rounded.
- The sugar limit goes by the sugar as it would be shown, in whole grams, and may be met exactly.
  The sugar is never cut to fit.
- A sugar limit is a whole number of grams, 0 or more, and is shown with no decimal places.
- Every rejection ends with the whole-gram batches that would work: from the smallest to the
  largest, from the smallest with no upper end, or none. That never depends on `--batch` or `--jar`.
- `--batch max` is rejected if there's no largest batch, even with a jar. Otherwise it's rejected if
  no batch that works is a whole number of jars, at least one.
- `max` and a rejection's ending both keep within the sugar limit, which "Limited by" calls "the
  sugar limit".
- A jar is a whole number of grams, 1 or more, and is shown with no decimal places. It never changes
  a batch that's given as a number.
- `--help` prints the help and plans nothing, whatever follows it. An option that has already been
  repeated by then is refused instead, as an unknown one is.
- The four weights are right-aligned, in a column as wide as the longest of them.
- The actual Brix is shown to the nearest hundredth, with a half going up.
- The fruit content is shown rounded down, to two places or as many as the minimum has, so it never
  appears on the wrong side of the minimum.
- A negative weight in a rejection is rounded away from zero to two places, so it never shows as 0.
