# Notes

## Rules that must always hold
1. The fruit plus the sugar minus the water that I'm shown is the batch weight that I'm shown. The
   full jars and what's over add up to that weight too.
2. The fruit, sugar and batch are the exact answers, rounded once to the nearest gram. None is ever
   nudged or cut to make a recipe pass.
3. I never get a recipe with less fruit than my minimum, before or after rounding, or with less than
   1 g of fruit, whatever my minimum is.
4. I'm never told to take sugar out, to add more sugar than my limit, to add water, or to boil off
   more water than the fruit holds.
5. My target is only rejected for a reason that's true, and I'm told that reason. The reason that a
   rejected `max` gives for a weight is the one that I'd get by typing that weight.
6. The Brix and the fruit content that I'm shown are those of the rounded recipe, and not those of
   the figures that I gave.
7. I'm warned just when the Brix that I'm shown is more than 1 from my target.
8. `max` gives me a batch that works, and no larger one does, counting in whole grams, or in whole
   jars if I gave a jar. A batch works if typing it as `--batch` gets a recipe, with the same sugar
   limit if I gave one.
9. "Limited by" names every limit that stops the next gram or jar, and no other.
10. A rejection's ending is true: every whole-gram batch that it offers works, and no other does.
11. No figure that I give is ever silently ignored.
12. Any figure that a message suggests is one that its option accepts.

## Other rules
- Only one reason is given. The exact recipe is checked before the rounded one, and each in this
  order: empty batch, too little fruit, negative sugar, negative water, more water than there is, no
  fruit. Too much sugar comes after all of those, exact or rounded.
- `--help` prints the help and plans nothing, whatever follows it. An unknown or repeated option
  that comes before it is refused instead.
- The four weights are right-aligned, in a column as wide as the longest of them.
- A jar and a sugar limit are shown with no decimal places, however they were typed.
- An actual Brix that's halfway between two hundredths is shown as the higher.
- The fruit content is shown to two places, or as many as the minimum has if that's more.
