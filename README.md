# Jam Boil Down Calculator

`jam` tells a jam maker how much sugar to add to their fruit, and how much water to boil off, to get
a batch of a chosen weight and Brix. It rejects a target that would leave too little fruit in the jam.

Brix is the percentage of a mixture's weight that is dissolved solids, which are mostly sugar. So
100 g of jam at 65 Brix holds 65 g of solids and 35 g of water. `jam` treats sugar as all solids, and
boiling as removing only water. All weights are in grams.

## Getting a recipe

Build the program with `stet release -o out/jam`. Then say that you have 1000 g of fruit at 9.5 Brix,
and want 1500 g of jam at 65 Brix, with at least 45 g of fruit used for each 100 g of jam:

    $ out/jam --fruit 1000 --fruit-brix 9.5 --target-brix 65 --batch 1500 --min-fruit 45
    Fruit              1000 g
    Sugar to add        880 g
    Water to boil off   380 g
    Finished batch     1500 g

    Actual Brix        65.00 (target 65)
    Fruit content      66.66 g per 100 g (minimum 45)

Add 880 g of sugar, and boil until the jam weighs 1500 g. The last two lines give the Brix and the
fruit content that those whole grams really make.

If your target can't be made, it's rejected. You're told why, and which batches would work:

    $ out/jam --fruit 1000 --fruit-brix 9.5 --target-brix 65 --batch 2500 --min-fruit 45
    jam: rejected: there would be too little fruit: 1000 g in a 2500 g batch is 40.00 g per 100 g, and the minimum is 45; whole-gram batches from 147 g to 2222 g would work

## Options

| Option | What it is | Range |
|-|-|-|
| `--fruit` | the fruit's weight, in grams | more than 0 |
| `--fruit-brix` | the fruit's Brix | 0 to 100 |
| `--target-brix` | the Brix wanted in the finished jam | 0 to 100 |
| `--batch` | the finished weight wanted, in grams | more than 0, or `max` |
| `--min-fruit` | the fewest grams of fruit used per 100 g of jam | 0 or more, even above 100 |
| `--jar` | the weight of jam in one jar, in grams | a whole number, 1 or more |
| `--sugar-limit` | the most sugar that a recipe may use, in grams | a whole number, 0 or more |

All the options but `--jar` and `--sugar-limit` are required, and one that's given more than once is
refused, even with the same value. Each figure is a plain decimal, with as many digits as you like.
`--help` lists the options.

### Counting jars

`--jar` adds a line after the fruit content, with the full jars in the batch that's shown, and
what's left. It never changes a batch that you give as a number. With `--jar 340`, the first example
ends with this line:

    Jars               4 of 340 g, and 140 g over

### Keeping to the sugar that you have

`--sugar-limit` says how much sugar you have, and a batch that needs more is rejected. The sugar is
never cut to fit, since the jam would then miss its Brix.

    $ out/jam --fruit 2350 --fruit-brix 8.5 --target-brix 65 --batch 5222 --min-fruit 45 --sugar-limit 3000
    jam: rejected: it would need 3195 g of sugar, and the limit is 3000 g; whole-gram batches from 308 g to 4923 g would work

The limit goes by "Sugar to add" as it would be shown, so a recipe that needs just the limit is fine.

### Making the largest batch

A whole-gram batch *works* if giving it as `--batch` gets a recipe, with the same other four figures
and any sugar limit. `--batch max` plans the largest whole-gram batch that works. With `--jar`, it
plans the largest that's a whole number of jars:

    $ out/jam --fruit 2350 --fruit-brix 8.5 --target-brix 65 --batch max --min-fruit 45 --jar 340
    Fruit              2350 g
    Sugar to add       3115 g
    Water to boil off   365 g
    Finished batch     5100 g

    Actual Brix        65.00 (target 65)
    Fruit content      46.07 g per 100 g (minimum 45)
    Jars               15 of 340 g, and 0 g over
    Limited by         the fruit minimum

"Limited by" names every limit that a batch one gram larger, or one jar larger, would break. Two are
written as "A and B", and three as "A, B and C", in this order:

- It names "the fruit minimum" if that batch has too little fruit, exact or rounded.
- It names "the water in the fruit" if that batch needs negative evaporation, exact or rounded.
- It names "the sugar limit" if that batch's sugar, in whole grams, is over the limit.

## Rounding

The arithmetic is exact until the fruit, sugar and batch are rounded to the nearest gram, with a half
going up. The water is whatever makes them add up, so it can be up to 1.5 g from its exact figure.

### The warning

Rounding can move the Brix of a very small batch a long way. If "Actual Brix", as it's shown, is more
than 1 above or below your target, the very last line is:

    Warning            more than 1 Brix off target; are your weights in grams?

It's still a recipe, with exit code 0, so `max` and a rejection can offer that batch. The warning
won't catch every wrong unit: weights in ounces, or even kilograms, can come out near the target.

### A batch with a fraction

A batch with a fraction may get a recipe while the whole gram that it's shown as is rejected. With the
first example's other figures, `--batch 146.2` gets a recipe for 146 g, but `--batch 146` would need
negative sugar.

## Rejections

A batch is rejected if it would have too little fruit, or would need negative sugar or negative
evaporation, which mean taking sugar out or adding water. The rounded recipe has to pass those checks
as well as the exact one. It's also rejected if its batch or its fruit rounds to 0 g, or if it boils
off more water than the fruit holds. A reason begins with "once rounded" if rounding caused it.

You're given only one reason, and NOTES.md has their order. Too much sugar is the reason only if the
batch has no other fault, and it's never blamed on rounding.

Every rejection ends with all the batches that work, whatever you gave for `--batch` or `--jar`. It
does so in one of three ways:

    ; whole-gram batches from 308 g to 5222 g would work
    ; whole-gram batches of 95 g or more would work
    ; no whole-gram batch would work

### When `max` is rejected

`max` is rejected with "there is no largest batch" if no batch works, or if those that work have no
upper end, even with a jar. Otherwise it's rejected with "no whole number of jars can be made" if none
that works fills whole jars.

Unless there's no upper end, it then says why, with the reason that `--batch` would get for one
weight. That's the smallest batch whose exact sugar isn't negative, in whole grams or whole jars, and
at least one. If every batch needs negative sugar, it's one gram or one jar.

    $ out/jam --fruit 1000 --fruit-brix 9.5 --target-brix 65 --batch max --min-fruit 45 --jar 340 --sugar-limit 100
    jam: rejected: no whole number of jars can be made; at 340 g, it would need 126 g of sugar, and the limit is 100 g; whole-gram batches from 147 g to 300 g would work

## Exit codes

The exit code is 0 for a recipe and 1 for a rejected target. It's 2 if the command line is refused,
for a bad, repeated or missing option. A recipe goes to standard output, and a rejection goes to
standard error. If the recipe can't be written, as on a full disk, the exit code is 101.

## What's proved

The compiler proves the rules below from claims in the source, when you run `stet prove`. They hold
for figures of any size, in every run that doesn't crash or lose its output. They start from your
options as they were read: finding each one on the command line is only tested.

### The recipe

These claims are in src/recipe.stet.

- Before rounding, the recipe hits the target Brix and the batch weight exactly. The recipe you get
  has its fruit, sugar and batch to the nearest gram, and its water within 1.5 g. Its Brix isn't
  promised to be near the target, and can be far off in a batch of a few grams.
- In whole grams, fruit plus sugar minus water equals the batch.
- You get no recipe that has no fruit or too little, negative sugar, negative evaporation, an empty
  batch or a Brix above 100, either before or after rounding. Each has at least 1 g of fruit,
  whatever your minimum is, and none boils off more water than its fruit holds.
- You get no recipe with more sugar to add than your limit, whether the batch is a number or `max`.
- A batch given as a number is rejected only if it has one of those faults. The sugar limit goes by
  the rounded sugar alone.
- If it has several faults, you're told the first, in the order in NOTES.md. Faults before rounding
  come first, then faults after rounding, and too much sugar comes last.

### The batches that work

These claims are in src/batches.stet, src/sizing.stet and src/jars.stet.

- Every whole-gram batch that a rejection's ending offers gets a recipe, and no other does.
- `max` gives you a batch that works and no larger one does, counting in whole jars if you gave a
  jar. Its recipe is the one that its number would get.
- "Limited by" names every limit that a batch one gram or one jar larger would break, and no other.
  There's always at least one.
- `max` is rejected only if there's no largest batch, or if no batch that works is a whole number of
  jars. You're told which.
- Unless the batches that work have no upper end, a rejected `max` quotes the weight that's described
  above, with the very reason that `--batch` gets for that weight.
- A batch that you give as a number gets the same recipe or rejection with or without a jar.
- The full jars and what's over add up to the batch that's shown, and what's over is less than a
  jar.

### What you type and see

- Every plain decimal is read as a number, and nothing else is. A number is read and written at its
  exact value. The only other thing that's read as a batch is `max`.
- The checks on a weight, a batch, a Brix, a minimum, a jar and a sugar limit allow just the ranges
  in the table above.
- Once your options are accepted, those same figures are planned. A recipe is then printed
  once, with nothing else on standard output, and exit code 0. A rejection prints nothing there. Its
  whole message is reported once, and its exit code is 1.
- Each of a recipe's four weights stands beside its own label, and they line up.
- A recipe's actual Brix and fruit content are those of its rounded weights. The Brix is right to
  the nearest hundredth, and the fruit content is rounded down.
- A recipe ends with the warning just when the Brix that's shown is more than 1 from your target.
- The figure for the fruit content is below your minimum just when there really is too little fruit.
- A rejection names its fault, and quotes the figure that shows it. "No fruit" has no figure.
- A rejection for too much sugar quotes the sugar needed and your limit, in whole grams. Any other
  fault that only appears after rounding begins with "once rounded".
- A negative weight in a rejection is rounded away from zero to two places, so it never shows as 0.

### Crashes

No options can crash the program, except by using up its memory or stack, or by overflowing a count
of decimal places while it adds two figures or takes a percentage.

## What's only tested

`stet test --scripts` runs the tests. These rules are tested, but not proved:

- Each option is found on the command line and given the right check, and `--help` prints the help.
- A bad option or lost output gets the right message and exit code.
- Each option accepts any figure that its messages suggest.
- No figure is silently ignored: a repeated option is refused, and so is a figure with no option.
- The rest of the words in a recipe or a rejection are right, and so are the figures that they
  repeat, such as your target and your minimum.
- The limits in "Limited by" come in the order above, with the comma and "and" between them.
- Figures of 130,000 digits are answered in seconds.
- Long figures don't use up the memory or the stack, or overflow a count of decimal places.

The tests of the whole command are in src/command/, with a file for each subject. They also compare
all that it prints with a plain model of the spec, src/command/model.tests, on figures with up to
three decimal places. That's done for both a given batch and `max`, with and without a jar and a
sugar limit. The script test/run.sh runs recipes, `max` and rejections with figures of 130,000 digits.

## What's checked at run time

Each option is checked against its range as it's read.
