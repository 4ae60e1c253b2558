# Reviews

The owner has since decided points 1 to 5 below. README.md says what holds today.

## 2027-01-06, after `--sugar-limit`

No bug was found.

### What was tried
All of this was run on the built program.

- The 16 examples and the ticket's 7 cases.
- About 12,000 random targets with up to 60 g of fruit, where rounding matters most, against a new
  model in exact fractions that finds the working batches by trying each one. They included half
  grams, 0 and 100 Brix, `max`, jars and sugar limits. Every recipe, reason and ending agreed.
- 2,000 kitchen-sized targets with no sugar limit, which printed just what the build from before
  that option prints. Each recipe was then tried with a limit of just its sugar, and of a gram less.
- 30 runs with 130,000 digits in the figures, most of them random. The slowest took 0.4 s, and the
  largest used about 21 MB.
- Odd figures, such as `1,500`, `1e3`, `+1500`, `1500.`, `-0`, `3 000`, an empty one, Arabic digits
  and invalid bytes. Repeated, misspelled and valueless options, options after `--`, and full or
  closed output. Each was read at its value or refused, and none was silently ignored.

### For the owner to decide
These follow the tickets and the notes, so they aren't bugs, but they could mislead a maker. The
first two use `--fruit 1000 --fruit-brix 9.5 --target-brix 65 --min-fruit 45`.

1. **`max` doesn't say when it's rejected for lack of sugar.** With `--batch max --sugar-limit 0`,
   it says only "there is no largest batch; no whole-gram batch would work". With
   `--batch max --sugar-limit 100 --jar 340`, it says "no whole number of jars can be made", and
   offers 147 g to 300 g. Both get a recipe without the limit, but neither mentions sugar. `max`
   gives no cause for other impossible targets either, such as 5 Brix from this fruit. Should it?
2. **"Limited by" names one limit when two stop the next jar.** With
   `--batch max --jar 454 --sugar-limit 1106`, it plans 4 jars, limited by "the fruit minimum". A
   maker who lowers the minimum to 0 still gets 4 jars, now limited by "the sugar limit". Sugar was
   the tighter limit all along: it allows 1848 g, and the minimum allows 2222 g. Should it name both?
3. **Nothing limits how far rounding moves the Brix.**
   `--fruit 2.5 --fruit-brix 9.5 --target-brix 65 --batch 3.5 --min-fruit 45` gets a recipe at 57.13
   Brix. The actual Brix is shown, as the spec asks, and this only matters for very small batches.

## 2027-01-06, a second look

No bug was found. The program hasn't changed since the review above, so this one looked elsewhere.

### What was tried
All of this was run on the built program.

- About 30,000 runs on 3,000 targets, with 1 to 155 digits of fruit and up to 61 decimal places. Many
  were beside a power of two or ten, or a hair from half a gram. Each target was tried with `max`,
  and at and around both ends of its range, with the options shuffled and written both ways. All
  that was printed matched a new model in exact fractions, which finds the range by bisection.
- 108 targets with figures of 300 to 130,000 digits, random or in long runs of 0 and 9, checking
  every digit of the answers. All matched, and the slowest run took 0.5 s.
- Fruit at or above the target Brix, the two Brix figures swapped, targets of 0 and 100, and
  percentages typed as fractions.
- About 65 odd command lines: shortened options, `--sugar_limit`, `--no-jar`, `--jar=`, `none`,
  `3 kg`, `MAX`, a line ending in a figure, an option where a value belongs, and `--help` before
  and after each kind of mistake. No figure was silently ignored, and environment variables named
  after options changed nothing.
- A recipe and a rejection of 520 KB, sent to a pipe, a non-blocking pipe, a socket and a terminal
  that weren't read for 40 s. All arrived whole. A recipe cut short by a file size limit exits with
  101, and a rejection that can't be written still exits with 1. A 2 MB stack was enough for both.
  100 runs appending to one file at once lost no line.

### For the owner to decide
Both follow the tickets and the notes, so they aren't bugs. The three points above still stand.

4. **A batch with a fraction can be shown at a weight that `max` won't offer.** With
   `--fruit 1000 --fruit-brix 9.5 --target-brix 65 --min-fruit 35 --jar 431`, `--batch 2585.7` gets
   a recipe for 2586 g, which is 6 full jars. But `--batch max` plans 5 jars, and `--batch 2586` is
   rejected for -0.10 g of evaporation. So typing back a recipe's own "Finished batch" can fail. It
   happens at the lower end too: 146.2 gets a recipe for 146 g, and 146 is rejected. Is that wanted?
5. **Kilograms, or a point between thousands, lead straight to point 3.**
   `--fruit 1.500 --fruit-brix 9.5 --target-brix 65 --batch 2.500 --min-fruit 45` gets a recipe of
   2 g of fruit and 1 g of sugar, at 39.67 Brix. The grams and the actual Brix are shown. But a
   maker who meant kilograms, and reads it that way, would add 1 kg of sugar where 1.48 kg is
   needed. Should a recipe that far from its target come with a warning, or be rejected?
