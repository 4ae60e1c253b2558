# Reviews

## 2027-01-06, after `--sugar-limit`

No bug was found.

### What was tried
All of this was run on the built program.

- The 16 examples and the ticket's 7 cases.
- About 12,000 random targets with up to 60 g of fruit, where rounding matters most, against a new
  model in exact fractions that finds the working batches by trying each one. They included half
  grams, 0 and 100 Brix, `max`, jars and sugar limits. Every recipe, reason and ending agreed.
- 2,000 kitchen-sized targets with no sugar limit, which printed just what the build from before
  that option prints. Each recipe was then tried with a limit of just its sugar, and of a gram less.
- 30 runs with 130,000 digits in the figures, most of them random. The slowest took 0.4 s, and the
  largest used about 21 MB.
- Odd figures, such as `1,500`, `1e3`, `+1500`, `1500.`, `-0`, `3 000`, an empty one, Arabic digits
  and invalid bytes. Repeated, misspelled and valueless options, options after `--`, and full or
  closed output. Each was read at its value or refused, and none was silently ignored.

### For the owner to decide
These follow the tickets and the notes, so they aren't bugs, but they could mislead a maker. The
first two use `--fruit 1000 --fruit-brix 9.5 --target-brix 65 --min-fruit 45`.

1. **`max` doesn't say when it's rejected for lack of sugar.** With `--batch max --sugar-limit 0`,
   it says only "there is no largest batch; no whole-gram batch would work". With
   `--batch max --sugar-limit 100 --jar 340`, it says "no whole number of jars can be made", and
   offers 147 g to 300 g. Both get a recipe without the limit, but neither mentions sugar. `max`
   gives no cause for other impossible targets either, such as 5 Brix from this fruit. Should it?
2. **"Limited by" names one limit when two stop the next jar.** With
   `--batch max --jar 454 --sugar-limit 1106`, it plans 4 jars, limited by "the fruit minimum". A
   maker who lowers the minimum to 0 still gets 4 jars, now limited by "the sugar limit". Sugar was
   the tighter limit all along: it allows 1848 g, and the minimum allows 2222 g. Should it name both?
3. **Nothing limits how far rounding moves the Brix.**
   `--fruit 2.5 --fruit-brix 9.5 --target-brix 65 --batch 3.5 --min-fruit 45` gets a recipe at 57.13
   Brix. The actual Brix is shown, as the spec asks, and this only matters for very small batches.
