# Notes

## Open questions
- **How long does a coat take to dry?** SPEC.md gives no figures. The curve in README.md is our own (4 hours at 50%), and is the same for every coat. The foundry should check it against its slurry.
- **Is a piece "fully coated" when its last coat goes on, or when that has dried?** We email when it goes on. The shell still waits for that coat to dry before it may go in the kiln.
- **Does the foundry keep working hours?** None are given, so work is scheduled around the clock, and any number of pieces can be dipped at once.
- **Is "at most once" for each artist, or for each piece?** We take it as each piece, so an artist with two pieces hears about both.

## What must always hold
1. No coat is scheduled or recorded before the one under it has dried, going by the humidity since it went on. Nor does a wet shell go in the kiln.
2. A coat never dries sooner because the shop is more humid.
3. A burnout never holds more shells, or more volume, than the kiln allows.
4. Metal is never poured into a shell that hasn't been burned out.
5. An artist gets each email about a piece at most once, only after that milestone, and in the order coated, burned out, poured.
6. Only staff can see or change anything.
