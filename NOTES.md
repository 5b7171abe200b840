# Notes

## Open questions
- **How long does a coat take to dry?** SPEC.md gives no figures. The curve in README.md is our own (4 hours at 50%), and is the same for every coat. The foundry should check it against its slurry.
- **Is a piece "fully coated" when its last coat goes on, or when that has dried?** We email when it goes on. The shell still waits for that coat to dry before it may go in the kiln.
- **Does the foundry keep working hours?** None are given, so work is scheduled around the clock, and any number of pieces can be dipped at once.
- **Is "at most once" for each artist, or for each piece?** We take it as each piece, so an artist with two pieces hears about both.
- **Should a mistaken dip be undoable?** Today the only remedy is to remove the piece and enter it again, which makes it a new piece, so its artist gets its emails again. An undo could keep the record of what was sent.
- **Must "at most once" hold after a backup is restored?** The store then forgets the emails that were sent since, and they go out again as staff record the work again. For a piece that was in the backup they have the same Message-ID, which most mailboxes hide. Stopping them would take a way to record work without emailing.
- **How long should an old reading or forecast be trusted?** The latest stands for ever, so if the readings stop on a dry day, coats go on by that day's drying time. The alternative is to assume 100% after some hours.
- **How often will readings come, and how long must they be kept?** They have no limit, and are all kept, in memory. At one a second, a load of 2,000 shells takes nearly the second that a change is allowed. The alternative is to keep one a minute, and drop old ones.

## What must always hold
1. No coat is scheduled or recorded before the one under it has dried, going by the humidity since it went on. Nor does a wet shell go in the kiln.
2. A coat never dries sooner because the shop is more humid.
3. A burnout never holds more shells, or more volume, than the kiln allows.
4. Metal is never poured into a shell that hasn't been burned out.
5. An artist gets each email about a piece at most once, only after that milestone, and in the order coated, burned out, poured.
6. Only staff can see or change anything.

## Other rules
- The plan is made from what's recorded each time the board is read. Overdue work is shown as due now, and puts off what follows. Time passing sends no event.
- Staff needn't follow the plan. Any dip, load or pour that keeps the rules above is accepted, and a burnout may be finished early or late.
- Work may be recorded late, but not ahead of time. Times are kept to the second. A recorded dip, finished burnout or pour can't be undone, and stands even if the humidity is corrected afterward.
- A burnout takes the shell that dried first, and then any others that fit. It waits up to an hour from when that shell dried for more.
- Pours are planned one at a time, 15 minutes apart, from the end of their burnout and from 15 minutes after the last recorded pour.
- A piece that's larger than the kiln, or entered before the kiln's size, is still dipped, but has no burnout or pour until it fits.
- A piece's number of coats can't change once it's fully coated, and until then has to stay above the number that it has. While it's in the kiln, it can't be removed or change volume, and the kiln can't be made too small for its load.
- Removing a piece drops any of its emails that haven't gone out.
- A second reading for the same second replaces the first, and a reading outranks a forecast point for that second. A new forecast keeps the old one's past, except from its own first point on.
- An email fails if the relay refuses it, or hasn't taken it after three days. The next then has its turn, and a failed email can be retried only until a later one has gone out.
- The relay has 20 seconds for each answer, and 10 minutes to confirm an email. If a piece is corrected during a try that fails, its email starts afresh.
- After an unconfirmed email, the piece's next waits 15 minutes, so as not to overtake it.
- The limits are 2,000 unpoured pieces, 30 coats, 200 characters on one line for a title or a name, and 1,000 points in a forecast. A kiln may hold up to a million shells and a million liters, and take up to 30 days.
