# Notes

## Open questions
None.

## What must always hold
1. No coat is planned or recorded before the one under it has dried, going by the humidity since it went on. Nor does a wet shell go in the kiln.
2. A coat never dries sooner because the shop is more humid.
3. No burnout, planned or recorded, holds more shells or more volume than the kiln allows.
4. No finish is accepted before half of the burnout's time has passed.
5. No two burnouts that occupy the kiln overlap, in whatever order they're recorded.
6. Metal is never poured into a shell that hasn't been burned out.
7. No dip or start of a burnout is planned, and no part of a pour, while the shop is closed. With no hours, or hours that never close, the plan is the same: the work goes on around the clock.
8. No piece drops out of the plan, whatever the hours.
9. Taking back a dip moves or removes no other dip, and changes no other piece's record.
10. A shell that's in the kiln, burned out or poured never loses a coat.
11. An artist gets each email about a piece at most once, only after that milestone, and in the order coated, burned out, poured.
12. An email that the relay only puts off fails after its own three days, and never sooner. They run from when its turn begins, and start again when it's retried, when its last coat is recorded afresh, or when any of the piece's fields changes, during a try or between two.
13. Only staff can see or change anything.

## Other rules

### The plan
- The plan is made from what's recorded each time the board is read. Overdue work is shown as due now, and puts off what follows. Time passing sends no event.
- Each dip is planned for the first open second, from now, when the coat under it is dry. Coats go on drying while the shop is closed. Any number of pieces can be dipped at once.
- A burnout can start at the first open second, from now, when the kiln is free and the first shell is dry, and runs on after closing. It takes the shell that dried first, and then any others that are dry by then and fit. It waits for more until an hour after that shell dried, but only for those that dry before the stretch ends.
- Pours are planned one at a time, 15 minutes apart, from the end of their burnout and from 15 minutes after the last recorded pour. Each is as early as it can be with its whole 15 minutes in one stretch.
- A piece that's larger than the kiln, or entered before the kiln's size, is still dipped, but has no burnout or pour until it fits.

### Hours
- The shop is open whenever its zone's date and clock are within a period. So a time that the clocks skip is never open, and one that they repeat is open both times. A stretch is an unbroken run of open seconds, across midnight or a change of the clocks too.
- Hours are shown as they were sent, in the same order, with `dates` as `{}` if it was left out. A zone's name is case-sensitive. `DELETE /hours` answers 204 even if none are set.

### Recording work
- Staff needn't follow the plan. Any dip, load, finish or pour that keeps rules 1 to 6 is accepted.
- Work may be recorded late, but not ahead of time. Times are kept to the second. Recorded work stands even if the humidity is corrected afterward, and a finished burnout or a pour can't be undone.
- A second reading for the same second replaces the first, and a reading outranks a forecast point for that second.
- A piece is "fully coated" when its last coat goes on. It still waits for that coat to dry before it may go in the kiln.
- A piece's latest dip can be taken back however old it is, and after a canceled burnout too. All then goes as if that dip had never been recorded, but for an email that may have arrived, and the artist gets no correction. A "fully coated" email that's waiting or failed is dropped, and starts afresh when the piece is next fully coated.
- A load is accepted even if the next finished burnout starts too soon for it to finish. An old burnout that took no time occupies none, but a finish is still refused if its burnout would run across that one.
- A piece's number of coats can't change while it's fully coated, and otherwise has to stay above the number that it has. While it's in the kiln, it can't be removed or change volume, and the kiln can't be made too small for its load.

### Emails
- An email fails at once if the relay says that its address or its content is bad. A refusal that may come from a sending limit or a setting, such as `550 5.7.1` or `554 5.7.1`, only puts it off.
- When an email fails, the next has its turn. A failed email can be retried only until a later one has gone out, and correcting the piece doesn't retry it.
- An email that starts again under rule 12 is tried at once, and a refusal of the try that was under way counts for nothing. A `PATCH` that changes nothing starts nothing.
- The relay has 20 seconds for each answer, and 10 minutes to confirm an email. After an unconfirmed email, the piece's next waits 15 minutes, so as not to overtake it.
- Removing a piece drops any of its emails that haven't gone out. If it's entered again, it's a new piece, with its own emails.

### Limits
- The limits are 2,000 unpoured pieces, 30 coats, 200 characters on one line for a title or a name, and 1,000 points in a forecast. A kiln may hold up to a million shells and a million liters, and take up to 30 days.
