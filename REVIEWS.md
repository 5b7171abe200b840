# Reviews

## 7 January 2027, at 637129b

Three small bugs, each an answer that NOTES.md rules out. None breaks a rule that must always hold, and I found none in the plan or in which dips can be taken back.

**Tried,** on the built server, but for waits of days, which were simulated:
- 120 random histories of 250 steps, each with a kill, against a separate model of the refusals and the whole board, in nine zones.
- Odd times, names, addresses, hours and coat numbers, strangers, repeated keys, and 12 open boards.
- Eight callers dipping, taking back, loading and pouring at once, through five kills. No email came twice or out of order.
- A relay with real TLS that defers, refuses, hangs or hangs up for some artists among good ones.
- 2,000 pieces of 30 coats, 60,000 readings and a full forecast: the board took 0.2 to 0.35 s. One load of 2,000 shells got all 6,000 emails, in order.
- A second server on the same data, which is refused, and a journal cut in half, which starts with the changes before the cut and logs a warning.

### Bugs, worst first

**1. An email that the relay refuses on grounds of policy is shown as `waiting` for three days.**
- Input: record a piece's last coat. The relay answers the recipient with `550 5.7.1 Recipient address rejected: Access denied`, or the whole email with `554 5.7.1 Message rejected as spam`.
- Right: the email is `failed`, it's in `GET /pieces?email=failed`, and the next has its turn, as happens with `550 5.1.1`. NOTES.md says "An email fails if the relay refuses it".
- Seen: after either answer it stays `waiting` and isn't listed, so staff get no sign of it. With the second answer at every try, the relay was given the same email 437 times over 72 hours before it failed. The piece's "burned out" and "poured" emails waited all that time.
- Trying again does help if the fault is in the relay's settings. If the owner wants that, it's NOTES.md that should change.

**2. A burnout can't be recorded late once a later one has been finished.**
- Input: the kiln takes 3 shells. A and B each need one coat, and had it on 1 January at 08:00. Record B's burnout, from 08:00 to 16:00 on 6 January. Then catch up on A's: `POST /kiln/burnout` with A and `"at": "2027-01-05T08:00:00Z"`.
- Right: 200. The shell was dry and the kiln was empty. NOTES.md says "Work may be recorded late", and "Any dip, load or pour that keeps rules 1 to 4 is accepted".
- Seen: 409 `kiln_busy`, "the kiln has another burnout at that time", which it hasn't. A's burnout and pour can then only be recorded with false times.

**3. An email that should start afresh keeps the old one's three-day deadline.**
- Input: a "fully coated" email has been waiting for 71 hours. During a try, take back the last coat. The relay answers that try with `451 4.7.1 try later`. A minute after the try has ended, record the coat afresh. The relay goes on deferring.
- Right: the new email waits for three days. NOTES.md says that a waiting one "is dropped, and starts afresh when the piece is next fully coated".
- Seen: it's `failed` after 67 minutes, and has to be retried by hand. The same happens if the coat is recorded afresh during the try, or if the address is corrected during it, though "If a piece is corrected during a try that fails, its email starts afresh". Taking back the coat between tries works.

### For the owner to decide

README.md or NOTES.md names each of these. I tried them, and they could hurt someone.
- **A mistaken last coat misleads the artist.** They're told "fully coated" at once, get no correction, and hear nothing when the coat really goes on, even at a corrected address. This is the open question in NOTES.md.
- **A burnout that's finished with the wrong piece in it can't be undone.** The artist is told that it's burned out. The only remedy is to remove the piece and enter it again, which sends "fully coated" a second time, after "burned out".
- **An unconfirmed email can't be sent again,** even if staff learn that it never arrived. Retrying gets 409 `nothing_to_retry`.
- **Correcting the humidity doesn't flag work that it shows was wet.** Two coats went on under 3 hours apart at 20%. After a late reading of 100% for that time, both stand, with no warning.
- The owner has already accepted two more, and both are as described: restoring a backup repeats an email, and a month-old forecast of 20% outranks an older reading of 90%, so coats count as dry in under 3 hours.

## 7 January 2027, a second review, at cde57f6

The code is the same as above, so I looked where that review didn't. I found one small bug, which is close to its bug 3, and nothing that breaks a rule that must always hold.

**Tried,** on the built server, but for waits of days and the clock, which were simulated:
- Upgrading data from 264dbb6, with pieces from the wax to the pour, waiting emails, and titles that are now refused. The pieces were unchanged, and each email went once.
- 31 clean restarts while a fast, slow or deferring relay was at work. None of the 1,912 emails that it accepted was repeated or left unconfirmed, and those that it deferred stayed waiting.
- Six spells in which the store couldn't write, and a data folder reached through a link. No acknowledged change or email was lost.
- 40 artists whose emails are deferred or refused, in eight ways. A good one's still went in 0.1 s. With 40 to 60 emails and a relay that's down or silent, each failed after about three days, and none got stuck.
- Years of use: 30,000 poured pieces, 530,000 readings and 200,000 past forecast points, beside 2,000 pieces of 30 coats. It started in 0.3 s, the board took under 0.2 s, and 30 boards at once took 0.8 s.
- Misspelled and null fields, paging while pieces are removed, keys on the largest writes and across a kill, hours sent in another order, bad settings, and a clock that goes back.
- Odd titles and names, read back from the delivered emails. 1,500 changes heard by 8 boards, beside 10 that had stopped reading.

### Bug

**4. A retried email gets only what's left of a later email's three days.**
- Input: the relay refuses a piece's "fully coated" email with 550, and then goes down. Record the burnout, so that "burned out" is waiting. After 71 hours, `POST /pieces/:id/emails/retry` answers 200. Bring the relay back once "fully coated" has failed again.
- Right: the retried email waits for three days, as it does when no later email is waiting, so the artist gets both. NOTES.md says that an email fails if the relay "hasn't taken it after three days", though it doesn't say outright that a retry starts those again.
- Seen: it's `failed` again after 70 minutes. "Burned out" then goes when the relay is back, so another retry gets 409 `nothing_to_retry`, and the artist never gets "fully coated".

**Bug 2 has a second case.** The earlier burnout also gets 409 `kiln_busy` while the later one is still in the kiln.

### For the owner to decide

Each of these is allowed by README.md or NOTES.md, or isn't covered there. I tried them, and they could hurt someone. The first two matter most.
- **A second "finish" burns out the next load.** Sam finishes a burnout and loads the next. Kim then records the same finish, which doesn't say which burnout it means. The new load counts as burned out after 0 of its 480 minutes, its artist is told so, and a pour is planned and accepted, though the wax is still in the shell. It can't be undone. Should a finish name its load, or be refused when it's far too early?
- **One mistyped date in a forecast erases the forecast's past, and a wet coat then counts as dry.** There was a reading of 40% eight hours ago, a forecast of 90% from an hour later, and a dip five hours ago. The next dip is rightly refused for seven more hours. Send a new forecast with one point dated 2026 by mistake: it gets 204, and the board has that dip due now. Sending it again with the right year doesn't help, and the dip is accepted. No route shows the past points.
- **A reading holds off a forecast that began just before it.** With a last forecast point of 90%, and a reading of 40% a minute after it, the shop still counts as 40% six hours later.
- **Correcting an address between tries doesn't start its email afresh,** though NOTES.md says that correcting it during one does. Corrected after 71 hours of deferrals, and still deferred, it had failed two hours later.
- **A forgotten dip can't be recorded between two others.** It gets 409 `still_wet`, even if every coat had time to dry. Staff have to take back the later dips first.
- **Stop the server before replacing its data folder.** When I swapped the folder just after a write, one more write got 201, and was missing after a restart. Later ones were refused, but `/healthz` still answered `ok`.
