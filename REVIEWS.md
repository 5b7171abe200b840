# Reviews

## 7 January 2027, at 637129b

Three small bugs, each an answer that NOTES.md rules out. None breaks a rule that must always hold, and I found none in the plan or in which dips can be taken back.

**Tried,** on the built server, but for waits of days, which were simulated:
- 120 random histories of 250 steps, each with a kill, against a separate model of the refusals and the whole board, in nine zones.
- Odd times, names, addresses, hours and coat numbers, strangers, repeated keys, and 12 open boards.
- Eight callers dipping, taking back, loading and pouring at once, through five kills. No email came twice or out of order.
- A relay with real TLS that defers, refuses, hangs or hangs up for some artists among good ones.
- 2,000 pieces of 30 coats, 60,000 readings and a full forecast: the board took 0.2 to 0.35 s. One load of 2,000 shells got all 6,000 emails, in order.
- A second server on the same data, which is refused, and a journal cut in half, which starts with the changes before the cut and logs a warning.

### Bugs, worst first

**1. An email that the relay refuses on grounds of policy is shown as `waiting` for three days.**
- Input: record a piece's last coat. The relay answers the recipient with `550 5.7.1 Recipient address rejected: Access denied`, or the whole email with `554 5.7.1 Message rejected as spam`.
- Right: the email is `failed`, it's in `GET /pieces?email=failed`, and the next has its turn, as happens with `550 5.1.1`. NOTES.md says "An email fails if the relay refuses it".
- Seen: after either answer it stays `waiting` and isn't listed, so staff get no sign of it. With the second answer at every try, the relay was given the same email 437 times over 72 hours before it failed. The piece's "burned out" and "poured" emails waited all that time.
- Trying again does help if the fault is in the relay's settings. If the owner wants that, it's NOTES.md that should change.

**2. A burnout can't be recorded late once a later one has been finished.**
- Input: the kiln takes 3 shells. A and B each need one coat, and had it on 1 January at 08:00. Record B's burnout, from 08:00 to 16:00 on 6 January. Then catch up on A's: `POST /kiln/burnout` with A and `"at": "2027-01-05T08:00:00Z"`.
- Right: 200. The shell was dry and the kiln was empty. NOTES.md says "Work may be recorded late", and "Any dip, load or pour that keeps rules 1 to 4 is accepted".
- Seen: 409 `kiln_busy`, "the kiln has another burnout at that time", which it hasn't. A's burnout and pour can then only be recorded with false times.

**3. An email that should start afresh keeps the old one's three-day deadline.**
- Input: a "fully coated" email has been waiting for 71 hours. During a try, take back the last coat. The relay answers that try with `451 4.7.1 try later`. A minute after the try has ended, record the coat afresh. The relay goes on deferring.
- Right: the new email waits for three days. NOTES.md says that a waiting one "is dropped, and starts afresh when the piece is next fully coated".
- Seen: it's `failed` after 67 minutes, and has to be retried by hand. The same happens if the coat is recorded afresh during the try, or if the address is corrected during it, though "If a piece is corrected during a try that fails, its email starts afresh". Taking back the coat between tries works.

### For the owner to decide

README.md or NOTES.md names each of these. I tried them, and they could hurt someone.
- **A mistaken last coat misleads the artist.** They're told "fully coated" at once, get no correction, and hear nothing when the coat really goes on, even at a corrected address. This is the open question in NOTES.md.
- **A burnout that's finished with the wrong piece in it can't be undone.** The artist is told that it's burned out. The only remedy is to remove the piece and enter it again, which sends "fully coated" a second time, after "burned out".
- **An unconfirmed email can't be sent again,** even if staff learn that it never arrived. Retrying gets 409 `nothing_to_retry`.
- **Correcting the humidity doesn't flag work that it shows was wet.** Two coats went on under 3 hours apart at 20%. After a late reading of 100% for that time, both stand, with no warning.
- The owner has already accepted two more, and both are as described: restoring a backup repeats an email, and a month-old forecast of 20% outranks an older reading of 90%, so coats count as dry in under 3 hours.
