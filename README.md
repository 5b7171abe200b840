# Foundry Shell Coat Scheduler

This is an HTTP service that plans a bronze foundry's work. The foundry builds a ceramic shell around each artist's wax by dipping it, coat after coat, and each coat has to dry before the next, which takes longer when the shop is humid. The finished shell goes in a kiln to burn out the wax, and then the bronze is poured into it.

Staff enter the pieces, the humidity and the kiln's size, and record work as it's done. The service keeps a board of the dips, burnouts and pours to come, within the shop's working hours. It emails each artist when their piece is fully coated, burned out and poured.

## From the wax to the pour

Build the server and start it. With `SMTP=log`, it prints its emails instead of sending them.

    stet build
    STAFF_TOKENS=sam:[REDACTED] SMTP=log MAIL_FROM=studio@foundry.example tmp/main

In another shell, with bash and curl, enter the kiln's size, a humidity reading and a piece that needs two coats. Then read the board.

    api() { curl -s -w '\n' "127.0.0.1:8080$1" -H 'Authorization: Bearer [REDACTED]' "${@:2}"; }
    api /kiln -X PUT --json '{"max_shells": 6, "volume_ml": 200000}'
    api /humidity/readings --json '{"percent": 50, "at": "2027-01-04T07:00:00Z"}'
    id=$(api /pieces --json '{"title": "Heron", "artist": "Ann", "email": "ann@example.com", "coats": 2, "volume_ml": 12000}' | cut -d'"' -f4)
    api /board

The board plans the work from now, so your times and your id will differ. At 50% a coat takes 4 hours to dry, and the burnout takes 8. Ids are shortened here, and answers are split into lines.

    {"as_of":"2027-01-07T09:00:00Z","next_open":"2027-01-07T09:00:00Z",
     "pieces":[{"id":"0664…","title":"Heron","artist":"Ann","stage":"coating","coats_done":0,"coats":2}],
     "dips":[{"at":"2027-01-07T09:00:00Z","piece":"0664…","coat":1},
             {"at":"2027-01-07T13:00:00Z","piece":"0664…","coat":2}],
     "firing":null,
     "burnouts":[{"start":"2027-01-07T17:00:00Z","end":"2027-01-08T01:00:00Z","pieces":["0664…"],"volume_ml":12000}],
     "pours":[{"at":"2027-01-08T01:00:00Z","piece":"0664…"}],
     "without_room":[]}

Staff usually record work as they do it, with a body of `{}`. So that you needn't wait, this example uses `at` to date it in the past. Record the first coat, and try the second just two hours later.

    api /pieces/$id/dips --json '{"at": "2027-01-04T08:00:00Z"}'
    api /pieces/$id/dips --json '{"at": "2027-01-04T10:00:00Z"}'

The second is refused.

    {"error":"still_wet","message":"a coat is wet until 2027-01-04T12:00:00.000Z"}

Record it for noon instead. Then load the kiln, finish the burnout, pour the bronze and look at the piece.

    api /pieces/$id/dips --json '{"at": "2027-01-04T12:00:00Z"}'
    api /kiln/burnout --json '{"pieces": ["'$id'"], "at": "2027-01-04T16:00:00Z"}'
    api /kiln/burnout/finish --json '{"at": "2027-01-05T00:00:00Z"}'
    api /pieces/$id/pour --json '{"at": "2027-01-05T08:00:00Z"}'
    sleep 1
    api /pieces/$id

The last answer shows that the piece is poured, and that its three emails have gone.

    {"id":"0664…","title":"Heron","artist":"Ann","email":"ann@example.com","coats":2,"volume_ml":12000,
     "stage":"poured","dips":["2027-01-04T08:00:00Z","2027-01-04T12:00:00Z"],
     "loaded_at":"2027-01-04T16:00:00Z","burned_out_at":"2027-01-05T00:00:00Z","poured_at":"2027-01-05T08:00:00Z",
     "emails":[{"milestone":"coated","status":"sent"},
               {"milestone":"burned_out","status":"sent"},
               {"milestone":"poured","status":"sent"}]}

The server has printed the emails in its log, on the lines marked `mail:`. Each begins "Dear Ann,", and they go on:

> Your piece "Heron" is fully coated. Once its shell is dry, it goes in the kiln.
>
> Your piece "Heron" has been burned out. The wax is gone, and the shell is ready for the bronze.
>
> Your piece "Heron" has been poured. It's now cast in bronze.

## Settings and data

The server reads its settings from the environment.

| Setting | Meaning |
|-|-|
| `STAFF_TOKENS` | `name:token` pairs, separated by commas. Every route but `/healthz` needs one as a bearer token |
| `SMTP` | The mail relay's `host:port`, which has to offer TLS. `log` prints emails instead |
| `SMTP_LOGIN` | `user:password@host`, if the relay needs a login |
| `MAIL_FROM` | The address that emails come from |
| `HOST`, `PORT`, `HOSTS`, `DATA` | Where it listens (127.0.0.1:8080), the names that it answers to, and its data folder (`data`) |

**Stop the server before replacing its data folder,** as when you restore a backup. Otherwise a change that it has acknowledged may be lost.

**Take a backup before you upgrade,** since an older release may not open the newer data. To take one, stop the server and copy its data folder.

## Routes

Bodies are JSON, times are RFC 3339, and `?` marks an optional field. `at` says when something happened, and defaults to now. Work that can't be done yet gets 409, with a code such as `still_wet` or `over_capacity`. A write may be repeated safely, for a day, with the same `Idempotency-Key` header.

| Route | Body | What it does |
|-|-|-|
| `GET /board` | | The unpoured `pieces`, their `dips`, the `firing` under way, the `burnouts` and `pours` to come, the pieces `without_room` in the kiln, and `next_open`, the first open second from `as_of` |
| `GET /board/events` | | Server-sent events. Read the board again at each `changed` |
| `POST /pieces` | `title`, `artist`, `email`, `coats`, `volume_ml` | Enters a piece. The volume is the room that its finished shell takes in the kiln |
| `GET /pieces` | | Lists pieces, newest first. Takes `limit`, `from` (the last page's `next`), and `email=failed` or `email=unconfirmed` |
| `GET`, `PATCH`, `DELETE /pieces/:id` | For `PATCH`, any of the fields | Shows, corrects or removes a piece |
| `POST /pieces/:id/dips` | `at?` | Records the next coat |
| `DELETE /pieces/:id/dips/:coat` | | Takes back the latest dip, which is that coat, counting from 1. A coat that isn't recorded gets 404. Otherwise a piece that's past `coated` gets 409 `wrong_stage`, and an earlier coat gets 409 `not_latest` |
| `POST /pieces/:id/pour` | `at?` | Records the pour |
| `POST /pieces/:id/emails/retry` | | Tries its failed emails again |
| `POST /humidity/readings` | `percent`, `at?` | Records a reading |
| `PUT /humidity/forecast` | `points`, each with `at` and `percent` | Replaces the forecast from now on, or from its first point if that's earlier. A point more than 24 hours before now gets 400, which names its time in UTC |
| `GET /humidity` | | The humidity now, its drying time, the latest reading and the forecast |
| `GET`, `PUT /kiln` | For `PUT`, `max_shells`, `volume_ml`, `burnout_minutes?` (480) | Shows the kiln, or sets its size |
| `POST /kiln/burnout` | `pieces` (their ids), `at?` | Loads the kiln |
| `POST /kiln/burnout/finish` | `at?` | Records that the load is burned out |
| `DELETE /kiln/burnout` | | Cancels the burnout, so its shells wait for another |
| `GET`, `PUT`, `DELETE /hours` | For `PUT`, `zone`, `week`, `dates?` | Shows, replaces or removes the working hours. With none, `GET` gets 404 |

### Hours

`zone` is an IANA name, and `week` has the periods for `mon` to `sun`. A day that's left out or empty is closed. Each of `dates` replaces its weekday's periods on that local date.

    {"zone": "America/Denver",
     "week": {"mon": ["08:00-12:00", "13:00-17:00"], "tue": ["08:00-17:00"]},
     "dates": {"2027-01-09": ["09:00-12:00"], "2027-01-11": []}}

A period includes its start but not its end, which may be `24:00`, and is at least 15 minutes long. A day has at most 4, in any order, which mustn't overlap. The week needs at least one, and there may be 1,000 dates. Anything else gets 400, with the `field` at fault.

Dips, the starts of burnouts and whole pours are planned for when the shop is open, which with no hours is always. Hours govern only the plan: work can be recorded at any time, and new hours move neither recorded work nor the burnout under way. The zones' rules are built into the program, so if the law on summer time changes, build it again with a newer Stet.

### Drying

At a steady humidity of h%, a coat takes 240 / (110 − h) hours: 3 at 30%, 4 at 50%, 6 at 70%, 12 at 90% and 24 at 100%. When the humidity changes, the share that's left dries at the new rate. The humidity at any time is the latest reading, unless that's an hour old or more and the forecast has a point since. Either one stands however old it is, and with neither, the humidity is taken as 100%. Every reading is kept, so send one a minute at most.

**Check a forecast's dates before you send it.** A point with a mistyped date is still accepted if it's no more than 24 hours old, and it rewrites the forecast's past from that point on. A coat that's still wet may then count as dry.

### Burnouts

A finish that's less than half of the kiln's current `burnout_minutes` after its load gets 409 `too_early`. Canceling works at any time.

Burnouts may be recorded in any order. A finished one occupies the kiln from its start up to, but not including, its end, unless all of its pieces have been removed. A load at an occupied time gets 409 `kiln_busy`. So does a finish after the start of the next finished burnout, unless it's `too_early`. While a load is in the kiln, any other gets `kiln_busy` too, so finish or cancel that one first.

### Emails

Each email is `waiting`, `sent`, `failed` or `unconfirmed`. An unconfirmed one may or may not have arrived, as after a crash, and is never sent again. An artist gets each email at most once for each piece. So if a last coat is taken back after its email has gone, that email stays on the piece, and isn't sent again when the coat really goes on. **Restoring a backup may repeat the emails that were sent since it was made,** as staff record that work again.

## What's proved

`stet prove` proves everything in this section. The proofs take the word of Stet's store, router, time zones and mail library for what those do, and they're about calls that return. What they leave out is in the next section, under the same subjects.

**Drying**
- Drying time is never shorter at a higher humidity, whether that's steady or changing.
- Wherever "dry" appears below, it's by the rule under Drying above, applied second by second to all of the stored readings and forecast. The stretch of them that a route or the board reads always gives the same answer.
- Given the time now, a new forecast changes no point that's more than 24 hours old, and is refused if it has one.

**The plan,** for any stored data and any hours
- The plan is made from each unpoured piece once, with the stored kiln, humidity and hours.
- No dip or start of a burnout is planned while the shop is closed, nor any second of a pour. "Open" means that the zone's date and clock are within one of that day's periods.
- Each piece gets all of its remaining coats, each at the first open second from now at which the one under it is dry.
- Each piece that has yet to go in the kiln is in exactly one burnout if it fits, and otherwise is listed as having no room.
- A burnout starts only once its shells' last coats are dry and the burnout before it has ended. It's within the kiln's count and volume, going by its pieces' real volumes.
- Each shell that's burned out, in the kiln or in a planned burnout gets exactly one pour, after that burnout. Planned pours are at least 15 minutes apart, and at least that long after every recorded one.

**The stored data,** under every route and job
- No dip or kiln load is recorded on a wet shell, by the humidity that's stored at the time.
- A recorded dip, finished burnout or pour is never moved. None is undone, except that a change may drop a piece's latest dip.
- A shell that's in the kiln, burned out or poured never loses a coat.
- The kiln is never over its count or volume, and lists just the pieces that are in it, with their real volumes.
- A piece goes in the kiln only once it's fully coated, is burned out only by coming out of it, and is poured only after that.
- No burnout is finished less than half of the kiln's `burnout_minutes` after its load.
- No two finished burnouts overlap, in whatever order they're recorded.
- No email is begun unless the piece is at or past its milestone. A "fully coated" email outlasts the last coat only if it's sent or unconfirmed.
- An email that's sent stays on its piece's record. So does an unconfirmed one, unless the mailer learns that the relay didn't accept it. A failed email gets another turn only if no later one may have arrived.

These rules go by the times that are recorded, and most are also checked at each change. Removing a piece removes its whole record, so they're about the pieces that remain. The proofs about the kiln's list, overlaps and milestones suppose that the rule held before the change, as it does in a new store.

**Taking back a dip**
- It removes just the coat that was asked for, and changes no other dip and no other piece.
- It succeeds only for the latest coat of a piece that isn't in the kiln or past it.

**The mailer**
- It saves an email as unconfirmed before the relay can accept it, and has no other way to send.
- It can do that only if the email is waiting, and none of the piece's earlier ones is.
- Only the mailer can put an unconfirmed email back to waiting. It does so only for the one that it has just tried, and only if the mail library reports that the relay didn't accept it.
- It gives up on an email only if the mail library reports a final refusal, or the job queue reports that it's the last try. It doesn't give up on one that has been retried, corrected or given a fresh last coat since its job began.

**Access**
- Every route but `/healthz` needs a caller who has signed in.

## What's only tested

Nothing in this section is proved. `stet test --scripts` runs the tests.

**Drying**
- Readings and forecasts are stored as they were sent.
- The forecast's route goes by the real time, and its refusal names the point that's too old.

**The plan**
- Hours are checked, and stored as they were sent. Hours that never close give the same plan as none.
- The right shells share a burnout, and burnouts and pours come no later than they need to.
- The board's JSON shows the plan and `next_open` correctly, and open boards hear of each change.
- With the most pieces that are allowed, 2,000 of 30 coats, and a reading each minute, the board takes about 0.2 s. With the most awkward hours that we found, a quarter of an hour a week and 1,000 weeks closed, it takes about 0.4 s.

**The stored data**
- The routes accept good work, and record the time that they were given. These tests compare the server with a plain model of the foundry.
- Work can't be recorded ahead of time, and a load is refused at a time when the kiln was occupied.
- Hours don't affect which work is accepted, or when its emails go.
- No more than 2,000 pieces are waiting to be poured. This is also checked at each change.
- Acknowledged changes outlast a crash, and no request causes a panic.

**Taking back a dip**
- A dip is dropped only when staff ask for it.
- The route accepts every request that it should, and otherwise gives the refusal that's listed under Routes.
- A waiting or failed email goes out once the coat is recorded afresh.

**The mailer**
- An email goes to the right artist with the right news, and emails really reach the relay at most once and in order. These tests simulate crashes, power failures, disk faults and lost replies, and use a relay with real TLS.
- Each email has three days from when its turn begins, and not much more.
- A slow relay gets its emails, and those that were waiting when an address was corrected go to the new one.

**Access**
- Only a staff token signs anyone in.
