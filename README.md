# Foundry Shell Coat Scheduler

An HTTP service for a bronze foundry. Staff enter the pieces, the humidity and the kiln's size, and record work as it's done. The service keeps a board of the dips, burnouts and pours to come, and emails each artist when their piece is fully coated, burned out and poured.

## Running it

    stet build
    STAFF_TOKENS=sam:[REDACTED] SMTP=log MAIL_FROM=studio@foundry.example tmp/main

| Setting | Meaning |
|-|-|
| `STAFF_TOKENS` | `name:token` pairs, separated by commas. Every route but `/healthz` needs one as a bearer token |
| `SMTP` | The mail relay's `host:port`, which has to offer TLS. `log` prints emails instead |
| `SMTP_LOGIN` | `user:password@host`, if the relay needs a login |
| `MAIL_FROM` | The address that emails come from |
| `HOST`, `PORT`, `HOSTS`, `DATA` | Where it listens (127.0.0.1:8080), the names that it answers to, and its data folder (`data`) |

Then, in another shell:

    api() { curl -s "127.0.0.1:8080$1" -H 'Authorization: Bearer [REDACTED]' "${@:2}"; }
    api /kiln -X PUT --json '{"max_shells": 6, "volume_ml": 200000}'
    api /humidity/readings --json '{"percent": 50}'
    id=$(api /pieces --json '{"title": "Heron", "artist": "Ann", "email": "ann@example.com", "coats": 3, "volume_ml": 12000}' | cut -d'"' -f4)
    api /pieces/$id/dips --json '{}'
    api /board

## Routes

Bodies are JSON, times are RFC 3339, and `?` marks an optional field. `at` says when something happened, and defaults to now. Work that can't be done yet gets 409, with a code such as `still_wet` or `over_capacity`. A write may be repeated safely with the same `Idempotency-Key` header.

| Route | Body | What it does |
|-|-|-|
| `GET /board` | | The unpoured `pieces`, their `dips`, the `firing` under way, the `burnouts` and `pours` to come, and the pieces `without_room` in the kiln |
| `GET /board/events` | | Server-sent events. Read the board again at each `changed` |
| `POST /pieces` | `title`, `artist`, `email`, `coats`, `volume_ml` | Enters a piece. The volume is the room that its finished shell takes in the kiln |
| `GET /pieces` | | Lists pieces, newest first. Takes `limit`, `from` (the last page's `next`), and `email=failed` or `email=unconfirmed` |
| `GET`, `PATCH`, `DELETE /pieces/:id` | For `PATCH`, any of the fields | Shows, corrects or removes a piece |
| `POST /pieces/:id/dips` | `at?` | Records the next coat |
| `POST /pieces/:id/pour` | `at?` | Records the pour |
| `POST /pieces/:id/emails/retry` | | Tries its failed emails again |
| `POST /humidity/readings` | `percent`, `at?` | Records a reading |
| `PUT /humidity/forecast` | `points`, each with `at` and `percent` | Replaces the forecast from now on |
| `GET /humidity` | | The humidity now, its drying time, the latest reading and the forecast |
| `GET`, `PUT /kiln` | For `PUT`, `max_shells`, `volume_ml`, `burnout_minutes?` (480) | Shows the kiln, or sets its size |
| `POST /kiln/burnout` | `pieces` (their ids), `at?` | Loads the kiln |
| `POST /kiln/burnout/finish` | `at?` | Records that the load is burned out |
| `DELETE /kiln/burnout` | | Cancels the burnout, so its shells wait for another |

**Drying.** At a steady humidity of h%, a coat takes 240 / (110 − h) hours: 3 at 30%, 4 at 50%, 6 at 70%, 12 at 90% and 24 at 100%. When the humidity changes, the share that's left dries at the new rate. The humidity at any time is the latest reading, unless that's an hour old or more and the forecast has a point since. With neither, it's taken as 100%.

**Emails.** Each is `waiting`, `sent`, `failed` or `unconfirmed`. An unconfirmed one may or may not have arrived, as after a crash, and is never sent again.

## What's proved, and what's tested

Proved, for all inputs:
- Drying time is never shorter at a higher humidity, whether that's steady or changing.
- Given the humidity over time, the plan never has a coat go on before the one under it is dry, and a piece refuses a dip or the kiln while it's wet. Finding that humidity from the readings and the forecast is only tested, against a plain version.
- No burnout, planned or recorded, lists more shells or volume than the kiln allows. That a plan lists each piece's real volume is only tested.
- A piece is recorded as poured only after it's burned out, and that only after it's fully coated and has gone in the kiln.
- A piece's email record lets an email begin only when each earlier one has had its turn and no later one has, and never drops one that's marked as sent. An email that has begun is taken back for another try only if the mail library reports that the relay didn't accept it.

Checked on every change to the data: no coat or kiln load is recorded on a wet shell, the kiln lists just the pieces that are in it with their real volumes, no email comes before its milestone, and no sent email is forgotten.

Only tested:
- Emails reach the relay at most once and in order. This is simulated with crashes, power failures, disk faults and lost replies, and run against a relay with real TLS.
- A plan can be carried out as written: its burnouts wait for dry shells and an empty kiln, its pours wait for their burnouts, and it pours every piece that fits. The board shows that plan, and open boards hear of each change.
- Only staff get in, and acknowledged changes outlast a crash.
- With the most that it allows, 2,000 unpoured pieces of 30 coats, the board takes about 0.2 s.
