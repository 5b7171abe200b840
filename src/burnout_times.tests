// When a burnout may start and finish. Unless a test says otherwise, the kiln takes 3 shells for 8
// hours, and each shell has been dry since 1 January 2027.
import server/scenarios { Checkpoint, checkpoint, kill, start, wait }
import ./studio {
  add_piece, board_at, cancel_load, dip, dry_shell, finish_load, friday, is_conflict, january, load,
  now, outcome, pour, set_clock, set_kiln, staff, stage, told, with_server, with_shop,
}

with scenarios

fn set_burnout_minutes(minutes: Int) {
  size = "\{\"max_shells\":3,\"volume_ml\":1000000,\"burnout_minutes\":{minutes}}"
  expect staff().put("/kiln", size).status() == 200
}

fn times_told_of_burnout(since: Checkpoint, artist: Str) -> Int {
  wait(10s)
  told(since, artist).count(milestone => milestone == "burned_out")
}

test "a finish that's recorded twice doesn't burn out the next load" {
  with_shop(january("08 08:00:00"), () => {
    since = checkpoint()
    (a, b) = (dry_shell("ann"), dry_shell("bo"))
    expect outcome(load([a], january("08 00:00:00"))) == "ok" and outcome(finish_load()) == "ok"
    expect outcome(load([b])) == "ok"

    set_clock(january("08 08:05:00"))
    expect is_conflict(finish_load(), "too_early") and stage(b) == "in_kiln"
    expect board_at(january("08 08:05:00")).firing?.end == january("08 16:00:00")
    expect times_told_of_burnout(since, "bo") == 0 and is_conflict(pour(b), "wrong_stage")

    set_clock(january("08 16:00:00"))
    expect is_conflict(finish_load(january("08 11:59:59")), "too_early")
    expect finish_load(january("08 12:00:00")).status() == 200
      and times_told_of_burnout(since, "bo") == 1
  })
}

test "a burnout can be canceled at once, and finished early if the kiln's time is made shorter" {
  with_shop(january("08 08:00:00"), () => {
    id = dry_shell("ann")
    expect outcome(load([id])) == "ok"
    set_clock(january("08 08:01:00"))
    expect cancel_load().status() == 200
    expect outcome(load([id], january("08 08:00:00"))) == "ok"

    set_clock(january("08 10:00:00"))
    expect is_conflict(finish_load(), "too_early")
    set_burnout_minutes(240)
    expect finish_load().status() == 200
  })
}

test "half of an odd number of minutes is counted to the second" {
  with_shop(friday("09:00"), () => {
    set_burnout_minutes(61)
    expect outcome(load([dry_shell()], january("06 08:00:00"))) == "ok"
    refused = finish_load(january("06 08:30:29"))
    expect is_conflict(refused, "too_early")
    expect refused.text_at("message")
      == "the load that's in the kiln can't be finished before 2027-01-06T08:30:30.000Z"
    expect finish_load(january("06 08:30:30")).status() == 200
  })
}

// The rules on the data go by the times that are recorded, so a later one would get past them.
test "a wet shell can't be loaded by dating it tomorrow, nor a burnout or a pour recorded ahead" {
  with_server(() => {
    _ = set_kiln(1, 1000)
    id = add_piece("ann")
    _ = dip(id)
    ahead = now() + 39h
    expect outcome(load([id], ahead)) == "in_the_future"
    wait(25h)
    expect outcome(load([id])) == "ok" and outcome(finish_load(ahead)) == "in_the_future"
    wait(8h)
    expect outcome(finish_load()) == "ok" and outcome(pour(id, ahead)) == "in_the_future"
  })
}

test "burnouts that are recorded late can't overlap, or end before they start" {
  with_server(() => {
    _ = set_kiln(1, 100)
    ids = List.filled_by(2, _ => dry_shell(volume_ml: 1))
    expect outcome(load(ids[..1], january("10 08:00:00"))) == "ok"
    expect outcome(finish_load(january("10 07:59:59"))) == "too_early"
    expect outcome(finish_load(january("10 16:00:00"))) == "ok"
    expect outcome(load(ids[1..], january("10 15:59:59"))) == "kiln_busy"
    expect outcome(load(ids[1..], january("10 16:00:00"))) == "ok"
  })
}

fn record_burnout(ids: [Text], from: Str, to: Str) {
  expect load(ids, january(from)).status() == 200 and finish_load(january(to)).status() == 200
}

test "a burnout can be recorded after a later one, for a time when the kiln was empty" {
  with_shop(january("08 09:00:00"), () => {
    since = checkpoint()
    (a, b, c) = (dry_shell("ann"), dry_shell("bo"), dry_shell("cy"))
    record_burnout([b], "06 08:00:00", "06 16:00:00")
    wait(10s)
    b_before = staff().get("/pieces/{b}").body

    for at in ["06 08:00:00", "06 15:59:59"] {
      expect is_conflict(load([a], january(at)), "kiln_busy")
    }

    expect load([a], january("05 08:00:00")).status() == 200
    expect is_conflict(finish_load(january("06 08:00:01")), "kiln_busy") and stage(a) == "in_kiln"
    expect finish_load(january("06 08:00:00")).status() == 200
      and times_told_of_burnout(since, "ann") == 1
    expect staff().get("/pieces/{b}").body == b_before

    kill()
    start([])
    for at in ["05 12:00:00", "06 12:00:00"] {
      expect is_conflict(load([c], january(at)), "kiln_busy")
    }

    expect load([c], january("06 16:00:00")).status() == 200
  })
}

test "a load that's still in the kiln has to be canceled before an earlier one is recorded" {
  with_shop(january("08 09:00:00"), () => {
    (a, b) = (dry_shell("ann"), dry_shell("bo"))
    expect load([b], january("08 08:00:00")).status() == 200
    refused = load([a], january("05 08:00:00"))
    expect is_conflict(refused, "kiln_busy")
    expect refused.text_at("message").contains("finish or cancel the load that's in the kiln")

    expect cancel_load().status() == 200
    record_burnout([a], "05 08:00:00", "05 16:00:00")
    expect load([b], january("08 08:00:00")).status() == 200
    board = board_at(january("08 09:00:00"))
    expect board.firing?.pieces == [b] and board.firing?.end == january("08 16:00:00")
    expect board.pours[0] == studio.Job { at: january("08 09:00:00"), piece: a }
  })
}

test "a load with no time before the next burnout is accepted, but can't be finished" {
  with_shop(friday("09:00"), () => {
    (a, b) = (dry_shell("ann"), dry_shell("bo"))
    record_burnout([b], "06 08:00:00", "06 16:00:00")
    expect load([a], january("06 05:00:00")).status() == 200
    expect is_conflict(finish_load(january("06 08:30:00")), "too_early")
    refused = finish_load(january("06 09:00:00"))
    expect is_conflict(refused, "kiln_busy")
    expect refused.text_at("message")
      == "that's after the next burnout began, at 2027-01-06T08:00:00.000Z"

    expect staff().delete("/pieces/{b}").status() == 204
    expect finish_load(january("06 09:00:00")).status() == 200
  })
}

test "a burnout occupies the kiln until the last of its pieces is removed" {
  with_shop(january("08 09:00:00"), () => {
    (a, b, c) = (dry_shell("ann"), dry_shell("bo"), dry_shell("cy"))
    record_burnout([a, b], "06 08:00:00", "06 16:00:00")
    expect outcome(pour(b)) == "ok"
    for id in [a, b] {
      expect is_conflict(load([c], january("06 12:00:00")), "kiln_busy")
      expect staff().delete("/pieces/{id}").status() == 204
    }

    record_burnout([c], "06 12:00:00", "06 20:00:00")
  })
}

// README.md's rules on burnouts, hour by hour.
// `burned` has the hours in the kiln of each piece that remains.
data PlainKiln {
  burnout_hours: Int = 8,
  inside: (List<Text>, Int)? = none,
  burned: List<(Text, Int, Int)> = [],
}

fn at_hour(hour: Int) -> Moment { january("04 00:00:00") + 1h * hour }

fn PlainKiln.is_occupied(self, hour: Int) -> Bool {
  @burned.any(((_, from, to)) => from <= hour < to)
}

fn PlainKiln.load(edit self, shells: Int, hour: Int) {
  ids = List.filled_by(shells, _ => dry_shell("ann"))
  is_free = @inside is none and not @is_occupied(hour)
  expect outcome(load(ids, at_hour(hour))) == if is_free { "ok" } else { "kiln_busy" }
  expect stage(ids[0]) == if is_free { "in_kiln" } else { "coated" }
  if is_free { @inside = (ids, hour) }
}

fn PlainKiln.finish(edit self, hour: Int) {
  answer = outcome(finish_load(at_hour(hour)))
  (ids, loaded) = copy @inside else return
  if 2 * (hour - loaded) < @burnout_hours {
    expect answer == "too_early"
  } else if any during in loaded..hour { @is_occupied(during) } {
    expect answer == "kiln_busy"
  } else {
    expect answer == "ok"
    for id in ids { @burned.push((id, loaded, hour)) }
    @inside = none
  }

  expect stage(ids[0]) == if answer == "ok" { "burned_out" } else { "in_kiln" }
}

fn PlainKiln.cancel(edit self) {
  expect outcome(cancel_load()) == if @inside is none { "kiln_empty" } else { "ok" }
  @inside = none
}

type Hour = Int where 0 <= it <= 24
type Length = Int where 1 <= it <= 10
type Shells = Int where 1 <= it <= 2

// What staff do between a load and its finish.
type Meanwhile = nothing | remove(Hour) | resize(Length) | load(Hour) | restart

data Entry { start: Hour, length: Length, shells: Shells, meanwhile: Meanwhile }

test "burnouts in any order are accepted just when they fit between the others" (
  entries: [Entry; 8],
) {
  set_time_limit(2m)
  with_shop(january("08 09:00:00"), () => {
    var plain = PlainKiln {}
    for entry in entries {
      plain.load(entry.shells, entry.start)
      match entry.meanwhile {
        :nothing => {}
        :remove(which) => if not plain.burned.is_empty() {
          (id, _, _) = plain.burned.remove(which % plain.burned.size)
          expect staff().delete("/pieces/{id}").status() == 204
        }
        :resize(hours) => {
          set_burnout_minutes(60 * hours)
          plain.burnout_hours = hours
        }
        :load(hour) => plain.load(1, hour)
        :restart => {
          kill()
          start([])
        }
      }

      plain.finish(entry.start + entry.length)
      plain.cancel()
    }
  })
}
