// An email that the relay puts off has three days from when its turn began, and then fails.
import server/scenarios { checkpoint, close, kill, move_clock, set_peer, start, wait }
import ./played_relay { Step, say, with_played_relay }
import ./studio {
  add_piece, burn_out, coat, now, outcome, pour, retry, set_kiln, staff, statuses, take_back_dip,
  told, with_server,
}

with scenarios

test "an email fails once the relay has been down for three days" {
  with_server(() => {
    id = add_piece("ann")
    set_peer("smtp", :down)
    coat(id)
    wait(71h)
    expect statuses(id) == ["waiting"]
    wait(3h)
    expect statuses(id) == ["failed"]
  })
}

// Expects the piece's one email to wait for three days from `began`, and no longer.
fn expect_three_days(id: Str, began: Moment) {
  played_relay.defer_until(began + 71h)
  expect statuses(id) == ["waiting"]
  while statuses(id) == ["waiting"] { played_relay.defer() }
  expect statuses(id) == ["failed"] and began + 72h <= now() < began + 74h
}

test "an email that's deferred at every try fails after three days" {
  with_played_relay(() => {
    (id, began) = (add_piece("ann"), now())
    coat(id)
    expect_three_days(id, began)
  })
}

test "a refusal that may come from a limit or a setting is tried for three days" {
  (step, refusal) =
    each((Step.recipient, "550 5.7.1 access denied"), (Step.content, "554 5.7.1 rejected as spam"))
  with_played_relay(() => {
    id = add_piece("ann")
    coat(id)
    for (skipped, status) in [(0h, "waiting"), (71h, "waiting"), (2h, "failed")] {
      move_clock(skipped)
      played_relay.reach(step)
      _ = say(refusal)
      expect statuses(id) == [status]
    }
  })
}

test "a retried email has its own three days, however long a later one has waited" {
  with_server(() => {
    _ = set_kiln(1, 9000)
    id = add_piece("ann")
    set_peer("smtp", :status(550))
    coat(id)
    wait(1m)
    expect statuses(id) == ["failed"]
    set_peer("smtp", :down)
    burn_out([id])
    wait(71h)
    expect retry(id).status() == 200
    wait(71h)
    expect statuses(id) == ["waiting", "waiting"]

    since = checkpoint()
    set_peer("smtp", :ok)
    wait(2h)
    expect told(since, "ann") == ["coated", "burned_out"]
  })
}

test "an email has three days from a correction, during a try or between two" {
  step = each(Step.greeting, Step.recipient, Step.content)
  with_played_relay(() => {
    id = add_piece("anne")
    coat(id)
    played_relay.defer_until(now() + 71h)
    played_relay.defer_around(step, () => {
      expect outcome(staff().patch("/pieces/{id}", `{"email":"ann@example.com"}`)) == "ok"
    })

    expect_three_days(id, now() - 1s)
  })
}

test "a last coat that's recorded afresh in an outage has its own three days" {
  with_server(() => {
    id = add_piece("ann")
    set_peer("smtp", :down)
    coat(id)
    wait(71h)
    _ = take_back_dip(id, 1)
    wait(5s)
    coat(id)
    wait(71h)
    expect statuses(id) == ["waiting"]
    wait(3h)
    expect statuses(id) == ["failed"]
  })
}

test "a last coat that's taken back during a try has three days from when it's recorded afresh" {
  (step, is_redone_in_try) = (each(Step.recipient, Step.content), each(false, true))
  with_played_relay(() => {
    id = add_piece("ann")
    coat(id)
    played_relay.defer_until(now() + 71h)
    played_relay.defer_around(step, () => {
      expect outcome(take_back_dip(id, 1)) == "ok"
      if is_redone_in_try { coat(id) }
    })

    if not is_redone_in_try {
      wait(1m)
      coat(id)
    }

    expect_three_days(id, now() - 1s)
  })
}

// Follows one piece's emails through any mix of corrections, retries, crashes and long waits.
// `ended` has the status of each email that has had its turn, out of the `reached` milestones.
data Turns { id: Text, began: Moment, reached: Int = 1, ended: List<Text> = [] }

fn Turns.is_waiting(self) -> Bool { @ended.size < @reached }

fn Turns.end(edit self, status: Str) {
  @ended.push(status)
  @began = now()
}

// Returns whether there was a failed email to start afresh.
fn Turns.drop_failed(edit self) -> Bool {
  count = @ended.size
  while @ended.last() == "failed" { _ = @ended.pop() }
  @ended.size < count
}

type Field = title | artist | email | volume_ml

// The first of these is what the piece is entered with.
table values(field: Field) -> (Str, Str) {
  :title     => (`"Heron"`, `"Egret"`)
  :artist    => (`"ann"`, `"Anne"`)
  :email     => (`"ann@example.com"`, `"anne@example.com"`)
  :volume_ml => ("1000", "999")
}

fn Turns.set(edit self, field: Field, is_other: Bool) {
  value = if is_other { values(field).1 } else { values(field).0 }
  if staff().get("/pieces/{@id}").json_at(field.name) != value { @began = now() }
  expect outcome(staff().patch("/pieces/{@id}", "\{\"{field}\":{value}}")) == "ok"
}

type Work = set(Field, Bool) | set_and_undo(Field) | redo_coat | advance | retry

fn Turns.work(edit self, work: Work) {
  match work {
    :set(field, is_other) => @set(field, is_other)
    :set_and_undo(field) => for is_other in [true, false] { @set(field, is_other) }
    :redo_coat => if @reached == 1 {
      expect outcome(take_back_dip(@id, 1)) == "ok"
      _ = @drop_failed()
      @began = now()
      coat(@id)
    }
    :advance => if @reached < 3 {
      if not @is_waiting() { @began = now() }
      if @reached == 1 { burn_out([@id]) } else { _ = pour(@id) }
      @reached += 1
    }
    :retry => {
      asked_at = now()
      if outcome(retry(@id)) == "ok" {
        expect @drop_failed()
        @began = asked_at
      }
    }
  }
}

// Call this after a try that the relay has put off. It may fail in the hour after its three days.
fn Turns.check(edit self) {
  if statuses(@id)[@ended.size] == "failed" {
    expect now() >= @began + 72h
    @end("failed")
  } else {
    expect now() < @began + 73h
  }
}

table Gap      | time: Duration {
  minutes      | 10m
  two_days     | 48h
  nearly_three | 71h
}

type Hours = Int where 0 <= it <= 80

// A crash keeps the server down for an hour more than it says.
type Ending = refused | accepted | crash(Hours)

// Each of these happens at the next try.
type Event = deferred(Step, Work) | ended(Ending)

fn Turns.play(edit self, event: Event) {
  match event {
    :deferred(step, work) if @is_waiting() => {
      played_relay.defer_around(step, () => @work(work))
      @check()
    }
    :deferred(_, work) => @work(work)
    :ended(ending) => if @is_waiting() { @end_try(ending) }
  }
}

fn Turns.end_try(edit self, ending: Ending) {
  played_relay.reach(:content)
  match ending {
    :crash(hours) => {
      kill()
      close("relay")
      wait(1h * (hours + 1))
      @end("unconfirmed")
      start([])
    }
    :refused => {
      @end("failed")
      _ = say("554 5.6.0 bad content")
    }
    :accepted => {
      @end("sent")
      _ = say(Step.content.answer)
    }
  }
}

// Each event comes that long after the one before.
type Events = [(Gap, Event); 10]

fn follow(events: [(Gap, Event)]) {
  with_played_relay(() => {
    _ = set_kiln(1, 9000)
    var turns = Turns { id: add_piece("ann"), began: now() }
    coat(turns.id)
    played_relay.defer()
    for (gap, event) in events {
      move_clock(gap.time)
      turns.play(event)
      if turns.is_waiting() {
        move_clock(10m)  // That's the longest wait between tries, and skipping it is faster.
        played_relay.defer()
        turns.check()
      }

      expect statuses(turns.id)
        == turns.ended + List.filled(turns.reached - turns.ended.size, Text("waiting"))
    }
  })
}

test "an email that's put off has three days from each time that its turn begins" (events: Events) {
  set_time_limit(2m)
  follow(events)
}

test "the email after one that a crash cut off has its own three days" {
  advance = Event.deferred(:greeting, :advance)
  follow([(:minutes, advance), (:nearly_three, :ended(:crash(1))), (:nearly_three, advance)])
}

test "a coat that's taken back and recorded again at once has its own three days" {
  follow([
    (:two_days, :deferred(:greeting, :redo_coat)),
    (:nearly_three, :deferred(:greeting, :advance)),
  ])
}
