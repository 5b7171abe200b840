// The board of a shop in Denver that keeps hours. Unless a test says otherwise, those are 08:00 to
// 17:00 from Monday to Friday, a coat takes 4 hours, and the kiln takes 3 shells for 8 hours.
import time
import tzdata
import server/scenarios { checkpoint, wait }
import ./studio {
  Batch, Job, add_piece, board_at, dip, dry_shell, finish_load, january, load, outcome, pour,
  set_clock, set_hours, staff, with_shop,
}

with scenarios

// Takes a day of January 2027 and a local time, such as "08 10:00:00". The 8th is a Friday.
fn in_denver(day_and_time: Str) -> Moment { january(day_and_time) + 7h }

// The scene begins at the end of January, so that work can be recorded for any day before that.
fn with_hours(scene: fn()) {
  with_shop(january("31 00:00:00"), () => {
    set_hours()
    scene()
  })
}

fn local(at: Moment) -> Text {
  (tzdata.load("America/Denver") else panic("it is a zone")).format("%a %d %T", at)
    .trim_suffix(":00")
}

fn local_times(jobs: [Job]) -> Text { jobs.map(job => local(job.at)).join(", ") }

fn spans(batches: [Batch]) -> Text {
  batches.map(batch => "{local(batch.start)} to {local(batch.end)}").join(", ")
}

test "a piece is planned over a weekend, then around a holiday, and then with no hours" {
  with_hours(() => {
    _ = add_piece("ann", coats: 4)
    friday = in_denver("08 10:00:00")
    usual = board_at(friday)
    expect local_times(usual.dips) == "Fri 08 10:00, Fri 08 14:00, Mon 11 08:00, Mon 11 12:00"
    expect spans(usual.burnouts) == "Mon 11 16:00 to Tue 12 00:00"
    expect usual.pours[0].at == time.parse("2027-01-12T15:00:00Z")
    expect usual.next_open == friday

    set_hours(dates: `{"2027-01-09":["09:00-12:00"],"2027-01-11":[]}`)
    holiday = board_at(friday)
    expect local_times(holiday.dips) == "Fri 08 10:00, Fri 08 14:00, Sat 09 09:00, Tue 12 08:00"
    expect spans(holiday.burnouts) == "Tue 12 12:00 to Tue 12 20:00"
    expect local_times(holiday.pours) == "Wed 13 08:00"

    _ = staff().delete("/hours")
    always = board_at(friday)
    expect local_times(always.dips) == "Fri 08 10:00, Fri 08 14:00, Fri 08 18:00, Fri 08 22:00"
    expect spans(always.burnouts) == "Sat 09 02:00 to Sat 09 10:00"
    expect local_times(always.pours) == "Sat 09 10:00"
    expect board_at(in_denver("09 03:00:00")).next_open == in_denver("09 03:00:00")
  })
}

test "a coat that's dry at closing time waits for Monday, but staff may stay late" {
  with_hours(() => {
    (early, late) = (add_piece("ann", coats: 2), add_piece("bo", coats: 2))
    _ = dip(early, in_denver("08 12:59:59"))
    _ = dip(late, in_denver("08 13:00:00"))
    expect board_at(in_denver("08 14:00:00")).dips == [
      Job { at: in_denver("08 16:59:59"), piece: early },
      Job { at: in_denver("11 08:00:00"), piece: late },
    ]

    since = checkpoint()
    set_clock(in_denver("08 16:59:59"))
    expect outcome(dip(late)) == "still_wet"
    set_clock(in_denver("08 17:00:00"))
    expect outcome(dip(late)) == "ok"
    wait(10s)
    expect since.outgoing_calls("MAIL bo@example.com").map(email => email.header("subject"))
      == ["\"Heron\" is fully coated"]
  })
}

test "a coat dries by the humidity while the shop is closed" {
  with_hours(() => {
    _ = dip(add_piece("ann", coats: 2), in_denver("11 16:00:00"))
    set_clock(in_denver("11 16:30:00"))
    _ = staff()
      .put("/humidity/forecast", `{"points":[{"at":"2027-01-11T17:00:00-07:00","percent":100}]}`)
    expect local_times(board_at(in_denver("11 16:30:00")).dips) == "Tue 12 11:00"
  })
}

test "a burnout doesn't wait for a shell that dries at closing time or later" {
  with_hours(() => {
    (a, b) =
      (dry_shell(dry_at: in_denver("11 16:30:00")), dry_shell(dry_at: in_denver("11 16:50:00")))
    c = dry_shell(dry_at: in_denver(each("11 17:10:00", "11 17:00:00")))
    board = board_at(in_denver("11 14:00:00"))
    expect board.burnouts.map(batch => batch.pieces) == [[a, b], [c]]
    expect spans(board.burnouts) == "Mon 11 16:50 to Tue 12 00:50, Tue 12 08:00 to Tue 12 16:00"
    expect local_times(board.pours) == "Tue 12 08:00, Tue 12 08:15, Tue 12 16:00"
  })
}

test "a burnout waits until the last second of a stretch, across periods that touch" {
  with_hours(() => {
    set_hours(`{"mon":["16:45-17:00","08:00-16:45"]}`)
    for dry_at in ["11 16:30:00", "11 16:59:59"] { _ = dry_shell(dry_at: in_denver(dry_at)) }
    expect spans(board_at(in_denver("11 14:00:00")).burnouts)
      == "Mon 11 16:59:59 to Tue 12 00:59:59"
  })
}

test "shells that dried over the weekend go in at opening time" {
  with_hours(() => {
    (a, b) =
      (dry_shell(dry_at: in_denver("08 18:00:00")), dry_shell(dry_at: in_denver("09 03:00:00")))
    c = dry_shell(dry_at: in_denver("11 08:30:00"))
    board = board_at(in_denver("11 07:00:00"))
    expect board.next_open == time.parse("2027-01-11T15:00:00Z")
    expect board.burnouts.map(batch => batch.pieces) == [[a, b], [c]]
    expect spans(board.burnouts) == "Mon 11 08:00 to Mon 11 16:00, Mon 11 16:00 to Tue 12 00:00"
    expect local_times(board.pours) == "Mon 11 16:00, Mon 11 16:15, Tue 12 08:00"
  })
}

test "staff may burn out and pour after closing, and new hours move nothing that's recorded" {
  with_hours(() => {
    id = dry_shell(dry_at: in_denver("08 18:00:00"))
    set_clock(in_denver("08 19:00:00"))
    expect outcome(load([id])) == "ok"
    recorded = staff().get("/pieces/{id}")
    set_hours(`{"wed":["08:00-09:00"]}`)
    expect board_at(in_denver("08 20:00:00")).firing
      == Batch { start: in_denver("08 19:00:00"), end: in_denver("09 03:00:00"), pieces: [id] }
    for field in ["dips", "loaded_at"] {
      expect staff().get("/pieces/{id}").json_at(field) == recorded.json_at(field)
    }

    set_clock(in_denver("09 03:00:00"))
    expect outcome(finish_load()) == "ok" and outcome(pour(id)) == "ok"
  })
}

test "a pour needs its whole 15 minutes within one stretch, which may cross midnight" {
  with_hours(() => {
    ids = List.filled_by(3, _ => dry_shell(dry_at: in_denver("08 12:00:00")))
    set_clock(in_denver("08 13:00:00"))
    expect outcome(load(ids)) == "ok"
    set_clock(in_denver("08 21:00:00"))
    expect outcome(finish_load()) == "ok"
    expect local_times(board_at(in_denver("11 16:30:00")).pours)
      == "Mon 11 16:30, Mon 11 16:45, Tue 12 08:00"
    expect local_times(board_at(in_denver("11 16:30:01")).pours)
      == "Mon 11 16:30:01, Tue 12 08:00, Tue 12 08:15"

    set_hours(`{"mon":["22:00-24:00"],"tue":["00:00-06:00"]}`)
    expect local_times(board_at(in_denver("11 23:50:00")).pours)
      == "Mon 11 23:50, Tue 12 00:05, Tue 12 00:20"
  })
}

test "the hours follow the clocks when they go forward" {
  with_hours(() => {
    _ = add_piece("ann")
    friday = time.parse("2027-03-12T18:00:00-07:00") else panic("it is a time")
    expect board_at(friday).dips[0].at == time.parse("2027-03-15T14:00:00Z")
    set_hours(`{"sun":["02:00-03:00"]}`)
    skipped = board_at(friday)
    expect skipped.dips[0].at == time.parse("2027-03-21T08:00:00Z")
    expect skipped.next_open == skipped.dips[0].at
  })
}
