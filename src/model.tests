// Runs the server beside a plain foundry that's written from README.md and NOTES.md. The rules on
// the data would hold of a server that refused good work, or saved the wrong time, and this
// wouldn't.
import json
import time
import server/scenarios { Reply, checkpoint, kill, start, wait }
import ./studio {
  add_piece, cancel_load, dip, finish_load, load, pour, set_clock, set_kiln, staff, take_back_dip,
  with_server,
}

with scenarios

// Times are whole hours from 2 March 2027, the day after a scene begins.
fn moment(hour: Int) -> Moment { Moment.from_seconds(1_803_945_600) + 1h * hour }

// `times` has its dips, and then when it was loaded, burned out and poured.
data PlainPiece {
  id: Text,
  coats: Int,
  volume_ml: Int,
  times: List<Int> = [],
  was_coated: Bool = false,
}

// This is 0 once it's coated, 1 in the kiln, 2 once it's burned out and 3 once it's poured.
fn PlainPiece.step(self) -> Int { @times.size - @coats }

data Foundry {
  pieces: List<PlainPiece>,
  readings: Map<Int, Int> = Map(),
  forecast: Map<Int, Int> = Map(),
  latest_hour: Int = 0,
}

// Keeps the clock half an hour past the latest step, so that all of the work is recorded late.
fn Foundry.reach(edit self, hour: Int) {
  if hour > @latest_hour {
    @latest_hour = hour
    set_clock(moment(hour) + 30m)
  }
}

fn Foundry.humidity(self, hour: Int) -> Int {
  read_at = @readings.keys().filter(at => at <= hour).max()
  forecast_at = @forecast.keys().filter(at => at <= hour).max()
  if forecast_at is some(at) and (read_at is none or (read_at else at) < at) {
    return @forecast[at]
  }

  @readings[read_at else return 100]
}

fn Foundry.is_dry(self, piece: PlainPiece, now: Int) -> Bool {
  var dried = 0
  for hour in (piece.times.last() else return true)..now { dried += 110 - @humidity(hour) }
  dried >= 240
}

fn Foundry.is_occupied(self, hour: Int) -> Bool {
  @pieces.any(
    piece => piece.step() >= 2 and piece.times[piece.coats] <= hour < piece.times[piece.coats + 1]
  )
}

// Each of the next methods does some work on both, and expects them to agree on whether it may.
fn agree(reply: Reply, is_allowed: Bool) -> Bool {
  expect reply.status() == if is_allowed { 200 } else { 409 }
  is_allowed
}

fn Foundry.dip(edit self, slot: Slot, now: Int) {
  piece = @pieces[slot]
  reply = dip(piece.id, moment(now))
  if agree(reply, piece.step() < 0 and @is_dry(piece, now)) { @pieces[slot].times.push(now) }
}

fn Foundry.take_back(edit self, slot: Slot, coat: Int) {
  wait(2s)  // This lets any email go first. email_mistaken_dips.tests covers one on its way.
  edit piece = @pieces[slot]
  reply = take_back_dip(piece.id, coat)
  if coat < 1 or coat > min(piece.times.size, piece.coats) {
    expect reply.status() == 404
  } else if agree(reply, piece.step() <= 0 and coat == piece.times.size) {
    if piece.step() == 0 { piece.was_coated = true }
    _ = piece.times.pop()
  }
}

fn Foundry.load(edit self, slots: [Slot], now: Int) {
  chosen = slots.map(slot => @pieces[slot])
  is_free = @pieces.all(piece => piece.step() != 1) and not @is_occupied(now)
  fits = chosen.size <= 2 and chosen.sum(piece => piece.volume_ml) <= 100
  are_ready = chosen.all(piece => piece.step() == 0 and @is_dry(piece, now))
  if agree(load(chosen.map(piece => piece.id), moment(now)), is_free and fits and are_ready) {
    for slot in slots { @pieces[slot].times.push(now) }
  }
}

fn Foundry.finish(edit self, now: Int) {
  // A burnout takes 8 hours, and may be finished after half of that.
  may_end = @pieces.any(piece => {
    piece.step() == 1
      and piece.is_before(now - 4)
      and every hour in piece.times[piece.coats]..now { not @is_occupied(hour) }
  })

  if agree(finish_load(moment(now)), may_end) {
    for edit piece in @pieces {
      if piece.step() == 1 { piece.times.push(now) }
    }
  }
}

fn Foundry.cancel(edit self) {
  _ = agree(cancel_load(), @pieces.any(piece => piece.step() == 1))
  for edit piece in @pieces {
    if piece.step() == 1 { _ = piece.times.pop() }
  }
}

fn Foundry.pour(edit self, slot: Slot, now: Int) {
  piece = @pieces[slot]
  if agree(pour(piece.id, moment(now)), piece.step() == 2 and piece.is_before(now)) {
    @pieces[slot].times.push(now)
  }
}

fn PlainPiece.is_before(self, now: Int) -> Bool { @times.all(at => at <= now) }

fn Foundry.advance(edit self, slot: Slot, now: Int) {
  match @pieces[slot].step() {
    0 => @load([slot], now)
    1 => @finish(now)
    2 | 3 => @pour(slot, now)
    else => @dip(slot, now)
  }
}

fn Foundry.change_humidity(edit self, is_reading: Bool, now: Int, percent: Int) {
  point = json.object().put("at", moment(now)).put("percent", percent).finish()
  if is_reading {
    expect staff().post("/humidity/readings", point).status() == 201
    @readings[now] = percent
    return
  }

  is_too_old = @latest_hour - now >= 24
  reply = staff().put("/humidity/forecast", "\{\"points\":[{point}]}")
  expect reply.status() == if is_too_old { 400 } else { 204 }
  if not is_too_old {
    @forecast.retain((at, _) => at < now)
    @forecast[now] = percent
  }
}

data Shown is json.Json {
  dips: List<Text>,
  loaded_at: Text?,
  burned_out_at: Text?,
  poured_at: Text?,
}

fn Foundry.expect_same_times(self) {
  for piece in @pieces {
    shown = json.decode<Shown>(staff().get("/pieces/{piece.id}").body)
    later = [shown.loaded_at, shown.burned_out_at, shown.poured_at].filter_map(at => at)
    expect (shown.dips + later).map(at => time.parse(at)) == piece.times.map(at => some(moment(at)))
  }
}

type Slot = Int where 0 <= it <= 2
type Coat = Int where 0 <= it <= 3
type Tens = Int where 0 <= it <= 10
type Age = Int where 0 <= it <= 30
type Gap = Int where -2 <= it <= 25

// `advance` tries whatever comes next for a piece, so that random steps reach its later stages.
type Action =
  | advance(Slot)
  | advance_all
  | dip(Slot)
  | take_back(Slot, Coat)
  | load_all_but(Slot)
  | finish
  | cancel
  | pour(Slot)
  | reading(Tens)
  | forecast(Age, Tens)
  | crash

// Each action comes that many hours after the one before.
type Steps = List<(Gap, Action)> where it.size <= 24

fn compare(steps: [(Gap, Action)], pours_all: Bool = false) {
  with_server(() => {
    set_clock(moment(0) + 30m)
    since = checkpoint()
    _ = set_kiln(2, 100)
    var plain = Foundry { pieces: [] }, now = 0
    for (coats, volume_ml) in [(1, 40), (1, 60), (2, 41)] {
      plain.pieces.push(PlainPiece {
        id: add_piece("artist{plain.pieces.size}", coats, volume_ml),
        coats,
        volume_ml,
      })
    }

    for (gap, action) in steps {
      now += gap
      plain.reach(now)
      match action {
        :advance(slot) => plain.advance(slot, now)
        :advance_all => for slot in 0..3 { plain.advance(slot, now) }
        :dip(slot) => plain.dip(slot, now)
        :take_back(slot, coat) => plain.take_back(slot, coat)
        :load_all_but(slot) => plain.load([(slot + 1) % 3, (slot + 2) % 3], now)
        :finish => plain.finish(now)
        :cancel => plain.cancel()
        :pour(slot) => plain.pour(slot, now)
        :reading(tens) => plain.change_humidity(true, now, 10 * tens)
        :forecast(age, tens) => plain.change_humidity(false, now - age, 10 * tens)
        :crash => {
          wait(2s)  // A crash in the middle of an email may lose it, which emails.tests covers.
          kill()
          start([])
        }
      }
    }

    plain.expect_same_times()
    if pours_all { expect plain.pieces.all(piece => piece.step() == 3) }
    wait(10s)
    news: List<Text> = ["is fully coated", "has been burned out", "has been poured"]
    for i, piece in plain.pieces {
      reached = [0, 2, 3].count(step => piece.step() >= step or (step == 0 and piece.was_coated))
      subjects =
        since.outgoing_calls("MAIL artist{i}@example.com").map(email => email.header("subject"))
      expect subjects == news[..reached].map(what => "\"Heron\" {what}")
    }
  })
}

test "the server accepts and records just the work that a plain foundry does" (steps: Steps) {
  set_time_limit(2m)
  compare(steps)
}

test "they agree on taking every piece through, with each step tried an hour apart" {
  compare(
    [(0, :reading(5)), (2, :forecast(0, 9))] + List.filled(32, (1, :advance_all)),
    pours_all: true,
  )
}

test "they agree on taking back each coat, from the wax to the pour" {
  (advances, coat) = (each(0..=6), each(0..=3))
  advance: (Gap, Action) = (24, :advance(2))
  compare(List.filled(advances, advance) + [(0, :take_back(2, coat))] + List.filled(5, advance))
}
