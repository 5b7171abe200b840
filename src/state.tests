// These tests break each rule in `State.rules` on purpose. The routes never do, so nothing else
// would notice if a rule were weakened or removed.
import ./drying { Point, Time, Timeline }
import ./kiln { KilnSize, Load, Shell }
import ./outbox { Delivery, Outbox }
import ./piece { Details }

const hour = 3600

// The state has no humidity, so a coat really takes a day. By this timeline, it takes four hours.
fn wrong_timeline() -> Timeline {
  var timeline = Timeline()
  timeline.set_from(Point { at: 0, percent: 50 })
  timeline
}

fn dipped_piece(dips: [Time]) -> Piece {
  var piece = Piece(Details {
    title: "Heron",
    artist: "Ann",
    email: "ann@example.com",
    coats: 2,
    volume_ml: 10,
  })

  for at in dips { piece.dip(at, wrong_timeline()) }
  piece
}

fn is_allowed(before: State, make_edit: fn(edit State)) -> Bool {
  var after = copy before, tx = saved_state.fake_tx("sam", Moment.epoch())
  make_edit(edit after)
  saved_state.run_rules(before, after, edit tx)
  tx.broken_rule is none
}

fn is_allowed_edit(piece: Piece, make_edit: fn(edit Piece)) -> Bool {
  var before = State {}
  before.pieces.put("a", piece)
  is_allowed(before, state => _ = state.pieces.update("a", make_edit))
}

test "no coat goes on a wet one" {
  var before = State {}
  before.pieces.put("a", dipped_piece([0]))
  expect is_allowed(before, state => state.pieces.put("a", dipped_piece([0, 24 * hour])))
  expect not is_allowed(before, state => state.pieces.put("a", dipped_piece([0, 24 * hour - 1])))
  expect not is_allowed(before, state => state.pieces.put("b", dipped_piece([0, 4 * hour])))
}

test "a recorded dip can't be moved, and only the latest can be dropped" {
  coated = dipped_piece([0, 24 * hour])
  expect not is_allowed_edit(coated, piece => piece = dipped_piece([20 * hour, 24 * hour]))
  expect not is_allowed_edit(coated, piece => piece = dipped_piece([0, 4 * hour]))
  expect is_allowed_edit(coated, piece => piece = dipped_piece([0]))
  expect not is_allowed_edit(coated, piece => piece = dipped_piece([24 * hour]))
  expect not is_allowed_edit(coated, piece => piece = dipped_piece([]))
  expect not is_allowed_edit(dipped_piece([0]), piece => piece =
    dipped_piece([-20 * hour, 4 * hour]))
}

test "a shell that's fully coated can't be given more coats" {
  var reopened = dipped_piece([0])
  reopened.revise(Details { ..reopened.details, coats: 3 })
  expect is_allowed_edit(dipped_piece([0]), piece => piece = copy reopened)
  reopened.dip(24 * hour, wrong_timeline())
  expect not is_allowed_edit(dipped_piece([0, 24 * hour]), piece => piece = copy reopened)
}

// A piece that went in the kiln, came out and was poured at these hours, as far as they go.
fn worked_piece(hours: [Int]) -> Piece {
  var piece = dipped_piece([0, 24 * hour])
  if hours.get(0) is some(at) { piece.load(at * hour, wrong_timeline()) }
  if hours.get(1) is some(at) { piece.burn_out(at * hour) }
  if hours.get(2) is some(at) { piece.pour(at * hour) }
  piece
}

test "a finished burnout or a pour can't be moved or undone" {
  poured = worked_piece([48, 56, 57])
  expect is_allowed_edit(worked_piece([48, 56]), piece => piece = poured)
  others: List<List<Int>> = [[], [48, 56], [49, 56, 57], [48, 55, 57], [48, 56, 58]]
  for hours in others {
    expect not is_allowed_edit(poured, piece => piece = worked_piece(hours))
  }
}

// Puts piece "a" in the kiln, and tells the kiln that it has these shells.
fn load(edit state: State, at: Time, shells: [Shell]) {
  var piece = dipped_piece([0, 24 * hour]), kiln = Kiln(KilnSize { max_shells: 9, volume_ml: 99 })
  piece.load(at, wrong_timeline())
  kiln.start_burnout(Load { shells, loaded_at: at }, busy_from: none)
  state.pieces.put("a", piece)
  state.kiln = kiln
}

test "no wet shell goes in the kiln" {
  shell = Shell { piece: "a", volume_ml: 10 }
  expect is_allowed(State {}, state => load(edit state, 48 * hour, [shell]))
  expect not is_allowed(State {}, state => load(edit state, 48 * hour - 1, [shell]))
}

test "the kiln lists just the pieces that are in it" {
  shell = Shell { piece: "a", volume_ml: 10 }
  expect not is_allowed(State {}, state => load(edit state, 48 * hour, []))
  expect not is_allowed(State {}, state => load(edit state, 48 * hour, [shell, shell]))
  expect not is_allowed(State {}, state => load(edit state, 48 * hour, [
    Shell { ..shell, volume_ml: 9 },
  ]))

  var loaded = State {}
  load(edit loaded, 48 * hour, [shell])
  expect not is_allowed(loaded, state => state.pieces.remove("a"))
  expect not is_allowed(loaded, state => state.kiln = none)
  expect not is_allowed(loaded, state => state.pieces.put("b", worked_piece([48])))
  expect not is_allowed(loaded, state => state.pieces.put("a", worked_piece([30])))
}

test "a shell that's in the kiln, burned out or poured never loses a coat" {
  var loaded = State {}
  load(edit loaded, 48 * hour, [Shell { piece: "a", volume_ml: 10 }])
  dips = each(1, 2)
  is_accepted = is_allowed(loaded, state => {
    state.kiln = none
    state.pieces.put("a", dipped_piece([0, 24 * hour][..dips]))
  })

  expect is_accepted == (dips == 2)
  expect not is_allowed_edit(worked_piece([48, 56]), piece => piece = dipped_piece([0]))
  expect not is_allowed_edit(worked_piece([48, 56, 57]), piece => piece = dipped_piece([0]))
}

test "a shell is only burned out in the kiln" {
  expect not is_allowed_edit(worked_piece([]), piece => piece = worked_piece([48, 56]))
  expect not is_allowed(State {}, state => state.pieces.put("a", worked_piece([48, 56, 57])))

  var loaded = State {}
  load(edit loaded, 48 * hour, [Shell { piece: "a", volume_ml: 10 }])
  loaded_hour = each(48, 30)
  is_accepted = is_allowed(loaded, state => {
    state.kiln = none
    state.pieces.put("a", worked_piece([loaded_hour, 56]))
  })

  expect is_accepted == (loaded_hour == 48)
}

test "no burnout ends before half of its time" {
  var loaded = State {}
  load(edit loaded, 48 * hour, [Shell { piece: "a", volume_ml: 10 }])
  seconds = each(0, 4 * hour - 1, 4 * hour, 100 * hour)
  is_accepted = is_allowed(loaded, state => {
    state.kiln = none
    _ = state.pieces.update("a", piece => piece.burn_out(48 * hour + seconds))
  })

  expect is_accepted == (seconds >= 4 * hour)
}

test "no burnout overlaps one that has finished" {
  (start, end, is_apart) = each(
    (50, 60, true),
    (50, 61, false),
    (50, 70, false),
    (60, 68, false),
    (62, 66, false),
    (67, 75, false),
    (68, 76, true),
  )

  var loaded = State {}
  loaded.pieces.put("b", worked_piece([60, 68]))
  load(edit loaded, start * hour, [Shell { piece: "a", volume_ml: 10 }])
  is_accepted = is_allowed(loaded, state => {
    state.kiln = none
    state.pieces.put("a", worked_piece([start, end]))
  })

  expect is_accepted == is_apart
}

test "at most 2,000 pieces are waiting to be poured" {
  var full = State {}
  for i in 0..1999 { full.pieces.put("{i}", dipped_piece([])) }
  expect is_allowed(full, state => state.pieces.put("a", dipped_piece([])))
  expect not is_allowed(
    full,
    state => for id in ["a", "b"] { state.pieces.put(id, dipped_piece([])) },
  )
}

test "no email comes before its milestone" {
  var half_coated = dipped_piece([0]), coated = dipped_piece([0, 24 * hour])
  expect half_coated.outbox.begin(:coated, 0) and coated.outbox.begin(:coated, 0)
  expect is_allowed(State {}, state => state.pieces.put("a", coated))
  expect not is_allowed(State {}, state => state.pieces.put("a", half_coated))
  expect coated.outbox.begin(:burned_out, 0)
  expect not is_allowed(State {}, state => state.pieces.put("a", coated))
}

// The outbox of a piece whose first emails ended in these ways.
fn outbox_with(deliveries: [Delivery]) -> Outbox {
  var made = Outbox()
  for i, delivery in deliveries {
    milestone = Milestone.all[i]
    if delivery is :failed { made.mark_failed(milestone) } else { _ = made.begin(milestone, 0) }
    if delivery is :sent { made.mark_sent(milestone) }
  }

  made
}

fn poured_piece(deliveries: [Delivery]) -> Piece {
  var piece = worked_piece([48, 56, 57])
  piece.outbox = outbox_with(deliveries)
  piece
}

fn may_become(was: [Delivery], now: [Delivery]) -> Bool {
  is_allowed_edit(poured_piece(was), piece => piece.outbox = outbox_with(now))
}

const unconfirmed = Delivery.unconfirmed(0)

test "an email that may have arrived is never forgotten" {
  gone_out = each(Delivery.sent, unconfirmed)
  expect not may_become([gone_out], []) and not may_become([gone_out], [:failed])
  expect not may_become([:sent, gone_out], [:sent])
  expect not may_become([:sent], [unconfirmed])
  expect may_become([gone_out], [:sent]) and may_become([gone_out], [gone_out, unconfirmed])
}

test "a failed email gets another turn only if no later one may have arrived" {
  expect may_become([:sent, :failed, :failed], [:sent])
  expect not may_become([:failed, :sent], [unconfirmed, :sent])
}

test "undoing a begin excuses only that email, and only once" {
  expect is_allowed_edit(poured_piece([unconfirmed]), piece => piece.outbox.undo_begin(:coated))
  expect not is_allowed_edit(poured_piece([unconfirmed, unconfirmed]), piece => {
    piece.outbox.undo_begin(:burned_out)
    piece.outbox.undo_begin(:coated)
  })

  var retried = poured_piece([unconfirmed])
  retried.outbox.undo_begin(:coated)
  earlier = retried.outbox
  expect retried.outbox.begin(:coated, 0)
  expect not is_allowed_edit(retried, piece => piece.outbox = earlier)
}

fn piece_with(dips: [Time], deliveries: [Delivery]) -> Piece {
  var piece = dipped_piece(dips)
  piece.outbox = outbox_with(deliveries)
  piece
}

test "only an email that may have arrived outlasts the last coat, and it has to" {
  delivery = each(Delivery.sent, unconfirmed, Delivery.failed)
  coated = piece_with([0, 24 * hour], [delivery])
  has_failed = delivery is :failed
  expect is_allowed_edit(coated, piece => piece.take_back_dip(2))
  expect is_allowed_edit(coated, piece => piece = piece_with([0], [])) == has_failed
  expect is_allowed_edit(coated, piece => piece = piece_with([0], [delivery])) != has_failed
}

test "once the last coat is taken back, its email can be settled, but none can be begun" {
  reopened = piece_with([0], [unconfirmed])
  expect is_allowed_edit(reopened, piece => piece.outbox.mark_sent(:coated))
  expect is_allowed_edit(reopened, piece => piece.outbox.undo_begin(:coated))
  expect not is_allowed_edit(reopened, piece => _ = piece.outbox.begin(:burned_out, 1))
  expect not is_allowed_edit(reopened, piece => {
    piece.outbox.undo_begin(:coated)
    _ = piece.outbox.begin(:coated, 1)
  })

  delivery = each(Delivery.sent, unconfirmed, Delivery.failed)
  expect not is_allowed_edit(dipped_piece([0]), piece => piece = piece_with([0], [delivery]))
}

test "a correction or a last coat starts the email afresh" {
  (is_correction, is_restarted) = (each(false, true), each(false, true))
  is_accepted = is_allowed_edit(dipped_piece([0]), piece => {
    was = piece.outbox
    if is_correction {
      piece.revise(Details { ..piece.details, title: "Egret" })
    } else {
      piece.dip(24 * hour, wrong_timeline())
    }

    if not is_restarted { piece.outbox = was }
  })

  expect is_accepted == is_restarted
}

// Data from before burnouts had a least length may have these.
test "a burnout that took no time occupies none, and hides no other" {
  var state = State {}
  for id, hours in [[56, 56], [48, 56], [48, 48], [60, 60]] {
    state.pieces.put("{id}", worked_piece(hours))
  }

  expect [47, 48, 55, 56, 60].map(at => state.kiln_busy_from(at * hour))
    == [some(48 * hour), some(48 * hour), some(48 * hour), some(60 * hour), none]
}
