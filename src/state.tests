// These tests break each rule in `State.rules` on purpose. The routes never do, so nothing else
// would notice if a rule were weakened or removed.
import ./drying { Point, Time, Timeline }
import ./kiln { KilnSize, Load, Shell }
import ./piece { Details }

const hour = 3600

// The state has no humidity, so a coat really takes a day. By this timeline, it takes four hours.
fn wrong_timeline() -> Timeline {
  var timeline = Timeline()
  timeline.set_from(Point { at: 0, percent: 50 })
  timeline
}

fn dipped_piece(dips: [Time]) -> Piece {
  var piece = Piece(Details {
    title: "Heron",
    artist: "Ann",
    email: "ann@example.com",
    coats: 2,
    volume_ml: 10,
  })

  for at in dips { piece.dip(at, wrong_timeline()) }
  piece
}

fn is_allowed(before: State, make_edit: fn(edit State)) -> Bool {
  var after = copy before, tx = saved_state.fake_tx("sam", Moment.epoch())
  make_edit(edit after)
  saved_state.run_rules(before, after, edit tx)
  tx.broken_rule is none
}

test "no coat goes on a wet one" {
  var before = State {}
  before.pieces.put("a", dipped_piece([0]))
  expect is_allowed(before, state => state.pieces.put("a", dipped_piece([0, 24 * hour])))
  expect not is_allowed(before, state => state.pieces.put("a", dipped_piece([0, 24 * hour - 1])))
  expect not is_allowed(before, state => state.pieces.put("b", dipped_piece([0, 4 * hour])))
}

// Puts piece "a" in the kiln, and tells the kiln that it has these shells.
fn load(edit state: State, at: Time, shells: [Shell]) {
  var piece = dipped_piece([0, 24 * hour]), kiln = Kiln(KilnSize { max_shells: 9, volume_ml: 99 })
  piece.load(at, wrong_timeline())
  kiln.start_burnout(Load { shells, loaded_at: at })
  state.pieces.put("a", piece)
  state.kiln = kiln
}

test "no wet shell goes in the kiln" {
  shell = Shell { piece: "a", volume_ml: 10 }
  expect is_allowed(State {}, state => load(edit state, 48 * hour, [shell]))
  expect not is_allowed(State {}, state => load(edit state, 48 * hour - 1, [shell]))
}

test "the kiln lists just the pieces that are in it" {
  shell = Shell { piece: "a", volume_ml: 10 }
  expect not is_allowed(State {}, state => load(edit state, 48 * hour, []))
  expect not is_allowed(State {}, state => load(edit state, 48 * hour, [shell, shell]))
  expect not is_allowed(State {}, state => load(edit state, 48 * hour, [
    Shell { ..shell, volume_ml: 9 },
  ]))

  var loaded = State {}
  load(edit loaded, 48 * hour, [shell])
  expect not is_allowed(loaded, state => state.pieces.remove("a"))
  expect not is_allowed(loaded, state => state.kiln = none)
}

test "at most 2,000 pieces are waiting to be poured" {
  var full = State {}
  for i in 0..1999 { full.pieces.put("{i}", dipped_piece([])) }
  expect is_allowed(full, state => state.pieces.put("a", dipped_piece([])))
  expect not is_allowed(
    full,
    state => for id in ["a", "b"] { state.pieces.put(id, dipped_piece([])) },
  )
}

test "no email comes before its milestone" {
  var half_coated = dipped_piece([0]), coated = dipped_piece([0, 24 * hour])
  expect half_coated.outbox.begin(:coated, 0) and coated.outbox.begin(:coated, 0)
  expect is_allowed(State {}, state => state.pieces.put("a", coated))
  expect not is_allowed(State {}, state => state.pieces.put("a", half_coated))
  expect coated.outbox.begin(:burned_out, 0)
  expect not is_allowed(State {}, state => state.pieces.put("a", coated))
}

test "a sent email is never forgotten" {
  var before = State {}, piece = dipped_piece([0, 24 * hour])
  expect piece.outbox.begin(:coated, 0)
  piece.outbox.mark_sent(:coated)
  before.pieces.put("a", piece)
  expect not is_allowed(before, state => state.pieces.put("a", dipped_piece([0, 24 * hour])))
}
