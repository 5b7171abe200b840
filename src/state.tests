// These tests break each rule in `State.rules` on purpose. The routes never do, so nothing else
// would notice if a rule were weakened or removed.
import ./drying { Point }
import ./piece { Details }

const hour = 3600

// The state has no humidity, so a coat really takes a day. By this timeline, it takes four hours.
fn wrong_timeline() -> Timeline {
  var timeline = Timeline()
  timeline.set_from(Point { at: 0, percent: 50 })
  timeline
}

fn dipped_piece(dips: [Time]) -> Piece {
  var piece = Piece(Details {
    title: "Heron",
    artist: "Ann",
    email: "ann@example.com",
    coats: 2,
    volume_ml: 10,
  })

  for at in dips { piece.dip(at, wrong_timeline()) }
  piece
}

fn is_allowed(before: State, make_edit: fn(edit State)) -> Bool {
  var after = copy before, tx = saved_state.fake_tx("sam", Moment.epoch())
  make_edit(edit after)
  saved_state.run_rules(before, after, edit tx)
  tx.broken_rule is none
}

test "no coat goes on a wet one" {
  var before = State {}
  before.pieces.put("a", dipped_piece([0]))
  expect is_allowed(before, state => state.pieces.put("a", dipped_piece([0, 24 * hour])))
  expect not is_allowed(before, state => state.pieces.put("a", dipped_piece([0, 24 * hour - 1])))
  expect not is_allowed(before, state => state.pieces.put("b", dipped_piece([0, 4 * hour])))
}
