// The rules on the work that's recorded for a piece. `State.rules` applies them to every change.
part of state

fn check_work_rules(before: State, after: State, edit tx: Tx) {
  var kept =
    tx.keeps_rule("no work is moved or undone, but for the latest dip", work_stands(before, after))
  proved require kept

  kept = tx.keeps_rule(
    "a shell that's in the kiln or past it keeps its coats",
    loaded_shells_keep_coats(before, after),
  )
  proved require kept

  kept = tx.keeps_rule("no coat goes on a wet one", no_coat_on_a_wet_one(before, after))
  proved require kept
}

fn work_stands(before: State, after: State) -> Bool {
  after.pieces.all_changes(before.pieces, (_, was, now) => {
    (some(old_piece), some(piece)) = (was, now) else return true
    keeps_work(old_piece, piece)
  })
}

// A burnout that hasn't finished may be canceled, so the time of its load isn't fixed yet.
fn keeps_work(was: Piece, now: Piece) -> Bool {
  kept_dips = if now.dips.size < was.dips.size { was.dips.size - 1 } else { was.dips.size }
  now.dips.first_items(kept_dips) == was.dips.first_items(kept_dips)
    and (was.coats_left() > 0 or now.details.coats == was.details.coats)
    and (was.burned_out_at is none
      or (now.loaded_at, now.burned_out_at) == (was.loaded_at, was.burned_out_at))
    and (was.poured_at is none or now.poured_at == was.poured_at)
}

fn loaded_shells_keep_coats(before: State, after: State) -> Bool {
  after.pieces.all_changes(before.pieces, (_, was, now) => {
    (some(old_piece), some(piece)) = (was, now) else return true
    old_piece.loaded_at is none or piece.dips == old_piece.dips
  })
}

// This looks only at new dips. By `work_stands`, the others are as they were when it passed them.
fn no_coat_on_a_wet_one(before: State, after: State) -> Bool {
  after.pieces.all_changes(before.pieces, (_, was, now) => {
    dips = (now else return true).dips
    old_count = was?.dips.size else 0
    dips.size <= old_count or new_dips_were_dry(dips, old_count, after.humidity)
  })
}

fn new_dips_were_dry(dips: [Time], old_count: Size, humidity: Humidity) -> Bool {
  claim result == every i in max(old_count, 1)..dips.size { humidity.is_dry(dips[i - 1], dips[i]) }

  for i in max(old_count, 1)..dips.size {
    if not humidity.around(dips[i]).has_dried(dips[i - 1], dips[i]) { return false }
  }

  true
}
