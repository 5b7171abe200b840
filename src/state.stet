// The stored data, and the rules that every change to it has to pass.
import server/saved_state { Tx }
import server/store
import ./drying { Time }
import ./hours { Hours }
import ./humidity { Humidity }
import ./kiln { Kiln }
import ./outbox { Milestone, Outbox }
import ./piece { Piece, Stage }

pub type Pieces = store.Table<Text, Piece, store.InMemory, PieceIndexes>

pub type State {
  pub pieces: Pieces = store.Table(),
  pub humidity: Humidity = Humidity(),
  pub kiln: Kiln? = none,
  // This has one row at most. It's a table because every change copies the other kinds of field.
  working_hours: store.Table<Int, Hours> = store.Table(),
  pub readonly revision: Int = 0,  // rises with every change, so that boards can watch it
}

pub State is store.Tables

pub data PieceIndexes {
  stage: store.Index<Text>,
  delivery: store.Index<Text>,
  poured_at: store.Index<Time>,
  // The end and then the start, since an old burnout that took no time may share another's end.
  burnout: store.Index<(Time, Time)>,
}

pub PieceIndexes is store.Indexes<Text, Piece> {
  fn add_keys(edit self, _id: Text, piece: Piece) {
    @stage.add(piece.stage().name)
    if piece.poured_at is some(at) { @poured_at.add(at) }
    if piece.burnout() is some((start, end)) { @burnout.add((end, start)) }
    deliveries = piece.outbox.deliveries
    if deliveries.any(delivery => delivery is :unconfirmed(_)) { @delivery.add("unconfirmed") }
    if deliveries.any(delivery => delivery is :failed) { @delivery.add("failed") }
  }
}

pub const database = saved_state.Database<State>.new()

const only_row = 0

// With none, the shop is always open.
pub fn State.hours(self) -> Hours? { @working_hours.get(only_row) }

pub fn State.set_hours(edit self, take hours: Hours?) {
  match take hours {
    some(given) => @working_hours.put(only_row, given)
    none => @working_hours.remove(only_row)
  }
}

pub fn State.count_at(self, stage: Stage) -> Int { @pieces.count_by(it => it.stage, stage.name) }

pub fn State.last_pour(self) -> Time? {
  claim if result is some(last) {
    any id: Text { @pieces.row(id)?.poured_at == last }
  }

  claim every id: Text {
    if @pieces.row(id)?.poured_at is some(at) { result is some(last) and at <= last }
  }

  (_, piece) = try @pieces.all_by(it => it.poured_at).reversed().limit(1).to_list().first()
  piece.poured_at
}

// Returns the start of the first finished burnout that ends after `time`. The kiln is free from
// `time` until then. A burnout is only known by its pieces, so it goes with the last of them.
pub fn State.kiln_busy_from(self, time: Time) -> Time? {
  claim if result is some(first) {
    any id: Text {
      @pieces.row(id)?.burnout() is some((start, end)) and start == first and time < end
    }
  }

  claim if @burnouts_are_apart() {
    every id: Text {
      if @pieces.row(id)?.burnout() is some((start, end)) and time < end {
        result is some(first) and first <= start
      }
    }
  }

  (start, _) = try @first_burnout_after(time)
  start
}

fn State.first_burnout_after(self, time: Time) -> (Time, Time)? {
  claim if result is some((start, end)) {
    time < end and any id: Text { @pieces.row(id)?.burnout() == (start, end) }
  }

  claim every id: Text {
    if @pieces.row(id)?.burnout() is some((start, end)) and time < end {
      result is some((first_start, first_end))
        and (first_end < end or (first_end == end and first_start <= start))
    }
  }

  (_, piece) = try @pieces.all_by(it => it.burnout).after(time).limit(1).to_list().first()
  piece.burnout()
}

// Returns them in the order that they were entered.
pub fn State.unpoured_pieces(self) -> List<(Text, Piece)> {
  claim @has_unpoured(result)

  var found = List<(Text, Piece)>()
  for done, stage in Stage.all {
    invariant found.all_distinct(((id, _)) => id)
    invariant every (id, piece) in found {
      identical(@pieces.row(id), some(piece))
        and Int(piece.stage()) < done
        and piece.poured_at is none
    }

    invariant every id: Text {
      if @pieces.row(id) is some(piece) and Int(piece.stage()) < done and piece.poured_at is none {
        any (other, _) in found { other == id }
      }
    }

    if stage is not :poured { found.append(@pieces_at(stage)) }
  }

  found.sorted_by(((id, _)) => id)
}

fn State.pieces_at(self, stage: Stage) -> List<(Text, Piece)> {
  claim result.all_distinct(((id, _)) => id)
  claim every (id, piece) in result {
    identical(@pieces.row(id), some(piece)) and piece.stage() == stage
  }

  claim every id: Text {
    if @pieces.row(id)?.stage() == stage {
      any (other, _) in result { other == id }
    }
  }

  @pieces.all_with_key(it => it.stage, stage.name).to_list()
}

// Whether this lists each piece that hasn't been poured, once, and nothing else.
pub spec fn State.has_unpoured(self, listed: [(Text, Piece)]) -> Bool {
  listed.all_distinct(((id, _)) => id)
    and (every (id, piece) in listed {
      identical(@pieces.row(id), some(piece)) and piece.poured_at is none
    })
    and every id: Text {
      if @pieces.row(id) is some(piece) and piece.poured_at is none {
        any (other, _) in listed { other == id }
      }
    }
}

pub State is saved_state.Stored {
  keeps_jobs = true

  fn add_to_change(_before: State, edit after: State, edit _tx: Tx) { after.revision += 1 }

  // Each rule is checked on every change. All but the last are also proved for every route and job,
  // which refuse whatever would break them.
  fn rules(before: State, after: State, edit tx: Tx) {
    // A new table won't compile until it's listed here. Give it a rule, or write `name: _`.
    State { pieces, humidity, kiln, working_hours: _, revision: _ } = after

    work_stands = pieces.all_changes(before.pieces, (_, was, now) => {
      (some(old_piece), some(piece)) = (was, now) else return true
      keeps_work(old_piece, piece)
    })

    kept_work = tx.keeps_rule("no work is moved or undone, but for the latest dip", work_stands)
    proved require kept_work

    shells_are_whole = pieces.all_changes(before.pieces, (_, was, now) => {
      (some(old_piece), some(piece)) = (was, now) else return true
      old_piece.loaded_at is none or piece.dips == old_piece.dips
    })

    kept_shells =
      tx.keeps_rule("a shell that's in the kiln or past it keeps its coats", shells_are_whole)
    proved require kept_shells

    // By the first rule, the other dips are as they were when this one last passed them.
    dips_were_dry = pieces.all_changes(before.pieces, (_, was, now) => {
      dips = (now else return true).dips
      old_count = was?.dips.size else 0
      dips.size <= old_count or new_dips_were_dry(dips, old_count, humidity)
    })

    kept_dips_dry = tx.keeps_rule("no coat goes on a wet one", dips_were_dry)
    proved require kept_dips_dry

    is_same_load = kiln?.load == before.kiln?.load
    kept_load_dry =
      tx.keeps_rule("no wet shell goes in the kiln", is_same_load or after.load_was_dry())
    proved require kept_load_dry

    // A Kiln can't be over its size, so this ties that limit to the real pieces.
    tx.guard_rule("the kiln lists just the pieces that are in it", after.kiln_matches_pieces())
    if not tx.skips_proof {
      proved require if before.kiln_is_right() { after.kiln_is_right() }
    }

    // Otherwise a change could load a shell and burn it out at once, and pass the two rules above.
    came_from_kiln = pieces.all_changes(before.pieces, (_, was, now) => {
      now?.burned_out_at == was?.burned_out_at
        or now is none
        or (was is some(inside)
          and inside.stage() is :in_kiln
          and now?.loaded_at == inside.loaded_at)
    })

    kept_from_kiln = tx.keeps_rule("a shell is only burned out in the kiln", came_from_kiln)
    proved require kept_from_kiln

    fired_long_enough = pieces.all_changes(before.pieces, (_, was, now) => {
      burned_out_at = now?.burned_out_at else return true
      was?.burned_out_at == burned_out_at
        or (before.kiln is some(known)
          and known.load is some(load)
          and 2 * (burned_out_at - load.loaded_at) >= known.size.burnout_minutes * 60)
    })

    kept_firing = tx.keeps_rule("no burnout ends before half of its time", fired_long_enough)
    proved require kept_firing

    fired_when_free = pieces.all_changes(before.pieces, (_, was, now) => {
      (start, end) = now?.burnout() else return true
      was?.burnout() == (start, end) or end <= (before.kiln_busy_from(start) else end)
    })

    tx.guard_rule("no burnout overlaps one that has finished", fired_when_free)
    if not tx.skips_proof {
      proved require if before.kiln_is_right() and before.burnouts_are_apart() {
        fired_when_free and after.burnouts_are_apart()
      }
    }

    emails_are_true =
      pieces.all_changes(before.pieces, (_, _, now) => { emails_follow_work(now else return true) })

    tx.guard_rule("no email comes before its milestone", emails_are_true)
    if not tx.skips_proof {
      proved require if before.emails_are_right() { after.emails_are_right() }
    }

    // The rule above lets an email outlast the last coat, so this one says when it may be begun.
    told_when_coated = pieces.all_changes(before.pieces, (_, was, now) => {
      piece = now else return true
      piece.coats_left() == 0 or begins_no_email(was?.outbox else Outbox(), piece.outbox)
    })

    kept_told = tx.keeps_rule("no email is begun until a piece is fully coated", told_when_coated)
    proved require kept_told

    emails_are_kept = pieces.all_changes(before.pieces, (_, was, now) => {
      (some(old_piece), some(piece)) = (was, now) else return true
      keeps_emails(old_piece.outbox, piece.outbox)
    })

    kept_emails =
      tx.keeps_rule("an email that may have arrived is never forgotten", emails_are_kept)
    proved require kept_emails

    emails_start_afresh = pieces.all_changes(before.pieces, (_, was, now) => {
      (some(old_piece), some(piece)) = (was, now) else return true
      gets_last_coat = old_piece.coats_left() > 0 and piece.coats_left() == 0
      (piece.details == old_piece.details and not gets_last_coat)
        or piece.outbox.restarts > old_piece.outbox.restarts
    })

    kept_afresh =
      tx.keeps_rule("a correction or a last coat starts the email afresh", emails_start_afresh)
    proved require kept_afresh

    // A request may break this one. It bounds the work of planning, and the size of the board.
    tx.guard_rule(
      "at most 2,000 pieces are waiting to be poured",
      pieces.size() - after.count_at(:poured) <= 2000,
      message: "There are already 2,000 pieces in the shop.",
    )
  }
}

// A burnout that hasn't finished may be canceled, so the time of its load isn't fixed yet.
fn keeps_work(was: Piece, now: Piece) -> Bool {
  kept_dips = if now.dips.size < was.dips.size { was.dips.size - 1 } else { was.dips.size }
  now.dips.first_items(kept_dips) == was.dips.first_items(kept_dips)
    and (was.coats_left() > 0 or now.details.coats == was.details.coats)
    and (was.burned_out_at is none
      or (now.loaded_at, now.burned_out_at) == (was.loaded_at, was.burned_out_at))
    and (was.poured_at is none or now.poured_at == was.poured_at)
}

fn new_dips_were_dry(dips: [Time], old_count: Size, humidity: Humidity) -> Bool {
  claim result == every i in max(old_count, 1)..dips.size { humidity.is_dry(dips[i - 1], dips[i]) }

  for i in max(old_count, 1)..dips.size {
    if not humidity.around(dips[i]).has_dried(dips[i - 1], dips[i]) { return false }
  }

  true
}

// An email that may have arrived stays on the record when the last coat is taken back.
fn emails_follow_work(piece: Piece) -> Bool {
  claim result == match piece.outbox.deliveries.size {
    0 => true
    1 => piece.dips.size == piece.details.coats or piece.outbox.deliveries[0] is not :failed
    2 => piece.burned_out_at is not none
    else => piece.poured_at is not none
  }

  if piece.outbox.deliveries is [:sent | :unconfirmed(_)] { return true }
  begun = Milestone.all.first_items(piece.outbox.deliveries.size)
  begun.all(milestone => piece.has_reached(milestone))
}

// Whether each email in `now` is as it was, or has only been confirmed since.
fn begins_no_email(was: Outbox, now: Outbox) -> Bool {
  every i, delivery in now.deliveries {
    was.deliveries.get(i) is some(earlier)
      and (delivery == earlier or (earlier is :unconfirmed(_) and delivery is :sent))
  }
}

spec fn State.emails_are_right(self) -> Bool {
  every id: Text {
    if @pieces.row(id) is some(piece) { emails_follow_work(piece) }
  }
}

// Whether `now` rules out a second copy of any email in `was`, and any email going out of order.
fn keeps_emails(was: Outbox, now: Outbox) -> Bool {
  is_undone = now.begins_undone > was.begins_undone
  every i, delivery in was.deliveries {
    now.deliveries.get(i) == delivery or match delivery {
      :sent => false
      :unconfirmed(_) =>
        now.deliveries.get(i) is some(:sent) or (is_undone and i == was.deliveries.size - 1)
      :failed => every j in i..was.deliveries.size { was.deliveries[j] is :failed }
    }
  }
}

fn State.load_was_dry(self) -> Bool {
  claim result
    == if @kiln?.load is some(load) {
      every shell in load.shells {
        @pieces.row(shell.piece)?.dips.last() is some(last_dip)
          and @humidity.is_dry(last_dip, load.loaded_at)
      }
    } else {
      true
    }

  load = @kiln?.load else return true
  timeline = @humidity.around(load.loaded_at)
  load.shells.all(shell => {
    last_dip = @pieces.get(shell.piece)?.dips.last() else return false
    timeline.has_dried(last_dip, load.loaded_at)
  })
}

fn State.kiln_matches_pieces(self) -> Bool {
  claim result == @kiln_is_right()

  inside = @pieces.all_with_key(it => it.stage, Stage.in_kiln.name).keys()
  load = @kiln?.load else return inside.is_empty()
  listed = Set.of(load.shells.map(shell => shell.piece))
  listed.size == load.shells.size
    and inside.all(id => listed.has(id))
    and load.shells.all(
      shell => @pieces.get(shell.piece) is some(piece)
        and piece.is_in_kiln(shell.volume_ml, load.loaded_at)
    )
}

// The kiln's load has each piece that's in the kiln once, with its real volume, and nothing else.
pub spec fn State.kiln_is_right(self) -> Bool {
  load = @kiln?.load else return every id: Text { @pieces.row(id)?.stage() != Stage.in_kiln }
  load.shells.all_distinct(shell => shell.piece)
    and (every shell in load.shells {
      @pieces.row(shell.piece) is some(piece) and piece.is_in_kiln(shell.volume_ml, load.loaded_at)
    })
    and every id: Text {
      if @pieces.row(id)?.stage() == Stage.in_kiln {
        any shell in load.shells { shell.piece == id }
      }
    }
}

// Any two pieces were burned out together, or one after the other.
spec fn State.burnouts_are_apart(self) -> Bool {
  every id: Text {
    every other: Text {
      if @pieces.row(id)?.burnout() is some((start, end))
          and @pieces.row(other)?.burnout() is some((other_start, other_end)) {
        (start == other_start and end == other_end) or end <= other_start or other_end <= start
      }
    }
  }
}

// `rules` proves that every change keeps these true.
pub proof fn a_new_state_is_right() {
  claim State {}.kiln_is_right() and State {}.emails_are_right() and State {}.burnouts_are_apart()
}
