// The stored data: its tables, and the queries on them. state_rules.stet lists the rules that every
// change has to pass.
part state_rules, work_rules, kiln_rules, email_rules

import server/saved_state { Tx }
import server/store
import ./drying { Time }
import ./hours { Hours }
import ./humidity { Humidity }
import ./kiln { Kiln }
import ./outbox { Milestone, Outbox }
import ./piece { Piece, Stage }

pub type Pieces = store.Table<Text, Piece, store.InMemory, PieceIndexes>

pub type State {
  pub pieces: Pieces = store.Table(),
  pub humidity: Humidity = Humidity(),
  pub kiln: Kiln? = none,
  // This has one row at most. It's a table because every change copies the other kinds of field.
  working_hours: store.Table<Int, Hours> = store.Table(),
  pub readonly revision: Int = 0,  // rises with every change, so that boards can watch it
}

pub State is store.Tables

pub data PieceIndexes {
  stage: store.Index<Text>,
  delivery: store.Index<Text>,
  poured_at: store.Index<Time>,
  // The end and then the start, since an old burnout that took no time may share another's end.
  burnout: store.Index<(Time, Time)>,
}

pub PieceIndexes is store.Indexes<Text, Piece> {
  fn add_keys(edit self, _id: Text, piece: Piece) {
    @stage.add(piece.stage().name)
    if piece.poured_at is some(at) { @poured_at.add(at) }
    if piece.burnout() is some((start, end)) { @burnout.add((end, start)) }
    deliveries = piece.outbox.deliveries
    if deliveries.any(delivery => delivery is :unconfirmed(_)) { @delivery.add("unconfirmed") }
    if deliveries.any(delivery => delivery is :failed) { @delivery.add("failed") }
  }
}

pub const database = saved_state.Database<State>.new()

const only_row = 0

// With none, the shop is always open.
pub fn State.hours(self) -> Hours? { @working_hours.get(only_row) }

pub fn State.set_hours(edit self, take hours: Hours?) {
  match take hours {
    some(given) => @working_hours.put(only_row, given)
    none => @working_hours.remove(only_row)
  }
}

pub fn State.count_at(self, stage: Stage) -> Int { @pieces.count_by(it => it.stage, stage.name) }

pub fn State.last_pour(self) -> Time? {
  claim if result is some(last) {
    any id: Text { @pieces.row(id)?.poured_at == last }
  }

  claim every id: Text {
    if @pieces.row(id)?.poured_at is some(at) { result is some(last) and at <= last }
  }

  (_, piece) = try @pieces.all_by(it => it.poured_at).reversed().limit(1).to_list().first()
  piece.poured_at
}

// Returns the start of the first finished burnout that ends after `time`. The kiln is free from
// `time` until then. A burnout is only known by its pieces, so it goes with the last of them.
pub fn State.kiln_busy_from(self, time: Time) -> Time? {
  claim if result is some(first) {
    any id: Text {
      @pieces.row(id)?.burnout() is some((start, end)) and start == first and time < end
    }
  }

  claim if @burnouts_are_apart() {
    every id: Text {
      if @pieces.row(id)?.burnout() is some((start, end)) and time < end {
        result is some(first) and first <= start
      }
    }
  }

  (start, _) = try @first_burnout_after(time)
  start
}

fn State.first_burnout_after(self, time: Time) -> (Time, Time)? {
  claim if result is some((start, end)) {
    time < end and any id: Text { @pieces.row(id)?.burnout() == (start, end) }
  }

  claim every id: Text {
    if @pieces.row(id)?.burnout() is some((start, end)) and time < end {
      result is some((first_start, first_end))
        and (first_end < end or (first_end == end and first_start <= start))
    }
  }

  (_, piece) = try @pieces.all_by(it => it.burnout).after(time).limit(1).to_list().first()
  piece.burnout()
}

// Returns them in the order that they were entered.
pub fn State.unpoured_pieces(self) -> List<(Text, Piece)> {
  claim @has_unpoured(result)

  var found = List<(Text, Piece)>()
  for done, stage in Stage.all {
    invariant found.all_distinct(((id, _)) => id)
    invariant every (id, piece) in found {
      identical(@pieces.row(id), some(piece))
        and Int(piece.stage()) < done
        and piece.poured_at is none
    }

    invariant every id: Text {
      if @pieces.row(id) is some(piece) and Int(piece.stage()) < done and piece.poured_at is none {
        any (other, _) in found { other == id }
      }
    }

    if stage is not :poured { found.append(@pieces_at(stage)) }
  }

  found.sorted_by(((id, _)) => id)
}

fn State.pieces_at(self, stage: Stage) -> List<(Text, Piece)> {
  claim result.all_distinct(((id, _)) => id)
  claim every (id, piece) in result {
    identical(@pieces.row(id), some(piece)) and piece.stage() == stage
  }

  claim every id: Text {
    if @pieces.row(id)?.stage() == stage {
      any (other, _) in result { other == id }
    }
  }

  @pieces.all_with_key(it => it.stage, stage.name).to_list()
}

// Whether this lists each piece that hasn't been poured, once, and nothing else.
pub spec fn State.has_unpoured(self, listed: [(Text, Piece)]) -> Bool {
  listed.all_distinct(((id, _)) => id)
    and (every (id, piece) in listed {
      identical(@pieces.row(id), some(piece)) and piece.poured_at is none
    })
    and every id: Text {
      if @pieces.row(id) is some(piece) and piece.poured_at is none {
        any (other, _) in listed { other == id }
      }
    }
}
