// The stored data, and the rules that every change to it has to pass.
import server/saved_state { Tx }
import server/store
import ./drying { Time, Timeline }
import ./humidity { Humidity }
import ./piece { Piece }

pub type State {
  pub pieces: store.Table<Text, Piece> = store.Table(),
  pub humidity: Humidity = Humidity(),
}

pub State is store.Tables

pub const database = saved_state.Database<State>.new()

// Returns the humidity that the piece's latest coat dries in.
pub fn State.timeline_for(self, piece: Piece) -> Timeline {
  @humidity.while_drying(piece.dips.last() else return Timeline())
}

pub State is saved_state.Stored {
  // The routes refuse whatever would break one of these. They're for the day that a route has a
  // bug.
  fn rules(before: State, after: State, edit tx: Tx) {
    // A new table won't compile until it's listed here. Give it a rule, or write `name: _`.
    State { pieces, humidity } = after

    dips_were_dry = pieces.all_changes(before.pieces, (_, was, now) => {
      dips = (now else return true).dips
      kept = was?.dips.size else 0
      for i in max(kept, 1)..dips.size {
        if not has_dried(humidity, dips[i - 1], dips[i]) { return false }
      }

      true
    })

    tx.guard_rule("no coat goes on a wet one", dips_were_dry)
  }
}

fn has_dried(humidity: Humidity, dipped_at: Time, at: Time) -> Bool {
  humidity.while_drying(dipped_at).dry_at(dipped_at) <= at
}
