// The rules on the kiln and its burnouts. `State.rules` applies them to every change.
part of state

fn check_kiln_rules(before: State, after: State, edit tx: Tx) {
  var kept = tx.keeps_rule("no wet shell goes in the kiln", no_wet_shell_in_kiln(before, after))
  proved require kept

  kept =
    tx.keeps_rule("a shell is only burned out in the kiln", burned_out_only_in_kiln(before, after))
  proved require kept

  kept = tx.keeps_rule(
    "no burnout ends before half of its time",
    burnouts_run_half_their_time(before, after),
  )
  proved require kept

  // These only hold if the data was right before the change. `State.rules` proves that it stays so.
  tx.guard_rule("the kiln lists just the pieces that are in it", after.kiln_matches_pieces())
  has_no_overlap = burnouts_never_overlap(before, after)
  tx.guard_rule("no burnout overlaps one that has finished", has_no_overlap)
  if not tx.skips_proof {
    proved require if before.kiln_is_right() and before.burnouts_are_apart() { has_no_overlap }
  }
}

fn no_wet_shell_in_kiln(before: State, after: State) -> Bool {
  after.kiln?.load == before.kiln?.load or after.load_was_dry()
}

fn State.load_was_dry(self) -> Bool {
  claim result
    == if @kiln?.load is some(load) {
      every shell in load.shells {
        @pieces.row(shell.piece)?.dips.last() is some(last_dip)
          and @humidity.is_dry(last_dip, load.loaded_at)
      }
    } else {
      true
    }

  load = @kiln?.load else return true
  timeline = @humidity.around(load.loaded_at)
  load.shells.all(shell => {
    last_dip = @pieces.get(shell.piece)?.dips.last() else return false
    timeline.has_dried(last_dip, load.loaded_at)
  })
}

// A Kiln can't be over its size, so this ties that limit to the real pieces.
fn State.kiln_matches_pieces(self) -> Bool {
  claim result == @kiln_is_right()

  inside = @pieces.all_with_key(it => it.stage, Stage.in_kiln.name).keys()
  load = @kiln?.load else return inside.is_empty()
  listed = Set.of(load.shells.map(shell => shell.piece))
  listed.size == load.shells.size
    and inside.all(id => listed.has(id))
    and load.shells.all(
      shell => @pieces.get(shell.piece) is some(piece)
        and piece.is_in_kiln(shell.volume_ml, load.loaded_at)
    )
}

// The kiln's load has each piece that's in the kiln once, with its real volume, and nothing else.
pub spec fn State.kiln_is_right(self) -> Bool {
  load = @kiln?.load else return every id: Text { @pieces.row(id)?.stage() != Stage.in_kiln }
  load.shells.all_distinct(shell => shell.piece)
    and (every shell in load.shells {
      @pieces.row(shell.piece) is some(piece) and piece.is_in_kiln(shell.volume_ml, load.loaded_at)
    })
    and every id: Text {
      if @pieces.row(id)?.stage() == Stage.in_kiln {
        any shell in load.shells { shell.piece == id }
      }
    }
}

// Without this, one change could load a shell and burn it out, and neither `no_wet_shell_in_kiln`
// nor `kiln_matches_pieces` would see it.
fn burned_out_only_in_kiln(before: State, after: State) -> Bool {
  after.pieces.all_changes(before.pieces, (_, was, now) => {
    now?.burned_out_at == was?.burned_out_at
      or now is none
      or (was is some(inside) and inside.stage() is :in_kiln and now?.loaded_at == inside.loaded_at)
  })
}

fn burnouts_run_half_their_time(before: State, after: State) -> Bool {
  after.pieces.all_changes(before.pieces, (_, was, now) => {
    burned_out_at = now?.burned_out_at else return true
    was?.burned_out_at == burned_out_at
      or (before.kiln is some(known)
        and known.load is some(load)
        and 2 * (burned_out_at - load.loaded_at) >= known.size.burnout_minutes * 60)
  })
}

fn burnouts_never_overlap(before: State, after: State) -> Bool {
  after.pieces.all_changes(before.pieces, (_, was, now) => {
    (start, end) = now?.burnout() else return true
    was?.burnout() == (start, end) or end <= (before.kiln_busy_from(start) else end)
  })
}

// Any two pieces were burned out together, or one after the other.
spec fn State.burnouts_are_apart(self) -> Bool {
  every id: Text {
    every other: Text {
      if @pieces.row(id)?.burnout() is some((start, end))
          and @pieces.row(other)?.burnout() is some((other_start, other_end)) {
        (start == other_start and end == other_end) or end <= other_start or other_end <= start
      }
    }
  }
}
