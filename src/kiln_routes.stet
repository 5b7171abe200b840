// The routes for the kiln's size, and for its burnouts.
import error
import format
import json { Json }
import time { Timestamp }
import server/http { Request, Response, SignedIn }
import server/verbs { Verbs }
import ./drying { Time, Timeline }
import ./emails
import ./kiln { Kiln, KilnSize, Load, Shell }
import ./piece { Piece, Stage }
import ./state { database, Pieces, State }
import ./times { When }

pub fn add_routes(edit router: http.Router<Text>) {
  router.read("GET /kiln", show)
  router.write("PUT /kiln", set_size)
  router.write("POST /kiln/burnout", start_burnout)
  router.write("POST /kiln/burnout/finish", finish_burnout)
  router.write("DELETE /kiln/burnout", cancel_burnout)
}

data LoadView is Json { pieces: List<Text>, loaded_at: Timestamp }
data KilnView { size: format.Flat<KilnSize>, burnout: LoadView? }
KilnView is Json { writes_null = true }

fn view(kiln: Kiln) -> KilnView {
  burnout = kiln.load.map(load => LoadView {
    pieces: load.shells.map(shell => shell.piece),
    loaded_at: times.stamp(load.loaded_at),
  })

  KilnView { size: format.Flat(kiln.size), burnout }
}

fn show(_: SignedIn<Text>, request: Request) -> KilnView {
  database.read(request, state => view(error.found(state.kiln)))
}

fn set_size(staff: SignedIn<Text>, request: Request, size: KilnSize) -> Response {
  database.write(request, staff, (state, _) => {
    var kiln = state.kiln else Kiln(size)
    kiln.resize(size)
    save(edit state, kiln)
  })
}

data NewLoad is Json { pieces: List<Text>, at: Timestamp? }

fn start_burnout(staff: SignedIn<Text>, request: Request, new: NewLoad) -> Response {
  error.check(not new.pieces.is_empty(), "a burnout needs a piece")
  error.check(Set.of(new.pieces).size == new.pieces.size, "a piece is listed twice")
  database.write(request, staff, (state, tx) => {
    loaded_at = times.happened_at(new.at, tx.now)
    var kiln = known_kiln(state)
    busy_from = state.kiln_busy_from(loaded_at)
    shells = load_pieces(edit state.pieces, new.pieces, loaded_at, state.humidity.around(loaded_at))
    kiln.start_burnout(Load { shells, loaded_at }, busy_from)
    save(edit state, kiln)
  })
}

// Records that these pieces went in the kiln, and returns their shells.
fn load_pieces(edit pieces: Pieces, ids: [Text], at: Time, timeline: Timeline) -> List<Shell> {
  claim if succeeds {
    result.map(shell => shell.piece) == ids and result.all_distinct(shell => shell.piece)
  }

  claim if succeeds {
    every shell in result {
      pieces.row(shell.piece) is some(piece)
        and piece.is_in_kiln(shell.volume_ml, at)
        and piece.is_dry(at, timeline)
    }
  }

  claim every id: Text {
    ids.has(id) or identical(pieces.row(id), (old pieces).row(id))
  }

  var shells = List<Shell>()
  for done, id in ids {
    invariant shells.map(shell => shell.piece) == ids[..done]
      and shells.all_distinct(shell => shell.piece)
    invariant every shell in shells {
      pieces.row(shell.piece) is some(piece)
        and piece.is_in_kiln(shell.volume_ml, at)
        and piece.is_dry(at, timeline)
    }

    invariant every other: Text {
      ids.has(other) or identical(pieces.row(other), (old pieces).row(other))
    }

    var piece = error.found(pieces.get(id))
    piece.load(at, timeline)
    shells.push(Shell { piece: id, volume_ml: piece.details.volume_ml })
    pieces.put(id, piece)
  }

  shells
}

fn finish_burnout(staff: SignedIn<Text>, request: Request, when: When) -> Response {
  database.write(request, staff, (state, tx) => {
    at = times.happened_at(when.at, tx.now)
    var kiln = known_kiln(state)
    busy_from = state.kiln_busy_from(kiln.current_load().loaded_at)
    shells = kiln.finish_burnout(at, busy_from)
    burn_out_pieces(edit state.pieces, shells, at)
    for shell in shells { emails.queue(state, edit tx, shell.piece) }
    save(edit state, kiln)
  })
}

// Records that these shells' pieces were burned out.
fn burn_out_pieces(edit pieces: Pieces, shells: [Shell], at: Time) {
  claim if succeeds { have_left_kiln(shells, old pieces, pieces) }

  // No other burnout changes.
  claim if succeeds {
    every id: Text {
      pieces.row(id)?.burnout() == (old pieces).row(id)?.burnout()
        or ((old pieces).row(id) is some(was)
          and was.stage() is :in_kiln
          and pieces.row(id)?.burnout() is some((start, end))
          and start == was.loaded_at
          and end == at)
    }
  }

  for shell in shells {
    var piece = piece_of(shell, pieces)
    piece.burn_out(at)
    pieces.put(shell.piece, piece)
  }
}

fn cancel_burnout(staff: SignedIn<Text>, request: Request) -> Response {
  database.write(request, staff, (state, _) => {
    var kiln = known_kiln(state)
    return_pieces(edit state.pieces, kiln.cancel_burnout())
    save(edit state, kiln)
  })
}

// Returns these shells' pieces to those that are waiting for a burnout.
fn return_pieces(edit pieces: Pieces, shells: [Shell]) {
  claim if succeeds { have_left_kiln(shells, old pieces, pieces) }

  // No finished burnout changes.
  claim if succeeds {
    every id: Text { pieces.row(id)?.burnout() == (old pieces).row(id)?.burnout() }
  }

  for shell in shells {
    var piece = piece_of(shell, pieces)
    piece.cancel_burnout()
    pieces.put(shell.piece, piece)
  }
}

// Any piece that's still in the kiln is as it was, and isn't one of these shells.
spec fn have_left_kiln(shells: [Shell], before: Pieces, after: Pieces) -> Bool {
  every id: Text {
    if after.row(id) is some(piece) and piece.stage() is :in_kiln {
      identical(before.row(id), some(piece)) and every shell in shells { shell.piece != id }
    }
  }
}

fn piece_of(shell: Shell, pieces: Pieces) -> Piece {
  pieces.get(shell.piece) else panic("a piece in the kiln is never removed")
}

fn known_kiln(state: State) -> Kiln {
  state.kiln else fail error.conflict("the kiln's size hasn't been entered", code: "no_kiln")
}

fn save(edit state: State, take kiln: Kiln) -> Response {
  state.kiln = kiln
  http.json_of(200, view(kiln))
}
