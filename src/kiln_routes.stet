// The routes for the kiln's size, and for its burnouts.
import error
import format
import json { Json }
import time { Timestamp }
import server/http { Request, Response, SignedIn }
import server/verbs { Verbs }
import ./emails
import ./kiln { Kiln, KilnSize, Load, Shell }
import ./piece { Piece }
import ./state { database, State }
import ./times { When }

pub fn add_routes(edit router: http.Router<Text>) {
  router.read("GET /kiln", show)
  router.write("PUT /kiln", set_size)
  router.write("POST /kiln/burnout", start_burnout)
  router.write("POST /kiln/burnout/finish", finish_burnout)
  router.write("DELETE /kiln/burnout", cancel_burnout)
}

data LoadView is Json { pieces: List<Text>, loaded_at: Timestamp }
data KilnView { size: format.Flat<KilnSize>, burnout: LoadView? }
KilnView is Json { writes_null = true }

fn view(kiln: Kiln) -> KilnView {
  burnout = kiln.load.map(load => LoadView {
    pieces: load.shells.map(shell => shell.piece),
    loaded_at: times.stamp(load.loaded_at),
  })

  KilnView { size: format.Flat(kiln.size), burnout }
}

fn show(_: SignedIn<Text>, request: Request) -> KilnView {
  database.read(request, state => view(error.found(state.kiln)))
}

fn set_size(staff: SignedIn<Text>, request: Request, size: KilnSize) -> Response {
  database.write(request, staff, (state, _) => {
    var kiln = state.kiln else Kiln(size)
    kiln.resize(size)
    save(edit state, kiln)
  })
}

data NewLoad is Json { pieces: List<Text>, at: Timestamp? }

fn start_burnout(staff: SignedIn<Text>, request: Request, new: NewLoad) -> Response {
  error.check(not new.pieces.is_empty(), "a burnout needs a piece")
  error.check(Set.of(new.pieces).size == new.pieces.size, "a piece is listed twice")
  database.write(request, staff, (state, tx) => {
    loaded_at = times.happened_at(new.at, tx.now)
    timeline = state.humidity.around(loaded_at)
    var kiln = known_kiln(state), shells = List<Shell>()
    for id in new.pieces {
      var piece = error.found(state.pieces.get(id))
      piece.load(loaded_at, timeline)
      shells.push(Shell { piece: id, volume_ml: piece.details.volume_ml })
      state.pieces.put(id, piece)
    }

    kiln.start_burnout(Load { shells, loaded_at })
    save(edit state, kiln)
  })
}

fn finish_burnout(staff: SignedIn<Text>, request: Request, when: When) -> Response {
  database.write(request, staff, (state, tx) => {
    at = times.happened_at(when.at, tx.now)
    var kiln = known_kiln(state)
    for shell in kiln.finish_burnout(at) {
      update(edit state, shell, piece => piece.burn_out(at))
      emails.queue(state, edit tx, shell.piece)
    }

    save(edit state, kiln)
  })
}

fn cancel_burnout(staff: SignedIn<Text>, request: Request) -> Response {
  database.write(request, staff, (state, _) => {
    var kiln = known_kiln(state)
    for shell in kiln.cancel_burnout() { update(edit state, shell, piece => piece.unload()) }
    save(edit state, kiln)
  })
}

fn known_kiln(state: State) -> Kiln {
  state.kiln else fail error.conflict("the kiln's size hasn't been entered", code: "no_kiln")
}

fn update(edit state: State, shell: Shell, change: fn(edit Piece) fails error.Error) {
  if not state.pieces.update(shell.piece, change) { panic("a piece in the kiln is never removed") }
}

fn save(edit state: State, take kiln: Kiln) -> Response {
  state.kiln = kiln
  http.json_of(200, view(kiln))
}
