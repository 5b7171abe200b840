// The routes for entering pieces, and recording the work on each.
import error
import format
import json { Json }
import time { Timestamp }
import server/http { Created, Reply, Request, Response, SignedIn }
import server/verbs { Verbs }
import ./piece { Details, Piece, Stage }
import ./state { database }
import ./times { When }

pub fn add_routes(edit router: http.Router<Text>) {
  router.read("GET /pieces", list)
  router.read("GET /pieces/:id", show)
  router.write("POST /pieces", add)
  router.write("PATCH /pieces/:id", revise)
  router.write("DELETE /pieces/:id", remove)
  router.write("POST /pieces/:id/dips", record_dip)
  router.write("POST /pieces/:id/pour", record_pour)
}

data PieceView {
  id: Text,
  details: format.Flat<Details>,
  stage: Stage,
  dips: List<Timestamp>,
  loaded_at: Timestamp?,
  burned_out_at: Timestamp?,
  poured_at: Timestamp?,
}

PieceView is Json { writes_null = true }

fn view(id: Str, piece: Piece) -> PieceView {
  PieceView {
    id,
    details: format.Flat(piece.details),
    stage: piece.stage(),
    dips: piece.dips.map(times.stamp),
    loaded_at: piece.loaded_at.map(times.stamp),
    burned_out_at: piece.burned_out_at.map(times.stamp),
    poured_at: piece.poured_at.map(times.stamp),
  }
}

type PageSize = Int where 1 <= it <= 200
data Wanted is http.Query { from: Text = "", limit: PageSize = 50 }

data PiecePage { pieces: List<PieceView>, next: Text? }
PiecePage is Json { writes_null = true }

fn list(_: SignedIn<Text>, request: Request, wanted: Wanted) -> PiecePage {
  database.read(request, state => {
    newest_first = state.pieces.all().reversed()
    page = newest_first.page(wanted.from, wanted.limit, (id, piece) => some(view(id, piece)))
    PiecePage { pieces: page.items, next: page.next }
  })
}

fn show(_: SignedIn<Text>, request: Request, id: Str) -> PieceView {
  database.read(request, state => view(id, error.found(state.pieces.get(id))))
}

fn add(staff: SignedIn<Text>, request: Request, details: Details) -> Response {
  database.write(request, staff, (state, tx) => {
    id = tx.new_id()
    piece = Piece(details)
    state.pieces.insert(id, piece)
    Created(view(id, piece)).respond()
  })
}

fn revise(
  staff: SignedIn<Text>,
  request: Request,
  id: Str,
  patch: http.Patch<Details>,
) -> Response {
  database.write(request, staff, (state, _) => {
    var piece = error.found(state.pieces.get(id))
    piece.revise(patch.applied_to(piece.details))
    state.pieces.put(id, piece)
    http.json_of(200, view(id, piece))
  })
}

fn remove(staff: SignedIn<Text>, request: Request, id: Str) -> Response {
  database.write(request, staff, (state, _) => {
    error.found(state.pieces.get(id)).check_out_of_kiln()
    state.pieces.remove(id)
    http.empty(204)
  })
}

fn record_dip(staff: SignedIn<Text>, request: Request, id: Str, when: When) -> Response {
  database.write(request, staff, (state, tx) => {
    var piece = error.found(state.pieces.get(id))
    piece.dip(times.happened_at(when.at, tx.now), state.timeline_for(piece))
    state.pieces.put(id, piece)
    http.json_of(200, view(id, piece))
  })
}

fn record_pour(staff: SignedIn<Text>, request: Request, id: Str, when: When) -> Response {
  database.write(request, staff, (state, tx) => {
    var piece = error.found(state.pieces.get(id))
    piece.pour(times.happened_at(when.at, tx.now))
    state.pieces.put(id, piece)
    http.json_of(200, view(id, piece))
  })
}
