// The routes for entering, listing, correcting and removing pieces.
import error
import format
import json { Json }
import server/http { Created, Reply, Request, Response, SignedIn }
import server/verbs { Verbs }
import ./piece { Details, Piece }
import ./state { database }

pub fn add_routes(edit router: http.Router<Text>) {
  router.read("GET /pieces", list)
  router.read("GET /pieces/:id", show)
  router.write("POST /pieces", add)
  router.write("PATCH /pieces/:id", revise)
  router.write("DELETE /pieces/:id", remove)
}

data PieceView { id: Text, details: format.Flat<Details> }
PieceView is Json { writes_null = true }

fn view(id: Str, piece: Piece) -> PieceView {
  PieceView { id, details: format.Flat(piece.details) }
}

type PageSize = Int where 1 <= it <= 200
data Wanted is http.Query { from: Text = "", limit: PageSize = 50 }

data PiecePage { pieces: List<PieceView>, next: Text? }
PiecePage is Json { writes_null = true }

fn list(_: SignedIn<Text>, request: Request, wanted: Wanted) -> PiecePage {
  database.read(request, state => {
    newest_first = state.pieces.all().reversed()
    page = newest_first.page(wanted.from, wanted.limit, (id, piece) => some(view(id, piece)))
    PiecePage { pieces: page.items, next: page.next }
  })
}

fn show(_: SignedIn<Text>, request: Request, id: Str) -> PieceView {
  database.read(request, state => view(id, error.found(state.pieces.get(id))))
}

fn add(staff: SignedIn<Text>, request: Request, details: Details) -> Response {
  database.write(request, staff, (state, tx) => {
    id = tx.new_id()
    piece = Piece(details)
    state.pieces.insert(id, piece)
    Created(view(id, piece)).respond()
  })
}

fn revise(
  staff: SignedIn<Text>,
  request: Request,
  id: Str,
  patch: http.Patch<Details>,
) -> Response {
  database.write(request, staff, (state, _) => {
    var piece = error.found(state.pieces.get(id))
    piece.revise(patch.applied_to(piece.details))
    state.pieces.put(id, piece)
    http.json_of(200, view(id, piece))
  })
}

fn remove(staff: SignedIn<Text>, request: Request, id: Str) -> Response {
  database.write(request, staff, (state, _) => {
    if not state.pieces.has(id) { fail error.not_found() }
    state.pieces.remove(id)
    http.empty(204)
  })
}
