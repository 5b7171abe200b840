// The routes for entering pieces.
import format
import json { Json }
import server/http { Created, Reply, Request, Response, SignedIn }
import server/verbs { Verbs }
import ./piece { Details, Piece }
import ./state { database }

pub fn add_routes(edit router: http.Router<Text>) { router.write("POST /pieces", add) }

data PieceView { id: Text, details: format.Flat<Details> }
PieceView is Json { writes_null = true }

fn view(id: Str, piece: Piece) -> PieceView {
  PieceView { id, details: format.Flat(piece.details) }
}

fn add(staff: SignedIn<Text>, request: Request, details: Details) -> Response {
  database.write(request, staff, (state, tx) => {
    id = tx.new_id()
    piece = Piece(details)
    state.pieces.insert(id, piece)
    Created(view(id, piece)).respond()
  })
}
