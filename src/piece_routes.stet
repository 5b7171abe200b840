// The routes for entering pieces, and recording the work on each.
import error
import format
import json { Json }
import time { Timestamp }
import server/http { Created, Reply, Request, Response, SignedIn }
import server/saved_state { Tx }
import server/verbs { Verbs }
import ./emails
import ./outbox { Milestone }
import ./piece { Details, Piece, Stage }
import ./state { database, State }
import ./times { When }

pub fn add_routes(edit router: http.Router<Text>) {
  router.read("GET /pieces", list)
  router.read("GET /pieces/:id", show)
  router.write("POST /pieces", add)
  router.write("PATCH /pieces/:id", revise)
  router.write("DELETE /pieces/:id", remove)
  router.write("POST /pieces/:id/dips", record_dip)
  router.write("DELETE /pieces/:id/dips/:coat", take_back_dip)
  router.write("POST /pieces/:id/pour", record_pour)
  router.write("POST /pieces/:id/emails/retry", retry_emails)
}

type EmailStatus = waiting | unconfirmed | sent | failed
data EmailView { milestone: Milestone, status: EmailStatus }

data PieceView {
  id: Text,
  details: format.Flat<Details>,
  stage: Stage,
  dips: List<Timestamp>,
  loaded_at: Timestamp?,
  burned_out_at: Timestamp?,
  poured_at: Timestamp?,
  emails: List<EmailView>,
}

PieceView is Json { writes_null = true }

fn view(id: Str, piece: Piece) -> PieceView {
  // An email that may have arrived is still shown if the last coat has since been taken back.
  shown = Milestone.all.filter(
    milestone => piece.has_reached(milestone) or Int(milestone) < piece.outbox.deliveries.size
  )
  PieceView {
    id,
    details: format.Flat(piece.details),
    stage: piece.stage(),
    dips: piece.dips.map(times.stamp),
    loaded_at: piece.loaded_at.map(times.stamp),
    burned_out_at: piece.burned_out_at.map(times.stamp),
    poured_at: piece.poured_at.map(times.stamp),
    emails: shown.map(milestone => EmailView { milestone, status: email_status(piece, milestone) }),
  }
}

fn email_status(piece: Piece, milestone: Milestone) -> EmailStatus {
  match piece.outbox.deliveries.get(Int(milestone)) {
    none => :waiting
    some(:unconfirmed(_)) => :unconfirmed
    some(:sent) => :sent
    some(:failed) => :failed
  }
}

type PageSize = Int where 1 <= it <= 200
type EmailTrouble = unconfirmed | failed
data Wanted is http.Query { from: Text = "", limit: PageSize = 50, email: EmailTrouble? }

data PiecePage { pieces: List<PieceView>, next: Text? }
PiecePage is Json { writes_null = true }

fn list(_: SignedIn<Text>, request: Request, wanted: Wanted) -> PiecePage {
  database.read(request, state => {
    page = match wanted.email {
      none => state.pieces.all()
        .reversed()
        .page(wanted.from, wanted.limit, (id, piece) => some(view(id, piece)))
      some(trouble) => state.pieces
        .all_with_key(it => it.delivery, trouble.name)
        .reversed()
        .page(wanted.from, wanted.limit, (id, piece) => some(view(id, piece)))
    }

    PiecePage { pieces: page.items, next: page.next }
  })
}

fn show(_: SignedIn<Text>, request: Request, id: Str) -> PieceView {
  database.read(request, state => view(id, error.found(state.pieces.get(id))))
}

fn add(staff: SignedIn<Text>, request: Request, details: Details) -> Response {
  database.write(request, staff, (state, tx) => {
    id = tx.new_id()
    piece = Piece(details)
    state.pieces.insert(id, piece)
    Created(view(id, piece)).respond()
  })
}

fn revise(
  staff: SignedIn<Text>,
  request: Request,
  id: Str,
  patch: http.Patch<Details>,
) -> Response {
  database.write(request, staff, (state, tx) => {
    var piece = error.found(state.pieces.get(id))
    piece.revise(patch.applied_to(piece.details))
    save(edit state, edit tx, id, piece)
  })
}

fn remove(staff: SignedIn<Text>, request: Request, id: Str) -> Response {
  database.write(request, staff, (state, _) => {
    error.found(state.pieces.get(id)).check_out_of_kiln()
    state.pieces.remove(id)
    http.empty(204)
  })
}

fn record_dip(staff: SignedIn<Text>, request: Request, id: Str, when: When) -> Response {
  database.write(request, staff, (state, tx) => {
    var piece = error.found(state.pieces.get(id))
    at = times.happened_at(when.at, tx.now)
    piece.dip(at, state.humidity.around(at))
    save(edit state, edit tx, id, piece)
  })
}

fn take_back_dip(staff: SignedIn<Text>, request: Request, id: Str, coat: Int) -> Response {
  database.write(request, staff, (state, tx) => {
    // The coat that was asked for goes, and no other dip or piece changes.
    claim if succeeds {
      (old state).pieces.row(id) is some(was)
        and state.pieces.row(id) is some(now)
        and 1 <= coat == was.dips.size
        and now.dips == was.dips[..coat - 1]
    }

    claim every other: Text {
      other == id or identical(state.pieces.row(other), (old state).pieces.row(other))
    }

    var piece = error.found(state.pieces.get(id))
    piece.take_back_dip(coat)
    save(edit state, edit tx, id, piece)
  })
}

fn record_pour(staff: SignedIn<Text>, request: Request, id: Str, when: When) -> Response {
  database.write(request, staff, (state, tx) => {
    var piece = error.found(state.pieces.get(id))
    piece.pour(times.happened_at(when.at, tx.now))
    save(edit state, edit tx, id, piece)
  })
}

fn retry_emails(staff: SignedIn<Text>, request: Request, id: Str) -> Response {
  database.write(request, staff, (state, tx) => {
    var piece = error.found(state.pieces.get(id))
    piece.retry_emails()
    save(edit state, edit tx, id, piece)
  })
}

// Saves a changed piece, queues any email that it's now due, and replies with it.
fn save(edit state: State, edit tx: Tx, id: Str, take piece: Piece) -> Response {
  state.pieces.put(id, piece)
  emails.queue(state, edit tx, id)
  http.json_of(200, view(id, piece))
}
