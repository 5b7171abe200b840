// The studio's board, which shows the pieces in the shop and the plan for them.
import json { Json }
import time { Timestamp }
import server/http { Request, SignedIn }
import server/updates
import server/verbs { Verbs }
import ./calendar { Calendar }
import ./drying { Time }
import ./piece { Stage }
import ./schedule { Burnout }
import ./state { database, State }
import ./times

pub fn add_routes(edit router: http.Router<Text>) {
  router.read("GET /board", show)
  router.stream("GET /board/events", watch)
}

// A display listens to this, and reads the board again at each event.
fn watch(staff: SignedIn<Text>, edit out: http.Stream, request: Request) {
  updates.notify_on_change(request, staff.id, edit out, () => some(database.state().revision))
}

data PieceLine { id: Text, title: Text, artist: Text, stage: Stage, coats_done: Int, coats: Int }
data DipLine { at: Timestamp, piece: Text, coat: Int }
data BurnoutLine { start: Timestamp, end: Timestamp, pieces: List<Text>, volume_ml: Int }
data PourLine { at: Timestamp, piece: Text }

data Board {
  as_of: Timestamp,
  next_open: Timestamp,
  pieces: List<PieceLine>,
  dips: List<DipLine>,
  firing: BurnoutLine?,
  burnouts: List<BurnoutLine>,
  pours: List<PourLine>,
  without_room: List<Text>,
}

Board is Json { writes_null = true }

fn show(_: SignedIn<Text>, request: Request) -> Board {
  now = Clock.now().seconds()
  database.read(request, state => board(state, now))
}

fn board(state: State, now: Time) -> Board {
  // The plan is made from what's really stored.
  claim before schedule.plan(listed, kiln, humidity, shop, _, at) {
    state.has_unpoured(listed)
      and identical(kiln, state.kiln)
      and identical(humidity, state.humidity)
      and shop.follows(state.hours())
      and at == now
  }

  // A piece that has been poured is off the board, but its pour still keeps the next one waiting.
  claim every schedule.plan returned made {
    every pour in made.pours {
      every id: Text {
        if state.pieces.row(id)?.poured_at is some(poured_at) { pour.at >= poured_at + 15 * 60 }
      }
    }
  }

  pieces = state.unpoured_pieces()
  calendar = Calendar(state.hours())
  plan = schedule.plan(pieces, state.kiln, state.humidity, calendar, state.last_pour(), now)

  var dips = List<DipLine>()
  for coating in plan.coatings {
    for i, at in coating.dips {
      dips.push(DipLine { at: times.stamp(at), piece: coating.piece, coat: coating.first_coat + i })
    }
  }

  dips.sort_by(dip => dip.at)
  Board {
    as_of: times.stamp(now),
    next_open: times.stamp(calendar.next_open(now)),
    pieces: pieces.map(((id, piece)) => PieceLine {
      id,
      title: piece.details.title,
      artist: piece.details.artist,
      stage: piece.stage(),
      coats_done: piece.dips.size,
      coats: piece.details.coats,
    }),
    dips,
    firing: plan.firing.map(burnout_line),
    burnouts: plan.burnouts.map(burnout_line),
    pours: plan.pours.map(pour => PourLine { at: times.stamp(pour.at), piece: pour.piece }),
    without_room: plan.without_room,
  }
}

fn burnout_line(burnout: Burnout) -> BurnoutLine {
  BurnoutLine {
    start: times.stamp(burnout.start),
    end: times.stamp(burnout.end),
    pieces: burnout.shells.map(shell => shell.piece),
    volume_ml: burnout.shells.sum(shell => shell.volume_ml),
  }
}
