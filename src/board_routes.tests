import server/scenarios { Reply, checkpoint, move_clock, wait }
import ./studio {
  add_piece, coat, dip, finish_load, january, load, outcome, pour, read_humidity, set_kiln, staff,
  stage, with_server,
}

with scenarios

fn current() -> Reply { staff().get("/board") }

fn moment_at(reply: Reply, path: Str) -> Moment {
  time.parse(reply.text_at(path)) else panic("it is a time")
}

test "the board puts off a dip when the forecast turns humid" {
  with_server(() => {
    _ = staff().post("/humidity/readings", `{"percent":50,"at":"2027-03-01T08:00:00Z"}`)
    id = add_piece("ann", coats: 3)
    _ = staff().post("/pieces/{id}/dips", `{"at":"2027-03-01T09:00:00Z"}`)
    expect current().text_at("dips.0.at") == "2027-03-01T13:00:00Z"

    _ = staff().put("/humidity/forecast", `{"points":[{"at":"2027-03-01T11:00:00Z","percent":90}]}`)
    humid = current()
    expect humid.text_at("dips.0.at") == "2027-03-01T17:00:00Z" and humid.int_at("dips.0.coat") == 2
    expect humid.text_at("dips.1.at") == "2027-03-02T05:00:00Z" and humid.int_at("dips.size") == 2
    expect humid.text_at("pieces.0.artist") == "ann" and humid.int_at("pieces.0.coats_done") == 1
  })
}

test "the board remembers a humid night after a dry morning" {
  with_server(() => {
    _ = staff().post("/humidity/readings", `{"percent":0,"at":"2027-02-20T00:00:00Z"}`)
    _ = staff().post("/humidity/readings", `{"percent":100,"at":"2027-02-27T00:00:00Z"}`)
    _ = staff().post("/humidity/readings", `{"percent":50,"at":"2027-03-01T09:00:00Z"}`)
    _ = staff().post("/pieces/{add_piece("ann", coats: 2)}/dips", `{"at":"2027-02-28T15:00:00Z"}`)
    expect current().text_at("dips.0.at") == "2027-03-01T10:00:00Z"
  })
}

test "a piece that no burnout can take is dipped, and listed as having no room" {
  with_server(() => {
    id = add_piece("ann", volume_ml: 101)
    expect current().text_at("without_room.0") == id and current().int_at("dips.size") == 1
    _ = set_kiln(1, 100)
    expect current().text_at("without_room.0") == id and current().int_at("pours.size") == 0
    _ = set_kiln(1, 101)
    expect current().int_at("without_room.size") == 0 and current().text_at("pours.0.piece") == id
  })
}

test "work that's overdue is shown as due now, and puts off what follows" {
  with_server(() => {
    _ = set_kiln(1, 1000)
    ids = ["ann", "bo"].map(artist => add_piece(artist))
    for id in ids { _ = dip(id) }
    wait(25h)
    _ = load(ids[..1])
    wait(20h)
    late = current()
    for path in ["firing.end", "burnouts.0.start", "pours.0.at"] {
      expect late.text_at(path) == late.text_at("as_of")
    }
  })
}

test "recording a pour doesn't bring the next one forward" {
  with_server(() => {
    _ = set_kiln(2, 2000)
    ids = ["ann", "bo"].map(artist => add_piece(artist))
    for id in ids { _ = dip(id) }
    wait(25h)
    _ = load(ids)
    wait(8h)
    _ = finish_load()
    planned = current()
    _ = pour(ids[0], moment_at(planned, "pours.0.at"))
    expect current().json_at("pours.0") == planned.json_at("pours.1")
  })
}

// Waits for the first thing on the board and does it. Returns false if there's nothing left.
fn do_next_job() -> Bool {
  shown = current()
  var due = List<Text>()
  if shown.json_at("firing") != "null" { due.push("firing.end") }
  if shown.int_at("dips.size") > 0 { due.push("dips.0.at") }
  if shown.int_at("burnouts.size") > 0 { due.push("burnouts.0.start") }
  if shown.int_at("pours.size") > 0 { due.push("pours.0.at") }
  next = due.min_by(path => moment_at(shown, path)) else return false
  move_clock(max(moment_at(shown, next) - Moment.from_ms(checkpoint().at), 0s))
  reply = match next {
    "firing.end" => finish_load()
    "dips.0.at" => dip(shown.text_at("dips.0.piece"))
    "pours.0.at" => pour(shown.text_at("pours.0.piece"))
    else => load(json.decode<List<Text>>(shown.json_at("burnouts.0.pieces")))
  }

  expect outcome(reply) == "ok"
  true
}

test "staff who follow the board are never refused, and pour every piece" {
  with_server(() => {
    read_humidity(45)
    _ = staff().put(
      "/humidity/forecast",
      `{"points":[{"at":"2027-03-01T18:00:00Z","percent":93},{"at":"2027-03-02T07:00:00Z","percent":61}]}`,
    )

    _ = set_kiln(2, 100)
    ids = [(3, 60), (1, 50), (3, 40), (5, 100), (3, 1)].map(
      ((coats, volume_ml)) => add_piece("ann", coats, volume_ml)
    )
    while do_next_job() {}
    expect ids.all(id => stage(id) == "poured") and current().int_at("pieces.size") == 0
  })
}

test "an open board is told of each change, and not of a refused one" {
  with_server(() => {
    live = staff().stream("/board/events")
    expect live.read_for(2s).size == 1

    id = add_piece("ann")
    expect live.read_for(2s).size == 1
    for step in 0..7 {
      match step {
        0 => _ = set_kiln(1, 1000)
        1 => read_humidity(50)
        2 => _ = staff()
          .put("/humidity/forecast", `{"points":[{"at":"2027-03-02T00:00:00Z","percent":9}]}`)
        3 => coat(id)
        4 => _ = load([id], january("10 08:00:00"))
        5 => _ = finish_load()
        else => _ = pour(id)
      }

      expect not live.read_for(2s).is_empty()
    }

    expect outcome(pour(id)) == "wrong_stage" and live.read_for(1m).is_empty()
  })
}
