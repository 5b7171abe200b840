// Taking back a dip. Unless a test says otherwise, there are no hours, a coat takes 4 hours, and
// the kiln takes 3 shells for 8 hours.
import json
import tasks
import server/scenarios { anonymous, power_loss, start, wait }
import ./studio {
  add_piece, board_at, cancel_load, dip, finish_load, friday, hours_json, load, outcome, pour,
  set_clock, staff, stage, take_back_dip, with_shop,
}

with scenarios

fn dipped_piece(clocks: [Str], coats: Int = 4) -> Text {
  id = add_piece("ann", coats)
  for clock in clocks { expect outcome(dip(id, friday(clock))) == "ok" }
  id
}

fn record(id: Str) -> Text { staff().get("/pieces/{id}").body }

fn dips(id: Str) -> List<Moment> {
  json.decode<List<Moment>>(staff().get("/pieces/{id}").json_at("dips"))
}

data PlannedDip is json.Json { piece: Text, coat: Int, at: Moment }

// Returns each coat that the board has for this piece, with its time.
fn planned_dips(id: Str, now: Moment) -> List<(Int, Moment)> {
  set_clock(now)
  json.decode<List<PlannedDip>>(staff().get("/board").json_at("dips"))
    .filter(planned => planned.piece == id)
    .map(planned => (planned.coat, planned.at))
}

test "a dip that was recorded for the wrong piece is taken back, and planned again" {
  now = friday("12:10")
  with_shop(now, () => {
    (a, b) = (dipped_piece(["08:00", "12:00"]), dipped_piece(["08:00"]))
    b_before = record(b)
    live = staff().stream("/board/events")
    expect live.read_for(2s).size == 1
    expect planned_dips(a, now) == [(3, friday("16:00")), (4, friday("20:00"))]

    reply = take_back_dip(a, 2)
    expect reply.status() == 200 and reply.text_at("stage") == "coating"
    expect reply.body == record(a) and dips(a) == [friday("08:00")]
    expect live.read_for(2s).size == 1
    expect planned_dips(a, now) == [(2, now), (3, friday("16:10")), (4, friday("20:10"))]
    expect record(b) == b_before and outcome(dip(b, friday("12:00"))) == "ok"
  })
}

test "a dip that was recorded at the wrong time can be recorded afresh, but not on a wet coat" {
  with_shop(friday("15:00"), () => {
    id = dipped_piece(["08:00", "14:00"])
    expect take_back_dip(id, 2).status() == 200
    too_soon = dip(id, friday("12:00") - 1s)
    expect too_soon.status() == 409 and outcome(too_soon) == "still_wet"
    expect outcome(dip(id, friday("12:30"))) == "ok"

    board = board_at(friday("15:00"))
    (loaded, burned_out) = (friday("00:30") + 24h, friday("08:30") + 24h)
    expect planned_dips(id, board.as_of) == [(3, friday("16:30")), (4, friday("20:30"))]
    expect board.burnouts.map(batch => (batch.start, batch.end)) == [(loaded, burned_out)]
    expect board.pours.map(job => job.at) == [burned_out]
  })
}

test "dips are taken back from the latest down to the wax, and stay so after a restart" {
  with_shop(friday("09:00"), () => {
    id = dipped_piece(["00:00", "04:00", "08:00"])
    refused = take_back_dip(id, 2)
    expect refused.status() == 409 and outcome(refused) == "not_latest"
    expect dips(id) == [friday("00:00"), friday("04:00"), friday("08:00")]

    for coat in [3, 2, 1] { expect take_back_dip(id, coat).status() == 200 }
    expect planned_dips(id, friday("09:00"))
      == [(1, friday("09:00")), (2, friday("13:00")), (3, friday("17:00")), (4, friday("21:00"))]
    power_loss()
    start([])
    expect dips(id).is_empty()
  })
}

test "a coat that isn't recorded can't be taken back, so a repeated request takes only one" {
  with_shop(friday("09:00"), () => {
    id = dipped_piece(["00:00", "04:00"])
    expect take_back_dip(id, 2).status() == 200
    for coat in ["2", "0", "3", "-1", "1.0", "last", "-9223372036854775808", "9".repeat(30)] {
      expect staff().delete("/pieces/{id}/dips/{coat}").status() == 404
    }

    expect take_back_dip("unknown", 1).status() == 404
    expect anonymous().delete("/pieces/{id}/dips/1").status() == 401
    expect dips(id) == [friday("00:00")]
  })
}

test "a shell that's in the kiln, burned out or poured keeps its coats" {
  with_shop(friday("09:00"), () => {
    id = dipped_piece(["00:00", "04:00"], coats: 2)
    for reached in ["in_kiln", "burned_out", "poured"] {
      match reached {
        "in_kiln" => _ = load([id])
        "burned_out" => {
          wait(8h)
          _ = finish_load()
        }
        else => _ = pour(id)
      }

      for coat in [2, 1] {
        refused = take_back_dip(id, coat)
        expect refused.status() == 409 and outcome(refused) == "wrong_stage"
      }

      expect take_back_dip(id, 0).status() == 404 and take_back_dip(id, 3).status() == 404
      expect stage(id) == reached and dips(id) == [friday("00:00"), friday("04:00")]
    }
  })
}

test "a dip that's taken back after closing is planned for when the shop opens" {
  with_shop(friday("18:00"), () => {
    expect staff().put("/hours", hours_json(zone: "UTC")).status() == 200
    id = dipped_piece(["08:00", "16:00"])
    expect take_back_dip(id, 2).status() == 200

    board = board_at(friday("18:00"))
    monday = friday("00:00") + 72h
    tuesday = monday + 24h
    expect planned_dips(id, board.as_of) == [(2, monday + 8h), (3, monday + 12h), (4, monday + 16h)]
    expect board.burnouts.map(batch => (batch.start, batch.end)) == [(tuesday + 8h, tuesday + 16h)]
    expect board.pours.map(job => job.at) == [tuesday + 16h]
  })
}

test "a last coat can be taken back long afterward, even after a canceled burnout" {
  with_shop(friday("09:00"), () => {
    id = dipped_piece(["00:00", "04:00"], coats: 2)
    _ = load([id])
    _ = cancel_load()
    wait(1m)
    set_clock(friday("09:00") + 24h * 400)
    expect take_back_dip(id, 2).text_at("stage") == "coating"
    expect outcome(load([id])) == "wrong_stage"
    expect outcome(staff().patch("/pieces/{id}", `{"coats":3}`)) == "ok"
  })
}

test "when two people take back the same dip, only one dip goes" {
  with_shop(friday("09:00"), () => {
    id = dipped_piece(["00:00", "04:00"])
    statuses = simulate(only: [], () => tasks.map_index(2, _ => take_back_dip(id, 2).status()))
    expect statuses.sorted() == [200, 404] and dips(id) == [friday("00:00")]
  })
}

test "when one person loads a shell as another takes back its last coat, one is refused" {
  with_shop(friday("09:00"), () => {
    id = dipped_piece(["00:00", "04:00"], coats: 2)
    outcomes = simulate(only: [], () => tasks.map_index(2, who => {
      outcome(if who == 0 { load([id]) } else { take_back_dip(id, 2) })
    }))

    expect outcomes.sorted() == ["ok", "wrong_stage"]
    expect (stage(id), dips(id).size)
      == if outcomes[0] == "ok" { ("in_kiln", 2) } else { ("coating", 1) }
  })
}
