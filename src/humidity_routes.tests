import server/scenarios { wait }
import ./studio {
  add_piece, board_at, dip, friday, outcome, set_clock, staff, with_server, with_shop,
}

with scenarios

// A scene begins on 2027-03-01, just after 09:00.
test "the humidity is the latest reading, and later the forecast" {
  with_server(() => {
    expect staff().get("/humidity").int_at("percent") == 100
    expect staff().post("/humidity/readings", `{"percent":50}`).status() == 201
    unsorted = `{"points":[{"at":"2027-03-02T00:00:00Z","percent":90},{"at":"2027-03-01T13:00:00+01:00","percent":70}]}`
    expect staff().put("/humidity/forecast", unsorted).status() == 204

    morning = staff().get("/humidity")
    expect morning.int_at("percent") == 50 and morning.int_at("drying_seconds") == 4 * 3600
    expect morning.text_at("forecast.0.at") == "2027-03-01T12:00:00Z"

    wait(3h)
    noon = staff().get("/humidity")
    expect noon.int_at("percent") == 70 and noon.int_at("latest_reading.percent") == 50
    expect noon.int_at("forecast.size") == 1
  })
}

test "impossible figures are refused" {
  with_server(() => {
    for bad in [
      `{"percent":101}`,
      `{"percent":-1}`,
      `{"percent":50.5}`,
      `{"percent":50,"at":"2027-03-01T10:00:00Z"}`,
    ] {
      expect staff().post("/humidity/readings", bad).status() == 400
    }

    point = `{"at":"2027-03-02T00:00:00Z","percent":90}`
    expect staff().put("/humidity/forecast", "\{\"points\":[{point},{point}]}").status() == 400
  })
}

test "the first and last times that can be written are handled" {
  with_server(() => {
    earliest = `{"percent":5,"at":"0000-01-01T00:00:00Z"}`
    expect staff().post("/humidity/readings", earliest).status() == 201
    latest = `{"points":[{"at":"9999-12-31T23:59:59Z","percent":90}]}`
    expect staff().put("/humidity/forecast", latest).status() == 204
    shown = staff().get("/humidity")
    expect shown.int_at("percent") == 5 and shown.text_at("forecast.0.at") == "9999-12-31T23:59:59Z"
  })
}

fn forecast_humid(stamps: [Str]) -> scenarios.Reply {
  points = stamps.map(at => "\{\"at\":\"{at}\",\"percent\":90}")
  staff().put("/humidity/forecast", "\{\"points\":[{points.join(",")}]}")
}

test "a forecast with a mistyped year is refused, and a wet coat stays wet" {
  with_server(() => {
    set_clock(friday("07:00"))
    _ = staff().post("/humidity/readings", `{"percent":40}`)
    expect forecast_humid(["2027-01-08T08:00:00Z"]).status() == 204
    set_clock(friday("15:00"))
    id = add_piece("ann", coats: 2)
    expect outcome(dip(id, friday("10:00"))) == "ok"
    expect board_at(friday("15:00")).dips[0].at == friday("22:00")

    refused = forecast_humid(["2026-01-08T16:00:00Z", "2027-01-08T17:00:00Z"])
    expect refused.status() == 400 and refused.text_at("message").contains("2026-01-08T16:00:00Z")
    expect board_at(friday("15:00")).dips[0].at == friday("22:00")
    too_soon = dip(id)
    expect too_soon.status() == 409 and outcome(too_soon) == "still_wet"

    expect forecast_humid(["2027-01-08T16:00:00Z", "2027-01-08T17:00:00Z"]).status() == 204
    expect board_at(friday("15:00")).dips[0].at == friday("22:00")
    expect forecast_humid(["2027-01-07T14:59:59Z"]).status() == 400
    expect forecast_humid(["2027-01-07T15:00:00Z"]).status() == 204
  })
}

test "a point that's too old is named wherever it's listed, however old it is" {
  too_old = each("2027-02-28T08:59:59Z", "0000-01-01T00:00:00Z")
  with_server(() => {
    refused = forecast_humid(["2027-03-02T00:00:00Z", too_old])
    expect refused.status() == 400 and refused.text_at("message").contains(too_old)
    expect staff().get("/humidity").int_at("forecast.size") == 0
  })
}

test "a forecast with old points is refused by the first of them, and one with none clears it" {
  with_shop(friday("09:00"), () => {
    points = `{"points":[{"at":"2027-01-08T06:00:00Z","percent":90},{"at":"2027-01-08T12:00:00Z","percent":30}]}`
    expect staff().put("/humidity/forecast", points).status() == 204
    refused = forecast_humid(["2026-01-08T09:00:00-07:00", "2025-01-08T09:00:00Z"])
    expect refused.status() == 400 and outcome(refused) == "bad_request"
    expect refused.text_at("message")
      == "the point at 2026-01-08T16:00:00Z is more than 24 hours ago"
    expect staff().get("/humidity").int_at("forecast.size") == 1

    expect forecast_humid([]).status() == 204
    shown = staff().get("/humidity")
    expect shown.int_at("percent") == 90 and shown.int_at("drying_seconds") == 43_200
    expect shown.int_at("forecast.size") == 0
  })
}
