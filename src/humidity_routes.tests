import server/scenarios { wait }
import ./studio { staff, with_server }

with scenarios

// A scene begins on 2027-03-01, just after 09:00.
test "the humidity is the latest reading, and later the forecast" {
  with_server(() => {
    expect staff().get("/humidity").int_at("percent") == 100
    expect staff().post("/humidity/readings", `{"percent":50}`).status() == 201
    unsorted = `{"points":[{"at":"2027-03-02T00:00:00Z","percent":90},{"at":"2027-03-01T13:00:00+01:00","percent":70}]}`
    expect staff().put("/humidity/forecast", unsorted).status() == 204

    morning = staff().get("/humidity")
    expect morning.int_at("percent") == 50 and morning.int_at("drying_seconds") == 4 * 3600
    expect morning.text_at("forecast.0.at") == "2027-03-01T12:00:00Z"

    wait(3h)
    noon = staff().get("/humidity")
    expect noon.int_at("percent") == 70 and noon.int_at("latest_reading.percent") == 50
    expect noon.int_at("forecast.size") == 1
  })
}

test "impossible figures are refused" {
  with_server(() => {
    for bad in [
      `{"percent":101}`,
      `{"percent":-1}`,
      `{"percent":50.5}`,
      `{"percent":50,"at":"2027-03-01T10:00:00Z"}`,
    ] {
      expect staff().post("/humidity/readings", bad).status() == 400
    }

    point = `{"at":"2027-03-02T00:00:00Z","percent":90}`
    expect staff().put("/humidity/forecast", "\{\"points\":[{point},{point}]}").status() == 400
  })
}

test "the first and last times that can be written are handled" {
  with_server(() => {
    earliest = `{"percent":5,"at":"0000-01-01T00:00:00Z"}`
    expect staff().post("/humidity/readings", earliest).status() == 201
    latest = `{"points":[{"at":"9999-12-31T23:59:59Z","percent":90}]}`
    expect staff().put("/humidity/forecast", latest).status() == 204
    shown = staff().get("/humidity")
    expect shown.int_at("percent") == 5 and shown.text_at("forecast.0.at") == "9999-12-31T23:59:59Z"
  })
}
