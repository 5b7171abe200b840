import json
import tasks
import time { Date }
import server/scenarios { kill, start }
import ./studio { hours_json, set_hours, staff, with_server }

with scenarios

const example = `{"zone":"America/Denver","week":{"mon":["08:00-12:00","13:00-17:00"],"tue":["08:00-17:00"]},"dates":{"2027-01-09":["09:00-12:00"],"2027-01-11":[]}}`

test "hours are set, replaced and removed, and each outlasts a restart" {
  with_server(() => {
    expect staff().get("/hours").status() == 404
    for sent in [example, hours_json(`{"sun":["00:00-24:00"],"sat":[]}`, zone: "Asia/Kolkata")] {
      reply = staff().put("/hours", sent)
      expect reply.status() == 200 and reply.body == sent
      kill()
      start([])
      expect staff().get("/hours").body == sent
    }

    expect staff().delete("/hours").status() == 204
    kill()
    start([])
    expect staff().get("/hours").status() == 404 and staff().delete("/hours").status() == 204
  })
}

// Returns this many dates, each with four periods.
fn full_dates(count: Int) -> Text {
  var dates = json.object()
  for day in 0..count {
    periods: List<Text> = ["01:00-02:00", "03:00-04:00", "05:00-06:00", "07:00-08:00"]
    dates = dates.put("{Date.from_day_number(21_000 + day)}", periods)
  }

  dates.finish()
}

test "bad hours are refused by their field, and change nothing" {
  with_server(() => {
    _ = staff().put("/hours", example)
    five = `["01:00-02:00","02:00-03:00","03:00-04:00","04:00-05:00","05:00-06:00"]`
    for (field, bad) in [
      ("zone", hours_json(zone: "Mars/Olympus")),
      ("zone", hours_json(zone: "MST7MDT,M3.2.0,M11.1.0")),
      ("week.monday", hours_json(`{"monday":["08:00-17:00"]}`)),
      ("week.mon", hours_json(`{"mon":["17:00-08:00"]}`)),
      ("week.mon", hours_json(`{"mon":["08:00-08:14"]}`)),
      ("week.mon", hours_json(`{"mon":["24:00-24:00"]}`)),
      ("week.mon[0]", hours_json(`{"mon":["08:00-24:01"]}`)),
      ("week.mon[0]", hours_json(`{"mon":["08:60-17:00"]}`)),
      ("week.mon[0]", hours_json(`{"mon":["8:00-17:00"]}`)),
      ("week.mon[0]", hours_json(`{"mon":["08:00:30-17:00"]}`)),
      ("week.mon[0]", hours_json(`{"mon":["08:00"]}`)),
      ("week.mon", hours_json(`{"mon":["08:00-12:00","11:59-17:00"]}`)),
      ("week.mon", hours_json(`{"mon":["09:00-10:00","18:00-19:00","08:00-17:00"]}`)),
      ("week.mon", hours_json(`{"mon":["08:00-12:00","08:00-12:00"]}`)),
      ("week.mon", hours_json(`{"mon":["08:00-12:00"],"mon":["13:00-17:00"]}`)),
      ("week.mon", hours_json("\{\"mon\":{five}}")),
      ("week", hours_json(`{"mon":[]}`)),
      ("week", hours_json(`{}`, `{"2027-01-09":["09:00-12:00"]}`)),
      ("week", `{"zone":"America/Denver"}`),
      ("dates.2027-02-30", hours_json(dates: `{"2027-02-30":[]}`)),
      ("dates.2027-01-09", hours_json(dates: `{"2027-01-09":["12:00-09:00"]}`)),
      ("dates.2027-01-09", hours_json(dates: "\{\"2027-01-09\":{five}}")),
      ("dates", hours_json(dates: full_dates(1001))),
    ] {
      reply = staff().put("/hours", bad)
      expect reply.status() == 400 and reply.text_at("field") == field
    }

    expect staff().get("/hours").body == example
    kill()
    start([])
    expect staff().get("/hours").body == example
  })
}

test "the shortest period, periods out of order and the most dates are accepted" {
  with_server(() => {
    set_hours(`{"mon":["08:00-08:15"]}`)
    set_hours(`{"mon":["12:00-17:00","08:00-12:00"]}`)
    no_dates = staff().put("/hours", `{"zone":"UTC","week":{"mon":["08:00-17:00"]}}`)
    expect no_dates.json_at("dates") == `{}`

    most = hours_json(dates: full_dates(1000))
    indented = most.replace(",", ",\n{" ".repeat(16)}")
    expect indented.size > 131_072 and staff().put("/hours", indented).body == most
  })
}

test "hours that are set at the same time are never mixed, whatever fails" {
  with_server(() => {
    set_hours()
    sent = [example, hours_json(`{"sun":["01:00-02:00"]}`, zone: "UTC")]
    replies = simulate(() => tasks.map_index(2, i => staff().put("/hours", sent[i])))
    stored = staff().get("/hours").body
    is_acknowledged = replies.any(reply => reply.end is :status(200))
    expect sent.has(stored) or (stored == hours_json() and not is_acknowledged)
  })
}

test "an open board hears when the hours are set or removed" {
  with_server(() => {
    live = staff().stream("/board/events")
    _ = live.read_for(2s)
    set_hours()
    expect live.read_for(2s).size == 1
    expect staff().put("/hours", hours_json(`{}`)).status() == 400 and live.read_for(2s).is_empty()
    _ = staff().delete("/hours")
    expect live.read_for(2s).size == 1
  })
}
