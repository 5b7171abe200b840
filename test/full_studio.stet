// Runs the built server with the most that it allows: 2,000 pieces of 30 coats with the longest
// names, a forecast of 1,000 points and a burnout of every piece, with a reading each minute. It
// also plans them within the hours that take the longest to search, and takes back 30 coats.
import exec
import json { Json }
import settings
import tasks
import time { Date }
import tzdata
import web

const token: Literal = "a-token-for-the-script"
const most_pieces = 2000

data Figure is Json { at: Moment, percent: Int }
data Entry is Json { id: Text }
data Job is Json { at: Moment }
data Burnout is Json { start: Moment }
data Board is Json { dips: List<Job>, burnouts: List<Burnout>, pours: List<Job> }

// Starts the server, and waits until it says that it's ready.
fn start() -> exec.Child {
  program = settings.program("PROGRAM") else panic("PROGRAM isn't set")
  options = exec.Start {
    output: :pipe,
    error: :discard,
    overrides: exec.any_environment(),
    settings: [
      exec.EnvVar { name: "STAFF_TOKENS", value: "sam:{token}" },
      exec.EnvVar { name: "SMTP", value: "log" },
      exec.EnvVar { name: "MAIL_FROM", value: "studio@foundry.example" },
    ],
  }

  :started(server) = exec.start(program, options) else panic("the server didn't start")
  if Exec.stream(server, :output)?.next() is none { panic("the server didn't start") }
  server
}

fn figure(now: Moment, minutes: Int) -> Figure {
  Figure { at: now + 1m * minutes, percent: 90 + minutes.floor_mod(5) }
}

fn enter_humidity(api: web.Client, now: Moment) {
  _ = tasks.map_index(
    1440,
    i => api.post("/humidity/readings", :json(json.encode(figure(now, -i)))).status,
  )
  forecast = json.object().put("points", List.filled_by(1000, i => figure(now, 30 * i))).finish()
  _ = api.request("/humidity/forecast", web.Request { method: "PUT", body: :json(forecast) })
}

fn set_kiln(api: web.Client, max_shells: Int, burnout_minutes: Int) {
  size = json.object()
    .put("max_shells", max_shells)
    .put("volume_ml", 1_000_000_000)
    .put("burnout_minutes", burnout_minutes)
    .finish()
  _ = api.request("/kiln", web.Request { method: "PUT", body: :json(size) })
}

fn timed<E>(name: Literal, work: fn() fails E) {
  began = Clock.monotonic()
  work()
  Console.print("{name}: {Clock.monotonic() - began}")
}

fn whole_board(api: web.Client, name: Literal) -> Board {
  began = Clock.monotonic()
  board = api.get_json<Board>("/board")
  Console.print("{name}: {Clock.monotonic() - began}")
  if board.dips.size != 30 * most_pieces
      or board.burnouts.size != most_pieces
      or board.pours.size != most_pieces {
    panic("the board is incomplete")
  }

  board
}

data Hours is Json {
  zone: Text = "America/Denver",
  week: Map<Text, List<Text>>,
  dates: Map<Date, List<Text>> = Map(),
}

fn set_hours(api: web.Client, hours: Hours) {
  _ = api.request("/hours", web.Request { method: "PUT", body: :json(json.encode(hours)) })
}

// These are open for a quarter of an hour each Monday, but for 1,000 of them from `first_closed`.
fn few_mondays(first_closed: Date) -> Hours {
  var hours = Hours { week: Map() }
  hours.week["mon"] = ["08:00-08:15"]
  for week in 0..1000 {
    hours.dates[Date.from_day_number(first_closed.day_number() + 7 * week)] = []
  }

  hours
}

fn plan_within_hours(api: web.Client, now: Moment) {
  var always = Hours { week: Map() }
  for day in ["mon", "tue", "wed", "thu", "fri", "sat", "sun"] {
    always.week[day] = ["00:00-24:00"]
  }

  set_hours(api, always)
  _ = whole_board(api, "with hours that never close")

  denver = tzdata.load("America/Denver") else panic("it is a zone")
  today = denver.to_local(now).date
  next_monday = Date.from_day_number(today.day_number() + (8 - today.weekday()) % 7)
  set_hours(api, few_mondays(next_monday))
  board = whole_board(api, "with the next 1,000 Mondays closed")
  for at in (board.dips + board.pours).map(job => job.at)
      + board.burnouts.map(burnout => burnout.start) {
    is_later = time.days_between(next_monday, denver.to_local(at).date) >= 7000
    if not is_later or denver.format("%a %T", at) != "Mon 08:00:00" {
      panic("the shop is closed then")
    }
  }

  // Here the closure comes in the middle of each piece's coats.
  set_hours(api, few_mondays(Date.from_day_number(next_monday.day_number() + 70)))
  _ = whole_board(api, "with 1,000 later Mondays closed")
}

// Gives a piece all of its coats, a day apart, and takes them back down to the wax.
fn coat_and_take_back(api: web.Client, id: Str, now: Moment) {
  for days_ago in reverse 1..=30 {
    dipped = json.object().put("at", time.format(now - 24h * days_ago)).finish()
    _ = api.post("/pieces/{id}/dips", :json(dipped))
  }

  timed(
    "taking back 30 coats",
    () => for coat in reverse 1..=30 {
      _ = api.request("/pieces/{id}/dips/{coat}", web.Request { method: "DELETE" })
    },
  )
}

fn main() {
  url = settings.url("URL") else panic("URL isn't set")
  api = web.Client { site: web.site(url), auth: web.bearer_from_secret(copy token, url) }
  var server = start()
  now = Clock.now()
  enter_humidity(api, now)
  set_kiln(api, 1, burnout_minutes: 30 * 24 * 60)

  name = "𝄞".repeat(200)
  details = json.object()
    .put("title", name)
    .put("artist", name)
    .put("email", "ann@example.com")
    .put("coats", 30)
    .put("volume_ml", 1000)
    .finish()
  ids = tasks.map_index(most_pieces, _ => api.post_json<Entry>("/pieces", details).id)
  if api.send("/pieces", web.Request { method: "POST", body: :json(details) }).status() != 409 {
    panic("one piece too many was let in")
  }

  coat_and_take_back(api, ids[0], now)
  _ = whole_board(api, "the largest board")
  plan_within_hours(api, now)

  // Nineteen hours is enough to dry, but only the readings can show that.
  dipped = json.object().put("at", time.format(now - 20h)).finish()
  _ = tasks.map(ids, id => {
    _ = api.request("/pieces/{id}", web.Request { method: "PATCH", body: :json(`{"coats":1}`) })
    api.post("/pieces/{id}/dips", :json(dipped)).status
  })

  set_kiln(api, most_pieces, burnout_minutes: 60)
  load = json.object().put("pieces", ids).put("at", time.format(now - 1h)).finish()
  timed("the largest load", () => _ = api.post("/kiln/burnout", :json(load)))

  // The load is really on the disk.
  _ = exec.stop(server, :kill, 0s)
  server = start()
  timed("the largest burnout", () => _ = api.post("/kiln/burnout/finish", :json(`{}`)))
  if api.get_json<Board>("/board").pours.size != most_pieces { panic("a shell is lost") }

  if exec.stop(server, :term, 30s) is not :exited(0) { panic("the server didn't stop cleanly") }
}
