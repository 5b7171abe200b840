// Runs the built server with the most that it allows: 2,000 pieces of 30 coats with the longest
// names, a forecast of 1,000 points and a burnout of every piece, with a reading each minute.
import exec
import json { Json }
import settings
import tasks
import time
import web

const token: Literal = "a-token-for-the-script"
const most_pieces = 2000

data Figure is Json { at: Moment, percent: Int }
data Entry is Json { id: Text }
data Line is Json {}
data Board is Json { dips: List<Line>, burnouts: List<Line>, pours: List<Line> }

// Starts the server, and waits until it says that it's ready.
fn start() -> exec.Child {
  program = settings.program("PROGRAM") else panic("PROGRAM isn't set")
  options = exec.Start {
    output: :pipe,
    error: :discard,
    overrides: exec.any_environment(),
    settings: [
      exec.EnvVar { name: "STAFF_TOKENS", value: "sam:{token}" },
      exec.EnvVar { name: "SMTP", value: "log" },
      exec.EnvVar { name: "MAIL_FROM", value: "studio@foundry.example" },
    ],
  }

  :started(server) = exec.start(program, options) else panic("the server didn't start")
  if Exec.stream(server, :output)?.next() is none { panic("the server didn't start") }
  server
}

fn figure(now: Moment, minutes: Int) -> Figure {
  Figure { at: now + 1m * minutes, percent: 90 + minutes.floor_mod(5) }
}

fn enter_humidity(api: web.Client, now: Moment) {
  _ = tasks.map_index(
    1440,
    i => api.post("/humidity/readings", :json(json.encode(figure(now, -i)))).status,
  )
  forecast = json.object().put("points", List.filled_by(1000, i => figure(now, 30 * i))).finish()
  _ = api.request("/humidity/forecast", web.Request { method: "PUT", body: :json(forecast) })
}

fn set_kiln(api: web.Client, max_shells: Int) {
  size = json.object().put("max_shells", max_shells).put("volume_ml", 1_000_000_000).finish()
  _ = api.request("/kiln", web.Request { method: "PUT", body: :json(size) })
}

fn timed<E>(name: Literal, work: fn() fails E) {
  began = Clock.monotonic()
  work()
  Console.print("{name}: {Clock.monotonic() - began}")
}

fn main() {
  url = settings.url("URL") else panic("URL isn't set")
  api = web.Client { site: web.site(url), auth: web.bearer_from_secret(copy token, url) }
  var server = start()
  now = Clock.now()
  enter_humidity(api, now)
  set_kiln(api, 1)

  name = "𝄞".repeat(200)
  details = json.object()
    .put("title", name)
    .put("artist", name)
    .put("email", "ann@example.com")
    .put("coats", 30)
    .put("volume_ml", 1000)
    .finish()
  ids = tasks.map_index(most_pieces, _ => api.post_json<Entry>("/pieces", details).id)
  if api.send("/pieces", web.Request { method: "POST", body: :json(details) }).status() != 409 {
    panic("one piece too many was let in")
  }

  timed("the largest board", () => {
    board = api.get_json<Board>("/board")
    if board.dips.size != 30 * most_pieces
        or board.burnouts.size != most_pieces
        or board.pours.size != most_pieces {
      panic("the board is incomplete")
    }
  })

  // Twenty hours is enough to dry, but only the readings can show that.
  dipped = json.object().put("at", time.format(now - 20h)).finish()
  _ = tasks.map(ids, id => {
    _ = api.request("/pieces/{id}", web.Request { method: "PATCH", body: :json(`{"coats":1}`) })
    api.post("/pieces/{id}/dips", :json(dipped)).status
  })

  set_kiln(api, most_pieces)
  load = json.object().put("pieces", ids).finish()
  timed("the largest load", () => _ = api.post("/kiln/burnout", :json(load)))

  // The load is really on the disk.
  _ = exec.stop(server, :kill, 0s)
  server = start()
  timed("the largest burnout", () => _ = api.post("/kiln/burnout/finish", :json(`{}`)))
  if api.get_json<Board>("/board").pours.size != most_pieces { panic("a shell is lost") }

  if exec.stop(server, :term, 30s) is not :exited(0) { panic("the server didn't stop cleanly") }
}
