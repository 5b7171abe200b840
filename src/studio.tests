// Helpers for the scenes, which run the real server on a simulated network, disk and clock.
import json { Json }
import time
import server/scenarios { Reply, TestClient, as_user, checkpoint, mail_relay_address, move_clock }
import ./main

const token = "a-token-for-the-tests"

pub fn with_server(scene: fn()) { with_relay_at(mail_relay_address("smtp"), scene) }

pub fn with_relay_at(address: Str, scene: fn()) {
  scenarios.run(
    main.main,
    settings: ["STAFF_TOKENS=sam:{token}", "SMTP={address}", "MAIL_FROM=studio@foundry.example"],
    scene,
  )
}

pub fn staff() -> TestClient {
  as_user("sam").with_header("authorization", "Bearer {token}")
}

pub fn details(artist: Str, coats: Int = 1, volume_ml: Int = 1000) -> Text {
  json.object()
    .put("title", "Heron")
    .put("artist", artist)
    .put("email", "{artist}@example.com")
    .put("coats", coats)
    .put("volume_ml", volume_ml)
    .finish()
}

// Returns the new piece's id.
pub fn add_piece(artist: Str, coats: Int = 1, volume_ml: Int = 1000) -> Text {
  staff().post("/pieces", details(artist, coats, volume_ml)).text_at("id")
}

pub fn read_humidity(percent: Int) {
  body = json.object().put("percent", percent).finish()
  expect staff().post("/humidity/readings", body).status() == 201
}

pub fn dip(id: Str) -> Reply { staff().post("/pieces/{id}/dips", `{}`) }

pub fn dip_at(id: Str, at: Moment) -> Reply {
  staff().post("/pieces/{id}/dips", json.object().put("at", time.format(at)).finish())
}

pub fn take_back_dip(id: Str, number: Int) -> Reply { staff().delete("/pieces/{id}/dips/{number}") }

pub fn stage(id: Str) -> Text { staff().get("/pieces/{id}").text_at("stage") }

pub fn set_kiln(max_shells: Int, volume_ml: Int) -> Reply {
  staff()
    .put("/kiln", json.object().put("max_shells", max_shells).put("volume_ml", volume_ml).finish())
}

// These are from 08:00 to 17:00, Monday to Friday.
pub const weekdays = `{"mon":["08:00-17:00"],"tue":["08:00-17:00"],"wed":["08:00-17:00"],"thu":["08:00-17:00"],"fri":["08:00-17:00"]}`

pub fn hours_json(week: Str = weekdays, dates: Str = `{}`, zone: Str = "America/Denver") -> Text {
  "\{\"zone\":\"{zone}\",\"week\":{week},\"dates\":{dates}}"
}

pub fn set_hours(week: Str = weekdays, dates: Str = `{}`) {
  expect staff().put("/hours", hours_json(week, dates)).status() == 200
}

pub fn load(ids: [Text], at: Text? = none) -> Reply {
  staff().post("/kiln/burnout", json.object().put("pieces", copy ids).put("at", at).finish())
}

pub fn unload(at: Text? = none) -> Reply {
  staff().post("/kiln/burnout/finish", json.object().put("at", at).finish())
}

pub fn pour(id: Str, at: Text? = none) -> Reply {
  staff().post("/pieces/{id}/pour", json.object().put("at", at).finish())
}

// Returns the status of each of the piece's emails.
pub fn statuses(id: Str) -> List<Text> {
  shown = staff().get("/pieces/{id}")
  List.filled_by(shown.int_at("emails.size"), i => shown.text_at("emails.{i}.status"))
}

// This and `burn_out` date the work weeks ago, so that the next step needn't wait.
pub fn coat(id: Str) {
  _ = staff().post("/pieces/{id}/dips", `{"at":"2027-02-01T00:00:00Z"}`)
}

pub fn burn_out(ids: [Text]) {
  _ = load(ids, "2027-02-10T08:00:00Z")
  _ = unload()
}

pub fn retry(id: Str) -> Reply { staff().post("/pieces/{id}/emails/retry", "") }

// Returns "ok", or the code of the error.
pub fn outcome(reply: Reply) -> Text {
  if reply.status() < 300 { "ok" } else { reply.text_at("error") }
}

pub fn now() -> Moment { Moment.from_ms(checkpoint().at) }

// This is early in that second, which leaves time for some requests.
pub fn set_clock(to: Moment) { move_clock(to - now()) }

pub data Job is Json { at: Moment, piece: Text }
pub data Batch is Json { start: Moment, end: Moment, pieces: List<Text> }

pub data Board is Json {
  as_of: Moment,
  next_open: Moment,
  dips: List<Job>,
  firing: Batch?,
  burnouts: List<Batch>,
  pours: List<Job>,
}

pub fn board_at(now: Moment) -> Board {
  set_clock(now)
  board = json.decode<Board>(staff().get("/board").body)
  expect board.as_of == now
  board
}
