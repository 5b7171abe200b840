// Helpers for the scenes, which run the real server on a simulated network, disk and clock.
import json { Json }
import time
import server/scenarios {
  Checkpoint, Reply, TestClient, as_user, checkpoint, mail_relay_address, move_clock,
}
import ./main

const token = "a-token-for-the-tests"

pub fn with_server(scene: fn()) { with_relay_at(mail_relay_address("smtp"), scene) }

pub fn with_relay_at(address: Str, scene: fn()) {
  scenarios.run(
    main.main,
    settings: ["STAFF_TOKENS=sam:{token}", "SMTP={address}", "MAIL_FROM=studio@foundry.example"],
    scene,
  )
}

// Begins a scene at `now`, in a shop where a coat takes 4 hours and the kiln takes 3 shells for 8.
pub fn with_shop(now: Moment, scene: fn()) {
  with_server(() => {
    set_clock(now)
    _ = staff().post("/humidity/readings", `{"percent":50,"at":"2027-01-01T00:00:00Z"}`)
    _ = set_kiln(3, 1_000_000)
    scene()
  })
}

// Takes a day of January 2027 and a time in UTC, such as "08 16:00:00". Unless a scene sets the
// clock, it begins on 1 March, so these times are long past.
pub fn january(day_and_time: Str) -> Moment {
  time.parse("2027-01-{day_and_time.replace(" ", "T")}Z") else panic("it is a time")
}

// Takes a time in UTC on Friday 8 January 2027, such as "08:00".
pub fn friday(clock: Str) -> Moment { january("08 {clock}:00") }

pub fn staff() -> TestClient {
  as_user("sam").with_header("authorization", "Bearer {token}")
}

pub fn details(artist: Str, coats: Int = 1, volume_ml: Int = 1000) -> Text {
  json.object()
    .put("title", "Heron")
    .put("artist", artist)
    .put("email", "{artist}@example.com")
    .put("coats", coats)
    .put("volume_ml", volume_ml)
    .finish()
}

// Returns the new piece's id.
pub fn add_piece(artist: Str, coats: Int = 1, volume_ml: Int = 1000) -> Text {
  staff().post("/pieces", details(artist, coats, volume_ml)).text_at("id")
}

pub fn read_humidity(percent: Int) {
  body = json.object().put("percent", percent).finish()
  expect staff().post("/humidity/readings", body).status() == 201
}

pub fn dip(id: Str, at: Moment? = none) -> Reply {
  staff().post("/pieces/{id}/dips", json.object().put("at", at).finish())
}

pub fn take_back_dip(id: Str, number: Int) -> Reply { staff().delete("/pieces/{id}/dips/{number}") }

pub fn stage(id: Str) -> Text { staff().get("/pieces/{id}").text_at("stage") }

pub fn set_kiln(max_shells: Int, volume_ml: Int) -> Reply {
  staff()
    .put("/kiln", json.object().put("max_shells", max_shells).put("volume_ml", volume_ml).finish())
}

// These are from 08:00 to 17:00, Monday to Friday.
pub const weekdays = `{"mon":["08:00-17:00"],"tue":["08:00-17:00"],"wed":["08:00-17:00"],"thu":["08:00-17:00"],"fri":["08:00-17:00"]}`

pub fn hours_json(week: Str = weekdays, dates: Str = `{}`, zone: Str = "America/Denver") -> Text {
  "\{\"zone\":\"{zone}\",\"week\":{week},\"dates\":{dates}}"
}

pub fn set_hours(week: Str = weekdays, dates: Str = `{}`) {
  expect staff().put("/hours", hours_json(week, dates)).status() == 200
}

pub fn load(ids: [Text], at: Moment? = none) -> Reply {
  staff().post("/kiln/burnout", json.object().put("pieces", copy ids).put("at", at).finish())
}

pub fn finish_load(at: Moment? = none) -> Reply {
  staff().post("/kiln/burnout/finish", json.object().put("at", at).finish())
}

pub fn cancel_load() -> Reply { staff().delete("/kiln/burnout") }

pub fn pour(id: Str, at: Moment? = none) -> Reply {
  staff().post("/pieces/{id}/pour", json.object().put("at", at).finish())
}

pub const in_order: List<Text> = ["coated", "burned_out", "poured"]

// Returns the milestones that the relay has been given emails about, in order.
pub fn told(since: Checkpoint, artist: Str) -> List<Text> {
  since.outgoing_calls("MAIL {artist}@example.com").map(email => match email.header("subject") {
    `"Heron" is fully coated` => "coated"
    `"Heron" has been burned out` => "burned_out"
    `"Heron" has been poured` => "poured"
    else => "something else"
  })
}

// Returns the status of each of the piece's emails.
pub fn statuses(id: Str) -> List<Text> {
  shown = staff().get("/pieces/{id}")
  List.filled_by(shown.int_at("emails.size"), i => shown.text_at("emails.{i}.status"))
}

// `coat` and `burn_out` date the work early in January, so that the next step needn't wait. They
// don't look at the replies, which a simulation may lose.
pub fn coat(id: Str) { _ = dip(id, january("01 08:00:00")) }

pub fn burn_out(ids: [Text]) {
  _ = load(ids, january("06 08:00:00"))
  _ = finish_load()
}

// Takes pieces of one coat through every milestone at once.
pub fn cast(ids: [Text]) {
  for id in ids { coat(id) }
  burn_out(ids)
  for id in ids { _ = pour(id) }
}

// Enters a piece of one coat, and records that coat 4 hours before `dry_at`, which is how long it
// takes in `with_shop`. Returns the piece's id.
pub fn dry_shell(
  artist: Str = "ann",
  volume_ml: Int = 1000,
  dry_at: Moment = january("01 12:00:00"),
) -> Text {
  id = add_piece(artist, volume_ml: volume_ml)
  expect outcome(dip(id, dry_at - 4h)) == "ok"
  id
}

pub fn retry(id: Str) -> Reply { staff().post("/pieces/{id}/emails/retry", "") }

// Returns "ok", or the code of the error.
pub fn outcome(reply: Reply) -> Text {
  if reply.status() < 300 { "ok" } else { reply.text_at("error") }
}

pub fn is_conflict(reply: Reply, code: Str) -> Bool {
  reply.status() == 409 and outcome(reply) == code
}

pub fn now() -> Moment { Moment.from_ms(checkpoint().at) }

// This is early in that second, which leaves time for some requests.
pub fn set_clock(to: Moment) { move_clock(to - now()) }

pub data Job is Json { at: Moment, piece: Text }
pub data Batch is Json { start: Moment, end: Moment, pieces: List<Text> }

pub data Board is Json {
  as_of: Moment,
  next_open: Moment,
  dips: List<Job>,
  firing: Batch?,
  burnouts: List<Batch>,
  pours: List<Job>,
}

pub fn board_at(now: Moment) -> Board {
  set_clock(now)
  board = json.decode<Board>(staff().get("/board").body)
  expect board.as_of == now
  board
}
