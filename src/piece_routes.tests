import tasks
import server/scenarios { anonymous, power_loss, start, stored_rows, wait }
import ./studio {
  add_piece, coat, details, dip, finish_load, january, load, outcome, pour, read_humidity, set_kiln,
  staff, with_server,
}

with scenarios

test "staff can enter a piece, and nobody else can" {
  with_server(() => {
    expect anonymous().post("/pieces", details("ann")).status() == 401
    added = staff().post("/pieces", details("ann", coats: 7))
    expect added.status() == 201 and added.int_at("coats") == 7
    expect stored_rows("pieces").size == 1
  })
}

test "a piece with a bad field is refused" {
  with_server(() => {
    for bad in [
      details("ann", coats: 0),
      details("ann", coats: 31),
      details("ann", volume_ml: 0),
      details("ann").replace("Heron", " "),
      details("ann").replace("Heron", `He\u0000ron`),
      details("ann").replace("Heron", `Heron\nBcc: eve@example.com`),
      details("ann").replace("Heron", "x".repeat(201)),
      details("ann").replace("@", " at "),
      details("ann").replace(".com", `.com\r\nBcc: eve@example.com`),
    ] {
      expect staff().post("/pieces", bad).status() == 400
    }
  })
}

test "a title or a name is one line, by Unicode's line breaks and control characters too" {
  with_server(() => {
    path = "/pieces/{add_piece("ann")}"
    field = each("title", "artist")

    // A mark of direction and a joiner are parts of real names.
    for (code, status) in [
      ("007f", 400),
      ("0085", 400),
      ("009b", 400),
      ("2028", 400),
      ("2029", 400),
      ("200f", 200),
      ("200d", 200),
    ] {
      odd = "\"{field}\":\"a\\u{code}b"
      expect staff().patch(path, "\{{odd}\"}").status() == status
      added = staff().post("/pieces", details("ann").replace("\"{field}\":\"", odd))
      expect added.status() == if status == 200 { 201 } else { 400 }
    }
  })
}

test "pieces outlast a power failure, and are listed in pages with the newest first" {
  with_server(() => {
    ids = ["ann", "bo", "cy"].map(artist => add_piece(artist))
    power_loss()
    start([])
    first = staff().get("/pieces?limit=2")
    expect first.int_at("pieces.size") == 2 and first.text_at("pieces.0.id") == ids[2]
    second = staff().get("/pieces?limit=2&from={first.text_at("next")}")
    expect second.text_at("pieces.0.id") == ids[0] and second.json_at("next") == "null"
  })
}

test "a piece can be corrected, and removed" {
  with_server(() => {
    path = "/pieces/{add_piece("ann")}"
    expect staff().patch(path, `{"coats":0}`).status() == 400
    expect staff().patch(path, `{"coats":8}`).status() == 200
    shown = staff().get(path)
    expect shown.int_at("coats") == 8 and shown.text_at("artist") == "ann"

    expect staff().delete(path).status() == 204
    expect staff().get(path).status() == 404 and staff().delete(path).status() == 404
  })
}

test "the next coat waits for the last, and for longer once the shop turns humid" {
  with_server(() => {
    read_humidity(50)
    id = add_piece("ann", coats: 2)
    expect dip(id).text_at("stage") == "coating"
    expect dip(id).text_at("message").contains("wet until 2027-03-01T13:00")

    wait(2h)
    read_humidity(90)
    wait(5h + 59m)
    expect outcome(dip(id)) == "still_wet"
    wait(2m)
    expect dip(id).text_at("stage") == "coated"

    wait(24h)
    expect outcome(dip(id)) == "fully_coated"
  })
}

test "a dip that's recorded late is judged by the humidity of its own time" {
  with_server(() => {
    _ = staff().post("/humidity/readings", `{"percent":70,"at":"2027-02-01T00:00:00Z"}`)
    read_humidity(0)
    path = "/pieces/{add_piece("ann", coats: 3)}/dips"
    expect outcome(staff().post(path, `{"at":"2027-02-10T08:00:00Z"}`)) == "ok"
    expect outcome(staff().post(path, `{"at":"2027-02-09T08:00:00Z"}`)) == "still_wet"
    expect outcome(staff().post(path, `{"at":"2027-02-10T13:59:59Z"}`)) == "still_wet"
    expect outcome(staff().post(path, `{"at":"2027-02-10T14:00:00Z"}`)) == "ok"
    expect outcome(staff().post(path, `{"at":"2027-03-02T00:00:00Z"}`)) == "in_the_future"
  })
}

test "when two people record the same dip, it counts once" {
  with_server(() => {
    id = add_piece("ann", coats: 2)
    outcomes = simulate(only: [], () => tasks.map_index(2, _ => outcome(dip(id))))
    expect outcomes.sorted() == ["ok", "still_wet"]
  })
}

test "changing the number of coats can't finish a shell, or reopen one" {
  with_server(() => {
    (started, finished) = (add_piece("ann", coats: 2), add_piece("bo", coats: 1))
    for id in [started, finished] { _ = dip(id) }
    expect outcome(staff().patch("/pieces/{started}", `{"coats":1}`)) == "too_few_coats"
    expect outcome(staff().patch("/pieces/{finished}", `{"coats":2}`)) == "fully_coated"
    expect outcome(staff().patch("/pieces/{finished}", `{"title":"Egret"}`)) == "ok"
  })
}

test "metal is poured once, and only after the burnout" {
  with_server(() => {
    _ = set_kiln(1, 1000)
    id = add_piece("ann")
    expect outcome(pour(id)) == "wrong_stage"
    coat(id)
    expect outcome(pour(id)) == "wrong_stage"
    _ = load([id], january("10 08:00:00"))
    expect outcome(pour(id)) == "wrong_stage"
    _ = finish_load(january("10 16:00:00"))
    expect outcome(pour(id, january("10 15:59:59"))) == "too_early"
    expect pour(id, january("10 16:00:00")).text_at("stage") == "poured"
    expect outcome(pour(id)) == "wrong_stage"
  })
}
