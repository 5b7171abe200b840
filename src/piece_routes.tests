import server/scenarios { anonymous, power_loss, start, stored_rows }
import ./studio { add_piece, details, staff, with_server }

with scenarios

test "staff can enter a piece, and nobody else can" {
  with_server(() => {
    expect anonymous().post("/pieces", details("ann")).status() == 401
    added = staff().post("/pieces", details("ann", coats: 7))
    expect added.status() == 201 and added.int_at("coats") == 7
    expect stored_rows("pieces").size == 1
  })
}

test "a piece with a bad field is refused" {
  with_server(() => {
    for bad in [
      details("ann", coats: 0),
      details("ann", coats: 31),
      details("ann", volume_ml: 0),
      details("ann").replace("Heron", " "),
      details("ann").replace("@", " at "),
      details("ann").replace(".com", `.com\r\nBcc: eve@example.com`),
    ] {
      expect staff().post("/pieces", bad).status() == 400
    }
  })
}

test "pieces outlast a power failure, and are listed in pages with the newest first" {
  with_server(() => {
    ids = ["ann", "bo", "cy"].map(artist => add_piece(artist))
    power_loss()
    start([])
    first = staff().get("/pieces?limit=2")
    expect first.int_at("pieces.size") == 2 and first.text_at("pieces.0.id") == ids[2]
    second = staff().get("/pieces?limit=2&from={first.text_at("next")}")
    expect second.text_at("pieces.0.id") == ids[0] and second.json_at("next") == "null"
  })
}

test "a piece can be corrected, and removed" {
  with_server(() => {
    path = "/pieces/{add_piece("ann")}"
    expect staff().patch(path, `{"coats":0}`).status() == 400
    expect staff().patch(path, `{"coats":8}`).status() == 200
    shown = staff().get(path)
    expect shown.int_at("coats") == 8 and shown.text_at("artist") == "ann"

    expect staff().delete(path).status() == 204
    expect staff().get(path).status() == 404 and staff().delete(path).status() == 404
  })
}
