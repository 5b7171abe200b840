import server/scenarios { anonymous, stored_rows }
import ./studio { details, staff, with_server }

with scenarios

test "staff can enter a piece, and nobody else can" {
  with_server(() => {
    expect anonymous().post("/pieces", details("ann")).status() == 401
    added = staff().post("/pieces", details("ann", coats: 7))
    expect added.status() == 201 and added.int_at("coats") == 7
    expect stored_rows("pieces").size == 1
  })
}

test "a piece with a bad field is refused" {
  with_server(() => {
    for bad in [
      details("ann", coats: 0),
      details("ann", coats: 31),
      details("ann", volume_ml: 0),
      details("ann").replace("Heron", " "),
      details("ann").replace("@", " at "),
      details("ann").replace(".com", `.com\r\nBcc: eve@example.com`),
    ] {
      expect staff().post("/pieces", bad).status() == 400
    }
  })
}
