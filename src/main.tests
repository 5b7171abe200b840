// Tests of the whole server. The first two find each route by themselves, including any new one.
import tasks
import server/access_test { Customer }
import server/request_search
import server/scenarios { Reply, anonymous, as_user, move_clock, set_peer, wait }
import ./studio {
  add_piece, cancel_load, coat, details, dip, finish_load, load, pour, read_humidity, retry,
  set_hours, set_kiln, staff, take_back_dip, with_server,
}

with scenarios

// Takes pieces through each stage, with failed emails, so that every route has something to work
// on.
fn set_up(name: Str) -> Customer {
  _ = set_kiln(2, 2000)
  set_hours()
  read_humidity(50)
  _ = staff().put("/humidity/forecast", `{"points":[{"at":"2027-03-02T00:00:00Z","percent":90}]}`)
  mistaken = add_piece(name, coats: 2)
  _ = dip(mistaken)
  _ = take_back_dip(mistaken, 1)

  set_peer("smtp", :status(550))
  ids = List.filled_by(4, _ => add_piece(name))
  for id in ids { coat(id) }
  _ = load(ids[..2])
  move_clock(8h)
  _ = finish_load()
  _ = pour(ids[0])
  _ = load(ids[2..3])
  _ = cancel_load()
  wait(2s)
  _ = retry(ids[0])
  Customer { people: [staff()] }
}

test "nobody but staff can see or change anything" {
  set_time_limit(5m)
  access_test.run(with_server, set_up, [:shared("/*")])
}

test "no sequence of requests breaks a rule, or causes a panic" (seed: request_search.Seed) {
  set_time_limit(5m)
  request_search.run(with_server, seed, set_up)
}

test "a wrong token can't read the board" {
  with_server(() => {
    stranger = each(anonymous(), as_user("eve").with_header("authorization", "Bearer a-guess"))
    for path in ["/board", "/board/events", "/pieces", "/humidity", "/kiln", "/hours"] {
      expect stranger.get(path).status() == 401
    }
  })
}

fn add_with_key(i: Int) -> Reply {
  staff().with_header("idempotency-key", "key-{i}").post("/pieces", details("ann"))
}

test "whatever fails, an acknowledged piece is kept, and a retry doesn't add it twice" {
  with_server(() => {
    replies = simulate(() => tasks.map_index(2, add_with_key))
    saved = staff().get("/pieces")
    for reply in replies {
      if reply.end is :status(201) { expect saved.contains(reply.text_at("id")) }
    }

    expect tasks.map_index(2, add_with_key).all(reply => reply.status() == 201)
    expect staff().get("/pieces").int_at("pieces.size") == 2
  })
}
