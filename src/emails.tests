// Each email reaches its artist at most once, and in order, however the relay or the server fails.
import server/scenarios { checkpoint, kill, last_as_reply, set_peer, start, wait }
import ./played_relay { Step, with_played_relay }
import ./studio {
  add_piece, cancel_load, cast, coat, dip, finish_load, friday, in_order, load, outcome, pour,
  retry, set_kiln, staff, statuses, told, with_server, with_shop,
}

with scenarios

test "an artist is emailed at each milestone, and at no other step" {
  with_server(() => {
    since = checkpoint()
    _ = set_kiln(2, 9000)
    id = add_piece("ann", coats: 2)
    coat(id)
    wait(1m)
    expect told(since, "ann").is_empty()

    _ = dip(id)
    wait(25h)
    _ = load([id])
    _ = cancel_load()
    _ = load([id])
    wait(8h)
    expect told(since, "ann") == ["coated"]
    expect last_as_reply(since.outgoing_calls("MAIL")).body.contains("Dear ann")

    _ = finish_load()
    wait(1m)
    expect told(since, "ann") == ["coated", "burned_out"]
    _ = pour(id)
    wait(1m)
    expect told(since, "ann") == in_order and statuses(id) == ["sent", "sent", "sent"]
    expect since.places_reached("ann@example.com") == [:mail("ann@example.com")]
  })
}

test "each email greets the artist, and gives its milestone's news" {
  with_played_relay(() => {
    _ = set_kiln(1, 9000)
    cast([add_piece("Ann")])
    for news in [
      `Your piece "Heron" is fully coated. Once its shell is dry, it goes in the kiln.`,
      `Your piece "Heron" has been burned out. The wax is gone, and the shell is ready for the bronze.`,
      `Your piece "Heron" has been poured. It's now cast in bronze.`,
    ] {
      // A long line is sent in parts, which end with "=".
      email = played_relay.accept().replace("=\r\n", "")
      expect email.cut_text("\r\n\r\n").1 == "Dear Ann,\r\n\r\n{news}\r\n.\r\n"
    }
  })
}

test "emails that pile up in an outage go out in order, even after a restart" {
  with_server(() => {
    since = checkpoint()
    _ = set_kiln(2, 9000)
    ids = ["ann", "bo"].map(artist => add_piece(artist))
    set_peer("smtp", :down)
    cast(ids)
    wait(1h)
    expect statuses(ids[0]) == ["waiting", "waiting", "waiting"]
    kill()
    start([])
    set_peer("smtp", :ok)
    wait(30m)
    expect told(since, "ann") == in_order and told(since, "bo") == in_order
  })
}

test "removing a piece drops its waiting emails, and no other's" {
  with_shop(friday("09:00"), () => {
    since = checkpoint()
    set_peer("smtp", :down)
    ids = ["ann", "bo"].map(artist => add_piece(artist))
    cast(ids)
    wait(1h)
    expect staff().delete("/pieces/{ids[0]}").status() == 204
    set_peer("smtp", :ok)
    wait(2h)
    expect told(since, "bo") == in_order and told(since, "ann").is_empty()
  })
}

test "an email that the relay defers is tried again, before the next" {
  with_server(() => {
    _ = set_kiln(1, 9000)
    id = add_piece("ann")
    set_peer("smtp", :status(451))
    cast([id])
    wait(10s)
    expect statuses(id) == ["waiting", "waiting", "waiting"]
    since = checkpoint()
    set_peer("smtp", :ok)
    wait(30m)
    expect told(since, "ann") == in_order
  })
}

test "an email that's cut off by a crash isn't repeated, or overtaken" {
  with_server(() => {
    since = checkpoint()
    _ = set_kiln(1, 9000)
    id = add_piece("ann")
    set_peer("smtp", :slow(5m))
    cast([id])
    wait(5s)
    kill()
    set_peer("smtp", :ok)
    start([])
    wait(6m)
    expect told(since, "ann") == ["coated"]
    wait(30m)
    expect told(since, "ann") == in_order and statuses(id) == ["unconfirmed", "sent", "sent"]
    expect staff().get("/pieces?email=unconfirmed").text_at("pieces.0.id") == id
    expect outcome(retry(id)) == "nothing_to_retry"
  })
}

// Expects one email to get through a relay that waits this long before each of its answers.
fn send_slowly(pauses: [Duration]) {
  with_played_relay(() => {
    id = add_piece("ann")
    coat(id)
    for i, step in Step.all {
      wait(pauses[i])
      _ = played_relay.say(step.answer)
    }

    expect statuses(id) == ["sent"]
  })
}

test "a relay that takes ten seconds over each answer still gets the email" {
  send_slowly(Step.all.map(_ => 10s))
}

// The mail library waits 20 seconds for each answer, and 10 minutes for the last.
type Pause = Int where 0 <= it <= 18
type LastPause = Int where 0 <= it <= 590

test "a relay that gives each answer in time gets the email at the first try" (
  pauses: [Pause; 7],
  last: LastPause,
) {
  send_slowly(pauses.map(seconds => 1s * seconds) + [1s * last])
}

// This runs many times, with a crash, a power loss, a bad disk or a lost reply at each step in
// turn.
test "whatever fails, no email arrives twice or out of order, and none is lost unnoticed" {
  set_time_limit(5m)
  with_server(() => {
    since = checkpoint()
    _ = set_kiln(1, 9000)
    id = add_piece("ann")
    simulate(() => {
      cast([id])
      wait(2s)
    })

    cast([id])  // Staff repeat whatever was cut off.
    wait(1h, jumps: 20)
    arrived = told(since, "ann")
    expect arrived == in_order.filter(milestone => arrived.has(milestone))
    shown = statuses(id)
    for i, milestone in in_order {
      expect shown[i] == "unconfirmed" or (shown[i] == "sent" and arrived.has(milestone))
    }
  })
}
