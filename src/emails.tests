import server/scenarios { Checkpoint, checkpoint, kill, last_as_reply, set_peer, start, wait }
import ./played_relay { Step, steps, with_played_relay }
import ./studio {
  add_piece, burn_out, cancel_load, coat, dip, finish_load, load, now, outcome, pour, retry,
  set_kiln, staff, statuses, take_back_dip, with_server,
}

with scenarios

const in_order: List<Text> = ["coated", "burned_out", "poured"]

// Returns the milestones that the relay has been given emails about, in order.
fn told(since: Checkpoint, artist: Str) -> List<Text> {
  since.outgoing_calls("MAIL {artist}@example.com").map(email => match email.header("subject") {
    `"Heron" is fully coated` => "coated"
    `"Heron" has been burned out` => "burned_out"
    `"Heron" has been poured` => "poured"
    else => "something else"
  })
}

// Takes pieces of one coat through every milestone at once.
fn cast(ids: [Text]) {
  for id in ids { coat(id) }
  burn_out(ids)
  for id in ids { _ = pour(id) }
}

test "an artist is emailed at each milestone, and at no other step" {
  with_server(() => {
    since = checkpoint()
    _ = set_kiln(2, 9000)
    id = add_piece("ann", coats: 2)
    coat(id)
    wait(1m)
    expect told(since, "ann").is_empty()

    _ = dip(id)
    wait(25h)
    _ = load([id])
    _ = cancel_load()
    _ = load([id])
    wait(8h)
    expect told(since, "ann") == ["coated"]
    expect last_as_reply(since.outgoing_calls("MAIL")).body.contains("Dear ann")

    _ = finish_load()
    wait(1m)
    expect told(since, "ann") == ["coated", "burned_out"]
    _ = pour(id)
    wait(1m)
    expect told(since, "ann") == in_order and statuses(id) == ["sent", "sent", "sent"]
    expect since.places_reached("ann@example.com") == [:mail("ann@example.com")]
  })
}

test "emails that pile up in an outage go out in order, even after a restart" {
  with_server(() => {
    since = checkpoint()
    _ = set_kiln(2, 9000)
    ids = ["ann", "bo"].map(artist => add_piece(artist))
    set_peer("smtp", :down)
    cast(ids)
    wait(1h)
    expect statuses(ids[0]) == ["waiting", "waiting", "waiting"]
    kill()
    start([])
    set_peer("smtp", :ok)
    wait(30m)
    expect told(since, "ann") == in_order and told(since, "bo") == in_order
  })
}

test "an email that the relay defers is tried again, before the next" {
  with_server(() => {
    _ = set_kiln(1, 9000)
    id = add_piece("ann")
    set_peer("smtp", :status(451))
    cast([id])
    wait(10s)
    expect statuses(id) == ["waiting", "waiting", "waiting"]
    since = checkpoint()
    set_peer("smtp", :ok)
    wait(30m)
    expect told(since, "ann") == in_order
  })
}

test "an email that's cut off by a crash isn't repeated, or overtaken" {
  with_server(() => {
    since = checkpoint()
    _ = set_kiln(1, 9000)
    id = add_piece("ann")
    set_peer("smtp", :slow(5m))
    cast([id])
    wait(5s)
    kill()
    set_peer("smtp", :ok)
    start([])
    wait(6m)
    expect told(since, "ann") == ["coated"]
    wait(30m)
    expect told(since, "ann") == in_order and statuses(id) == ["unconfirmed", "sent", "sent"]
    expect staff().get("/pieces?email=unconfirmed").text_at("pieces.0.id") == id
    expect outcome(retry(id)) == "nothing_to_retry"
  })
}

test "refused emails are listed, and can be sent to a corrected address" {
  with_server(() => {
    _ = set_kiln(1, 9000)
    (id, _) = (add_piece("anne"), add_piece("bo"))
    set_peer("smtp", :status(550))
    cast([id])
    wait(1m)
    expect statuses(id) == ["failed", "failed", "failed"]
    listed = staff().get("/pieces?email=failed")
    expect listed.int_at("pieces.size") == 1 and listed.text_at("pieces.0.id") == id

    since = checkpoint()
    set_peer("smtp", :ok)
    _ = staff().patch("/pieces/{id}", `{"email":"ann@example.com"}`)
    expect outcome(retry(id)) == "ok" and outcome(retry(id)) == "nothing_to_retry"
    wait(1m)
    expect told(since, "ann") == in_order and told(since, "anne").is_empty()
    expect staff().get("/pieces?email=failed").int_at("pieces.size") == 0
  })
}

test "an email fails once the relay has been down for three days" {
  with_server(() => {
    id = add_piece("ann")
    set_peer("smtp", :down)
    coat(id)
    wait(71h)
    expect statuses(id) == ["waiting"]
    wait(3h)
    expect statuses(id) == ["failed"]
  })
}

// Expects one email to get through a relay that waits this long before each of its answers.
fn send_slowly(pauses: [Duration]) {
  with_played_relay(() => {
    id = add_piece("ann")
    coat(id)
    for i, step in Step.all {
      wait(pauses[i])
      _ = played_relay.say(step.answer)
    }

    expect statuses(id) == ["sent"]
  })
}

test "a relay that takes ten seconds over each answer still gets the email" {
  send_slowly(Step.all.map(_ => 10s))
}

// The mail library waits 20 seconds for each answer, and 10 minutes for the last.
type Pause = Int where 0 <= it <= 18
type LastPause = Int where 0 <= it <= 590

test "a relay that gives each answer in time gets the email at the first try" (
  pauses: [Pause; 7],
  last: LastPause,
) {
  send_slowly(pauses.map(seconds => 1s * seconds) + [1s * last])
}

test "an address that's corrected just before the old one is refused gets every email" {
  with_played_relay(() => {
    _ = set_kiln(1, 9000)
    id = add_piece("anne")
    cast([id])
    played_relay.reach(:recipient)
    _ = staff().patch("/pieces/{id}", `{"email":"ann@example.com"}`)
    _ = played_relay.say("550 5.1.1 no such user")
    for _ in in_order { expect played_relay.accept().contains("<ann@example.com>") }
    expect statuses(id) == ["sent", "sent", "sent"]
  })
}

test "however a try at the old address ends, what was waiting goes to the corrected one" {
  (already_sent, is_last_try) = (each(0..3), each(false, true))
  refused_at = each(Step.recipient, Step.content)
  refusal = each("550 5.1.1 no such user", "451 4.7.1 try later")
  corrected_at = each(steps(:hello, refused_at))
  with_played_relay(() => {
    _ = set_kiln(1, 9000)
    id = add_piece("anne")
    cast([id])
    for _ in 0..already_sent { _ = played_relay.accept() }
    if is_last_try {
      _ = played_relay.say("421 4.3.2 not now")
      kill()
      wait(73h)
      start([])
    }

    for step in steps(:greeting, refused_at) {
      if step == corrected_at {
        _ = staff().patch("/pieces/{id}", `{"email":"ann@example.com"}`)
      }

      answer = if step == refused_at { refusal } else { step.answer }
      if played_relay.say(answer).is_closed() { break }
    }

    for milestone in Milestone.all[already_sent..] {
      email = played_relay.accept()
      expect email.contains("<ann@example.com>") and email.contains(milestone.news)
    }

    expect statuses(id) == ["sent", "sent", "sent"]
  })
}

test "an artist who was told of a last coat that's then taken back isn't told again" {
  with_server(() => {
    since = checkpoint()
    _ = set_kiln(1, 9000)
    id = add_piece("ann")
    coat(id)
    wait(1m)
    expect take_back_dip(id, 1).text_at("stage") == "coating" and statuses(id) == ["sent"]
    kill()
    start([])
    cast([id])
    wait(1m)
    expect told(since, "ann") == in_order and statuses(id) == ["sent", "sent", "sent"]
  })
}

test "an unconfirmed email stays listed when its coat is taken back, and isn't repeated" {
  with_server(() => {
    since = checkpoint()
    _ = set_kiln(1, 9000)
    id = add_piece("ann")
    set_peer("smtp", :slow(5m))
    coat(id)
    wait(5s)
    kill()
    set_peer("smtp", :ok)
    start([])
    expect outcome(take_back_dip(id, 1)) == "ok" and statuses(id) == ["unconfirmed"]
    expect staff().get("/pieces?email=unconfirmed").text_at("pieces.0.id") == id
    cast([id])
    wait(30m)
    expect told(since, "ann") == in_order and statuses(id) == ["unconfirmed", "sent", "sent"]
  })
}

test "an email that's waiting or failed is dropped with its coat, and goes with the real one" {
  has_failed = each(false, true)
  with_server(() => {
    id = add_piece("ann")
    set_peer("smtp", if has_failed { :status(550) } else { :down })
    coat(id)
    wait(1m)
    expect statuses(id) == [if has_failed { "failed" } else { "waiting" }]
    expect outcome(take_back_dip(id, 1)) == "ok" and statuses(id).is_empty()
    expect staff().get("/pieces?email=failed").int_at("pieces.size") == 0
    expect outcome(retry(id)) == "nothing_to_retry"

    since = checkpoint()
    set_peer("smtp", :ok)
    wait(1h)
    expect told(since, "ann").is_empty()
    coat(id)
    wait(1m)
    expect told(since, "ann") == ["coated"] and statuses(id) == ["sent"]
  })
}

test "a last coat that's recorded afresh in an outage has its own three days" {
  with_server(() => {
    id = add_piece("ann")
    set_peer("smtp", :down)
    coat(id)
    wait(71h)
    _ = take_back_dip(id, 1)
    wait(5s)
    coat(id)
    wait(71h)
    expect statuses(id) == ["waiting"]
    wait(3h)
    expect statuses(id) == ["failed"]
  })
}

test "an email isn't completed if its coat was taken back earlier in the try" {
  taken_back_at = each(steps(:hello, :start_content))
  with_played_relay(() => {
    id = add_piece("ann")
    coat(id)
    var last_heard = ""
    for step in steps(:greeting, :start_content) {
      if step == taken_back_at { expect outcome(take_back_dip(id, 1)) == "ok" }
      last_heard = played_relay.say(step.answer).body
    }

    expect not last_heard.contains("\r\n.\r\n") and statuses(id).is_empty()
    coat(id)
    expect played_relay.accept().contains("\r\n.\r\n") and statuses(id) == ["sent"]
  })
}

test "if a coat is taken back while the relay has its email, the relay's answer settles it" {
  answer = each("250 accepted", "451 4.7.1 try later", "550 5.1.1 no such user")
  (is_accepted, is_second_try) = (answer == "250 accepted", each(false, true))
  with_played_relay(() => {
    _ = set_kiln(1, 9000)
    id = add_piece("ann")
    coat(id)
    if is_second_try { _ = played_relay.say("421 4.3.2 not now") }
    played_relay.reach(:content)
    expect outcome(take_back_dip(id, 1)) == "ok"
    _ = played_relay.say(answer)
    expect statuses(id) == if is_accepted { ["sent"] } else { [] }

    cast([id])
    for milestone in Milestone.all[if is_accepted { 1 } else { 0 }..] {
      expect played_relay.accept().contains(milestone.news)
    }

    expect statuses(id) == ["sent", "sent", "sent"]
  })
}

test "if a coat is taken back and recorded afresh during a try, its email goes once" {
  redone_at = each(steps(:hello, :content))
  (is_second_try, is_deferred) = (each(false, true), each(false, true))
  with_played_relay(() => {
    _ = set_kiln(1, 9000)
    id = add_piece("ann")
    coat(id)
    if is_second_try { _ = played_relay.say("421 4.3.2 not now") }
    for step in Step.all {
      if step == redone_at {
        expect outcome(take_back_dip(id, 1)) == "ok"
        cast([id])
      }

      if step is :content and is_deferred {
        played_relay.defer()
      } else {
        _ = played_relay.say(step.answer)
      }
    }

    for milestone in Milestone.all[if is_deferred { 0 } else { 1 }..] {
      expect played_relay.accept().contains(milestone.news)
    }

    expect statuses(id) == ["sent", "sent", "sent"]
  })
}

test "a retried email has its own three days, however long a later one has waited" {
  with_server(() => {
    _ = set_kiln(1, 9000)
    id = add_piece("ann")
    set_peer("smtp", :status(550))
    coat(id)
    wait(1m)
    expect statuses(id) == ["failed"]
    set_peer("smtp", :down)
    burn_out([id])
    wait(71h)
    expect retry(id).status() == 200
    wait(71h)
    expect statuses(id) == ["waiting", "waiting"]

    since = checkpoint()
    set_peer("smtp", :ok)
    wait(2h)
    expect told(since, "ann") == ["coated", "burned_out"]
  })
}

// Expects the piece's one email to wait for three days from `began`, and no longer.
fn expect_three_days(id: Str, began: Moment) {
  played_relay.defer_until(began + 71h)
  expect statuses(id) == ["waiting"]
  while statuses(id) == ["waiting"] { played_relay.defer() }
  expect statuses(id) == ["failed"] and began + 72h <= now() < began + 74h
}

test "a last coat that's taken back during a try has three days from when it's recorded afresh" {
  (step, is_redone_in_try) = (each(Step.recipient, Step.content), each(false, true))
  with_played_relay(() => {
    id = add_piece("ann")
    coat(id)
    played_relay.defer_until(now() + 71h)
    played_relay.defer_around(step, () => {
      expect outcome(take_back_dip(id, 1)) == "ok"
      if is_redone_in_try { coat(id) }
    })

    if not is_redone_in_try {
      wait(1m)
      coat(id)
    }

    expect_three_days(id, now() - 1s)
  })
}

test "an email has three days from a correction, during a try or between two" {
  step = each(Step.greeting, Step.recipient, Step.content)
  with_played_relay(() => {
    id = add_piece("anne")
    coat(id)
    played_relay.defer_until(now() + 71h)
    played_relay.defer_around(step, () => {
      expect outcome(staff().patch("/pieces/{id}", `{"email":"ann@example.com"}`)) == "ok"
    })

    expect_three_days(id, now() - 1s)
  })
}

test "a refusal that may come from a limit or a setting is tried for three days" {
  (step, refusal) =
    each((Step.recipient, "550 5.7.1 access denied"), (Step.content, "554 5.7.1 rejected as spam"))
  with_played_relay(() => {
    id = add_piece("ann")
    coat(id)
    for (skipped, status) in [(0h, "waiting"), (71h, "waiting"), (2h, "failed")] {
      scenarios.move_clock(skipped)
      played_relay.reach(step)
      _ = played_relay.say(refusal)
      expect statuses(id) == [status]
    }
  })
}

test "an email that's deferred at every try fails after three days" {
  with_played_relay(() => {
    (id, began) = (add_piece("ann"), now())
    coat(id)
    expect_three_days(id, began)
  })
}

// This runs many times, with a crash, a power loss, a bad disk or a lost reply at each step in
// turn.
test "whatever fails, no email arrives twice or out of order, and none is lost unnoticed" {
  set_time_limit(5m)
  with_server(() => {
    since = checkpoint()
    _ = set_kiln(1, 9000)
    id = add_piece("ann")
    simulate(() => {
      cast([id])
      wait(2s)
    })

    cast([id])  // Staff repeat whatever was cut off.
    wait(1h, jumps: 20)
    arrived = told(since, "ann")
    expect arrived == in_order.filter(milestone => arrived.has(milestone))
    shown = statuses(id)
    for i, milestone in in_order {
      expect shown[i] == "unconfirmed" or (shown[i] == "sent" and arrived.has(milestone))
    }
  })
}

test "whatever fails, taking back a last coat doesn't repeat its email, or lose it unnoticed" {
  set_time_limit(5m)
  with_server(() => {
    since = checkpoint()
    id = add_piece("ann")
    simulate(() => {
      coat(id)
      _ = take_back_dip(id, 1)
      wait(2s)
    })

    coat(id)
    wait(1h, jumps: 20)
    arrived = told(since, "ann").size
    expect (statuses(id) == ["sent"] and arrived == 1)
      or (statuses(id) == ["unconfirmed"] and arrived <= 1)
  })
}
