// What becomes of a piece's emails when its address is corrected.
import server/scenarios { checkpoint, kill, set_peer, start, wait }
import ./outbox { Milestone }
import ./played_relay { Step, steps, with_played_relay }
import ./studio {
  add_piece, burn_out, cast, dry_shell, friday, in_order, is_conflict, outcome, retry, set_kiln,
  staff, statuses, told, with_server, with_shop,
}

with scenarios

test "refused emails are listed, and can be sent to a corrected address" {
  with_server(() => {
    _ = set_kiln(1, 9000)
    (id, _) = (add_piece("anne"), add_piece("bo"))
    set_peer("smtp", :status(550))
    cast([id])
    wait(1m)
    expect statuses(id) == ["failed", "failed", "failed"]
    listed = staff().get("/pieces?email=failed")
    expect listed.int_at("pieces.size") == 1 and listed.text_at("pieces.0.id") == id

    since = checkpoint()
    set_peer("smtp", :ok)
    _ = staff().patch("/pieces/{id}", `{"email":"ann@example.com"}`)
    expect outcome(retry(id)) == "ok" and outcome(retry(id)) == "nothing_to_retry"
    wait(1m)
    expect told(since, "ann") == in_order and told(since, "anne").is_empty()
    expect staff().get("/pieces?email=failed").int_at("pieces.size") == 0
  })
}

test "a correction doesn't retry a failed email" {
  with_shop(friday("09:00"), () => {
    set_peer("smtp", :status(550))
    id = dry_shell("anne")
    wait(1m)
    expect statuses(id) == ["failed"]

    since = checkpoint()
    set_peer("smtp", :ok)
    expect outcome(staff().patch("/pieces/{id}", `{"email":"ann@example.com"}`)) == "ok"
    wait(2h)
    expect statuses(id) == ["failed"] and since.outgoing_calls("MAIL").is_empty()

    burn_out([id])
    wait(1m)
    expect told(since, "ann") == ["burned_out"] and told(since, "anne").is_empty()
    expect is_conflict(retry(id), "nothing_to_retry")
    expect staff().get("/pieces?email=failed").text_at("pieces.0.id") == id
  })
}

test "an address that's corrected just before the old one is refused gets every email" {
  with_played_relay(() => {
    _ = set_kiln(1, 9000)
    id = add_piece("anne")
    cast([id])
    played_relay.reach(:recipient)
    _ = staff().patch("/pieces/{id}", `{"email":"ann@example.com"}`)
    _ = played_relay.say("550 5.1.1 no such user")
    for _ in in_order { expect played_relay.accept().contains("<ann@example.com>") }
    expect statuses(id) == ["sent", "sent", "sent"]
  })
}

test "however a try at the old address ends, what was waiting goes to the corrected one" {
  (already_sent, is_last_try) = (each(0..3), each(false, true))
  refused_at = each(Step.recipient, Step.content)
  refusal = each("550 5.1.1 no such user", "451 4.7.1 try later")
  corrected_at = each(steps(:hello, refused_at))
  with_played_relay(() => {
    _ = set_kiln(1, 9000)
    id = add_piece("anne")
    cast([id])
    for _ in 0..already_sent { _ = played_relay.accept() }
    if is_last_try {
      _ = played_relay.say("421 4.3.2 not now")
      kill()
      wait(73h)
      start([])
    }

    for step in steps(:greeting, refused_at) {
      if step == corrected_at {
        _ = staff().patch("/pieces/{id}", `{"email":"ann@example.com"}`)
      }

      answer = if step == refused_at { refusal } else { step.answer }
      if played_relay.say(answer).is_closed() { break }
    }

    for milestone in Milestone.all[already_sent..] {
      email = played_relay.accept()
      expect email.contains("<ann@example.com>") and email.contains(milestone.news)
    }

    expect statuses(id) == ["sent", "sent", "sent"]
  })
}
