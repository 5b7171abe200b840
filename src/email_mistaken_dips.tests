// What becomes of a "fully coated" email when staff take back the last coat.
import server/scenarios { checkpoint, kill, set_peer, start, wait }
import ./outbox { Milestone }
import ./played_relay { Step, steps, with_played_relay }
import ./studio {
  add_piece, cast, coat, in_order, outcome, retry, set_kiln, staff, statuses, take_back_dip, told,
  with_server,
}

with scenarios

test "an artist who was told of a last coat that's then taken back isn't told again" {
  with_server(() => {
    since = checkpoint()
    _ = set_kiln(1, 9000)
    id = add_piece("ann")
    coat(id)
    wait(1m)
    expect take_back_dip(id, 1).text_at("stage") == "coating" and statuses(id) == ["sent"]
    kill()
    start([])
    cast([id])
    wait(1m)
    expect told(since, "ann") == in_order and statuses(id) == ["sent", "sent", "sent"]
  })
}

test "an unconfirmed email stays listed when its coat is taken back, and isn't repeated" {
  with_server(() => {
    since = checkpoint()
    _ = set_kiln(1, 9000)
    id = add_piece("ann")
    set_peer("smtp", :slow(5m))
    coat(id)
    wait(5s)
    kill()
    set_peer("smtp", :ok)
    start([])
    expect outcome(take_back_dip(id, 1)) == "ok" and statuses(id) == ["unconfirmed"]
    expect staff().get("/pieces?email=unconfirmed").text_at("pieces.0.id") == id
    cast([id])
    wait(30m)
    expect told(since, "ann") == in_order and statuses(id) == ["unconfirmed", "sent", "sent"]
  })
}

test "an email that's waiting or failed is dropped with its coat, and goes with the real one" {
  has_failed = each(false, true)
  with_server(() => {
    id = add_piece("ann")
    set_peer("smtp", if has_failed { :status(550) } else { :down })
    coat(id)
    wait(1m)
    expect statuses(id) == [if has_failed { "failed" } else { "waiting" }]
    expect outcome(take_back_dip(id, 1)) == "ok" and statuses(id).is_empty()
    expect staff().get("/pieces?email=failed").int_at("pieces.size") == 0
    expect outcome(retry(id)) == "nothing_to_retry"

    since = checkpoint()
    set_peer("smtp", :ok)
    wait(1h)
    expect told(since, "ann").is_empty()
    coat(id)
    wait(1m)
    expect told(since, "ann") == ["coated"] and statuses(id) == ["sent"]
  })
}

test "an email isn't completed if its coat was taken back earlier in the try" {
  taken_back_at = each(steps(:hello, :start_content))
  with_played_relay(() => {
    id = add_piece("ann")
    coat(id)
    var last_heard = ""
    for step in steps(:greeting, :start_content) {
      if step == taken_back_at { expect outcome(take_back_dip(id, 1)) == "ok" }
      last_heard = played_relay.say(step.answer).body
    }

    expect not last_heard.contains("\r\n.\r\n") and statuses(id).is_empty()
    coat(id)
    expect played_relay.accept().contains("\r\n.\r\n") and statuses(id) == ["sent"]
  })
}

test "if a coat is taken back while the relay has its email, the relay's answer settles it" {
  answer = each("250 accepted", "451 4.7.1 try later", "550 5.1.1 no such user")
  (is_accepted, is_second_try) = (answer == "250 accepted", each(false, true))
  with_played_relay(() => {
    _ = set_kiln(1, 9000)
    id = add_piece("ann")
    coat(id)
    if is_second_try { _ = played_relay.say("421 4.3.2 not now") }
    played_relay.reach(:content)
    expect outcome(take_back_dip(id, 1)) == "ok"
    _ = played_relay.say(answer)
    expect statuses(id) == if is_accepted { ["sent"] } else { [] }

    cast([id])
    for milestone in Milestone.all[if is_accepted { 1 } else { 0 }..] {
      expect played_relay.accept().contains(milestone.news)
    }

    expect statuses(id) == ["sent", "sent", "sent"]
  })
}

test "if a coat is taken back and recorded afresh during a try, its email goes once" {
  redone_at = each(steps(:hello, :content))
  (is_second_try, is_deferred) = (each(false, true), each(false, true))
  with_played_relay(() => {
    _ = set_kiln(1, 9000)
    id = add_piece("ann")
    coat(id)
    if is_second_try { _ = played_relay.say("421 4.3.2 not now") }
    for step in Step.all {
      if step == redone_at {
        expect outcome(take_back_dip(id, 1)) == "ok"
        cast([id])
      }

      if step is :content and is_deferred {
        played_relay.defer()
      } else {
        _ = played_relay.say(step.answer)
      }
    }

    for milestone in Milestone.all[if is_deferred { 0 } else { 1 }..] {
      expect played_relay.accept().contains(milestone.news)
    }

    expect statuses(id) == ["sent", "sent", "sent"]
  })
}

test "whatever fails, taking back a last coat doesn't repeat its email, or lose it unnoticed" {
  set_time_limit(5m)
  with_server(() => {
    since = checkpoint()
    id = add_piece("ann")
    simulate(() => {
      coat(id)
      _ = take_back_dip(id, 1)
      wait(2s)
    })

    coat(id)
    wait(1h, jumps: 20)
    arrived = told(since, "ann").size
    expect (statuses(id) == ["sent"] and arrived == 1)
      or (statuses(id) == ["unconfirmed"] and arrived <= 1)
  })
}
