// A mail relay that a scene plays one answer at a time. Unlike the scenes' own relay, it can pause
// or refuse at any step, and lets staff act in between.
import server/scenarios { Reply }
import ./studio

// The steps of one try, in order, each with what a relay says there if it accepts the email. The
// server sends the email itself after `start_content`, and `content` is the relay's answer to that.
pub table Step  | answer: Str {
  greeting      | "220 relay"
  hello         | "250-relay\r\n250 STARTTLS"
  start_tls     | "220 go on"
  secure_hello  | "250 relay"
  sender        | "250 the sender is fine"
  recipient     | "250 the recipient is fine"
  start_content | "354 go on"
  content       | "250 accepted"
}

pub fn steps(first: Step, last: Step) -> List<Step> { Step.all[Int(first)..=Int(last)] }

pub fn with_played_relay(scene: fn()) {
  studio.with_relay_at("localhost:2525", () => {
    scenarios.listen_at("relay", 2525)
    scene()
  })
}

// Returns what the server sends next. If it isn't connected, this waits for its next try.
pub fn say(answer: Str) -> Reply {
  replies = scenarios.write("relay", "{answer}\r\n", 15m)
  scenarios.wait(100ms)  // The server hangs up first, and then saves how it went.
  replies.last() else panic("even silence is a reply")
}

// Goes through the next try until it's the relay's turn to answer at `step`.
pub fn reach(step: Step) {
  for earlier in Step.all[..Int(step)] { _ = say(earlier.answer) }
}

// Goes through a whole try, and returns the email that it accepted.
pub fn accept() -> Text {
  reach(:start_content)
  email = say(Step.start_content.answer).body
  _ = say(Step.content.answer)
  email
}

// Puts off the email, at whichever step its try has reached.
pub fn defer() { _ = say("451 4.7.1 try later") }

// The clock skips ahead between tries, since simulating days of them is slow.
pub fn defer_until(end: Moment) {
  defer()
  while studio.now() < end {
    scenarios.move_clock(min(end - studio.now(), 12h))
    defer()
  }
}

// Defers the next try at its last step, unless the server hangs up first. Staff act just before the
// relay answers at `step`, so with `greeting`, that's before the try.
pub fn defer_around(step: Step, act: fn()) {
  reach(step)
  act()
  for later in steps(step, :start_content) {
    if say(later.answer).is_closed() { return }
  }

  defer()
}
