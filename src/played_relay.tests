// A mail relay that a scene plays one answer at a time. Unlike the scenes' own relay, it can pause
// or refuse at any step, and lets staff act in between.
import server/scenarios { Reply }
import ./studio

// What a relay says when it accepts an email, from its greeting on.
pub const answers: List<Text> = [
  "220 relay",
  "250-relay\r\n250 STARTTLS",
  "220 go on",
  "250 relay",
  "250 the sender is fine",
  "250 the recipient is fine",
  "354 go on",
  "250 accepted",
]

pub fn with_played_relay(scene: fn()) {
  studio.with_relay_at("localhost:2525", () => {
    scenarios.listen_at("relay", 2525)
    scene()
  })
}

// Returns what the server sends next. If it isn't connected, this waits for its next try.
pub fn say(answer: Str) -> Reply {
  replies = scenarios.write("relay", "{answer}\r\n", 15m)
  scenarios.wait(100ms)  // The server hangs up first, and then saves how it went.
  replies.last() else panic("even silence is a reply")
}

// Goes through a whole conversation, and returns the email that it accepted.
pub fn accept() -> Text {
  for answer in answers[..6] { _ = say(answer) }
  email = say(answers[6]).body
  _ = say(answers[7])
  email
}

// Defers the next try at its first step.
pub fn defer() { _ = say("451 4.7.1 try later") }

// The clock skips ahead between tries, since simulating days of them is slow.
pub fn defer_until(end: Moment) {
  defer()
  while studio.now() < end {
    scenarios.move_clock(min(end - studio.now(), 12h))
    defer()
  }
}

// Defers the next try at its last step, unless the server hangs up first. Staff act once the relay
// has given `step` answers, so with 0, that's before the try.
pub fn defer_around(step: Int, act: fn()) {
  for answer in answers[..step] { _ = say(answer) }
  act()
  for answer in answers[step..7] {
    if say(answer).is_closed() { return }
  }

  defer()
}
