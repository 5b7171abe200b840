// A mail relay that a scene plays one answer at a time. Unlike the scenes' own relay, it can pause
// or refuse at any step, and lets staff act in between.
import server/scenarios { Reply }
import ./studio

// What a relay says when it accepts an email, from its greeting on.
pub const answers: List<Text> = [
  "220 relay",
  "250-relay\r\n250 STARTTLS",
  "220 go on",
  "250 relay",
  "250 the sender is fine",
  "250 the recipient is fine",
  "354 go on",
  "250 accepted",
]

pub fn with_played_relay(scene: fn()) {
  studio.with_relay_at("localhost:2525", () => {
    scenarios.listen_at("relay", 2525)
    scene()
  })
}

// Returns what the server sends next. If it isn't connected, this waits for its next try.
pub fn say(answer: Str) -> Reply {
  replies = scenarios.write("relay", "{answer}\r\n", 15m)
  scenarios.wait(100ms)  // The server hangs up first, and then saves how it went.
  replies.last() else panic("even silence is a reply")
}

// Goes through a whole conversation, and returns the email that it accepted.
pub fn accept() -> Text {
  for answer in answers[..6] { _ = say(answer) }
  email = say(answers[6]).body
  _ = say(answers[7])
  email
}
