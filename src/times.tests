// These are the years 0 to 9999, which is all that a client can send.
type SentTime = Int where -62_167_219_200 <= it <= 253_402_300_799

test "a message writes a time as the replies do" (at: SentTime) {
  expect error.bad_request(for_message(at)).public_message() == stamp(at).text()
}
