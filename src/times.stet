// Times as clients send and see them. Inside, the service counts whole seconds.
import error { Sentence }
import json { Json }
import time { Timestamp }
import ./drying { Time }

pub fn seconds(stamp: Timestamp) -> Time { stamp.moment().seconds() }

pub fn stamp(at: Time) -> Timestamp { Timestamp.of(Moment.from_seconds(at)) }

// Writes a time as `stamp` does, for an error's message. That can hold numbers but not a Timestamp,
// and a Moment would add ".000".
pub fn for_message(at: Time) -> Sentence {
  moment = Moment.from_seconds(at)
  (date, clock) = (time.date(moment), time.time_of_day(moment))
  year: Sentence = "{two_digits(date.year / 100)}{two_digits(date.year % 100)}"
  day: Sentence = "{year}-{two_digits(date.month)}-{two_digits(date.day)}"
  "{day}T{two_digits(clock.hour)}:{two_digits(clock.minute)}:{two_digits(clock.second)}Z"
}

fn two_digits(number: Int) -> Sentence { "{number / 10}{number % 10}" }

// The body of a request that records some work.
pub data When is Json { at: Timestamp? }

// Returns when something that staff are recording happened, which is now unless they say.
pub fn happened_at(given: Timestamp?, now: Moment) -> Time {
  at = seconds(given else return now.seconds())
  error.check(at <= now.seconds(), "that time is still to come", code: "in_the_future")
  at
}
