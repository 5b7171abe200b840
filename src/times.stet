// Times as clients send and see them. Inside, the service counts whole seconds.
import error
import json { Json }
import time { Timestamp }
import ./drying { Time }

pub fn seconds(stamp: Timestamp) -> Time { stamp.moment().seconds() }

pub fn stamp(at: Time) -> Timestamp { Timestamp.of(Moment.from_seconds(at)) }

// The body of a request that records some work.
pub data When is Json { at: Timestamp? }

// Returns when something that staff are recording happened, which is now unless they say.
pub fn happened_at(given: Timestamp?, now: Moment) -> Time {
  at = seconds(given else return now.seconds())
  error.check(at <= now.seconds(), "that time is still to come", code: "in_the_future")
  at
}
