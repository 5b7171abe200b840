// When the shop is really open, going by its hours and its zone's changes of the clocks.
//
// A `clock` here is what the zone's clocks show, as seconds since they showed the start of 1970.
import tzdata
import zone { Zone }
import ./drying { Time }
import ./hours { Hours }

const seconds_in_a_day = 86_400

// `reopenings` has the first working day from each of the hours' dates on, so that a closure of
// years isn't searched again for each piece.
pub type Calendar { hours: Hours?, zone: Zone, reopenings: Map<Int, Int> = Map() }

// With no hours, the shop is always open.
pub fn Calendar.new(take hours: Hours?) -> Calendar {
  known = hours else return Calendar { hours: none, zone: Zone.new_utc() }
  zone = tzdata.load(known.zone) else panic("the zone was found when the hours were set")
  Calendar { hours, zone, reopenings: find_reopenings(known) }
}

fn find_reopenings(hours: Hours) -> Map<Int, Int> {
  var reopenings = Map<Int, Int>()
  for date in reverse hours.dates.keys().sorted() {
    day = date.day_number()
    reopenings[day] = next_working_day(hours, reopenings, day)
  }

  reopenings
}

// Returns the first day, from `from` on, that has a period.
fn next_working_day(hours: Hours, reopenings: Map<Int, Int>, from: Int) -> Int {
  var day = from
  while hours.periods_on(day).is_empty() { day = reopenings.get(day) else (day + 1) }
  day
}

// Returns the first open second, from `from` on.
pub fn Calendar.next_open(self, from: Time) -> Time {
  hours = @hours else return from
  var at = from
  loop {
    offset = @offset_at(at)
    opens = next_open_clock(hours, @reopenings, at + offset) - offset
    if opens == at { return at }
    at = @until_clocks_change(at, opens)
  }
}

fn next_open_clock(hours: Hours, reopenings: Map<Int, Int>, from: Int) -> Int {
  var day = from.floor_div(seconds_in_a_day)
  loop {
    midnight = day * seconds_in_a_day
    to_come = hours.periods_on(day).filter(period => from < midnight + period.end * 60)
    if to_come.min_by(period => period.start) is some(first) {
      return max(from, midnight + first.start * 60)
    }

    day = next_working_day(hours, reopenings, day + 1)
  }
}

// Returns the first closed second from `from` on, or `limit` if that comes first. There has to be a
// limit, since the shop may never close.
pub fn Calendar.open_until(self, from: Time, limit: Time) -> Time {
  hours = @hours else return limit
  var at = from
  while at < limit {
    offset = @offset_at(at)
    ends = end_of_period(hours, at + offset) else return at
    at = @until_clocks_change(at, ends - offset)
  }

  limit
}

// Returns none if the clock isn't within a period.
fn end_of_period(hours: Hours, clock: Int) -> Int? {
  day = clock.floor_div(seconds_in_a_day)
  midnight = day * seconds_in_a_day
  current = try hours.periods_on(day)
    .first_where(period => midnight + period.start * 60 <= clock < midnight + period.end * 60)
  midnight + current.end * 60
}

// Returns the first second, from `from` on, that begins `length` seconds of one stretch. A change
// of the clocks can make a stretch shorter than any period.
pub fn Calendar.next_open_for(self, from: Time, length: Int) -> Time {
  var at = from
  loop {
    at = @next_open(at)
    closes = @open_until(at, at + length)
    if closes == at + length { return at }
    at = closes
  }
}

fn Calendar.offset_at(self, at: Time) -> Int { @zone.offset_at(Moment.from_seconds(at)).seconds }

// Returns `to`, or when the clocks next change if that's earlier.
fn Calendar.until_clocks_change(self, from: Time, to: Time) -> Time {
  change = @zone.next_change(Moment.from_seconds(from)) else return to
  min(to, change.seconds())
}

// ## What the claims mean

pub spec fn Calendar.is_open(self, time: Int) -> Bool {
  hours = @hours else return true
  hours.is_open_at(time + offset_in(@zone, time))
}

pub spec fn Calendar.is_open_through(self, from: Int, until: Int) -> Bool {
  every time in from..until { @is_open(time) }
}

// A Moment goes some 18,000 years each way.
spec fn offset_in(zone: Zone, time: Int) -> Int {
  zone.offset_at(Moment.from_seconds(max(-576_460_752_304, min(time, 576_460_752_303)))).seconds
}
