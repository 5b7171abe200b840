// When the shop is really open, going by its hours and its zone's changes of the clocks.
//
// A `clock` here is what the zone's clocks show, as seconds since they showed the start of 1970.
import tzdata
import zone { Zone }
import ./drying { Time }
import ./hours { Hours }

const seconds_in_a_day = 86_400

// `reopenings` has the first working day from each of the hours' dates on, so that a closure of
// years isn't searched again for each piece.
pub type Calendar { hours: Hours?, zone: Zone, reopenings: Map<Int, Int> = Map() }
  claim if @hours is some(known) { skips_only_closed_days(@reopenings, known) }

// With no hours, the shop is always open.
pub fn Calendar.new(take hours: Hours?) -> Calendar {
  claim result.follows(old hours)

  known = hours else return Calendar { hours: none, zone: Zone.new_utc() }
  zone = tzdata.load(known.zone) else panic("the zone was found when the hours were set")
  Calendar { hours, zone, reopenings: find_reopenings(known) }
}

fn find_reopenings(hours: Hours) -> Map<Int, Int> {
  claim skips_only_closed_days(result, hours)

  var reopenings = Map<Int, Int>()
  for date in reverse hours.dates.keys().sorted() {
    day = date.day_number()
    reopenings[day] = next_working_day(hours, reopenings, day)
  }

  reopenings
}

// Returns the first day, from `from` on, that has a period.
fn next_working_day(hours: Hours, reopenings: Map<Int, Int>, from: Int) -> Int {
  proved require skips_only_closed_days(reopenings, hours)
  claim are_closed_days(hours, from, result)

  var day = from
  while hours.periods_on(day).is_empty() { day = reopenings.get(day) else (day + 1) }
  day
}

// Returns the first open second, from `from` on.
pub fn Calendar.next_open(self, from: Time) -> Time {
  claim result >= from and @is_open(result)
  claim every time in from..result { not @is_open(time) }

  hours = @hours else return from
  var at = from
  loop {
    offset = @offset_at(at)
    opens = next_open_clock(hours, @reopenings, at + offset) - offset
    if opens == at { return at }

    // That's only right if the clocks don't change first. If they do, look again from there.
    at = @until_clocks_change(at, opens)
  }
}

fn next_open_clock(hours: Hours, reopenings: Map<Int, Int>, from: Int) -> Int {
  proved require skips_only_closed_days(reopenings, hours)
  claim result >= from and hours.is_open_at(result)
  claim every clock in from..result { not hours.is_open_at(clock) }

  var day = from.floor_div(seconds_in_a_day)
  loop {
    invariant day >= from.floor_div(seconds_in_a_day)
    invariant every clock in from..day * seconds_in_a_day { not hours.is_open_at(clock) }

    midnight = day * seconds_in_a_day
    to_come = hours.periods_on(day).filter(period => from < midnight + period.end * 60)
    if to_come.min_by(period => period.start) is some(first) {
      return max(from, midnight + first.start * 60)
    }

    day = next_working_day(hours, reopenings, day + 1)
  }
}

// Returns the first closed second from `from` on, or `limit` if that comes first. There has to be a
// limit, since the shop may never close.
pub fn Calendar.open_until(self, from: Time, limit: Time) -> Time {
  require from <= limit
  claim from <= result <= limit and @is_open_through(from, result)
  claim result == limit or not @is_open(result)

  hours = @hours else return limit
  var at = from
  while at < limit {
    offset = @offset_at(at)
    ends = end_of_period(hours, at + offset) else return at
    at = @until_clocks_change(at, ends - offset)
  }

  limit
}

// Returns none if the clock isn't within a period.
fn end_of_period(hours: Hours, clock: Int) -> Int? {
  claim (result is not none) == hours.is_open_at(clock)
  claim if result is some(end) {
    end > clock and every later in clock..end { hours.is_open_at(later) }
  }

  day = clock.floor_div(seconds_in_a_day)
  midnight = day * seconds_in_a_day
  current = try hours.periods_on(day)
    .first_where(period => midnight + period.start * 60 <= clock < midnight + period.end * 60)
  midnight + current.end * 60
}

// Returns the first second, from `from` on, that begins `length` seconds of one stretch. A change
// of the clocks can make a stretch shorter than any period.
pub fn Calendar.next_open_for(self, from: Time, length: Int) -> Time {
  require length > 0
  claim result >= from and @is_open_through(result, result + length)
  claim every time in from..result { not @is_open_through(time, time + length) }

  var at = from
  loop {
    invariant at >= from and every time in from..at { not @is_open_through(time, time + length) }

    at = @next_open(at)
    closes = @open_until(at, at + length)
    if closes == at + length { return at }
    at = closes
  }
}

fn Calendar.offset_at(self, at: Time) -> Int {
  claim result == offset_in(@zone, at)

  @zone.offset_at(Moment.from_seconds(at)).seconds
}

// Returns `to`, or when the clocks next change if that's earlier.
fn Calendar.until_clocks_change(self, from: Time, to: Time) -> Time {
  claim min(from, to) <= result <= to
  claim every time in from..result { offset_in(@zone, time) == offset_in(@zone, from) }

  change = @zone.next_change(Moment.from_seconds(from)) else return to
  min(to, change.seconds())
}

// ## What the claims mean

pub spec fn Calendar.follows(self, hours: Hours?) -> Bool {
  identical(@hours, hours)
    and if hours is some(known) { identical(tzdata.load(known.zone), some(@zone)) } else { true }
}

pub spec fn Calendar.is_open(self, time: Int) -> Bool {
  hours = @hours else return true
  hours.is_open_at(time + offset_in(@zone, time))
}

pub spec fn Calendar.is_open_through(self, from: Int, until: Int) -> Bool {
  every time in from..until { @is_open(time) }
}

// A Moment goes some 18,000 years each way.
spec fn offset_in(zone: Zone, time: Int) -> Int {
  zone.offset_at(Moment.from_seconds(max(-576_460_752_304, min(time, 576_460_752_303)))).seconds
}

spec fn skips_only_closed_days(reopenings: Map<Int, Int>, hours: Hours) -> Bool {
  every from, until in reopenings { are_closed_days(hours, from, until) }
}

spec fn are_closed_days(hours: Hours, from: Int, until: Int) -> Bool {
  from <= until and every day in from..until { hours.periods_on(day).is_empty() }
}
