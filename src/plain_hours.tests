// Working hours for tests, and a slow reading of them that's written from README.md.
import json
import time { Date }
import zone { Zone }
import ./drying { Time }
import ./hours { Hours, Period }

const names: [Str; 7] = ["mon", "tue", "wed", "thu", "fri", "sat", "sun"]

pub fn is_plainly_open(hours: Hours, zone: Zone, at: Time) -> Bool {
  local = zone.to_local(Moment.from_seconds(at))
  minute = local.time.hour * 60 + local.time.minute
  periods = hours.dates.get(local.date) else hours.week.get(names[local.date.weekday() - 1])
  (periods else return false).any(period => period.start <= minute < period.end)
}

// In these tests, the shop only opens or closes at a multiple of five minutes.
pub fn next_step(at: Time) -> Time { (at.floor_div(300) + 1) * 300 }

pub fn first_open(from: Time, is_open: fn(Time) -> Bool) -> Time {
  var at = from
  while not is_open(at) { at = next_step(at) }
  at
}

// This includes both ends.
pub fn is_open_between(first: Time, last: Time, is_open: fn(Time) -> Bool) -> Bool {
  var at = first
  while at <= last and is_open(at) { at = next_step(at) }
  at > last
}

pub fn parse_hours(text: Str) -> Hours { json.decode<Hours>(text) }

pub fn utc(text: Str) -> Time { (time.parse(text) else panic("it is a time")).seconds() }

// The clocks change within a day or two of `first_day`. They go forward and back by an hour, by
// half an hour and at midnight, and in Apia they skip a whole day.
pub table Place    | zone: Str             | first_day: Str {
  denver_spring    | "America/Denver"      | "2027-03-13"
  denver_fall      | "America/Denver"      | "2027-11-06"
  lord_howe_spring | "Australia/Lord_Howe" | "2027-10-01"
  lord_howe_fall   | "Australia/Lord_Howe" | "2027-04-02"
  santiago_spring  | "America/Santiago"    | "2027-09-04"
  santiago_fall    | "America/Santiago"    | "2027-04-03"
  apia             | "Pacific/Apia"        | "2011-12-29"
  far_off          | "Europe/Dublin"       | "2250-03-30"
}

// Periods start and end at these minutes, so that they often touch each other, midnight or a change
// of the clocks.
const marks = [0, 20, 60, 90, 115, 120, 135, 170, 180, 185, 480, 1020, 1380, 1410, 1425, 1440]

type Mark = Int where 0 <= it < 16
type DayOffset = Int where 0 <= it < 7

// Each entry is a day, counted from the place's first, and a period. Those that don't fit are left
// out, so a date may be left closed.
pub data Sketch {
  place: Place,
  week: List<(DayOffset, Mark, Mark)>,
  dates: List<(DayOffset, Mark, Mark)>,
}

fn Sketch.first_day(self) -> Date { Date.parse(@place.first_day) else panic("it is a date") }

fn Sketch.day(self, offset: Int) -> Date {
  Date.from_day_number(@first_day().day_number() + offset)
}

pub fn Sketch.start(self) -> Time { @first_day().start_of_day().seconds() }

pub fn Sketch.hours(self) -> Hours {
  var week = Map<Text, List<Period>>(), dates = Map<Date, List<Period>>()
  for (offset, a, b) in @week {
    add_period(edit week.get_or_insert(names[@day(offset).weekday() - 1], []), a, b)
  }

  for (offset, a, b) in @dates { add_period(edit dates.get_or_insert(@day(offset), []), a, b) }
  if week.all((_, periods) => periods.is_empty()) {
    week["sun"] = [Period { start: 120, end: 135 }]
  }

  parse_hours(json.object().put("zone", @place.zone).put("week", week).put("dates", dates).finish())
}

fn add_period(edit periods: List<Period>, a: Mark, b: Mark) {
  (start, end) = (marks[min(a, b)], marks[max(a, b)])
  is_apart = periods.all(other => other.end <= start or end <= other.start)
  if end - start >= 15 and periods.size < 4 and is_apart { periods.push(Period { start, end }) }
}
