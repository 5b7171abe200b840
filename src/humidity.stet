// The shop's humidity readings and forecast, and how they combine into one timeline.
import server/store
import ./drying { Percent, Point, Time, Timeline }

// For this many seconds after a reading, the forecast doesn't take over from it.
const reading_stands_for = 3600

// A forecast may begin at most this many seconds ago.
const oldest_forecast = 24 * 3600

pub type Humidity {
  readings: store.Table<Time, Percent> = store.Table(),
  forecast: store.Table<Time, Percent> = store.Table(),
}

pub Humidity is store.Tables

pub fn Humidity.new() -> Humidity { Humidity {} }

pub fn Humidity.add_reading(edit self, reading: Point) {
  @readings.put(reading.at, reading.percent)
}

pub data PointTooOld { at: Time }

// Replaces the forecast from `now`, or from its first point if that's earlier. What came before is
// kept, since it's all that is known about the hours that had no reading.
pub fn Humidity.set_forecast(edit self, now: Time, points: [Point]) {
  claim fails == points.any(point => point.at < now - 24 * 3600)

  // Whatever is sent, what was forecast for more than a day ago stands.
  claim every at: Time {
    if at < now - 24 * 3600 { @forecast.row(at) == (old @forecast).row(at) }
  }

  if points.first_where(point => point.at < now - oldest_forecast) is some(too_old) {
    fail PointTooOld { at: too_old.at }
  }

  start = min(now, points.map(point => point.at).min() else now)
  for at in @forecast.all().from(start).keys() { @forecast.remove(at) }
  for point in points { @forecast.put(point.at, point.percent) }
}

pub fn Humidity.latest_reading(self, now: Time) -> Point? { last_through(@readings, now) }

pub fn Humidity.forecast_after(self, now: Time) -> List<Point> {
  points_in(@forecast, now, Int.max_value()).filter(point => point.at > now)
}

// What the claims mean by the shop's humidity, which is README.md's rule.
pub spec fn Humidity.percent_at(self, time: Int) -> Int {
  by_the_rule(latest(points_of(@readings), time), latest(points_of(@forecast), time), time)
}

// It's the latest reading, unless that's an hour old or more and the forecast has a point since.
spec fn by_the_rule(reading: Point?, forecast: Point?, time: Int) -> Int {
  claim 0 <= result <= 100

  measured = reading else return forecast?.percent else 100
  expected = forecast else return measured.percent
  if time - measured.at >= 3600 and expected.at > measured.at {
    expected.percent
  } else {
    measured.percent
  }
}

// What the claims mean by dry in the shop. A coat takes 240 / (110 - h) hours at h%, and this adds
// up each second's share of that.
pub spec fn Humidity.is_dry(self, dipped_at: Int, time: Int) -> Bool {
  opaque
  range_list(dipped_at, time).sum(t => 110 - @percent_at(t)) >= 240 * 3600
}

spec fn points_of(table: store.Table<Time, Percent>) -> [Point] {
  table.entries().map(((at, percent)) => Point { at, percent })
}

spec fn latest(points: [Point], time: Int) -> Point? {
  claim if result is some(found) { found.at <= time and points.has(found) }
  claim if result is none {
    every point in points { point.at > time }
  }

  claim if result is some(found) and is_in_order(points) {
    every point in points { point.at <= found.at or point.at > time }
  }

  last = try points.last()
  if last.at <= time { last } else { latest(points[..points.size - 1], time) }
}

spec fn is_in_order(points: [Point]) -> Bool {
  every j in 0..points.size {
    every i in 0..j { points[i].at < points[j].at }
  }
}

// Returns a timeline that's right from `from` through `to`.
pub fn Humidity.timeline(self, from: Time, to: Time) -> Timeline {
  claim every time in from..=to { result.percent_at(time) == @percent_at(time) }

  merge(points_in(@readings, from, to), points_in(@forecast, from, to))
}

fn merge(readings: [Point], forecast: [Point]) -> Timeline {
  proved require is_in_order(readings) and is_in_order(forecast)
  claim every time: Time {
    result.percent_at(time) == by_the_rule(latest(readings, time), latest(forecast, time), time)
  }

  var timeline = Timeline(), r: Size = 0, f: Size = 0
  while r < readings.size or f < forecast.size {
    invariant if r > 0 and f < forecast.size { readings[r - 1].at < forecast[f].at }
    invariant if f > 0 and r < readings.size { forecast[f - 1].at <= readings[r].at }
    invariant every time: Time {
      timeline.percent_at(time)
        == by_the_rule(latest(readings[..r], time), latest(forecast[..f], time), time)
    }

    // A reading comes after a forecast point of the same time, and replaces it.
    if f == forecast.size or (r < readings.size and readings[r].at < forecast[f].at) {
      timeline.set_from(readings[r])
      r += 1
    } else {
      var point = forecast[f]
      if r > 0 {
        point.at = max(point.at, readings[r - 1].at + reading_stands_for)
      }

      timeline.set_from(point)
      f += 1
    }
  }

  timeline
}

// Returns a timeline that shows whether any coat is dry at `time`, and when a wet one will be.
pub fn Humidity.around(self, time: Time) -> Timeline {
  claim every dipped_at: Time { result.is_dry(dipped_at, time) == @is_dry(dipped_at, time) }
  claim @agrees_on_drying(result, time, time + drying.longest_drying)

  @for_drying(time, time + drying.longest_drying)
}

// Returns a timeline that shows whether any coat is dry, at each time from `from` through `to`. It
// needn't start more than a day earlier, since an older coat is dry whatever the humidity was.
pub fn Humidity.for_drying(self, from: Time, to: Time) -> Timeline {
  claim @agrees_on_drying(result, from, to)

  timeline = @timeline(from - drying.longest_drying, to)
  prove every dipped_at: Time {
    every time in from..=to { timeline.is_dry(dipped_at, time) == @is_dry(dipped_at, time) }
  } by {
    the_last_day_decides(self, timeline, dipped_at, time)
  }

  timeline
}

pub spec fn Humidity.agrees_on_drying(self, timeline: Timeline, from: Int, to: Int) -> Bool {
  every dipped_at: Time {
    every time in from..=to { timeline.is_dry(dipped_at, time) == @is_dry(dipped_at, time) }
  }
}

proof fn the_last_day_decides(humidity: Humidity, timeline: Timeline, dipped_at: Time, time: Time) {
  require every t in time - drying.longest_drying..time {
    timeline.percent_at(t) == humidity.percent_at(t)
  }

  claim timeline.is_dry(dipped_at, time) == humidity.is_dry(dipped_at, time)

  drying.dries_second_by_second(timeline, dipped_at, time)
}

// Returns the point that's in force at `from`, and the later ones through `to`.
fn points_in(points: store.Table<Time, Percent>, from: Time, to: Time) -> List<Point> {
  claim is_in_order(result)
  claim every time in from..=to { latest(result, time) == latest(points_of(points), time) }

  start = last_through(points, from)?.at else from
  rows = points.all().from(start).through(to).to_list()
  found = rows.map(((at, percent)) => Point { at, percent })
  prove every point in found {
    points.row(point.at) == point.percent and start <= point.at <= to
  }

  prove every at: Time {
    if start <= at <= to and points.row(at) is some(percent) { found.has(Point { at, percent }) }
  }

  prove is_in_order(found)
  found
}

fn last_through(points: store.Table<Time, Percent>, time: Time) -> Point? {
  claim if result is some(found) { found.at <= time and points.row(found.at) == found.percent }
  claim every at: Time {
    if at <= time and points.row(at) is not none { result is some(found) and at <= found.at }
  }

  (at, percent) = try points.all().through(time).reversed().limit(1).to_list().first()
  Point { at, percent }
}
