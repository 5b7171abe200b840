// The shop's humidity readings and forecast, and how they combine into one timeline.
import server/store
import ./drying { Percent, Point, Time, Timeline }

// For this many seconds after a reading, the forecast doesn't take over from it.
const reading_stands_for = 3600

pub type Humidity {
  readings: store.Table<Time, Percent> = store.Table(),
  forecast: store.Table<Time, Percent> = store.Table(),
}

pub Humidity is store.Tables

pub fn Humidity.new() -> Humidity { Humidity {} }

pub fn Humidity.add_reading(edit self, reading: Point) {
  @readings.put(reading.at, reading.percent)
}

// Replaces the forecast from `now`, or from its first point if that's earlier. What came before is
// kept, since it's all that is known about the hours that had no reading.
pub fn Humidity.set_forecast(edit self, now: Time, points: [Point]) {
  start = min(now, points.map(point => point.at).min() else now)
  for at in @forecast.all().from(start).keys() { @forecast.remove(at) }
  for point in points { @forecast.put(point.at, point.percent) }
}

pub fn Humidity.latest_reading(self, now: Time) -> Point? { last_through(@readings, now) }

pub fn Humidity.forecast_after(self, now: Time) -> List<Point> {
  points_in(@forecast, now, Int.max_value()).filter(point => point.at > now)
}

// Returns a timeline that's right from `from` through `to`. At any time, the humidity is the latest
// reading, unless that's over an hour old and the forecast has a point since.
pub fn Humidity.timeline(self, from: Time, to: Time) -> Timeline {
  forecast = points_in(@forecast, from, to).map(point => (point, false))
  readings = points_in(@readings, from, to).map(point => (point, true))

  // The sort is stable, so a reading comes after a forecast point of the same time, and replaces
  // it.
  var timeline = Timeline(), forecast_from = Int.min_value()
  for (point, is_reading) in (forecast + readings).sorted_by(((point, _)) => point.at) {
    if is_reading {
      timeline.set_from(point)
      forecast_from = point.at + reading_stands_for
    } else {
      timeline.set_from(Point { ..point, at: max(point.at, forecast_from) })
    }
  }

  timeline
}

// Returns a timeline that shows whether any coat is dry at `time`, and when a wet one will be. It
// needn't go back further, since an older coat is dry whatever the humidity was.
pub fn Humidity.around(self, time: Time) -> Timeline {
  @timeline(time - drying.longest_drying, time + drying.longest_drying)
}

// Returns the point that's in force at `from`, and the later ones through `to`.
fn points_in(points: store.Table<Time, Percent>, from: Time, to: Time) -> List<Point> {
  start = last_through(points, from)?.at else from
  points.all().from(start).through(to).map(row => Point { at: row.key(), percent: row.value() })
}

fn last_through(points: store.Table<Time, Percent>, time: Time) -> Point? {
  (at, percent) = try points.all().through(time).reversed().limit(1).to_list().first()
  Point { at, percent }
}
