const hour = 3600

fn percents(humidity: Humidity, times: [Time]) -> List<Percent> {
  times.map(time => humidity.timeline(time, time).humidity_at(time))
}

test "a reading stands for an hour before the forecast takes over" {
  var humidity = Humidity {}
  humidity.set_forecast(0, [Point { at: hour, percent: 40 }])
  humidity.add_reading(Point { at: hour - 60, percent: 90 })
  expect percents(humidity, [0, hour, 2 * hour - 61, 2 * hour - 60]) == [100, 90, 90, 40]
}

test "a new reading doesn't rewrite the humid night before it" {
  var humidity = Humidity {}
  humidity.add_reading(Point { at: 0, percent: 30 })
  humidity.set_forecast(0, [Point { at: hour, percent: 95 }])
  humidity.add_reading(Point { at: 6 * hour, percent: 90 })
  expect percents(humidity, [0, 3 * hour, 6 * hour]) == [30, 95, 90]
}

test "a new forecast replaces what's to come, and keeps what has passed" {
  var humidity = Humidity {}
  humidity.set_forecast(0, [Point { at: 0, percent: 95 }, Point { at: 5 * hour, percent: 20 }])
  humidity.set_forecast(4 * hour, [Point { at: 6 * hour, percent: 60 }])
  expect percents(humidity, [hour, 5 * hour, 6 * hour]) == [95, 95, 60]
}

// Times are in quarter hours, so that points often tie or are exactly an hour apart.
type Quarter = Int where 0 <= it <= 24

// README.md's rule, for one moment. Of two entries for one time, the later counts.
fn plain_humidity(
  readings: [(Quarter, Percent)],
  forecast: [(Quarter, Percent)],
  now: Quarter,
) -> Int {
  var reading: (Int, Int) = (-100, 100), expected: (Int, Int) = (-100, 100)
  for (at, percent) in readings {
    if reading.0 <= at <= now { reading = (at, percent) }
  }

  for (at, percent) in forecast {
    if expected.0 <= at <= now { expected = (at, percent) }
  }

  if now - reading.0 >= 4 and expected.0 > reading.0 { expected.1 } else { reading.1 }
}

test "any part of the timeline follows the plain rule" (
  readings: List<(Quarter, Percent)>,
  forecast: List<(Quarter, Percent)>,
  from: Quarter,
  to: Quarter,
) {
  var humidity = Humidity {}
  for (at, percent) in readings { humidity.add_reading(Point { at: at * 900, percent }) }
  humidity.set_forecast(0, forecast.map(((at, percent)) => Point { at: at * 900, percent }))
  timeline = humidity.timeline(from * 900, to * 900)
  for now in from..=to {
    expect timeline.humidity_at(now * 900) == plain_humidity(readings, forecast, now)
  }
}

type Hour = Int where 0 <= it <= 72

test "the humidity around a time is enough to tell whether a coat is dry, or when it will be" (
  readings: List<(Hour, Percent)>,
  forecast: List<(Hour, Percent)>,
  dipped: Hour,
  asked: Hour,
) {
  var humidity = Humidity {}
  for (at, percent) in readings { humidity.add_reading(Point { at: at * hour, percent }) }
  humidity.set_forecast(0, forecast.map(((at, percent)) => Point { at: at * hour, percent }))
  (dipped_at, now) = (min(dipped, asked) * hour, max(dipped, asked) * hour)
  really_dry_at = humidity.timeline(0, 100 * hour).dry_at(dipped_at)
  expect max(humidity.around(now).dry_at(dipped_at), now) == max(really_dry_at, now)
}
