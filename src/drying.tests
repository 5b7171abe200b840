const hour = 3600

fn timeline_of(points: [(Time, Percent)]) -> Timeline {
  var timeline = Timeline {}
  for (at, percent) in points { timeline.set_from(Point { at, percent }) }
  timeline
}

expect drying_time(30) == 3 * hour and drying_time(50) == 4 * hour and drying_time(70) == 6 * hour
expect drying_time(90) == 12 * hour and drying_time(100) == 24 * hour

test "in steady air, a coat takes that humidity's drying time" {
  percent = each(0..=100)
  expect timeline_of([(0, percent)]).dry_at(500) == 500 + drying_time(percent)
}

test "a coat that's half dry when the air turns humid takes half of the humid time" {
  expect timeline_of([(0, 50), (2 * hour, 90)]).dry_at(0) == 2 * hour + 6 * hour
}

test "a change just as the coat dries doesn't delay it" {
  expect timeline_of([(0, 50), (4 * hour, 100)]).dry_at(0) == 4 * hour
}

test "unknown humidity counts as 100%" {
  expect Timeline {}.dry_at(0) == 24 * hour
  expect timeline_of([(12 * hour, 50)]).dry_at(0) == 12 * hour + 2 * hour
}

test "a point replaces those that are at its time or later" {
  timeline = timeline_of([(0, 10), (5, 20), (9, 30), (5, 40)])
  expect [-1, 0, 4, 5, 9].map(time => timeline.humidity_at(time)) == [100, 10, 10, 40, 40]
}
