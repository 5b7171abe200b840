// How long a coat takes to dry while the humidity changes.
//
// A coat starts with a fixed amount of water, and each second takes away some of it: less in
// humid air, and a little even at 100%. The coat is dry once all of it has gone.

// Whole seconds since 1970.
pub type Time = Int

// Relative humidity.
pub type Percent = Int where 0 <= it <= 100

const water_in_a_coat = 864_000

fn water_lost_per_second(humidity: Percent) -> Int { 110 - humidity }

// No coat takes more seconds than this.
pub const longest_drying = 86_400

// Returns how many seconds a coat takes to dry if the humidity doesn't change.
pub fn drying_time(humidity: Percent) -> Int {
  claim 0 < result <= longest_drying

  water_in_a_coat.ceil_div(water_lost_per_second(humidity))
}

pub proof fn humid_air_never_dries_faster(lower: Percent, higher: Percent) {
  claim if lower <= higher { drying_time(lower) <= drying_time(higher) }
}

// The humidity from `at` until the next point.
pub data Point { at: Time, percent: Percent }

// Before the first point nothing is known, so assume the air that dries slowest.
const unknown_humidity = 100

pub type Timeline { points: List<Point> = [] }
  claim every i in 0..@points.size {
    every j in 0..i { @points[j].at < @points[i].at }
  }

pub fn Timeline.new() -> Timeline {
  claim every time: Time { result.percent_at(time) == 100 }

  Timeline {}
}

// Makes the humidity `point.percent` from `point.at` on, in place of anything later.
pub fn Timeline.set_from(edit self, point: Point) {
  claim every time: Time {
    @percent_at(time) == if time >= point.at { point.percent } else { (old self).percent_at(time) }
  }

  while @points.last() is some(last) and last.at >= point.at { _ = @points.pop() }
  @points.push(point)
}

// Returns how many of the points are at or before `time`.
fn Timeline.count_through(self, time: Time) -> Size {
  claim result <= @points.size
  claim every i in 0..@points.size { (i < result) == (@points[i].at <= time) }

  @points.partition_point(point => point.at <= time)
}

fn Timeline.humidity_after(self, count: Size) -> Percent {
  if count == 0 { unknown_humidity } else { @points[count - 1].percent }
}

pub fn Timeline.humidity_at(self, time: Time) -> Percent {
  claim result == humidity(@points, time)

  @humidity_after(@count_through(time))
}

// Returns the first second at which a coat that went on at `dipped_at` is dry.
pub fn Timeline.dry_at(self, dipped_at: Time) -> Time {
  claim @is_dry(dipped_at, result) and not @is_dry(dipped_at, result - 1)
  claim dipped_at < result <= dipped_at + longest_drying

  var next = @count_through(dipped_at), time = dipped_at, water = water_in_a_coat
  loop {
    invariant next <= @points.size and dipped_at <= time and water > 0

    // The point before `next` is the one in force at `time`.
    invariant next == 0 or @points[next - 1].at <= time
    invariant water == water_in_a_coat - water_lost(@points, dipped_at, time)

    rate = water_lost_per_second(@humidity_after(next))
    dry = time + water.ceil_div(rate)
    if next == @points.size or dry <= @points[next].at {
      proof steady_stretch(self, next, dipped_at, time, dry)
      proof steady_stretch(self, next, dipped_at, time, dry - 1)
      return dry
    }

    proof steady_stretch(self, next, dipped_at, time, @points[next].at)
    water -= (@points[next].at - time) * rate
    time = @points[next].at
    next += 1
  }
}

pub fn Timeline.has_dried(self, dipped_at: Time, time: Time) -> Bool {
  claim result == @is_dry(dipped_at, time)

  @dry_at(dipped_at) <= time
}

pub spec fn Timeline.percent_at(self, time: Int) -> Int { humidity(@points, time) }

// What the claims mean by dry. It adds up the drying one second at a time.
pub spec fn Timeline.is_dry(self, dipped_at: Int, time: Int) -> Bool {
  water_lost(@points, dipped_at, time) >= water_in_a_coat
}

spec fn water_lost(points: [Point], from: Int, to: Int) -> Int {
  claim result >= 10 * (to - from)
  decreases max(to - from, 0)

  if to <= from { return 0 }
  water_lost(points, from, to - 1) + 110 - humidity(points, to - 1)
}

spec fn humidity(points: [Point], time: Int) -> Int {
  claim 0 <= result <= 100

  last = points.last() else return 100
  if last.at <= time { last.percent } else { humidity(points[..points.size - 1], time) }
}

proof fn humidity_between(timeline: Timeline, next: Size, time: Int) {
  require next <= timeline.points.size
  require next == 0 or timeline.points[next - 1].at <= time
  require next == timeline.points.size or time < timeline.points[next].at
  claim humidity(timeline.points, time) == timeline.humidity_after(next)
}

// Between two points, a coat loses the same amount of water each second.
proof fn steady_stretch(timeline: Timeline, next: Size, dipped_at: Int, from: Int, to: Int) {
  require next <= timeline.points.size and dipped_at <= from <= to
  require next == 0 or timeline.points[next - 1].at <= from
  require next == timeline.points.size or to <= timeline.points[next].at
  claim water_lost(timeline.points, dipped_at, to)
    == water_lost(timeline.points, dipped_at, from)
      + (to - from) * (110 - timeline.humidity_after(next))
  decreases max(to - from, 0)

  if from < to {
    steady_stretch(timeline, next, dipped_at, from, to - 1)
    humidity_between(timeline, next, to - 1)
  }
}

// Says what dry means in README.md's figures, for proofs that can't see a timeline's points.
pub proof fn dries_second_by_second(timeline: Timeline, dipped_at: Time, time: Time) {
  claim timeline.is_dry(dipped_at, time)
    == (range_list(dipped_at, time).sum(t => 110 - timeline.percent_at(t)) >= 240 * 3600)
}

pub proof fn stays_dry(timeline: Timeline, dipped_at: Int, earlier: Int, later: Int) {
  claim if earlier <= later and timeline.is_dry(dipped_at, earlier) {
    timeline.is_dry(dipped_at, later)
  }

  decreases max(later - earlier, 0)

  if earlier < later { stays_dry(timeline, dipped_at, earlier, later - 1) }
}

// However the humidity moves, a coat takes at least the drying time of the driest air that it had.
pub proof fn no_sooner_than_the_driest_air(
  timeline: Timeline,
  dipped_at: Time,
  time: Time,
  driest: Percent,
) {
  require every t in dipped_at..time { humidity(timeline.points, t) >= driest }
  claim if timeline.is_dry(dipped_at, time) { time - dipped_at >= drying_time(driest) }

  water_lost_at_most(timeline.points, dipped_at, time, driest)
}

proof fn water_lost_at_most(points: [Point], from: Int, to: Int, driest: Percent) {
  require every t in from..to { humidity(points, t) >= driest }
  claim water_lost(points, from, to) <= max(to - from, 0) * (110 - driest)
  decreases max(to - from, 0)

  if from < to { water_lost_at_most(points, from, to - 1, driest) }
}

// A coat that's dry in one shop is also dry in a shop that was never more humid.
pub proof fn a_more_humid_shop_is_never_faster(
  drier: Timeline,
  wetter: Timeline,
  dipped_at: Time,
  time: Time,
) {
  require every t in dipped_at..time { humidity(drier.points, t) <= humidity(wetter.points, t) }
  claim if wetter.is_dry(dipped_at, time) { drier.is_dry(dipped_at, time) }
}
