import tzdata
import ./drying { Percent, Point }
import ./kiln { Load }
import ./piece { Details, Stage }
import ./plain_hours { Place, Sketch, first_open, is_open_between, is_plainly_open }

const hour = 3600

fn steady(percent: Percent) -> Humidity {
  var shop = Humidity()
  shop.add_reading(Point { at: -1000 * hour, percent })
  shop
}

fn new_piece(coats: Int, volume_ml: Int) -> Piece {
  Piece(Details { title: "Heron", artist: "Ann", email: "ann@example.com", coats, volume_ml })
}

// Returns the burnouts, as their starts and pieces, for shells with these volumes and drying times.
fn batches(max_shells: Int, shells: [(Int, Time)]) -> List<(Time, Text)> {
  var queue = List<Waiting>()
  for i, (volume_ml, dry_at) in shells {
    queue.push(Waiting { shell: Shell { piece: "{i}", volume_ml }, dry_at })
  }

  summarize(plan_burnouts(queue, KilnSize { max_shells, volume_ml: 100 }, Calendar(none), 0))
}

fn summarize(burnouts: [Burnout]) -> List<(Time, Text)> {
  burnouts.map(burnout => (burnout.start, burnout.shells.map(shell => shell.piece).join(" ")))
}

test "a piece is dipped, dried, burned out and poured with no waits between" {
  kiln = Kiln(KilnSize { max_shells: 1, volume_ml: 10 })
  made = plan([("a", new_piece(3, 10))], kiln, steady(50), Calendar(none), none, 0)
  expect made.coatings == [Coating { piece: "a", first_coat: 1, dips: [0, 4 * hour, 8 * hour] }]
  expect made.burnouts.map(burnout => (burnout.start, burnout.end)) == [(12 * hour, 20 * hour)]
  expect made.pours == [Pour { piece: "a", at: 20 * hour }]
}

test "a burnout waits up to an hour for more shells, but not if it's full" {
  expect batches(9, [(1, 0), (1, hour), (1, hour + 1)]) == [(hour, "0 1"), (9 * hour, "2")]
  expect batches(1, [(1, 0), (1, hour)]) == [(0, "0"), (8 * hour, "1")]
}

test "small shells fill the gaps, and a large one keeps its turn" {
  expect batches(9, [(60, -4), (100, -3), (40, -2), (1, -1)])
    == [(0, "0 2"), (8 * hour, "1"), (16 * hour, "3")]
}

const quarter = 900

// Plans for pieces with these volumes, whose only coat went on at these times.
fn burnouts_for(shells: [(Int, Time)], size: KilnSize, shop: Humidity) -> List<(Time, Text)> {
  var pieces = List<(Text, Piece)>()
  for i, (volume_ml, dipped_at) in shells {
    var piece = new_piece(1, volume_ml)
    piece.dip(dipped_at, Timeline())
    pieces.push(("{i}", piece))
  }

  summarize(plan(pieces, Kiln(size), shop, Calendar(none), none, 0).burnouts)
}

test "a shell that dried hours ago isn't kept waiting for another" {
  var shop = steady(0)
  shop.add_reading(Point { at: -24 * hour, percent: 100 })

  // The first had half an hour of dry air, and so has been dry for five and a half hours.
  shells = [(1, -98 * quarter), (1, -95 * quarter)]
  expect burnouts_for(shells, KilnSize { max_shells: 2, volume_ml: 10 }, shop)
    == [(0, "0"), (8 * hour, "1")]
}

// NOTES.md's rule for an idle kiln, given each shell's volume and when it's dry.
fn plain_burnouts(
  shells: [(Int, Time)],
  size: KilnSize,
  now: Time,
  is_open: fn(Time) -> Bool,
) -> List<(Time, Text)> {
  var left = List.filled_by(shells.size, i => i), made = List<(Time, Text)>(), free_at = now
  left.sort_by(i => shells[i].1)
  while left.first() is some(first) {
    earliest = first_open(max(free_at, shells[first].1), is_open)
    var taken = List<Int>()
    for i in left {
      dry_at = shells[i].1
      is_in_time = dry_at <= earliest
        or (dry_at <= shells[first].1 + hour and is_open_between(earliest, dry_at, is_open))
      volume_ml = (taken + [i]).sum(k => shells[k].0)
      if is_in_time and taken.size < size.max_shells and volume_ml <= size.volume_ml {
        taken.push(i)
      }
    }

    start = max(earliest, shells[taken[taken.size - 1]].1)
    made.push((start, taken.map(i => "{i}").join(" ")))
    free_at = start + size.burnout_minutes * 60
    left.retain(i => not taken.has(i))
  }

  made
}

// Times are quarter hours from a day ago, which is about where a plan's humidity is cut off.
fn follows_plain_rule(shells: [(Int, Int)], weather: [(Int, Percent)], max_shells: Int) -> Bool {
  var shop = Humidity()
  for (at, percent) in weather {
    shop.add_reading(Point { at: at * quarter - 24 * hour, percent })
  }

  all_of_it = shop.timeline(-1000 * hour, 1000 * hour)
  dipped = shells.map(((volume_ml, at)) => (volume_ml, at * quarter - 24 * hour))
  dried = dipped.map(((volume_ml, at)) => (volume_ml, all_of_it.dry_at(at)))
  size = KilnSize { max_shells, volume_ml: 20, burnout_minutes: 30 }
  burnouts_for(dipped, size, shop) == plain_burnouts(dried, size, 0, _ => true)
}

test "two shells share a burnout by when they really dried, whenever the weather turned" {
  (before, after, turned) = (each(0, 100), each(0, 100), each(-8..=8))
  for first in -8..=8 {
    for second in -8..=8 {
      expect follows_plain_rule([(1, first), (1, second)], [(-99, before), (turned, after)], 2)
    }
  }
}

type Quarters = Int where -8 <= it <= 96
type Volume = Int where 1 <= it <= 20

test "any shells share burnouts by the plain rule" (
  shells: List<(Volume, Quarters)>,
  weather: List<(Quarters, Percent)>,
  max_shells: Few,
) {
  expect follows_plain_rule(
    shells.map(((volume_ml, at)) => (Int(volume_ml), Int(at))),
    weather.map(((at, percent)) => (Int(at), percent)),
    max_shells,
  )
}

// Each piece has one coat on, which dries within a second of a quarter hour, and up to two to come.
type Wet = List<(Volume, Quarters, Nudge, Extra)> where it.size <= 8
type Nudge = Int where -1 <= it <= 1
type Extra = Int where 0 <= it <= 2

test "within any hours, each dip, burnout and pour is when the plain rules say" (
  sketch: Sketch,
  wet: Wet,
  max_shells: Few,
  burnout_quarters: Few,
) {
  (hours, now) = (sketch.hours(), sketch.start())
  zone = tzdata.load(hours.zone) else panic("it is a zone")
  var pieces = List<(Text, Piece)>(), dips = List<Time>(), shells = List<(Int, Time)>()
  for i, (volume_ml, quarters, nudge, extra) in wet {
    var piece = new_piece(1 + extra, volume_ml), dry_at = now + quarters * quarter + nudge
    piece.dip(dry_at - 4 * hour, Timeline())
    pieces.push(("{i}", piece))
    for _ in 0..extra {
      dipped_at = first_open(max(now, dry_at), at => is_plainly_open(hours, zone, at))
      dips.push(dipped_at)
      dry_at = dipped_at + 4 * hour
    }

    shells.push((volume_ml, dry_at))
  }

  size = KilnSize { max_shells, volume_ml: 20, burnout_minutes: 15 * burnout_quarters }
  made = plan(pieces, Kiln(size), steady(50), Calendar(hours), none, now)
  expect made.coatings.flat_map(coating => coating.dips) == dips
  expect summarize(made.burnouts)
    == plain_burnouts(shells, size, now, at => is_plainly_open(hours, zone, at))

  var pours = List<Pour>(), at = now
  for burnout in made.burnouts {
    for shell in burnout.shells {
      at = max(at, burnout.end)
      while not is_open_between(at, at + quarter - 1, time => is_plainly_open(hours, zone, time)) {
        at = plain_hours.next_step(at)
      }

      pours.push(Pour { piece: shell.piece, at })
      at += quarter
    }
  }

  expect made.pours == pours
}

// A piece whose first `done` coats went on a day apart, the last of them `age` hours ago. `steps`
// takes a coated one on into the kiln, and then out of it.
data Sample { coats: Int, done: Int, age: Int, volume_ml: Int, steps: Int }
  where 1 <= coats <= 4
    and 0 <= done <= 4
    and 0 <= age <= 40
    and 1 <= volume_ml <= 12
    and 0 <= steps <= 2

type Hours = Int where -48 <= it <= 96
type Few = Int where 1 <= it <= 4

fn build(samples: [Sample], edit kiln: Kiln, timeline: Timeline) -> List<(Text, Piece)> {
  var pieces = List<(Text, Piece)>(), inside = List<Shell>()
  for i, sample in samples {
    var piece = new_piece(sample.coats, sample.volume_ml)
    days = if sample.steps > 0 { 3 } else { 0 }
    for k in reverse 0..min(sample.done, sample.coats) {
      piece.dip(-(sample.age + 24 * (k + days)) * hour, timeline)
    }

    shell = Shell { piece: "{i}", volume_ml: sample.volume_ml }
    if piece.stage() is :coated and sample.steps == 2 {
      piece.load(-30 * hour, timeline)
      piece.burn_out(-20 * hour)
    } else if piece.stage() is :coated and sample.steps == 1 and kiln.size.holds(inside + [shell]) {
      piece.load(-2 * hour, timeline)
      inside.push(shell)
    }

    pieces.push((shell.piece, piece))
  }

  if not inside.is_empty() {
    kiln.start_burnout(Load { shells: inside, loaded_at: -2 * hour }, busy_from: none)
  }

  pieces
}

test "any plan can be carried out as written, and pours every piece that fits" (
  samples: List<Sample>,
  weather: List<(Hours, Percent)>,
  max_shells: Few,
  burnout_hours: Few,
  sketch: Sketch,
) {
  var timeline = Timeline(), shop = Humidity()
  for (at, percent) in weather.sorted() {
    timeline.set_from(Point { at: at * hour, percent })
    shop.add_reading(Point { at: at * hour, percent })
  }

  var kiln = Kiln(KilnSize { max_shells, volume_ml: 10, burnout_minutes: burnout_hours * 60 })
  listed = build(samples, edit kiln, timeline)
  made = plan(listed, kiln, shop, Calendar(each(none, some(sketch.hours()))), none, 0)

  // Pieces and the kiln refuse any step that's too early, out of order or over capacity.
  var pieces = Map.of_pairs(listed)
  for coating in made.coatings {
    edit piece = pieces.get(coating.piece) else panic("it was listed")
    expect coating.first_coat == piece.dips.size + 1
    for at in coating.dips { piece.dip(at, timeline) }
  }

  if made.firing is some(burnout) { finish(burnout.end, edit kiln, edit pieces) }
  for burnout in made.burnouts {
    expect burnout.start >= 0 and burnout.end == burnout.start + burnout_hours * hour
    for shell in burnout.shells {
      edit piece = pieces.get(shell.piece) else panic("it was listed")
      expect shell.volume_ml == piece.details.volume_ml
      piece.load(burnout.start, timeline)
    }

    // The kiln leaves overlaps to its caller's `busy_from`, so they're ruled out here.
    if kiln.emptied_at is some(emptied_at) { expect burnout.start >= emptied_at }
    kiln.start_burnout(Load { shells: burnout.shells, loaded_at: burnout.start }, busy_from: none)
    finish(burnout.end, edit kiln, edit pieces)
  }

  for i, pour in made.pours {
    expect pour.at >= if i == 0 { 0 } else { made.pours[i - 1].at + 15 * 60 }
    edit piece = pieces.get(pour.piece) else panic("it was listed")
    piece.pour(pour.at)
  }

  for id, piece in pieces {
    expect piece.stage() == if made.without_room.has(id) { Stage.coated } else { Stage.poured }
    if made.without_room.has(id) { expect piece.details.volume_ml > 10 }
  }
}

test "hours that never close give the same plan as none, whatever the clocks do" (
  wet: Wet,
  place: Place,
  max_shells: Few,
) {
  // Each day is two periods that meet at 02:00, and one date is a single period.
  sketch = Sketch {
    place,
    week: List.filled_by(7, day => (day, 0, 5)) + List.filled_by(7, day => (day, 5, 15)),
    dates: [(1, 0, 15)],
  }

  now = sketch.start() + each(0, 24) * hour
  var pieces = List<(Text, Piece)>()
  for i, (volume_ml, quarters, nudge, extra) in wet {
    var piece = new_piece(1 + extra, volume_ml)
    piece.dip(now + quarters * quarter + nudge - 4 * hour, Timeline())
    pieces.push(("{i}", piece))
  }

  kiln = Kiln(KilnSize { max_shells, volume_ml: 20, burnout_minutes: 50 })
  expect plan(pieces, kiln, steady(50), Calendar(sketch.hours()), none, now)
    == plan(pieces, kiln, steady(50), Calendar(none), none, now)
}

test "the largest plan is the same with hours that never close as with none" {
  pieces = List.filled_by(2000, i => ("{i}", new_piece(30, 10)))
  kiln = Kiln(KilnSize { max_shells: 1, volume_ml: 10, burnout_minutes: 30 * 24 * 60 })
  sketch = Sketch { place: :denver_spring, week: List.filled_by(7, day => (day, 0, 15)), dates: [] }
  expect plan(pieces, kiln, steady(50), Calendar(sketch.hours()), none, sketch.start())
    == plan(pieces, kiln, steady(50), Calendar(none), none, sketch.start())
}

fn finish(at: Time, edit kiln: Kiln, edit pieces: Map<Text, Piece>) {
  for shell in kiln.finish_burnout(at, busy_from: none) {
    edit piece = pieces.get(shell.piece) else panic("it was listed")
    piece.burn_out(at)
  }
}
