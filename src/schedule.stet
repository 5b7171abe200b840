// Plans the work that's left. A plan is never stored, but made again from what has been recorded,
// so it can't be out of date.
import ./drying { Time, Timeline }
import ./kiln { Kiln, KilnSize, Shell }
import ./piece { Piece }

// How many seconds a dry shell may be kept waiting so that others can share its burnout.
const gathering_time = 3600

// How many seconds are left between pours.
const pour_time = 900

// The times of a piece's remaining coats, of which the first is number `first_coat`.
pub data Coating { piece: Text, first_coat: Int, dips: List<Time> }

pub data Burnout { shells: List<Shell>, start: Time, end: Time }
pub data Pour { piece: Text, at: Time }

// `firing` is the burnout that's under way, and `burnouts` are those to come. `without_room` lists
// the pieces that get no burnout, because they're larger than the kiln or its size isn't known.
pub data Plan {
  coatings: List<Coating>,
  firing: Burnout?,
  burnouts: List<Burnout>,
  pours: List<Pour>,
  without_room: List<Text>,
}

// `timeline` has to be right from a day before `now`. Any coat older than that is dry.
pub fn plan(pieces: [(Text, Piece)], kiln: Kiln?, timeline: Timeline, now: Time) -> Plan {
  claim every coating in result.coatings {
    any (id, piece) in pieces {
      id == coating.piece and waits_for_each_coat(coating.dips, piece, timeline)
    }
  }

  claim every burnout in result.burnouts {
    kiln is some(known) and fits(burnout.shells, known.size)
  }

  var coatings = List<Coating>(), queue = List<Waiting>(), without_room = List<Text>()
  var pourable = List<Pour>()
  for (id, piece) in pieces {
    match piece.stage() {
      :coating | :coated => {
        dips = plan_dips(piece, timeline, now)
        last_dip = dips.last() else piece.dips.last() else panic("a piece has at least one coat")
        shell = Shell { piece: id, volume_ml: piece.details.volume_ml }
        if kiln is some(known) and known.size.holds([shell]) {
          queue.push(Waiting { shell, dry_at: timeline.dry_at(last_dip) })
        } else {
          without_room.push(id)
        }

        if not dips.is_empty() {
          coatings.push(Coating { piece: id, first_coat: piece.dips.size + 1, dips })
        }
      }
      :burned_out =>
        pourable.push(Pour { piece: id, at: piece.burned_out_at else panic("it's burned out") })
      :in_kiln | :poured => {}
    }
  }

  var firing: Burnout? = none, burnouts = List<Burnout>()
  if kiln is some(known) {
    firing = under_way(known, now)
    burnouts =
      plan_burnouts(queue, known.size, firing?.end else max(now, known.emptied_at else now))
  }

  if firing is some(burnout) { pourable.append(pours_after(burnout)) }
  for burnout in burnouts { pourable.append(pours_after(burnout)) }
  pourable.sort_by(pour => pour.at)
  Plan { coatings, firing, burnouts, pours: plan_pours(pourable, now), without_room }
}

spec fn waits_for_each_coat(dips: [Time], piece: Piece, timeline: Timeline) -> Bool {
  dips.size > 0
    and piece.is_dry(dips[0], timeline)
    and every i in 1..dips.size { timeline.is_dry(dips[i - 1], dips[i]) }
}

// Returns when to put on each remaining coat, which is as soon as the one under it is dry.
fn plan_dips(piece: Piece, timeline: Timeline, now: Time) -> List<Time> {
  claim result.size == piece.coats_left()
  claim every i in 0..result.size {
    is_first_chance(
      result[i],
      if i == 0 { piece.dips.last() } else { some(result[i - 1]) },
      timeline,
      now,
    )
  }

  var dips = List<Time>()
  for _ in 0..piece.coats_left() {
    dips.push(next_dip(dips.last() else piece.dips.last(), timeline, now))
  }

  dips
}

fn next_dip(previous: Time?, timeline: Timeline, now: Time) -> Time {
  claim is_first_chance(result, previous, timeline, now)

  dipped_at = previous else return now
  dry_at = timeline.dry_at(dipped_at)
  max(dry_at, now)
}

// Whether `at` is the first second, from now on, at which the previous coat is dry.
spec fn is_first_chance(at: Int, previous: Time?, timeline: Timeline, now: Int) -> Bool {
  dipped_at = previous else return at == now
  at >= now
    and timeline.is_dry(dipped_at, at)
    and (at == now or not timeline.is_dry(dipped_at, at - 1))
}

// A burnout that's overdue is taken to end now.
fn under_way(kiln: Kiln, now: Time) -> Burnout? {
  load = try kiln.load
  end = max(now, load.loaded_at + kiln.size.burnout_seconds())
  Burnout { shells: load.shells, start: load.loaded_at, end }
}

data Waiting { shell: Shell, dry_at: Time }

// Each shell in the queue has to fit in the empty kiln.
fn plan_burnouts(take queue: List<Waiting>, size: KilnSize, free_at: Time) -> List<Burnout> {
  claim every burnout in result { fits(burnout.shells, size) and burnout.start >= free_at }
  claim every i in 1..result.size { result[i - 1].end <= result[i].start }

  queue.sort_by(waiting => waiting.dry_at)
  var burnouts = List<Burnout>()
  while not queue.is_empty() {
    burnout = next_burnout(edit queue, size, burnouts.last()?.end else free_at)
    if burnout.shells.is_empty() { panic("the first shell fits in the empty kiln") }
    burnouts.push(burnout)
  }

  burnouts
}

// Takes the shell that dries first from the queue, and after it each other that's dry in time and
// still fits. So small shells can fill the gaps, but can't keep a large one waiting.
fn next_burnout(edit queue: List<Waiting>, size: KilnSize, free_at: Time) -> Burnout {
  require not queue.is_empty()
  claim fits(result.shells, size) and free_at <= result.start < result.end

  latest_start = max(free_at, queue[0].dry_at + gathering_time)
  var shells = List<Shell>(), volume = 0, start = free_at
  for waiting in replace(edit queue, []) {
    has_room = shells.size < size.max_shells and volume + waiting.shell.volume_ml <= size.volume_ml
    if has_room and waiting.dry_at <= latest_start {
      volume += waiting.shell.volume_ml
      start = max(start, waiting.dry_at)
      shells.push(waiting.shell)
    } else {
      queue.push(waiting)
    }
  }

  Burnout { shells, start, end: start + size.burnout_seconds() }
}

spec fn fits(shells: [Shell], size: KilnSize) -> Bool {
  shells.size <= size.max_shells and shells.sum(shell => shell.volume_ml) <= size.volume_ml
}

fn pours_after(burnout: Burnout) -> List<Pour> {
  burnout.shells.map(shell => Pour { piece: shell.piece, at: burnout.end })
}

// Given the earliest that each shell could be poured, puts them off until there's one at a time.
fn plan_pours(earliest: [Pour], now: Time) -> List<Pour> {
  var pours = List<Pour>(), free_at = now
  for pour in earliest {
    at = max(free_at, pour.at)
    pours.push(Pour { ..pour, at })
    free_at = at + pour_time
  }

  pours
}
