// Plans the work that's left. A plan is never stored, but made again from what has been recorded,
// so it can't be out of date.
import ./calendar { Calendar }
import ./drying { Time, Timeline }
import ./humidity { Humidity }
import ./kiln { Kiln, KilnSize, Shell }
import ./piece { Piece }

// How many seconds a dry shell may be kept waiting so that others can share its burnout.
const gathering_time = 3600

// How many seconds a pour takes.
const pour_time = 900

// The times of a piece's remaining coats, of which the first is number `first_coat`.
pub data Coating { piece: Text, first_coat: Int, dips: List<Time> }

pub data Burnout { shells: List<Shell>, start: Time, end: Time }
pub data Pour { piece: Text, at: Time }

// `firing` is the burnout that's under way, and `burnouts` are those to come. `without_room` lists
// the pieces that get no burnout, because they're larger than the kiln or its size isn't known.
pub data Plan {
  coatings: List<Coating>,
  firing: Burnout?,
  burnouts: List<Burnout>,
  pours: List<Pour>,
  without_room: List<Text>,
}

// `last_pour` is the time of the latest one that has been recorded.
pub fn plan(
  pieces: [(Text, Piece)],
  kiln: Kiln?,
  humidity: Humidity,
  calendar: Calendar,
  last_pour: Time?,
  now: Time,
) -> Plan {
  // Each piece that has coats left gets all of them, once.
  claim result.coatings.map(coating => coating.piece) == ids_to_coat(pieces)
  claim every coating in result.coatings {
    is_coating_of_a_piece(coating, pieces, humidity, calendar, now)
  }

  // Each piece that fits is in one burnout, with its real volume, and the rest are listed.
  claim is_permutation(shells_in(result.burnouts), shells_to_fire(pieces, kiln))
  claim result.without_room == ids_without_room(pieces, kiln)
  claim every burnout in result.burnouts {
    kiln is some(known) and fits(burnout.shells, known.size)
  }

  claim every burnout in result.burnouts {
    every shell in burnout.shells {
      is_dry_shell(shell.piece, burnout.start, pieces, result.coatings, humidity)
    }
  }

  claim every burnout in result.burnouts { calendar.is_open(burnout.start) }

  // The kiln has one burnout at a time, and none is planned for the past.
  claim result.firing?.shells == kiln?.load?.shells
  claim if result.firing is some(firing) and kiln is some(known) {
    firing.start == known.load?.loaded_at
      and firing.end == max(now, firing.start + known.size.burnout_minutes * 60)
  }

  claim every i, burnout in result.burnouts {
    kiln is some(known)
      and burnout.end == burnout.start + known.size.burnout_minutes * 60
      and burnout.start >= now
      and burnout.start
        >= if i > 0 {
          result.burnouts[i - 1].end
        } else {
          result.firing?.end else known.emptied_at else now
        }
  }

  // Each shell that is or will be burned out gets one pour, after that.
  claim is_permutation(
    ids_of(result.pours),
    ids_of(burned_out(pieces) + coming_out(result.firing, result.burnouts)),
  )
  claim every pour in result.pours {
    is_after_one_of(pour, burned_out(pieces) + coming_out(result.firing, result.burnouts))
  }

  claim every i, pour in result.pours {
    pour.at >= if i == 0 { now } else { result.pours[i - 1].at + 15 * 60 }
  }

  claim every pour in result.pours {
    if last_pour is some(poured_at) { pour.at >= poured_at + 15 * 60 }
  }

  claim every pour in result.pours { calendar.is_open_through(pour.at, pour.at + 15 * 60) }

  Work { coatings, queue, without_room, pourable } =
    work_left(pieces, kiln, humidity, calendar, now)
  var firing: Burnout? = none, burnouts = List<Burnout>()
  if kiln is some(known) {
    firing = under_way(known, now)
    free_at = firing?.end else max(now, known.emptied_at else now)
    burnouts = plan_burnouts(queue, known.size, calendar, free_at)
  }

  first_pour = if last_pour is some(poured_at) { max(now, poured_at + pour_time) } else { now }
  pours = plan_pours(pourable + pours_after_all(firing, burnouts), calendar, first_pour)
  Plan { coatings, firing, burnouts, pours, without_room }
}

data Work {
  coatings: List<Coating>,
  queue: List<Waiting>,
  without_room: List<Text>,
  pourable: List<Pour>,
}

// Plans each piece's dips, and finds what it waits for after them.
fn work_left(
  pieces: [(Text, Piece)],
  kiln: Kiln?,
  humidity: Humidity,
  calendar: Calendar,
  now: Time,
) -> Work {
  claim result.coatings.map(coating => coating.piece) == ids_to_coat(pieces)
  claim result.pourable == burned_out(pieces)
  claim every coating in result.coatings {
    is_coating_of_a_piece(coating, pieces, humidity, calendar, now)
  }

  claim shells_of(result.queue) == shells_to_fire(pieces, kiln)
  claim result.without_room == ids_without_room(pieces, kiln)
  claim every waiting in result.queue {
    every time: Time {
      if time >= now and time >= waiting.dry_at {
        is_dry_shell(waiting.shell.piece, time, pieces, result.coatings, humidity)
      }
    }
  }

  // A shell that's already dry may still wait for others, depending on how long ago it dried.
  timeline = humidity.for_drying(now - gathering_time, Int.max_value())
  var coatings = List<Coating>(), queue = List<Waiting>(), without_room = List<Text>()
  var pourable = List<Pour>()
  for done, (id, piece) in pieces {
    invariant every coating in coatings {
      is_coating_of_a_piece(coating, pieces, humidity, calendar, now)
    }

    invariant coatings.map(coating => coating.piece) == ids_to_coat(pieces[..done])
    invariant pourable == burned_out(pieces[..done])
    invariant shells_of(queue) == shells_to_fire(pieces[..done], kiln)
    invariant without_room == ids_without_room(pieces[..done], kiln)
    invariant every waiting in queue {
      every time: Time {
        if time >= now and time >= waiting.dry_at {
          is_dry_shell(waiting.shell.piece, time, pieces, coatings, humidity)
        }
      }
    }

    match piece.stage() {
      :coating | :coated => {
        dips = plan_dips(piece, timeline, calendar, now, proof_only(humidity))
        last_dip = dips.last() else piece.dips.last() else panic("a piece has at least one coat")
        shell = Shell { piece: id, volume_ml: piece.details.volume_ml }
        if kiln is some(known) and known.size.holds([shell]) {
          dry_at = timeline.dry_at(last_dip)
          prove every time: Time {
            if time >= now and time >= dry_at { humidity.is_dry(last_dip, time) }
          } by {
            drying.stays_dry(timeline, last_dip, dry_at, time)
          }

          queue.push(Waiting { shell, dry_at })
        } else {
          without_room.push(id)
        }

        if not dips.is_empty() {
          coatings.push(Coating { piece: id, first_coat: piece.dips.size + 1, dips })
        }
      }
      :burned_out =>
        pourable.push(Pour { piece: id, at: piece.burned_out_at else panic("it's burned out") })
      :in_kiln | :poured => {}
    }
  }

  Work { coatings, queue, without_room, pourable }
}

// Returns when to put on each remaining coat, which is as soon as the one under it is dry and the
// shop is open.
fn plan_dips(
  piece: Piece,
  timeline: Timeline,
  calendar: Calendar,
  now: Time,
  humidity: ProofOnly<Humidity>,
) -> List<Time> {
  proved require humidity.agrees_on_drying(timeline, now, Int.max_value())
  claim waits_for_each_coat(result, piece, humidity, calendar, now)

  var dips = List<Time>()
  for _ in 0..piece.coats_left() {
    dips.push(next_dip(dips.last() else piece.dips.last(), timeline, calendar, now, humidity))
  }

  dips
}

fn next_dip(
  previous: Time?,
  timeline: Timeline,
  calendar: Calendar,
  now: Time,
  humidity: ProofOnly<Humidity>,
) -> Time {
  proved require humidity.agrees_on_drying(timeline, now, Int.max_value())
  claim is_first_chance(result, previous, humidity, calendar, now)

  dipped_at = previous else return calendar.next_open(now)
  dry_at = timeline.dry_at(dipped_at)
  calendar.next_open(max(dry_at, now))
}

// A burnout that's overdue is taken to end now.
fn under_way(kiln: Kiln, now: Time) -> Burnout? {
  load = try kiln.load
  end = max(now, load.loaded_at + kiln.size.burnout_seconds())
  Burnout { shells: load.shells, start: load.loaded_at, end }
}

data Waiting { shell: Shell, dry_at: Time }

// Each shell in the queue has to fit in the empty kiln.
fn plan_burnouts(
  take queue: List<Waiting>,
  size: KilnSize,
  calendar: Calendar,
  free_at: Time,
) -> List<Burnout> {
  claim every burnout in result { fits(burnout.shells, size) and burnout.start >= free_at }
  claim every burnout in result { burnout.end == burnout.start + size.burnout_minutes * 60 }
  claim every i in 1..result.size { result[i - 1].end <= result[i].start }
  claim is_permutation(shells_in(result), shells_of(old queue))
  claim every burnout in result { waits_for_its_shells(burnout, old queue) }
  claim every burnout in result { calendar.is_open(burnout.start) }

  spec all = queue
  queue.sort_by(waiting => waiting.dry_at)
  var burnouts = List<Burnout>()
  while not queue.is_empty() {
    invariant is_permutation(shells_in(burnouts) + shells_of(queue), shells_of(all))
    invariant every earlier in burnouts {
      fits(earlier.shells, size) and free_at <= earlier.start < earlier.end
    }

    invariant every waiting in queue { all.has(waiting) }

    burnout = next_burnout(edit queue, size, calendar, burnouts.last()?.end else free_at)
    if burnout.shells.is_empty() { panic("the first shell fits in the empty kiln") }
    burnouts.push(burnout)
  }

  burnouts
}

// Takes the shell that dries first from the queue, and after it each other that's dry in time and
// still fits. So small shells can fill the gaps, but can't keep a large one waiting.
fn next_burnout(
  edit queue: List<Waiting>,
  size: KilnSize,
  calendar: Calendar,
  free_at: Time,
) -> Burnout {
  require not queue.is_empty()
  claim fits(result.shells, size) and free_at <= result.start < result.end
  claim result.end == result.start + size.burnout_minutes * 60
  claim is_permutation(result.shells + shells_of(queue), shells_of(old queue))
  claim every waiting in queue { (old queue).has(waiting) }
  claim waits_for_its_shells(result, old queue)
  claim calendar.is_open(result.start)

  earliest_start = calendar.next_open(max(free_at, queue[0].dry_at))
  waits_until = max(earliest_start, queue[0].dry_at + gathering_time)

  // It doesn't wait past the last second of the stretch.
  latest_start = calendar.open_until(earliest_start, waits_until + 1) - 1
  var shells = List<Shell>(), volume = 0, start = earliest_start
  all = replace(edit queue, [])
  for done, waiting in all {
    invariant is_permutation(shells + shells_of(queue), shells_of(all[..done]))

    // The start is put off for each shell that's taken.
    invariant every shell in shells {
      any taken in all { taken.shell == shell and taken.dry_at <= start }
    }

    has_room = shells.size < size.max_shells and volume + waiting.shell.volume_ml <= size.volume_ml
    if has_room and waiting.dry_at <= latest_start {
      volume += waiting.shell.volume_ml
      start = max(start, waiting.dry_at)
      shells.push(waiting.shell)
    } else {
      queue.push(waiting)
    }
  }

  Burnout { shells, start, end: start + size.burnout_seconds() }
}

// Returns the earliest that each shell in these burnouts could be poured.
fn pours_after_all(firing: Burnout?, burnouts: [Burnout]) -> List<Pour> {
  claim result == coming_out(firing, burnouts)

  (firing.map(pours_after) else []) + burnouts.flat_map(pours_after)
}

fn pours_after(burnout: Burnout) -> List<Pour> {
  burnout.shells.map(shell => Pour { piece: shell.piece, at: burnout.end })
}

// Given the earliest that each shell could be poured, puts them off until there's one at a time,
// and each is within one stretch.
fn plan_pours(earliest: [Pour], calendar: Calendar, from: Time) -> List<Pour> {
  claim is_permutation(ids_of(result), ids_of(earliest))
  claim every pour in result { is_after_one_of(pour, earliest) and pour.at >= from }
  claim every i, pour in result {
    pour.at >= if i == 0 { from } else { result[i - 1].at + pour_time }
  }

  claim every pour in result { calendar.is_open_through(pour.at, pour.at + pour_time) }

  in_turn = earliest.sorted_by(pour => pour.at)
  var pours = List<Pour>(), free_at = from
  for done, pour in in_turn {
    invariant ids_of(pours) == ids_of(in_turn[..done])
    invariant free_at == if pours.last() is some(last) { last.at + pour_time } else { from }

    at = calendar.next_open_for(max(free_at, pour.at), pour_time)
    pours.push(Pour { ..pour, at })
    free_at = at + pour_time
  }

  pours
}

// ## What the claims mean

spec fn ids_to_coat(pieces: [(Text, Piece)]) -> [Text] {
  pieces.filter(((_, piece)) => piece.dips.size < piece.details.coats).map(((id, _)) => id)
}

// All of a piece's remaining coats, each as soon as the one under it is dry and the shop is open.
spec fn is_coating_of_a_piece(
  coating: Coating,
  pieces: [(Text, Piece)],
  humidity: Humidity,
  calendar: Calendar,
  now: Int,
) -> Bool {
  any (id, piece) in pieces {
    id == coating.piece
      and coating.first_coat == piece.dips.size + 1
      and waits_for_each_coat(coating.dips, piece, humidity, calendar, now)
  }
}

spec fn waits_for_each_coat(
  dips: [Time],
  piece: Piece,
  humidity: Humidity,
  calendar: Calendar,
  now: Int,
) -> Bool {
  piece.dips.size + dips.size == piece.details.coats and every i, at in dips {
    is_first_chance(
      at,
      if i == 0 { piece.dips.last() } else { some(dips[i - 1]) },
      humidity,
      calendar,
      now,
    )
  }
}

// Whether `at` is the first second, from now on, at which a coat may go on the previous one.
spec fn is_first_chance(
  at: Int,
  previous: Time?,
  humidity: Humidity,
  calendar: Calendar,
  now: Int,
) -> Bool {
  at >= now
    and may_dip(at, previous, humidity, calendar)
    and every earlier in now..at { not may_dip(earlier, previous, humidity, calendar) }
}

spec fn may_dip(at: Int, previous: Time?, humidity: Humidity, calendar: Calendar) -> Bool {
  calendar.is_open(at)
    and if previous is some(dipped_at) { humidity.is_dry(dipped_at, at) } else { true }
}

spec fn shells_to_fire(pieces: [(Text, Piece)], kiln: Kiln?) -> [Shell] {
  pieces
    .filter(((_, piece)) => piece.loaded_at is none and has_room_for(piece, kiln))
    .map(((id, piece)) => Shell { piece: id, volume_ml: piece.details.volume_ml })
}

spec fn ids_without_room(pieces: [(Text, Piece)], kiln: Kiln?) -> [Text] {
  pieces
    .filter(((_, piece)) => piece.loaded_at is none and not has_room_for(piece, kiln))
    .map(((id, _)) => id)
}

spec fn has_room_for(piece: Piece, kiln: Kiln?) -> Bool {
  kiln is some(known) and piece.details.volume_ml <= known.size.volume_ml
}

spec fn shells_in(burnouts: [Burnout]) -> [Shell] { burnouts.flat_map(burnout => burnout.shells) }

spec fn shells_of(queue: [Waiting]) -> [Shell] { queue.map(waiting => waiting.shell) }

spec fn fits(shells: [Shell], size: KilnSize) -> Bool {
  shells.size <= size.max_shells and shells.sum(shell => shell.volume_ml) <= size.volume_ml
}

// Whether the piece's last coat, recorded or planned, is dry at `time`.
spec fn is_dry_shell(
  id: Text,
  time: Int,
  pieces: [(Text, Piece)],
  coatings: [Coating],
  humidity: Humidity,
) -> Bool {
  (any coating in coatings {
    coating.piece == id and is_last_dry(coating.dips, time, humidity)
  })
    or any (other, piece) in pieces {
      other == id
        and piece.dips.size == piece.details.coats
        and is_last_dry(piece.dips, time, humidity)
    }
}

spec fn is_last_dry(dips: [Time], time: Int, humidity: Humidity) -> Bool {
  dips.last() is some(last) and humidity.is_dry(last, time)
}

spec fn waits_for_its_shells(burnout: Burnout, queue: [Waiting]) -> Bool {
  every shell in burnout.shells {
    any waiting in queue { waiting.shell == shell and waiting.dry_at <= burnout.start }
  }
}

// The shells that are waiting to be poured, with when each came out of the kiln.
spec fn burned_out(pieces: [(Text, Piece)]) -> [Pour] {
  pieces
    .filter(((_, piece)) => piece.burned_out_at is not none and piece.poured_at is none)
    .map(((id, piece)) => Pour { piece: id, at: piece.burned_out_at else 0 })
}

// The shells of these burnouts, with when each will come out of the kiln.
spec fn coming_out(firing: Burnout?, burnouts: [Burnout]) -> [Pour] {
  (if firing is some(first) { at_end_of(first) } else { [] })
    + burnouts.flat_map(burnout => at_end_of(burnout))
}

spec fn at_end_of(burnout: Burnout) -> [Pour] {
  burnout.shells.map(shell => Pour { piece: shell.piece, at: burnout.end })
}

spec fn ids_of(pours: [Pour]) -> [Text] { pours.map(pour => pour.piece) }

spec fn is_after_one_of(pour: Pour, earliest: [Pour]) -> Bool {
  any ready in earliest { ready.piece == pour.piece and ready.at <= pour.at }
}
