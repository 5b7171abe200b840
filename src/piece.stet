// An artist's piece, and the work that has been done on it.
import error
import json { Json }
import smtp
import server/store
import ./drying { Time, Timeline }

pub type Name = Text
  where not it.is_blank() and it.char_count() <= 200, "must have 1 to 200 characters"

pub type Address = Text where smtp.Address.parse(it) is not none, "must be an email address"
pub type Coats = Int where 1 <= it <= 30
pub type Milliliters = Int where 1 <= it <= 1_000_000_000

// What staff enter. `volume_ml` is the room that the finished shell takes in the kiln.
pub data Details is Json {
  title: Name,
  artist: Name,
  email: Address,
  coats: Coats,
  volume_ml: Milliliters,
}

pub type Stage = coating | coated

pub type Piece { pub readonly details: Details, pub readonly dips: List<Time> = [] }
  claim @dips.size <= @details.coats

pub Piece is store.Row
pub Piece is Equal

pub fn Piece.new(take details: Details) -> Piece { Piece { details } }

pub fn Piece.coats_left(self) -> Int { @details.coats - @dips.size }

pub fn Piece.stage(self) -> Stage {
  if @coats_left() > 0 { :coating } else { :coated }
}

// Only a dip can finish the coating, and nothing undoes that, since the artist is told of it.
pub fn Piece.revise(edit self, take details: Details) {
  claim @stage() == (old self).stage()

  if details.coats != @details.coats {
    if @stage() is not :coating {
      fail error.conflict("it's fully coated", code: "fully_coated")
    }

    if details.coats <= @dips.size {
      fail error.conflict("it already has that many coats", code: "too_few_coats")
    }
  }

  @details = details
}

// Records the next coat. `timeline` has to cover the drying of the last one.
pub fn Piece.dip(edit self, at: Time, timeline: Timeline) {
  claim succeeds == ((old self).coats_left() > 0 and (old self).is_dry(at, timeline))
  claim @dips == if succeeds { old @dips + [at] } else { old @dips }

  if @coats_left() == 0 {
    fail error.conflict("it's fully coated", code: "fully_coated")
  }

  @check_dry(at, timeline)
  @dips.push(at)
}

fn Piece.check_dry(self, at: Time, timeline: Timeline) {
  claim succeeds == @is_dry(at, timeline)

  last = @dips.last() else return
  dry_at = timeline.dry_at(last)
  proof drying.stays_dry(timeline, last, dry_at, at)
  proof drying.stays_dry(timeline, last, at, dry_at - 1)
  if at < dry_at {
    fail error.conflict("a coat is wet until {Moment.from_seconds(dry_at)}", code: "still_wet")
  }
}

pub spec fn Piece.is_dry(self, at: Int, timeline: Timeline) -> Bool {
  if @dips.last() is some(last) { timeline.is_dry(last, at) } else { true }
}
