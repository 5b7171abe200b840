// An artist's piece, and the work that has been done on it.
import json { Json }
import smtp
import server/store

pub type Name = Text
  where not it.is_blank() and it.char_count() <= 200, "must have 1 to 200 characters"

pub type Address = Text where smtp.Address.parse(it) is not none, "must be an email address"
pub type Coats = Int where 1 <= it <= 30
pub type Milliliters = Int where 1 <= it <= 1_000_000_000

// What staff enter. `volume_ml` is the room that the finished shell takes in the kiln.
pub data Details is Json {
  title: Name,
  artist: Name,
  email: Address,
  coats: Coats,
  volume_ml: Milliliters,
}

pub type Piece { pub readonly details: Details }
pub Piece is store.Row
pub Piece is Equal

pub fn Piece.new(take details: Details) -> Piece { Piece { details } }

pub fn Piece.revise(edit self, take details: Details) { @details = details }
