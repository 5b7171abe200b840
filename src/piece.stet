// An artist's piece, and the work that has been done on it.
import error
import json { Json }
import smtp
import unicode
import server/store
import ./drying { Time, Timeline }
import ./outbox { Milestone, Outbox }

pub type Name = Text where is_name(it), "must be one line of 1 to 200 characters"
pub type Address = Text where smtp.Address.parse(it) is not none, "must be an email address"
pub type Coats = Int where 1 <= it <= 30
pub type Milliliters = Int where 1 <= it <= 1_000_000_000

// Names go into emails, so they can't have control characters.
fn is_name(text: Str) -> Bool {
  not text.is_blank() and text.char_count() <= 200 and text.bytes.all(byte => byte >= ' ')
}

// Nor can they have those beyond ASCII's. Stored names may, so `Name` has to go on allowing them.
fn check_new_name(field: Str, name: Name) {
  is_one_line = name.char_list()
    .all(char => unicode.category(char) is not :control | :line_separator | :paragraph_separator)
  _ = error.check_field(field, if is_one_line { some(name) } else { none }, "must be one line")
}

// What staff enter. `volume_ml` is the room that the finished shell takes in the kiln.
pub data Details is Json {
  title: Name,
  artist: Name,
  email: Address,
  coats: Coats,
  volume_ml: Milliliters,
}

pub type Stage = coating | coated | in_kiln | burned_out | poured

pub type Piece {
  pub readonly details: Details,
  pub readonly dips: List<Time> = [],
  pub readonly loaded_at: Time? = none,
  pub readonly burned_out_at: Time? = none,
  pub readonly poured_at: Time? = none,
  pub outbox: Outbox = Outbox(),
}
  claim @dips.size <= @details.coats
  claim if @loaded_at is not none { @dips.size == @details.coats }
  claim if @burned_out_at is some(out) { @loaded_at is some(loaded) and loaded <= out }
  claim if @poured_at is some(poured) { @burned_out_at is some(out) and out <= poured }

pub Piece is store.Row
pub Piece is Equal

pub fn Piece.new(take details: Details) -> Piece {
  check_new_name("title", details.title)
  check_new_name("artist", details.artist)
  Piece { details }
}

pub fn Piece.coats_left(self) -> Int { @details.coats - @dips.size }

pub fn Piece.stage(self) -> Stage {
  // The routes and the rules on the kiln both go by this, so only a claim would notice a slip in
  // it.
  claim (result is :in_kiln) == (@loaded_at is not none and @burned_out_at is none)

  if @poured_at is not none { return :poured }
  if @burned_out_at is not none { return :burned_out }
  if @loaded_at is not none { return :in_kiln }
  if @coats_left() == 0 { :coated } else { :coating }
}

pub fn Piece.is_in_kiln(self, volume_ml: Int, since: Time) -> Bool {
  @stage() is :in_kiln and @details.volume_ml == volume_ml and @loaded_at == since
}

// Returns the start and the end of its burnout, once that has finished.
pub fn Piece.burnout(self) -> (Time, Time)? { (try @loaded_at, try @burned_out_at) }

pub fn Piece.has_reached(self, milestone: Milestone) -> Bool {
  match milestone {
    :coated => @coats_left() == 0
    :burned_out => @burned_out_at is not none
    :poured => @poured_at is not none
  }
}

// Returns the email whose turn it is, if the piece has got that far.
pub fn Piece.email_due(self) -> Milestone? {
  milestone = try @outbox.next()
  if @has_reached(milestone) { milestone } else { none }
}

// Only a dip can finish the coating, and only taking it back can undo that.
pub fn Piece.revise(edit self, take details: Details) {
  claim @stage() == (old self).stage()

  if details.title != @details.title { check_new_name("title", details.title) }
  if details.artist != @details.artist { check_new_name("artist", details.artist) }
  if details.coats != @details.coats {
    if @stage() is not :coating {
      fail error.conflict("it's fully coated", code: "fully_coated")
    }

    if details.coats <= @dips.size {
      fail error.conflict("it already has that many coats", code: "too_few_coats")
    }
  }

  if details.volume_ml != @details.volume_ml { @check_out_of_kiln() }
  if details != @details { @outbox.restart() }
  @details = details
}

// Records the next coat. `timeline` has to be right for a day either side of `at`.
pub fn Piece.dip(edit self, at: Time, timeline: Timeline) {
  claim succeeds == ((old self).coats_left() > 0 and (old self).is_dry(at, timeline))
  claim @dips == if succeeds { old @dips + [at] } else { old @dips }

  if @coats_left() == 0 {
    fail error.conflict("it's fully coated", code: "fully_coated")
  }

  @check_dry(at, timeline)
  @dips.push(at)
  if @coats_left() == 0 { @outbox.restart() }
}

// Forgets the latest dip, which was recorded by mistake. Coats are numbered from 1.
pub fn Piece.take_back_dip(edit self, coat: Int) {
  claim succeeds == (1 <= coat == old @dips.size and old @loaded_at is none)
  claim if succeeds { @dips == (old @dips)[..coat - 1] } else { self == old self }
  claim @details == old @details and @loaded_at == old @loaded_at

  if not (1 <= coat <= @dips.size) { fail error.not_found("that coat isn't recorded") }
  if @stage() is not :coating | :coated {
    fail error.conflict("it's {@stage()}, and has to be coating or coated", code: "wrong_stage")
  }

  if coat != @dips.size {
    fail error.conflict("only its latest coat can be taken back", code: "not_latest")
  }

  _ = @dips.pop()

  // An email that failed was about this dip, so it goes too. One that may have arrived stays on the
  // record, or the artist would get it twice.
  _ = @outbox.drop_failed()
}

// Records that the shell went in the kiln. `timeline` is as for `dip`.
pub fn Piece.load(edit self, at: Time, timeline: Timeline) {
  claim succeeds == ((old self).stage() is :coated and (old self).is_dry(at, timeline))

  @check_stage(:coated)
  @check_dry(at, timeline)
  @loaded_at = at
}

// Forgets that the shell went in the kiln, so that it waits for another burnout.
pub fn Piece.cancel_burnout(edit self) {
  @check_stage(:in_kiln)
  @loaded_at = none
}

pub fn Piece.burn_out(edit self, at: Time) {
  @check_stage(:in_kiln)
  if @loaded_at is some(loaded_at) and at < loaded_at {
    fail error.conflict("that's before it went in the kiln", code: "too_early")
  }

  @burned_out_at = at
}

pub fn Piece.pour(edit self, at: Time) {
  @check_stage(:burned_out)
  if @burned_out_at is some(burned_out_at) and at < burned_out_at {
    fail error.conflict("that's before it was burned out", code: "too_early")
  }

  @poured_at = at
}

pub fn Piece.retry_emails(edit self) {
  if not @outbox.drop_failed() {
    fail error.conflict("no failed email can still go out in order", code: "nothing_to_retry")
  }
}

pub fn Piece.check_out_of_kiln(self) {
  if @stage() is :in_kiln { fail error.conflict("it's in the kiln", code: "in_kiln") }
}

fn Piece.check_stage(self, needed: Stage) {
  if @stage() != needed {
    fail error.conflict("a piece is {@stage()}, and has to be {needed}", code: "wrong_stage")
  }
}

fn Piece.check_dry(self, at: Time, timeline: Timeline) {
  claim succeeds == @is_dry(at, timeline)

  last = @dips.last() else return
  if at < last {
    fail error.conflict("that's before its last coat went on", code: "still_wet")
  }

  dry_at = timeline.dry_at(last)
  if at < dry_at {
    fail error.conflict("a coat is wet until {Moment.from_seconds(dry_at)}", code: "still_wet")
  }
}

pub spec fn Piece.is_dry(self, at: Int, timeline: Timeline) -> Bool {
  if @dips.last() is some(last) { timeline.is_dry(last, at) } else { true }
}
