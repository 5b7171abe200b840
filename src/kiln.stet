// The kiln: how much it holds, and what's in it.
import error
import json { Json }
import server/store
import ./drying { Time }
import ./piece { Milliliters }

pub type ShellCount = Int where 1 <= it <= 1_000_000
pub type Minutes = Int where 1 <= it <= 43_200

// The plan gives a burnout `burnout_minutes`. It ends when staff say, once half of that has passed.
pub data KilnSize is Json {
  max_shells: ShellCount,
  volume_ml: Milliliters,
  burnout_minutes: Minutes = 480,
}

pub fn KilnSize.burnout_seconds(self) -> Int { @burnout_minutes * 60 }

pub data Shell { piece: Text, volume_ml: Milliliters }

pub fn KilnSize.holds(self, shells: [Shell]) -> Bool {
  if shells.size > @max_shells { return false }
  shells.sum(shell => shell.volume_ml) <= @volume_ml
}

pub data Load { shells: List<Shell>, loaded_at: Time }

pub type Kiln {
  pub readonly size: KilnSize,
  pub readonly load: Load? = none,
  pub readonly emptied_at: Time? = none,
}
  claim if @load is some(load) {
    load.shells.size <= @size.max_shells
      and load.shells.sum(shell => shell.volume_ml) <= @size.volume_ml
  }

pub Kiln is store.Row
pub Kiln is Equal

pub fn Kiln.new(size: KilnSize) -> Kiln { Kiln { size } }

pub fn Kiln.resize(edit self, size: KilnSize) {
  if @load is some(load) and not size.holds(load.shells) {
    fail error.conflict("what's in the kiln wouldn't fit", code: "over_capacity")
  }

  @size = size
}

pub fn Kiln.start_burnout(edit self, take load: Load) {
  claim succeeds
    == (old @load is none
      and (old @emptied_at else load.loaded_at) <= load.loaded_at
      and load.shells.size <= @size.max_shells
      and load.shells.sum(shell => shell.volume_ml) <= @size.volume_ml)

  if @load is not none or (@emptied_at is some(emptied_at) and load.loaded_at < emptied_at) {
    fail error.conflict("the kiln has another burnout at that time", code: "kiln_busy")
  }

  if not @size.holds(load.shells) {
    fail error.conflict("that's more than the kiln holds", code: "over_capacity")
  }

  @load = load
}

// Returns the shells that were burned out.
pub fn Kiln.finish_burnout(edit self, at: Time) -> List<Shell> {
  if @load is some(load) {
    earliest = load.loaded_at + @size.burnout_seconds() / 2
    if at < earliest {
      fail error.conflict(
        "the load that's in the kiln can't be finished before {Moment.from_seconds(earliest)}",
        code: "too_early",
      )
    }
  }

  shells = @cancel_burnout()
  @emptied_at = at
  shells
}

// Empties the kiln as if it had never been loaded, and returns the shells.
pub fn Kiln.cancel_burnout(edit self) -> List<Shell> {
  load = @load.take() else fail error.conflict("the kiln is empty", code: "kiln_empty")
  load.shells
}
