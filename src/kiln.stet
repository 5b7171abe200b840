// The kiln: how much it holds, and what's in it.
import error
import json { Json }
import server/store
import ./drying { Time }
import ./piece { Milliliters }

pub type ShellCount = Int where 1 <= it <= 1_000_000
pub type Minutes = Int where 1 <= it <= 43_200

// The plan gives a burnout `burnout_minutes`. It ends when staff say, once half of that has passed.
pub data KilnSize is Json {
  max_shells: ShellCount,
  volume_ml: Milliliters,
  burnout_minutes: Minutes = 480,
}

pub fn KilnSize.burnout_seconds(self) -> Int { @burnout_minutes * 60 }

pub data Shell { piece: Text, volume_ml: Milliliters }

pub fn KilnSize.holds(self, shells: [Shell]) -> Bool {
  if shells.size > @max_shells { return false }
  shells.sum(shell => shell.volume_ml) <= @volume_ml
}

pub data Load { shells: List<Shell>, loaded_at: Time }

pub type Kiln {
  pub readonly size: KilnSize,
  pub readonly load: Load? = none,
  pub readonly emptied_at: Time? = none,  // the latest end of any burnout, for the plan
}
  claim if @load is some(load) {
    load.shells.size <= @size.max_shells
      and load.shells.sum(shell => shell.volume_ml) <= @size.volume_ml
  }

pub Kiln is store.Row
pub Kiln is Equal

pub fn Kiln.new(size: KilnSize) -> Kiln { Kiln { size } }

pub fn Kiln.resize(edit self, size: KilnSize) {
  if @load is some(load) and not size.holds(load.shells) {
    fail error.conflict("what's in the kiln wouldn't fit", code: "over_capacity")
  }

  @size = size
}

// `busy_from` is the start of the first finished burnout that ends after this load's time.
pub fn Kiln.start_burnout(edit self, take load: Load, busy_from: Time?) {
  claim succeeds
    == (old @load is none
      and (if busy_from is some(start) { load.loaded_at < start } else { true })
      and load.shells.size <= @size.max_shells
      and load.shells.sum(shell => shell.volume_ml) <= @size.volume_ml)

  if @load is not none {
    fail error.conflict("finish or cancel the load that's in the kiln first", code: "kiln_busy")
  }

  if busy_from is some(start) and start <= load.loaded_at {
    fail error.conflict("the kiln has another burnout at that time", code: "kiln_busy")
  }

  if not @size.holds(load.shells) {
    fail error.conflict("that's more than the kiln holds", code: "over_capacity")
  }

  @load = load
}

pub fn Kiln.current_load(self) -> read Load {
  @load else fail error.conflict("the kiln is empty", code: "kiln_empty")
}

// Returns the shells that were burned out. `busy_from` is as for `start_burnout`.
pub fn Kiln.finish_burnout(edit self, at: Time, busy_from: Time?) -> List<Shell> {
  Load { shells, loaded_at } = copy @current_load()
  earliest = loaded_at + @size.burnout_seconds() / 2
  if at < earliest {
    fail error.conflict(
      "the load that's in the kiln can't be finished before {Moment.from_seconds(earliest)}",
      code: "too_early",
    )
  }

  if busy_from is some(start) and start < at {
    fail error.conflict(
      "that's after the next burnout began, at {Moment.from_seconds(start)}",
      code: "kiln_busy",
    )
  }

  @load = none
  @emptied_at = max(at, @emptied_at else at)
  shells
}

// Empties the kiln as if it had never been loaded, and returns the shells.
pub fn Kiln.cancel_burnout(edit self) -> List<Shell> {
  shells = copy @current_load().shells
  @load = none
  shells
}
