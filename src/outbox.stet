// The record of one piece's emails, which is what keeps them in order and stops a second copy.
import server/store
import ./drying { Time }

// In the order that they're reached, and told.
pub table Milestone | news: Str {
  coated            | "is fully coated"
  burned_out        | "has been burned out"
  poured            | "has been poured"
}

// - `unconfirmed`: the relay may have it. This is saved before the relay can accept it, so it's
//   what a crash or a lost reply leaves behind, and such an email is never tried again.
// - `failed`: the relay certainly didn't accept it, and we've stopped trying.
pub type Delivery = unconfirmed(since: Time) | sent | failed

// There's a delivery for each milestone that has had its turn, in the milestones' order.
pub type Outbox {
  pub readonly deliveries: List<Delivery> = [],
  // Lets the rules on the data tell an `undo_begin` from an email's record being lost.
  pub readonly begins_undone: Int = 0,
  // Rises whenever the email that's waiting has to start afresh, with three new days.
  pub readonly restarts: Int = 0,
}
  claim @deliveries.size <= 3
  claim every method {
    every i, was in old @deliveries {
      if was is :sent { @deliveries.get(i) == some(was) }
    }
  }
  // An unconfirmed email may have arrived too.
  claim every method except [undo_begin] {
    @begins_undone == old @begins_undone and every i, was in old @deliveries {
      if was is :unconfirmed(_) {
        @deliveries.get(i) is some(now) and (now == was or now is :sent)
      }
    }
  }
  // A failed email never comes back to what's left of an old wait.
  claim every method {
    @restarts >= old @restarts and every i, was in old @deliveries {
      if was is :failed and @deliveries.get(i) != was { @restarts > old @restarts }
    }
  }

pub Outbox is store.Row { begins_undone as "times_taken_back" }
pub Outbox is Equal

pub fn Outbox.new() -> Outbox { Outbox {} }

// Returns the milestone whose turn it is.
pub fn Outbox.next(self) -> Milestone? { Milestone.all.get(@deliveries.size) }

// Returns whether this email may go out, and if so records that it may have.
pub fn Outbox.begin(edit self, milestone: Milestone, now: Time) -> Bool {
  // Neither this email nor a later one has gone out, and each earlier one has had its turn.
  claim result == (old @deliveries.size == Int(milestone))
  claim @deliveries
    == if result { old @deliveries + [Delivery.unconfirmed(now)] } else { old @deliveries }

  if @next() != milestone { return false }
  @deliveries.push(:unconfirmed(now))
  true
}

pub fn Outbox.mark_sent(edit self, milestone: Milestone) {
  claim @deliveries.size == old @deliveries.size

  if @is_awaiting(milestone) { @deliveries[Int(milestone)] = :sent }
}

// Puts the email back to waiting. Call this only if the relay certainly didn't accept it.
pub fn Outbox.undo_begin(edit self, milestone: Milestone) {
  claim self == old self
    or (@deliveries == (old @deliveries)[..Int(milestone)]
      and old @deliveries.size == Int(milestone) + 1
      and @begins_undone == old @begins_undone + 1)

  if @is_awaiting(milestone) {
    _ = @deliveries.pop()
    @begins_undone += 1
  }
}

// Gives up on an email that hasn't gone out, so that the next can have its turn.
pub fn Outbox.mark_failed(edit self, milestone: Milestone) {
  claim @deliveries == old @deliveries or @deliveries == old @deliveries + [Delivery.failed]

  if @next() == milestone { @deliveries.push(:failed) }
}

// Forgets each failed email that can still go out in order, so that it starts afresh once the piece
// is at its milestone. Returns false if there's none.
pub fn Outbox.drop_failed(edit self) -> Bool {
  claim every i, was in old @deliveries {
    if was is not :failed { @deliveries.get(i) == some(was) }
  }

  kept = @deliveries.find_last_where(delivery => delivery is not :failed).map(at => at + 1) else 0
  has_failed = kept < @deliveries.size
  @deliveries.truncate(kept)
  if has_failed { @restart() }
  has_failed
}

pub fn Outbox.restart(edit self) { @restarts += 1 }

fn Outbox.is_awaiting(self, milestone: Milestone) -> Bool {
  @deliveries.size == Int(milestone) + 1 and @deliveries.last() is some(:unconfirmed(_))
}
