// The rules on a piece's emails. `State.rules` applies them to every change.
part of state

fn check_email_rules(before: State, after: State, edit tx: Tx) {
  var kept = tx.keeps_rule(
    "no email is begun until a piece is fully coated",
    no_email_until_coated(before, after),
  )
  proved require kept

  kept = tx.keeps_rule(
    "an email that may have arrived is never forgotten",
    emails_are_never_forgotten(before, after),
  )
  proved require kept

  kept = tx.keeps_rule(
    "a correction or a last coat starts the email afresh",
    emails_start_afresh(before, after),
  )
  proved require kept

  // This only holds if the data was right before the change. `State.rules` proves that it stays so.
  tx.guard_rule("no email comes before its milestone", emails_follow_milestones(before, after))
}

fn emails_follow_milestones(before: State, after: State) -> Bool {
  after.pieces.all_changes(before.pieces, (_, _, now) => {
    emails_follow_work(now else return true)
  })
}

// An email that may have arrived stays on the record when the last coat is taken back.
fn emails_follow_work(piece: Piece) -> Bool {
  claim result == match piece.outbox.deliveries.size {
    0 => true
    1 => piece.dips.size == piece.details.coats or piece.outbox.deliveries[0] is not :failed
    2 => piece.burned_out_at is not none
    else => piece.poured_at is not none
  }

  if piece.outbox.deliveries is [:sent | :unconfirmed(_)] { return true }
  begun = Milestone.all.first_items(piece.outbox.deliveries.size)
  begun.all(milestone => piece.has_reached(milestone))
}

spec fn State.emails_are_right(self) -> Bool {
  every id: Text {
    if @pieces.row(id) is some(piece) { emails_follow_work(piece) }
  }
}

// `emails_follow_milestones` lets an email outlast the last coat, so this says when it may be
// begun.
fn no_email_until_coated(before: State, after: State) -> Bool {
  after.pieces.all_changes(before.pieces, (_, was, now) => {
    piece = now else return true
    piece.coats_left() == 0 or begins_no_email(was?.outbox else Outbox(), piece.outbox)
  })
}

// Whether each email in `now` is as it was, or has only been confirmed since.
fn begins_no_email(was: Outbox, now: Outbox) -> Bool {
  every i, delivery in now.deliveries {
    was.deliveries.get(i) is some(earlier)
      and (delivery == earlier or (earlier is :unconfirmed(_) and delivery is :sent))
  }
}

fn emails_are_never_forgotten(before: State, after: State) -> Bool {
  after.pieces.all_changes(before.pieces, (_, was, now) => {
    (some(old_piece), some(piece)) = (was, now) else return true
    keeps_emails(old_piece.outbox, piece.outbox)
  })
}

// Whether `now` rules out a second copy of any email in `was`, and any email going out of order.
fn keeps_emails(was: Outbox, now: Outbox) -> Bool {
  is_undone = now.begins_undone > was.begins_undone
  every i, delivery in was.deliveries {
    now.deliveries.get(i) == delivery or match delivery {
      :sent => false
      :unconfirmed(_) =>
        now.deliveries.get(i) is some(:sent) or (is_undone and i == was.deliveries.size - 1)
      :failed => every j in i..was.deliveries.size { was.deliveries[j] is :failed }
    }
  }
}

fn emails_start_afresh(before: State, after: State) -> Bool {
  after.pieces.all_changes(before.pieces, (_, was, now) => {
    (some(old_piece), some(piece)) = (was, now) else return true
    gets_last_coat = old_piece.coats_left() > 0 and piece.coats_left() == 0
    (piece.details == old_piece.details and not gets_last_coat)
      or piece.outbox.restarts > old_piece.outbox.restarts
  })
}
