// The rules that every change to the stored data has to pass. Each is a sentence, which the log
// gives if the rule is broken, and a function that says whether it holds.
//
// Most use `keeps_rule`, which checks the rule on each change, and `proved require`, which proves
// that no route or job can break it, whatever data is stored. Three rules on the kiln and the
// emails can only be proved of data that was right before the change. So they use `guard_rule`,
// which just checks, and `State.rules` proves that right data stays right.
part of state

pub State is saved_state.Stored {
  keeps_jobs = true

  fn add_to_change(_before: State, edit after: State, edit _tx: Tx) { after.revision += 1 }

  fn rules(before: State, after: State, edit tx: Tx) {
    // A new table won't compile until it's listed here. Give it a rule if it needs one.
    State { pieces: _, humidity: _, kiln: _, working_hours: _, revision: _ } = after

    check_work_rules(before, after, edit tx)
    check_kiln_rules(before, after, edit tx)
    check_email_rules(before, after, edit tx)

    // Right data stays right. Only the tests that break a rule on purpose skip
    // a proof, as package.stet ensures, and `keeps_rule` allows for them by itself.
    if not tx.skips_proof {
      proved require if before.kiln_is_right() { after.kiln_is_right() }
      proved require if before.kiln_is_right() and before.burnouts_are_apart() {
        after.burnouts_are_apart()
      }

      proved require if before.emails_are_right() { after.emails_are_right() }
    }

    // A request may break this rule, so it has a message and no proof. It bounds the work of
    // planning, and the size of the board.
    tx.guard_rule(
      "at most 2,000 pieces are waiting to be poured",
      after.pieces.size() - after.count_at(:poured) <= 2000,
      message: "There are already 2,000 pieces in the shop.",
    )
  }
}

// The data starts out right, for the three proofs that suppose it.
pub proof fn a_new_state_is_right() {
  claim State {}.kiln_is_right() and State {}.emails_are_right() and State {}.burnouts_are_apart()
}
