// What the relay does with an email that has been begun. With `silence`, it has taken it.
type Answer = accept | defer | refuse | silence
type Step = send(Milestone, Answer) | give_up(Milestone) | retry

test "whatever is tried, the artist gets each email at most once, and in order" (
  steps: List<Step>,
) {
  var outbox = Outbox(), inbox = List<Int>()
  for step in steps {
    match step {
      :send(milestone, answer) => if outbox.begin(milestone, 0) {
        if answer is :accept | :silence {
          inbox.push(Int(milestone))
        } else {
          outbox.undo_begin(milestone)
        }

        if answer is :accept { outbox.mark_sent(milestone) }
        if answer is :refuse { outbox.mark_failed(milestone) }
      }
      :give_up(milestone) => outbox.mark_failed(milestone)
      :retry => _ = outbox.drop_failed()
    }
  }

  for i in 1..inbox.size { expect inbox[i - 1] < inbox[i] }
}

test "a failed email gets another turn only until a later one has gone out" {
  var outbox = Outbox()
  outbox.mark_failed(:coated)
  outbox.mark_failed(:burned_out)
  expect outbox.drop_failed()
  expect outbox.next() == Milestone.coated

  outbox.mark_failed(:coated)
  expect outbox.begin(:burned_out, 0)
  expect not outbox.drop_failed()
  expect outbox.next() == Milestone.poured
}
