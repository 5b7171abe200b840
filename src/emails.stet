// Emails artists at each milestone.
//
// A piece has at most one job, which sends the email whose turn it is and then adds the next job.
// The email is recorded as unconfirmed just before the relay can accept it, and is tried again only
// if the relay certainly didn't. So a crash may lose an email, but can't repeat one.
import json { Json }
import settings
import smtp
import server/jobs
import server/mail
import server/rules
import server/saved_state { Tx }
import ./outbox { Milestone, Outbox }
import ./piece { Details }
import ./state { database, State }

pub type Mailer { relay: mail.Relay, sender: smtp.Address }

pub fn Mailer.from_settings() -> Mailer {
  sender = settings.parsed("MAIL_FROM", smtp.Address.parse, "an email address")
    else fail settings.invalid("MAIL_FROM", "it isn't set")
  var relay = mail.relay("SMTP")
  if settings.has("SMTP_LOGIN") { relay = relay.with_login_from_env("SMTP_LOGIN") }
  Mailer { relay, sender }
}

// One email's wait for the relay. The queue's three days belong to a job, so each turn has its own,
// and a job is wanted only while it holds the piece's `current_turn`. Otherwise it makes way for
// the next.
data Turn { piece: Text, milestone: Milestone?, restarts: Int = 0 }
Turn is Json { is_saved = true }

fn current_turn(state: State, id: Str) -> Turn? {
  piece = try state.pieces.get(id)
  Turn { piece: id, milestone: try piece.email_due(), restarts: piece.outbox.restarts }
}

// A job's owner is the piece's id.
data Emails {}

Emails is jobs.Queue {
  name = "emails"
  Value = Turn

  // An older release's job holds just the id. It may have served several turns, so it's read as one
  // that's over, with no milestone.
  fn read(saved: jobs.SavedJson) -> Turn {
    if saved.text().starts_with("\{") { return saved.read<Turn>() }
    Turn { piece: saved.text(), milestone: none }
  }
}

// Call this in each change that may begin or end an email's turn.
pub fn queue(state: State, edit tx: Tx, id: Str) {
  due = current_turn(state, id)
  match Emails {}.first_for(tx, id) {
    // This ends the job now. Removing it instead would lose the outcome of a try that's under way.
    some(job) => if due != job.value { Emails {}.retry_now_for(edit tx, id) }
    none => if due is some(turn) { Emails {}.add(edit tx, id, turn) }
  }
}

pub fn Mailer.run(self) {
  options = jobs.Options { try_timeout: mail.try_timeout }
  Emails {}.run(database, :one_peer, job => @send_next(job), save, options)
}

type Attempt = sent(Milestone) | failed(Milestone) | nothing_to_record

fn Mailer.send_next(self, job: jobs.Job<Turn>) -> Attempt {
  // An email is only offered again if the relay certainly didn't accept it.
  claim before undo_begin(_, _) {
    last mail.try_send_smtp_if returned :give_up(_, _) | :retry(_) | :busy(_)
  }

  // The email that's put back to waiting is the one that this try began, and not an earlier one.
  claim before undo_begin(piece_id, undone) {
    any begin(begun_id, begun, _) returned true { begun_id == piece_id and begun == undone }
  }

  // The email that's saved as unconfirmed is the one that the relay is given.
  claim before mail.try_send_smtp_if(_, _, given) {
    any message returned written { written == given }
  }

  claim before begin(piece_id, begun, checked) {
    piece_id == job.value.piece
      and every message(_, news, source) returned _ { news == begun and source == checked }
  }

  claim mail.try_send_smtp_if.calls.size <= 1
  claim if succeeds and result is :sent(_) { mail.try_send_smtp_if returned :done(_) }

  // An email that's only put off doesn't fail until its job has had three days.
  claim if succeeds and result is :failed(failed) {
    failed == job.value.milestone
      and (job.is_last_try or mail.try_send_smtp_if returned :give_up(_, _))
  }

  id = job.value.piece
  piece = database.state().pieces.get(id) else return :nothing_to_record
  milestone = job.value.milestone else return :nothing_to_record
  if current_turn(database.state(), id) != job.value { return :nothing_to_record }

  // A slow relay may still be working on an email that it never confirmed. Don't overtake that.
  if piece.outbox.deliveries.last() is some(:unconfirmed(since)) {
    wait = Moment.from_seconds(since) + mail.try_timeout - Clock.now()
    if wait > 0s { fail jobs.again_in(wait) }
  }

  var has_begun = false
  details = piece.details
  email = message(@sender, milestone, details)
  verdict = mail.try_send_smtp_if(@relay, "{id}-{milestone}", email, confirm: () => {
    // The relay can't accept an email until it has been saved as unconfirmed.
    claim if succeeds and result { begin(milestone: milestone, details: details) returned true }

    has_begun = begin(id, milestone, details)
    has_begun
  })

  match verdict {
    :done(_) => return :sent(milestone)
    :outcome_unknown(_) => return :nothing_to_record
    :give_up(_, _) | :retry(_) | :busy(_) => if has_begun { undo_begin(id, milestone) }
  }

  // If the turn ended during this try, the refusal counts for nothing.
  if current_turn(database.state(), id) != job.value { return :nothing_to_record }
  if verdict is not :give_up(_, _) and not job.is_last_try { jobs.require_sent(verdict) }
  :failed(milestone)
}

// Returns whether an email that was written from this milestone and these details may go out, which
// it may if it's still due and still true. The job's turn doesn't matter here, since that only says
// whose three days are running. If a last coat is taken back and recorded afresh during a try, the
// turn is over, but the email that the relay is about to get is right.
fn begin(id: Str, milestone: Milestone, details: Details) -> Bool {
  database.change(rules.no_caller(), (state, tx) => {
    claim if result {
      (old state).pieces.row(id)?.outbox.deliveries.size == Int(milestone)
        and state.pieces.row(id)?.outbox.deliveries.get(Int(milestone)) is some(:unconfirmed(_))
    }

    var piece = state.pieces.get(id) else return false
    if piece.email_due() != milestone or piece.details != details { return false }
    if not piece.outbox.begin(milestone, tx.now.seconds()) { return false }
    state.pieces.put(id, piece)
    true
  })
}

fn undo_begin(id: Str, milestone: Milestone) {
  database.change(rules.no_caller(), (state, _) => {
    // No other email's record changes.
    claim every other: Text {
      was = (old state).pieces.row(other)?.outbox
      state.pieces.row(other)?.outbox == was
        or (other == id and was?.deliveries.size == Int(milestone) + 1)
    }

    edit_outbox(edit state, id, outbox => outbox.undo_begin(milestone))
  })
}

fn save(edit state: State, edit tx: Tx, turn: Turn, attempt: Attempt) {
  claim if attempt is not :failed(_) { Outbox.mark_failed never called }

  // A job fails no email that has started afresh since the job was added.
  claim if succeeds and attempt is :failed(_) {
    was = (old state).pieces.row(turn.piece)?.outbox
    was?.restarts == turn.restarts or state.pieces.row(turn.piece)?.outbox == was
  }

  id = turn.piece
  match attempt {
    :sent(milestone) => edit_outbox(edit state, id, outbox => outbox.mark_sent(milestone))
    :failed(milestone) => if current_turn(state, id) == turn {
      edit_outbox(edit state, id, outbox => outbox.mark_failed(milestone))
      tx.log_after_commit("gave up on the {milestone} email for piece {id}")
    }
    :nothing_to_record => {}
  }

  if current_turn(state, id) is some(next) { Emails {}.add(edit tx, id, next) }
}

// Does nothing if the piece was removed while its email was being sent.
fn edit_outbox(edit state: State, id: Str, change: fn(edit Outbox)) {
  _ = state.pieces.update(id, piece => change(edit piece.outbox))
}

fn message(sender: smtp.Address, milestone: Milestone, details: Details) -> smtp.Mail {
  address = smtp.Address.parse(details.email) else panic("a stored address is valid")
  smtp.Mail {
    sender: smtp.Mailbox { name: "", address: sender },
    to: [smtp.Mailbox { name: details.artist, address }],
    subject: "\"{details.title}\" {milestone.news}",
    text: "Dear {details.artist},\n\nYour piece \"{details.title}\" {milestone.news}. {what_follows(milestone)}\n",
  }
}

table what_follows(milestone: Milestone) -> Str {
  :coated     => "Once its shell is dry, it goes in the kiln."
  :burned_out => "The wax is gone, and the shell is ready for the bronze."
  :poured     => "It's now cast in bronze."
}
