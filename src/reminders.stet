// A turn can come days after someone lined up, so they get an email if they don't take it.
import error
import json { Json }
import smtp
import server/backend { User }
import server/jobs
import server/mail
import server/saved_state
import ./cues
import ./mail_settings
import ./state { Call, State, database }

fn is_willing(db: State, person_id: Text) -> Bool { db.wants_reminders.get(person_id) else true }

export query are_wanted(user: User, db: State) -> Bool { is_willing(db, user.id) }

export mutation set_wanted(user: User, edit db: State, is_wanted: Bool) {
  db.wants_reminders.put(user.id, is_wanted)
}

data Reminder { discussion_id: Text, person_id: Text, ready_at: Moment }
Reminder is Json { is_saved = true }

data Reminders {}

Reminders is jobs.Queue {
  name = "reminders"
  Value = Reminder
}

pub fn add_jobs(edit router: backend.Router) {
  router.background(() => jobs.when_due(database, db => db.cues.times(it => it.reminder), queue))
  router.background(() => Reminders {}.run_calls(database, :one_peer, send))
}

fn queue(edit db: State, edit tx: saved_state.Tx, id: Str) {
  var cue = db.cues.get(id) else panic("a row that's due is there")
  if cue.call.email_at() <= tx.now and not cue.call.is_reminded {
    remind(edit cue.call, edit tx, id)
  }

  if edit cue.pause is some(pause) and pause.owes_email() { remind(edit pause.call, edit tx, id) }
  db.cues.put(id, cue)
}

fn remind(edit call: Call, edit tx: saved_state.Tx, id: Str) {
  call.is_reminded = true
  reminder = Reminder { discussion_id: id, person_id: call.person_id, ready_at: call.ready_at }
  Reminders {}.add(edit tx, call.person_id, reminder)
}

// A try may come long after the job was queued, so this looks again at whether it's still wanted.
fn send(job: jobs.Job<Reminder>) {
  title = title_if_due(database.state(), job.value, Clock.now()) else return
  member = database.members().get(job.value.person_id) else return
  if member.disabled { return }

  address =
    smtp.Address.parse_international(member.name) else fail jobs.give_up(error.other("bad address"))
  (mailer, site_url) = (mail_settings.mailer(), mail_settings.site_url())
  message = smtp.Mail {
    sender: smtp.Mailbox { name: "Four Chairs", address: mailer.sender },
    to: [smtp.Mailbox { name: "", address }],
    subject: "A chair is ready for you",
    text: message_text(site_url, job.value.discussion_id, title),
  }

  with mail.Transport = mailer.relay {
    jobs.require_sent(mail.try_send(job.idempotency_key, message))
  }
}

// A call has only this one email, so it's still sent if the call has been paused meanwhile.
fn title_if_due(db: State, reminder: Reminder, now: Moment) -> Text? {
  Reminder { discussion_id: id, person_id, ready_at } = reminder
  if cues.call_of(db.cues.get(id), person_id, now)?.ready_at != ready_at { return none }
  if is_willing(db, person_id) { db.discussions.get(id)?.topic.title } else { none }
}

fn message_text(site_url: Href, id: Str, title: Str) -> Text {
  discussion: Href = "{site_url}/discussions/{id}"
  account: Href = "{site_url}/account"
  """
    It's your turn in "{title}". Take your chair soon, since the host or staff can skip you after your call has run for ten minutes.

    {discussion}

    To stop these emails, go to {account}
    """
}
