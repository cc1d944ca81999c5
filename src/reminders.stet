// A turn can come days after someone lined up, so they get an email if they don't take it, or if
// they're seated by request.
import error
import json { Json }
import smtp
import time
import server/backend { User }
import server/jobs
import server/mail
import server/saved_state
import ../share/direction { isolated }
import ./call_times { Call }
import ./cues
import ./mail_settings
import ./requests
import ./state { Discussion, State, database }

fn is_willing(db: State, person_id: Text) -> Bool { db.wants_reminders.get(person_id) else true }

export query are_wanted(user: User, db: State) -> Bool { is_willing(db, user.id) }

export mutation set_wanted(user: User, edit db: State, is_wanted: Bool) {
  db.wants_reminders.put(user.id, is_wanted)
}

pub fn add_jobs(edit router: backend.Router) {
  router.background(() => jobs.when_due(database, db => db.cues.times(it => it.reminder), queue))
  router.background(() => Reminders {}.run_calls(database, :one_peer, send_reminder))
  router.background(() => Seatings {}.run_calls(database, :one_peer, send_seating))
}

// ## Calls

data Reminder { discussion_id: Text, person_id: Text, ready_at: Moment }
Reminder is Json { is_saved = true }

data Reminders {}

Reminders is jobs.Queue {
  name = "reminders"
  Value = Reminder
}

fn queue(edit db: State, edit tx: saved_state.Tx, id: Str) {
  var cue = db.cues.get(id) else panic("a row that's due is there")
  if cue.call.email_at() <= tx.now and not cue.call.is_reminded {
    remind(edit cue.call, edit tx, id)
  }

  if edit cue.pause is some(pause) and pause.owes_email() { remind(edit pause.call, edit tx, id) }
  db.cues.put(id, cue)
}

fn remind(edit call: Call, edit tx: saved_state.Tx, id: Str) {
  call.is_reminded = true
  reminder = Reminder { discussion_id: id, person_id: call.person_id, ready_at: call.ready_at }
  Reminders {}.add(edit tx, call.person_id, reminder)
}

// A try may come long after the job was queued, so this looks again at whether it's still wanted.
// A call has only this one email, so it's still sent if the call has been paused meanwhile.
fn send_reminder(job: jobs.Job<Reminder>) {
  Reminder { discussion_id: id, person_id, ready_at } = job.value
  call = cues.call_of(database.state().cues.get(id), person_id, Clock.now()) else return
  if call.ready_at != ready_at or requests.has_asked(database.state(), id, person_id) { return }
  length: Text = if call.length is :no_limit {
    "Your call has no time limit."
  } else {
    "Your call lasts {call.length.label}, and then you're out of the line."
  }

  news = """
    It's your turn in "{title(id)}". Take your chair soon, since the host or staff can skip you after your call has run for ten minutes. {length}
    """
  send(job.idempotency_key, person_id, id, "A chair is ready for you", news)
}

// ## Seatings by request

data Seating { discussion_id: Text, person_id: Text, since: Moment }
Seating is Json { is_saved = true }

data Seatings {}

Seatings is jobs.Queue {
  name = "seatings"
  Value = Seating
}

pub fn tell_of_seating(edit tx: saved_state.Tx, id: Text, person_id: Text) {
  Seatings {}.add(edit tx, person_id, Seating { discussion_id: id, person_id, since: tx.now })
}

// An email that was held up isn't sent once the sitting is over.
fn send_seating(job: jobs.Job<Seating>) {
  Seating { discussion_id: id, person_id, since } = job.value
  sitters = discussion(id).floor.sitters
  sitter = sitters.first_where(it => it.person_id == person_id and it.since == since) else return
  if discussion(id).is_closed { return }
  (day, clock) = (time.date(sitter.turn_ends()), time.time_of_day(sitter.turn_ends()))
  news = """
    You have chair {sitter.chair} in "{title(id)}", as you asked. Your day ends at {clock.hour.zero_pad(2)}:{clock.minute.zero_pad(2)} UTC on {day}. You can be replaced after that, or once you've posted twice.
    """
  send(job.idempotency_key, person_id, id, "You have a chair", news)
}

// ## Either email

fn discussion(id: Text) -> Discussion {
  database.state().discussions.get(id) else panic("no discussion is ever removed")
}

fn title(id: Text) -> Text { isolated(discussion(id).topic.title) }

fn send(key: Str, person_id: Text, id: Str, subject: Str, news: Str) {
  member = database.members().get(person_id) else return
  if member.disabled or not is_willing(database.state(), person_id) { return }

  address =
    smtp.Address.parse_international(member.name) else fail jobs.give_up(error.other("bad address"))
  (mailer, site_url) = (mail_settings.mailer(), mail_settings.site_url())
  message = smtp.Mail {
    sender: smtp.Mailbox { name: "Four Chairs", address: mailer.sender },
    to: [smtp.Mailbox { name: "", address }],
    subject,
    text: message_text(site_url, id, news),
  }

  with mail.Transport = mailer.relay { jobs.require_sent(mail.try_send(key, message)) }
}

fn message_text(site_url: Href, id: Str, news: Str) -> Text {
  page: Href = "{site_url}/discussions/{id}"
  account: Href = "{site_url}/account"
  """
    {news}

    {page}

    To stop these emails, go to {account}
    """
}
