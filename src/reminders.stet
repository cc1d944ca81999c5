// A turn can come days after someone lined up, so they get an email if they don't take it.
import error
import json { Json }
import smtp
import server/backend { User }
import server/jobs
import server/mail
import server/saved_state
import ./mail_settings
import ./state { Cue, Email, State, database }

// Someone who is reading along has this long to sit down before they're sent anything.
const delay = 10m

// A turn comes again whenever a first-timer joins the line and leaves it, which they can do without
// end. So such emails are at least this far apart.
const repeat_delay = 24h

pub fn due_at(cue: Cue) -> Moment {
  usual = cue.ready_at + delay
  last_email = cue.emails.first_where(it => it.person_id == cue.person_id) else return usual
  max(usual, last_email.at + repeat_delay)
}

fn is_willing(db: State, person_id: Text) -> Bool { db.wants_reminders.get(person_id) else true }

export query are_wanted(user: User, db: State) -> Bool { is_willing(db, user.id) }

export mutation set_wanted(user: User, edit db: State, is_wanted: Bool) {
  db.wants_reminders.put(user.id, is_wanted)
}

data Reminder { discussion_id: Text, person_id: Text, ready_at: Moment }
Reminder is Json { is_saved = true }

data Reminders {}

Reminders is jobs.Queue {
  name = "reminders"
  Value = Reminder
}

pub fn add_jobs(edit router: backend.Router) {
  router.background(() => jobs.when_due(database, db => db.cues.times(it => it.reminder), queue))
  router.background(() => Reminders {}.run_calls(database, :one_peer, send))
}

fn queue(edit db: State, edit tx: saved_state.Tx, id: Str) {
  var cue = db.cues.get(id) else panic("a row that's due is there")
  cast_size = db.discussions.get(id)?.floor.have_sat.size else panic("a cue has a discussion")
  cue.is_reminded = true
  cue.emails.retain(it => it.person_id != cue.person_id)
  cue.emails.push(Email { person_id: cue.person_id, at: tx.now, cast_size })
  db.cues.put(id, cue)
  reminder = Reminder { discussion_id: id, person_id: cue.person_id, ready_at: cue.ready_at }
  Reminders {}.add(edit tx, cue.person_id, reminder)
}

// A try may come long after the job was queued, so this looks again at whether it's still wanted.
fn send(job: jobs.Job<Reminder>) {
  title = title_if_due(database.state(), job.value) else return
  member = database.members().get(job.value.person_id) else return
  if member.disabled { return }

  address =
    smtp.Address.parse_international(member.name) else fail jobs.give_up(error.other("bad address"))
  (mailer, site_url) = (mail_settings.mailer(), mail_settings.site_url())
  message = smtp.Mail {
    sender: smtp.Mailbox { name: "Four Chairs", address: mailer.sender },
    to: [smtp.Mailbox { name: "", address }],
    subject: "A chair is ready for you",
    text: message_text(site_url, job.value.discussion_id, title),
  }

  with mail.Transport = mailer.relay {
    jobs.require_sent(mail.try_send(job.idempotency_key, message))
  }
}

fn title_if_due(db: State, reminder: Reminder) -> Text? {
  Reminder { discussion_id: id, person_id, ready_at } = reminder
  cue = try db.cues.get(id)
  if cue.person_id != person_id or cue.ready_at != ready_at { return none }
  if is_willing(db, person_id) { db.discussions.get(id)?.topic.title } else { none }
}

fn message_text(site_url: Href, id: Str, title: Str) -> Text {
  discussion: Href = "{site_url}/discussions/{id}"
  account: Href = "{site_url}/account"
  """
    It's your turn in "{title}". Take your chair soon, or the host may skip you.

    {discussion}

    To stop these emails, go to {account}
    """
}
