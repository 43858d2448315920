// Email about motions. Everyone in a lab who can sign in hears when one opens, and a seated lab
// that hasn't voted is reminded two days before it closes.
import error
import json { Json }
import smtp
import server/backend { Now, Tx, User }
import server/jobs
import server/mail
import server/members { Member }
import ./facility { Deadline }
import ./mail_settings
import ./mail_settings { Mailer }
import ./motion { Motion }
import ./state { database, State }

const reminder_lead = 48h

// A job has only ids, so that each try goes by how things stand then.
data Notice { user_id: Text, number: Int, is_reminder: Bool }
Notice is Json { is_saved = true }

data Notices {}

Notices is jobs.Queue {
  name = "notices"
  Value = Notice
}

export query wants_mail(user: User, db: State) -> Bool { db.wants_mail(user) }

export mutation set_wants_mail(user: User, edit db: State, is_wanted: Bool) {
  db.set_wants_mail(db.viewer(user), is_wanted)
}

// Call this in the change that opens the motion.
pub fn announce(edit db: State, edit tx: Tx, number: Int, closes_at: Moment) {
  for user_id in db.mailing_list() {
    if user_id == tx.user_id { continue }
    Notices {}.add(edit tx, "motions", Notice { user_id, number, is_reminder: false })
  }

  if closes_at - reminder_lead > tx.now { db.set_reminder(number, closes_at - reminder_lead) }
}

// Queues each reminder when it's due, until the server stops.
pub fn queue_reminders() { jobs.when_due(database, db => db.reminder_times(), remind) }

fn remind(edit db: State, edit tx: Tx, number: Int) {
  db.set_reminder(number, none)
  for user_id in db.mailing_list() {
    Notices {}.add(edit tx, "motions", Notice { user_id, number, is_reminder: true })
  }
}

// Sends what's queued, until the server stops. account_mail.stet logs any wrong setting.
pub fn send_all() {
  (mailer, site_url) = (mail_settings.mailer(), mail_settings.site_url()) catch _ { return }
  Notices {}.run_calls(database, :one_peer, job => send(mailer, site_url, job.value))
}

fn send(mailer: Mailer, site_url: Href, notice: Notice) {
  member = database.members().get(notice.user_id) else return
  letter = letter_for(database.state(), member, notice, Clock.now(), site_url) else return
  address = smtp.Address.parse_international(member.name)
    else fail jobs.give_up(error.other("the address can't be mailed"))
  message = smtp.Mail {
    sender: smtp.Mailbox { name: "", address: mailer.sender },
    to: [smtp.Mailbox { name: "", address }],
    subject: letter.subject,
    text: letter.text,
  }

  with mail.Transport = mailer.relay { jobs.require_sent(mail.try_send("", message)) }
}

data Letter { subject: Text, text: Text }

// Returns none if there's no longer anything to tell that person.
pub fn letter_for(
  db: State,
  member: Member,
  notice: Notice,
  now: Moment,
  site_url: Href,
) -> Letter? {
  reader = try db.recipient(member)
  saved = db.motion(reader, notice.number) catch _ { panic("a motion is never deleted") }
  owes_vote = saved.awaits(reader.lab_id, now)
  if saved.outcome(now) is not :open or (notice.is_reminder and not owes_vote) { return none }

  proposal = saved.proposal
  heading = if notice.is_reminder {
    "Reminder to vote"
  } else if owes_vote {
    "Please vote"
  } else {
    "New motion"
  }

  deadline = describe(db.settings(reader).deadline(proposal.closes_at))
  request = if owes_vote {
    "Your lab has a vote on this, until {deadline}."
  } else {
    "Voting runs until {deadline}, and every lab can comment."
  }

  (link, account): (Href, Href) = ("{site_url}/motions/{notice.number}", "{site_url}/account")
  Letter {
    subject: "{heading}: {on_one_line(proposal.title)}",
    text: "{request}\n{link}\n\n{proposal.wording}\n\nTo stop these emails, go to {account}\n",
  }
}

fn describe(deadline: Deadline) -> Text {
  on_clock = deadline.time else return "the end of {deadline.day}"
  "{on_clock.hour.zero_pad(2)}:{on_clock.minute.zero_pad(2)} on {deadline.day}"
}

// A caller can put a line break in a title, and a subject can't have one.
fn on_one_line(text: Str) -> Text { text.words().list().map(word => Text(word)).join(" ") }
