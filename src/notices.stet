// Email about motions. Everyone in a lab who can sign in hears when one opens. Its seated labs
// hear when its discussion ends, and one that hasn't voted is reminded two days before it closes.
// Its own lab hears of each amendment.
import error
import json { Json }
import smtp
import time
import server/backend { Now, Tx, User }
import server/jobs
import server/members { Member }
import ./amendment { Amendment }
import ./facility { Deadline, Facility, Start, Timetable }
import ./mail_settings
import ./mail_settings { Mailer }
import ./motion { Motion, Proposal }
import ./records { LaterMail }
import ./state { database, State, Viewer }

const reminder_lead = 48h

type Topic = opening | amendment(id: Int) | start | reminder
Topic is Json

// A job has only ids, so that each try goes by how things stand then.
data Notice { user_id: Text, number: Int, topic: Topic }

Notice is Json {
  is_saved = true
  version = 2

  fn upgrade(take old: NoticeV1) -> Notice {
    topic = if old.is_reminder { Topic.reminder } else { Topic.opening }
    Notice { user_id: old.user_id, number: old.number, topic }
  }
}

data NoticeV1 { user_id: Text, number: Int, is_reminder: Bool }
NoticeV1 is Json

data Notices {}

Notices is jobs.Queue {
  name = "notices"
  Value = Notice
}

export query wants_mail(user: User, db: State) -> Bool { db.wants_mail(user) }

export mutation set_wants_mail(user: User, edit db: State, is_wanted: Bool) {
  db.set_wants_mail(db.viewer(user), is_wanted)
}

// ## Queuing

// Call this in the change that opens the motion.
pub fn announce(edit db: State, edit tx: Tx, number: Int, proposal: Proposal) {
  others = db.mailing_list().filter(user_id => user_id != tx.user_id)
  queue(edit tx, others, number, :opening)

  db.set_mail_time(:start, number, proposal.starts_at)
  reminds_at = proposal.closes_at - reminder_lead
  if reminds_at > (proposal.starts_at else tx.now) {
    db.set_mail_time(:reminder, number, reminds_at)
  }
}

// Call this in the change that saves the amendment, with the people of the proposing lab.
pub fn announce_amendment(edit tx: Tx, user_ids: [Text], number: Int, id: Int) {
  queue(edit tx, user_ids, number, :amendment(id))
}

// Queues that mail for each motion when it's due, until the server stops.
pub fn queue_when_due(mail: LaterMail) {
  topic = if mail is :start { Topic.start } else { Topic.reminder }
  jobs.when_due(
    database,
    db => db.mail_times(mail),
    (db, tx, number) => {
      db.set_mail_time(mail, number, none)
      queue(edit tx, db.mailing_list(), number, topic)
    },
  )
}

// `letter_for` leaves out those whom it doesn't concern.
fn queue(edit tx: Tx, user_ids: [Text], number: Int, topic: Topic) {
  for user_id in user_ids {
    Notices {}.add(edit tx, "motions", Notice { user_id, number, topic })
  }
}

// ## Sending

// Sends what's queued, until the server stops. account_mail.stet logs any wrong setting.
pub fn send_all() {
  (mailer, site_url) = (mail_settings.mailer(), mail_settings.site_url()) catch _ { return }
  Notices {}.run_calls(database, :one_peer, job => send(mailer, site_url, job.value))
}

fn send(mailer: Mailer, site_url: Href, notice: Notice) {
  member = database.members().get(notice.user_id) else return
  letter = letter_for(database.state(), member, notice, Clock.now(), site_url) else return
  address = smtp.Address.parse_international(member.name)
    else fail jobs.give_up(error.other("the address can't be mailed"))
  mailer.send(address, letter.subject, letter.text)
}

// ## What each mail says, and who gets it

data Letter { subject: Text, text: Text }

// How a letter's subject and its text begin.
data Lead { heading: Text, request: Text }

// Returns none if there's nothing to tell that person, as things stand now.
pub fn letter_for(
  db: State,
  member: Member,
  notice: Notice,
  now: Moment,
  site_url: Href,
) -> Letter? {
  reader = try db.recipient(member)
  saved = db.motion(reader, notice.number) catch _ { panic("a motion is never deleted") }
  if saved.outcome(now).is_result() { return none }

  (settings, current) = (db.settings(reader), db.current_content(reader, notice.number, saved))
  var link: Href = "{site_url}/motions/{notice.number}", body: Text = current.wording
  lead = match notice.topic {
    :opening => lead_about_opening(settings, saved, reader, now)
    :start => try lead_about_start(settings, saved, reader, now)
    :reminder => try lead_about_reminder(settings, saved, reader, now)
    :amendment(id) => {
      offered = db.amendment(reader, notice.number, id) catch _ {
        panic("an amendment is never deleted")
      }

      link = "{site_url}/motions/{notice.number}/amendments/{id}"
      body = "{offered.content.title}\n\n{offered.content.wording}"
      try lead_about_amendment(db, saved, offered, reader, now)
    }
  }

  account: Href = "{site_url}/account"
  Letter {
    subject: "{lead.heading}: {on_one_line(current.title)}",
    text: "{lead.request}\n{link}\n\n{body}\n\nTo stop these emails, go to {account}\n",
  }
}

// Every lab hears of a new motion. One that has a vote is asked for it, unless voting is to come.
fn lead_about_opening(settings: Facility, saved: Motion, reader: Viewer, now: Moment) -> Lead {
  if saved.outcome(now) is :in_discussion and saved.proposal.starts_at is some(starts_at) {
    Timetable { lock, start } = settings.timetable(starts_at)
    deadline = settings.deadline(saved.proposal.closes_at)
    return Lead {
      heading: "New motion",
      request: "Every lab can comment, and the wording locks at {describe(lock)}. Voting starts {describe_start(start)}, and runs until {describe(deadline)}.",
    }
  }

  Lead {
    heading: if saved.awaits(reader.lab_id, now) { "Please vote" } else { "New motion" },
    request: describe_voting(settings, saved, reader, now),
  }
}

// The motion's seated labs hear that its discussion has ended.
fn lead_about_start(settings: Facility, saved: Motion, reader: Viewer, now: Moment) -> Lead? {
  if not saved.seats.any(seat => seat.lab_id == reader.lab_id) { return none }

  // It hasn't ended after all, if the clock has been set back since this was queued.
  if saved.outcome(now) is :in_discussion {
    return lead_about_opening(settings, saved, reader, now)
  }

  Lead {
    heading: "Voting has started",
    request: "The wording is final. {describe_voting(settings, saved, reader, now)}",
  }
}

// A seated lab is reminded if it hasn't voted.
fn lead_about_reminder(settings: Facility, saved: Motion, reader: Viewer, now: Moment) -> Lead? {
  if not saved.awaits(reader.lab_id, now) { return none }
  Lead { heading: "Reminder to vote", request: describe_voting(settings, saved, reader, now) }
}

// The proposing lab hears of an amendment that's still waiting for its answer.
fn lead_about_amendment(
  db: State,
  saved: Motion,
  offered: Amendment,
  reader: Viewer,
  now: Moment,
) -> Lead? {
  if reader.answer_refusal(saved, offered, :decline, now) is not none { return none }
  lab = db.lab(reader, offered.lab_id) catch _ { panic("a lab is never deleted") }
  lock = db.settings(reader).timetable(try saved.proposal.starts_at).lock
  Lead {
    heading: "Amendment offered",
    request: "{lab.name} has offered this amendment to your lab's motion. You can answer it until {describe(lock)}.",
  }
}

// ## Phrases

fn describe_voting(settings: Facility, saved: Motion, reader: Viewer, now: Moment) -> Text {
  deadline = describe(settings.deadline(saved.proposal.closes_at))
  if saved.awaits(reader.lab_id, now) {
    "Your lab has a vote on this, until {deadline}."
  } else {
    "Voting runs until {deadline}, and every lab can comment."
  }
}

fn describe(deadline: Deadline) -> Text {
  on_clock = deadline.time else return "the end of {deadline.day}"
  describe_time(on_clock, deadline.day)
}

fn describe_start(start: Start) -> Text {
  on_clock = start.time else return "as {start.day} begins"
  "at {describe_time(on_clock, start.day)}"
}

fn describe_time(on_clock: time.TimeOfDay, day: time.Date) -> Text {
  "{on_clock.hour.zero_pad(2)}:{on_clock.minute.zero_pad(2)} on {day}"
}

// A caller can put a line break in a title, and a subject can't have one.
fn on_one_line(text: Str) -> Text { text.words().list().map(word => Text(word)).join(" ") }
