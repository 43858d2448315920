// The rows that the server saves. A form shows the message that follows each `where`.
import time
import unicode
import server/store
import ./amendment { Amendment }
import ./motion { Motion, VersionNumber }

pub type UserName = Text
  where not it.is_blank() and it.char_count() <= 100, "Enter a name of up to 100 characters."

// ## Labs

pub type LabName = Text
  where not it.is_blank() and it.char_count() <= 60, "Enter a name of up to 60 characters."

pub type Research = Text where it.char_count() <= 120, "Keep this to 120 characters."

// `retired_on` is the facility's day.
pub data Lab { name: LabName, research: Research, retired_on: time.Date? = none }

pub fn Lab.is_retired(self) -> Bool { @retired_on is not none }

pub data LabIndexes { name: store.Index<Text> }

pub LabIndexes is store.Indexes<Text, Lab> {
  fn add_keys(edit self, _id: Text, lab: Lab) { @name.add_unique(unicode.name_key(lab.name)) }
}

// ## Motions

// Motions and comments are kept for good, and only their author can delete a comment. So each
// person has a daily limit, which is far more than anyone would type.
pub const most_motions_a_day = 20
pub const most_comments_a_day = 100

pub data MotionIndexes { author_and_day: store.Index<(Text, time.Date)> }

pub MotionIndexes is store.Indexes<Int, Motion> {
  fn add_keys(edit self, _number: Int, motion: Motion) {
    @author_and_day.add((motion.proposal.author_id, motion.proposal.opened_on))
  }
}

// ## Amendments

// Each key begins with the motion's number. `unanswered` goes on with the version that it amends.
pub data AmendmentIndexes { lab: store.Index<(Int, Text)>, unanswered: store.Index<(Int, Int)> }

pub AmendmentIndexes is store.Indexes<(Int, Int), Amendment> {
  fn add_keys(edit self, key: (Int, Int), amendment: Amendment) {
    @lab.add((key.0, amendment.lab_id))
    if amendment.answer is none { @unanswered.add((key.0, amendment.base)) }
  }
}

// ## Comments

pub type CommentText = Text
  where not it.is_blank() and it.char_count() <= 5_000, "Write a comment of up to 5,000 characters."

// `lab_id` is none for a manager who isn't in a lab. `version` is the one that it was posted under.
pub data Comment {
  text: CommentText,
  author_id: Text,
  lab_id: Text?,
  written_at: Moment,
  version: VersionNumber = 1,
}

// The day is UTC's, since an index can't go by the facility's time zone.
pub data CommentIndexes { author_and_day: store.Index<(Text, time.Date)> }

pub CommentIndexes is store.Indexes<(Int, Text), Comment> {
  fn add_keys(edit self, _key: (Int, Text), comment: Comment) {
    @author_and_day.add((comment.author_id, time.date(comment.written_at)))
  }
}

// ## Mail that's due later

// Each of these has a table, with the time at which it's due for each motion's number.
pub type LaterMail = start | reminder

// `Tag` gives each table's index a type of its own, so that check can tell that both are run.
pub data DueIndexes<Tag: store.Occasion> { due: store.Due<Tag> }
pub data ForStarts {}
pub data ForReminders {}

pub DueIndexes<Tag: store.Occasion> is store.Indexes<Int, Moment> {
  fn add_keys(edit self, _number: Int, at: Moment) { @due.add(at) }
}
