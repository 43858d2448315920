// The rows that the server saves. A form shows the message that follows each `where`.
import unicode
import server/store

pub type UserName = Text
  where not it.is_blank() and it.char_count() <= 100, "Enter a name of up to 100 characters."

// ## Labs

pub type LabName = Text
  where not it.is_blank() and it.char_count() <= 60, "Enter a name of up to 60 characters."

pub type Research = Text where it.char_count() <= 120, "Keep this to 120 characters."

pub data Lab { name: LabName, research: Research }

pub data LabIndexes { name: store.Index<Text> }

pub LabIndexes is store.Indexes<Text, Lab> {
  fn add_keys(edit self, _id: Text, lab: Lab) { @name.add_unique(unicode.name_key(lab.name)) }
}

// ## Comments

pub type CommentText = Text
  where not it.is_blank() and it.char_count() <= 5_000, "Write a comment of up to 5,000 characters."

// `lab_id` is none for a manager who isn't in a lab.
pub data Comment { text: CommentText, author_id: Text, lab_id: Text?, written_at: Moment }

// ## Reminders

pub data ReminderIndexes { due: store.Due }

pub ReminderIndexes is store.Indexes<Int, Moment> {
  fn add_keys(edit self, _number: Int, at: Moment) { @due.add(at) }
}
