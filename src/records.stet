// The rows that the server saves. A form shows the message that follows each `where`.
import unicode
import server/private_rows { Private }

pub type UserName = Text
  where not it.is_blank() and it.char_count() <= 100, "Enter a name of up to 100 characters."

pub type Title = Text
  where not it.is_blank() and it.char_count() <= 150, "Enter a question of up to 150 characters."

pub type AnswerText = Text
  where not it.is_blank() and it.char_count() <= 10_000, "Write a reply of up to 10,000 characters."

pub type Note = Text where it.char_count() <= 200, "Keep the note to 200 characters."

pub type Correction = Text
  where not it.is_blank() and it.char_count() <= 1_000,
    "Write a correction of up to 1,000 characters."

pub type Reference = Text
  where not it.is_blank() and it.char_count() <= 500,
    "Enter a link or a reference, of up to 500 characters."

pub type Reason = Text
  where not unicode.trim(it).is_empty() and it.char_count() <= 200,
    "Give a reason, of up to 200 characters."

pub type Topics = List<Text> where it.size <= 6 and it.all(topic => topic.char_count() <= 30)

// An answer's versions are numbered from 1 to `current`.
pub data Answer { title: Title, topics: Topics, current: Int, is_retired: Bool = false }

// An answer's id, and the number of one of its versions.
pub type VersionKey = (Text, Int)

// `note` says what changed since the version before.
pub data Version { text: AnswerText, note: Note, author_id: Text, written_at: Moment }

// Who did something, and when. `at` is only for showing. The order of events goes by `step`, since
// a clock can give two of them the same time, or be set back.
pub data Stamp { user_id: Text, at: Moment, step: Int }

// A maintainer found a version to be misleading. Only `stamp` decides what needs correcting.
pub data Mark {
  correction: Correction,
  stamp: Stamp,
  first_stamp: Stamp? = none,  // This is there once the version has been marked again.
  reworded: Stamp? = none,     // The latest change to the correction's words.
}

// Who gave the correction the words that it has now, and when.
pub fn Mark.worded(self) -> Stamp { @reworded else @first_stamp else @stamp }

// A helper passed a version on to a conversation. Its reference may name a private ticket or
// whoever asked, so only access.stet can look inside that.
pub data Use {
  version: VersionKey,
  conversation_id: Text,
  reference: Private<Reference>,
  stamp: Stamp,
  was_sent: Bool = true,  // This is false once she has struck it out.
} where reference.owner == stamp.user_id

// Someone went back to a conversation. This keeps the corrections as they were worded then.
pub data FollowUp { conversation_id: Text, corrections: List<Text>, stamp: Stamp }

// A maintainer handed a conversation over, or took it back if there's no `taker`.
pub data Handover { taker: Taker?, stamp: Stamp }

// `reference` is the one that the maintainer saw, which is now hers to read too.
pub data Taker { id: Text, reference: Private<Reference> } where reference.owner == id

// A helper asked for cover, or withdrew that if there's no `reason`. A reason's owner is its
// conversation, so only whoever may see that can read it.
pub data Request { reason: Private<Reason>?, stamp: Stamp }
