// The rows that the server saves. A form shows the message that follows each `where`.
import time
import server/store
import ../share/notice { NoticeDays }

// A name goes in the subject of a mail, so it can't have any of ASCII's control characters.
pub type Name = Text
  where not it.is_blank()
      and it.char_count() <= 60
      and it.bytes.all(byte => byte >= ' ' and byte != 127),
    "Enter a name of up to 60 characters, on one line."

pub type Description = Text where it.char_count() <= 500, "Keep this to 500 characters."

pub type Link = Text
  where (it.starts_with("https://") or it.starts_with("http://")) and it.size <= 2_000,
    "Enter an address that begins with https:// or http://."

pub data Team { name: Name, member_ids: List<Text> } where not member_ids.is_empty()

pub data TeamIndexes { member: store.Index<Text> }

pub TeamIndexes is store.Indexes<Text, Team> {
  fn add_keys(edit self, _id: Text, team: Team) {
    for id in team.member_ids { @member.add(id) }
  }
}

// Anyone can choose any name, so a team goes by the confirmed address of whoever asks to join.
pub data JoinRequest { email: Text }

pub data Service {
  owner_team_id: Text,
  name: Name,
  description: Description,
  notice_days: NoticeDays,
  announced_at: Moment,
  shut_down_at: Moment? = none,  // when it was switched off, which may be before that was recorded
}

// A service's board compares each capability with each of a team's ticks, so there can't be many.
pub const most_capabilities = 200

// One thing that a service does. `expected_on` is the owner's guess, and never starts a clock.
pub data Capability {
  name: Name,
  description: Description = "",
  expected_on: time.Date? = none,
  replacement: Replacement? = none,
}

pub data Replacement { name: Name, guide: Link? = none, arrived_at: Moment }

// A team's word on one service. `uses` has the ids of the capabilities that it ticked.
pub data Registration { uses: List<Text>, registered_at: Moment, moved_at: Moment? = none }
  where not uses.is_empty()

// The owner has asked a team whether it uses a service. While the team is registered, that's its
// answer, whatever it said before.
pub data Question { asked_at: Moment, said_no_at: Moment? = none }

// A line of a service's history. `deed` follows the person's name, as in "listed Templates". It
// keeps the names that things had at the time.
pub data Event { at: Moment, actor_id: Text, deed: Text }

// The deadline or answer date that a team was last told, and when to remind it of that or of its
// hold. No decision rests on this.
pub data Told { date: Moment, remind_at: Moment? }

pub Told is store.Row { date as "deadline" }

pub data DeadlineIndexes { reminder: store.Due }

pub DeadlineIndexes is store.Indexes<(Text, Text), Told> {
  fn add_keys(edit self, _key: (Text, Text), told: Told) { @reminder.add(told.remind_at) }
}

// Check can only see that each table's reminders are run if it has its own record of indexes.
pub data AnswerDateIndexes { reminder: store.Due }

pub AnswerDateIndexes is store.Indexes<(Text, Text), Told> {
  fn add_keys(edit self, _key: (Text, Text), told: Told) { @reminder.add(told.remind_at) }
}
