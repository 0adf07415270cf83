// Reads the mail that people in a scene have been sent.
import server/scenarios { Checkpoint, last_as_reply, wait }

// Returns the whole text of each letter, once the outbox has had time to empty.
pub fn letters_to(name: Str, since: Checkpoint) -> List<Text> {
  wait(20s)
  since.outgoing_calls("MAIL {name}@example.com").map(mail => Text(last_as_reply([mail]).body))
}

// A letter's first line is its subject, with a full stop.
pub fn subjects(letters: [Text]) -> List<Text> { letters.map(letter => Text(letter.lines()[0])) }

pub fn subjects_to(name: Str, since: Checkpoint) -> List<Text> { subjects(letters_to(name, since)) }
