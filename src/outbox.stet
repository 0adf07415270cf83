// The letters that are waiting to be sent. Each person has at most one for each team and service.
import json { Json }
import server/jobs
import server/saved_state { Tx }
import ./state { State }

// A letter is worded as it's sent, so one that was delayed never gives an outdated deadline.
pub data Letter { user_id: Text, service_id: Text, team_id: Text, news: News = News {} }

pub Letter is Json { is_saved = true }

// Why a letter is sent. News of the clock is a change of deadline, a reminder or the shutdown.
// News of a question is the same for an answer date, and lapses when the team answers. News of a
// hold is a reminder of that date once the team has registered. `swaps` has the ids of capabilities
// whose replacements have new names, or were withdrawn.
pub data News {
  is_of_clock: Bool = true,
  is_of_question: Bool = false,
  is_of_hold: Bool = false,
  revisions: List<Revision> = [],
  swaps: List<Text> = [],
}

// A capability whose name, description or link has changed, under the name that the team knew.
pub data Revision { capability_id: Text, known_as: Text }

pub data Outbox {}

pub Outbox is jobs.Queue {
  name = "letters"
  Value = Letter
}

// Queues a letter to each of the team's members. `key` has the ids of the service and the team.
pub fn write_to(db: State, edit tx: Tx, key: (Text, Text), news: News) {
  claim db.teams.row(key.1) is some(found) and every id in found.member_ids {
    queue(letter: Letter { user_id: id, service_id: key.0, team_id: key.1, news }) called
  }

  (service_id, team_id) = key
  team = db.teams.get(team_id) else panic("a registration or a question has a team")
  for user_id in team.member_ids {
    queue(edit tx, Letter { user_id, service_id, team_id, news: copy news })
  }
}

// This takes the place of one that's still waiting, and carries its news too.
fn queue(edit tx: Tx, letter: Letter) {
  slot: Text = "{letter.service_id}/{letter.team_id}/{letter.user_id}"
  waiting = Outbox {}.first_for(tx, slot) catch _ { panic("this build can read any saved letter") }
  news = if waiting is some(job) { combined(job.value.news, letter.news) } else { letter.news }
  Outbox {}.remove_for(edit tx, slot)
  Outbox {}.add(edit tx, slot, Letter { ..letter, news })
}

fn combined(earlier: News, later: News) -> News {
  claim result.is_of_clock == (earlier.is_of_clock or later.is_of_clock)
  claim result.is_of_question == (earlier.is_of_question or later.is_of_question)
  claim result.is_of_hold == (earlier.is_of_hold or later.is_of_hold)
  claim every it in earlier.revisions { result.revisions.has(it) }
  claim every it in later.revisions {
    any kept in result.revisions { kept.capability_id == it.capability_id }
  }

  claim every id in earlier.swaps { result.swaps.has(id) }
  claim every id in later.swaps { result.swaps.has(id) }

  fresh = later.revisions.filter(
    it => earlier.revisions.all(was => was.capability_id != it.capability_id)
  )
  News {
    is_of_clock: earlier.is_of_clock or later.is_of_clock,
    is_of_question: earlier.is_of_question or later.is_of_question,
    is_of_hold: earlier.is_of_hold or later.is_of_hold,
    revisions: earlier.revisions + fresh,
    swaps: earlier.swaps + later.swaps.filter(id => not earlier.swaps.has(id)),
  }
}
