// The letters that are waiting to be sent. Each person has at most one for each team and service.
import json { Json }
import server/jobs
import server/saved_state { Tx }
import ./state { State }

// A letter is worded as it's sent, so one that was delayed never gives an outdated deadline.
pub data Letter { user_id: Text, service_id: Text, team_id: Text, news: News = News {} }

pub Letter is Json { is_saved = true }

// Why a letter is sent. The first letters were saved with no news, and were all about the clock. So
// that has to stay the default, and other modules make their news with the functions below.
pub type News {
  pub readonly is_of_clock: Bool = true,
  pub readonly is_of_question: Bool = false,
  pub readonly is_of_hold: Bool = false,
  pub readonly revisions: List<Revision> = [],
  pub readonly swaps: List<Text> = [],
}

pub News is Json

const no_news = News { is_of_clock: false }

// A remaining team's deadline has changed, or the service has been shut down.
pub fn News.of_clock() -> News { News { ..no_news, is_of_clock: true } }

// A silent team is told or reminded of its answer date, or hears of the shutdown. This lapses when
// the team answers.
pub fn News.of_question() -> News { News { ..no_news, is_of_question: true } }

// A remaining team is reminded of its deadline, of the end of its hold, or of both.
pub fn News.of_reminder(of_deadline: Bool, of_hold: Bool) -> News {
  News { ..no_news, is_of_clock: of_deadline, is_of_hold: of_hold }
}

pub fn News.of_revision(capability_id: Text, known_as: Text) -> News {
  News { ..no_news, revisions: [Revision { capability_id, known_as }] }
}

// The capability's replacement has a new name, or was withdrawn.
pub fn News.of_swap(capability_id: Text) -> News { News { ..no_news, swaps: [capability_id] } }

// A capability whose name, description or link has changed, under the name that the team knew.
pub data Revision { capability_id: Text, known_as: Text }

pub data Outbox {}

pub Outbox is jobs.Queue {
  name = "letters"
  Value = Letter
}

// Queues a letter to each of the team's members. `key` has the ids of the service and the team.
pub fn write_to(db: State, edit tx: Tx, key: (Text, Text), news: News) {
  claim db.teams.row(key.1) is some(found) and every id in found.member_ids {
    queue(letter: Letter { user_id: id, service_id: key.0, team_id: key.1, news }) called
  }

  (service_id, team_id) = key
  team = db.teams.get(team_id) else panic("a registration or a question has a team")
  for user_id in team.member_ids {
    queue(edit tx, Letter { user_id, service_id, team_id, news: copy news })
  }
}

// This takes the place of one that's still waiting, and carries its news too.
fn queue(edit tx: Tx, letter: Letter) {
  slot: Text = "{letter.service_id}/{letter.team_id}/{letter.user_id}"
  waiting = Outbox {}.first_for(tx, slot) catch _ { panic("this build can read any saved letter") }
  news = if waiting is some(job) { combined(job.value.news, letter.news) } else { letter.news }
  Outbox {}.remove_for(edit tx, slot)
  Outbox {}.add(edit tx, slot, Letter { ..letter, news })
}

fn combined(earlier: News, later: News) -> News {
  claim result.is_of_clock == (earlier.is_of_clock or later.is_of_clock)
  claim result.is_of_question == (earlier.is_of_question or later.is_of_question)
  claim result.is_of_hold == (earlier.is_of_hold or later.is_of_hold)
  claim every it in earlier.revisions { result.revisions.has(it) }
  claim every it in later.revisions {
    any kept in result.revisions { kept.capability_id == it.capability_id }
  }

  claim every id in earlier.swaps { result.swaps.has(id) }
  claim every id in later.swaps { result.swaps.has(id) }

  fresh = later.revisions.filter(
    it => earlier.revisions.all(was => was.capability_id != it.capability_id)
  )
  News {
    is_of_clock: earlier.is_of_clock or later.is_of_clock,
    is_of_question: earlier.is_of_question or later.is_of_question,
    is_of_hold: earlier.is_of_hold or later.is_of_hold,
    revisions: earlier.revisions + fresh,
    swaps: earlier.swaps + later.swaps.filter(id => not earlier.swaps.has(id)),
  }
}
