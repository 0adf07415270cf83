// A team's row on a service's screen: its clock if it has registered, and its question if it was
// asked. These are shared so that the server and the page can judge them by the same functions.
import ./notice { Standing }

// `uses` and `waiting_for` have the names of capabilities. `held_until` is the team's answer date,
// while that holds the shutdown past its deadline.
pub data TeamClock {
  key id: Text,
  name: Text,
  is_mine: Bool,
  registration: Registration,
  registered_at: Moment,
  standing: Standing,
  held_until: Moment?,
  uses: List<Text>,
  waiting_for: List<Text>,
}

// `uses` has the ids of capabilities.
pub data Registration { service_id: Text, team_id: Text, uses: List<Text>, moved_at: Moment? }

// Each answer has the time that it was given.
pub type Answer = silent | registered(Moment) | moved(Moment) | said_no(Moment)

// A team that was asked. `id` and `name` are the team's.
pub data Question {
  key id: Text,
  name: Text,
  is_mine: Bool,
  asked_at: Moment,
  answer_date: Moment,
  answer: Answer,
}
