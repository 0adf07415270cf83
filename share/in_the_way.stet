// Who is in the way of a shutdown, and who would be cut off by one. The server refuses by these
// functions, and the page shows the owner the same teams first.
import ./board_rows { Question, TeamClock }

// The team is silent, and has time left to answer.
pub fn is_awaited(question: Question, now: Moment) -> Bool {
  question.answer is :silent and now < question.answer_date
}

// The team is silent, and its time to answer has run out.
pub fn is_overdue(question: Question, now: Moment) -> Bool {
  question.answer is :silent and not is_awaited(question, now)
}

// Some of a service's registered teams, and some of its silent ones.
pub data Teams { remaining: List<TeamClock>, silent: List<Question> }

pub fn Teams.size(self) -> Int { @remaining.size + @silent.size }

// Each of these is waiting, has notice left or holds the shutdown.
pub fn owed_notice(teams: [TeamClock], questions: [Question], now: Moment) -> Teams {
  Teams {
    remaining: teams.filter(
      team => team.standing is :waiting | :running(_) or team.held_until is not none
    ),
    silent: questions.filter(it => is_awaited(it, now)),
  }
}

// The teams whose time has run out. Once nobody is owed notice, that's each remaining or silent
// one.
pub fn cut_off(teams: [TeamClock], questions: [Question], now: Moment) -> Teams {
  Teams {
    remaining: teams.filter(team => team.standing is :expired(_)),
    silent: questions.filter(it => is_overdue(it, now)),
  }
}

// The ids of the teams that a shutdown would cut off. Its request has to name them.
pub data CutOff { remaining: List<Text>, silent: List<Text> }

pub fn Teams.ids(self) -> CutOff {
  CutOff { remaining: @remaining.map(it => it.id), silent: @silent.map(it => it.id) }
}
