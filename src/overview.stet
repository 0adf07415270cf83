// The first screen: what needs this user's attention, and how far along each service is.
import server/backend { Now, User }
import ../share/board_rows { Question, TeamClock }
import ../share/notice { Outlook }
import ./access
import ./board { Holdup, TeamName }
import ./clocks
import ./membership
import ./names
import ./promises
import ./questions
import ./rows { Service }
import ./state { State }

// `questions` and `clocks` are those of the user's teams that have yet to answer or to move. `owed`
// has the replacements that other teams are waiting for from theirs.
pub data Overview {
  now: Moment,
  my_teams: List<MyTeam>,
  questions: List<MyQuestion>,
  clocks: List<MyClock>,
  owed: List<Owed>,
  services: List<Progress>,
}

pub data MyTeam { team: TeamName, asking_to_join: Int }
pub data MyQuestion { service_id: Text, service: Text, owner: Text, question: Question }
pub data MyClock { service: Text, clock: TeamClock }
pub data Owed { service: Text, holdup: Holdup }

pub data Progress {
  key id: Text,
  name: Text,
  owner: Text,
  notice_days: Int,
  outlook: Outlook,
  shut_down_at: Moment?,
  team_count: Int,
  moved_count: Int,
  waiting_count: Int,
  silent_count: Int,
}

export query mine(user: User, db: State, now: Now) -> Overview {
  claim if succeeds {
    every it in result.services { promises.is_progress(db, now, it) }
  }

  claim if succeeds {
    result.services.size == db.services.count_in(:all) and every id: Text {
      if db.services.row(id) is not none {
        any it in result.services { it.id == id }
      }
    }
  }

  // Everyone loads this screen, so it mustn't pay for the whole board of someone else's service.
  claim before board.board(_, _, id, _) {
    db.services.row(id) is some(saved) and db.is_member(saved.owner_team_id, user.id)
  }

  services = access.services(db, user)
  open = services.filter(((_, saved)) => saved.shut_down_at is none)
  Overview {
    now,
    my_teams: my_teams(db, user),
    questions: open
      .flat_map(((id, saved)) => my_questions(db, user, id, saved))
      .sorted_by(it => (it.question.answer_date, names.sort_key(it.question.name))),
    clocks: open
      .flat_map(((id, saved)) => my_clocks(db, user, id, saved, now))
      .sorted_by(it => board.urgency(it.clock.standing)),
    owed: open
      .flat_map(((id, saved)) => owed(db, user, id, saved, now))
      .sorted_by(it => -it.holdup.holds.size),
    services: services
      .map(((id, saved)) => progress(db, user, id, saved, now))
      .sorted_by(it => (it.shut_down_at is not none, names.sort_key(it.name))),
  }
}

fn my_teams(db: State, user: User) -> List<MyTeam> {
  access.own_teams(db, user).map(((id, team)) => MyTeam {
    team: TeamName { id, name: team.name },
    asking_to_join: membership.applicants(db, user, id).size,
  })
}

fn my_questions(db: State, user: User, id: Str, saved: Service) -> List<MyQuestion> {
  owner = access.team(db, user, saved.owner_team_id).name
  questions.awaiting(db, user, id, saved.notice_days)
    .map(question => MyQuestion { service_id: id, service: saved.name, owner, question })
}

fn my_clocks(db: State, user: User, id: Str, saved: Service, now: Moment) -> List<MyClock> {
  remaining = board.own_clocks(db, user, id, now).filter(team => team.standing is not :moved(_))
  remaining.map(clock => MyClock { service: saved.name, clock })
}

fn owed(db: State, user: User, id: Str, saved: Service, now: Moment) -> List<Owed> {
  if not access.may_edit(db, user, saved) { return [] }
  board.board(db, user, id, now).holdups.map(holdup => Owed { service: saved.name, holdup })
}

fn progress(db: State, user: User, id: Str, saved: Service, today: Moment) -> Progress {
  proved require db.services.row(id) == saved
  claim if succeeds { result.id == id and promises.is_progress(db, today, result) }

  now = saved.shut_down_at else today
  standings = access.registrations(db, user, id)
    .map(((_, team)) => clocks.standing(db, id, saved.notice_days, team, now))
  Progress {
    id,
    name: saved.name,
    owner: access.team(db, user, saved.owner_team_id).name,
    notice_days: saved.notice_days,
    outlook: clocks.outlook(db, id, saved, now),
    shut_down_at: saved.shut_down_at,
    team_count: standings.size,
    moved_count: standings.count(it => it is :moved(_)),
    waiting_count: standings.count(it => it is :waiting),
    silent_count: access.silent_teams(db, user, id).size,
  }
}
