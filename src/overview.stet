// The first screen: what needs this user's attention, and how far along each service is.
import server/backend { Now, User }
import ../share/notice { Outlook }
import ./access
import ./board { Board, Holdup, TeamClock, TeamName }
import ./membership
import ./names
import ./promises
import ./state { State }

// `clocks` are those of the user's teams that have yet to move. `owed` has the replacements that
// other teams are waiting for from theirs.
pub data Overview {
  now: Moment,
  my_teams: List<MyTeam>,
  clocks: List<MyClock>,
  owed: List<Owed>,
  services: List<Progress>,
}

pub data MyTeam { team: TeamName, asking_to_join: Int }
pub data MyClock { service: Text, clock: TeamClock }
pub data Owed { service: Text, holdup: Holdup }

pub data Progress {
  key id: Text,
  name: Text,
  owner: Text,
  notice_days: Int,
  outlook: Outlook,
  shut_down_at: Moment?,
  team_count: Int,
  moved_count: Int,
  waiting_count: Int,
}

export query mine(user: User, db: State, now: Now) -> Overview {
  claim if succeeds {
    every it in result.services {
      db.services.row(it.id) is some(saved)
        and promises.is_outlook(
          db,
          it.id,
          saved.notice_days,
          saved.shut_down_at else now,
          it.outlook,
        )
    }
  }

  // Everyone loads this screen, so it mustn't pay for the whole board of someone else's service.
  claim before board.board(_, _, id, _) {
    db.services.row(id) is some(saved) and db.is_member(saved.owner_team_id, user.id)
  }

  boards = access.services(db, user).map(((id, _)) => board.board(db, user, id, now))
  open = boards.filter(it => it.service.shut_down_at is none)
  Overview {
    now,
    my_teams: my_teams(db, user),
    clocks: open.flat_map(my_clocks).sorted_by(it => board.urgency(it.clock.standing)),
    owed: open.flat_map(owed).sorted_by(it => -it.holdup.holds.size),
    services: boards.map(progress)
      .sorted_by(it => (it.shut_down_at is not none, names.sort_key(it.name))),
  }
}

fn my_teams(db: State, user: User) -> List<MyTeam> {
  access.own_teams(db, user).map(((id, team)) => MyTeam {
    team: TeamName { id, name: team.name },
    asking_to_join: membership.applicants(db, user, id).size,
  })
}

fn my_clocks(shown: Board) -> List<MyClock> {
  remaining = shown.teams.filter(team => team.is_mine and team.standing is not :moved(_))
  remaining.map(clock => MyClock { service: shown.service.details.name, clock })
}

fn owed(shown: Board) -> List<Owed> {
  if not shown.service.may_edit { return [] }
  shown.holdups.map(holdup => Owed { service: shown.service.details.name, holdup })
}

fn progress(shown: Board) -> Progress {
  Progress {
    id: shown.service.id,
    name: shown.service.details.name,
    owner: shown.service.owner,
    notice_days: shown.service.details.notice_days,
    outlook: shown.outlook,
    shut_down_at: shown.service.shut_down_at,
    team_count: shown.teams.size,
    moved_count: shown.teams.count(team => team.standing is :moved(_)),
    waiting_count: shown.teams.count(team => team.standing is :waiting),
  }
}
