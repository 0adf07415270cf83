// All that's shown about one service. It's a single query so that its parts always agree.
part proofs/board

import time
import server/backend { Now, User }
import ../share/board_rows { Question, TeamClock }
import ../share/notice { NoticeDays, Outlook, Standing }
import ./access
import ./capabilities { Capability }
import ./clocks
import ./names
import ./promises
import ./questions
import ./registrations
import ./rows
import ./services { Service }
import ./state { State }

// `now` stops at the shutdown. `unregistered` has the user's teams that could still register.
pub data Board {
  now: Moment,
  service: Service,
  capabilities: List<Capability>,
  teams: List<TeamClock>,
  questions: List<Question>,
  outlook: Outlook,
  holdups: List<Holdup>,
  unregistered: List<TeamName>,
}

// A missing replacement, the teams that it holds still, and those that need nothing else.
pub data Holdup { capability: Capability, holds: List<Text>, would_start: List<Text> }

pub data TeamName { key id: Text, name: Text }

export query one(user: User, db: State, now: Now, id: Text) -> Board {
  claim if succeeds { promises.is_board(db, id, now, result) }

  board(db, user, id, now)
}

pub fn board(db: State, user: User, id: Str, today: Moment) -> Board {
  claim if succeeds { promises.is_board(db, id, today, result) }

  saved = access.service(db, user, id)
  service = services.shown(db, user, id, saved)
  now = service.shut_down_at else today
  listed = capabilities.list(db, user, id)
  teams = team_clocks(db, user, service, listed, now)
  holding = holdups(listed, teams)
  proof holdups_match_rows(db, id, service.details.notice_days, now, listed, teams, holding)
  Board {
    now,
    outlook: clocks.outlook(db, id, saved, now),
    holdups: holding,
    questions: questions.list(db, user, id, saved.notice_days),
    unregistered: unregistered(db, user, service),
    service,
    capabilities: listed,
    teams,
  }
}

// These are the clocks of the user's own teams, without the cost of the whole board.
pub fn own_clocks(db: State, user: User, service_id: Str, now: Moment) -> List<TeamClock> {
  claim if succeeds {
    every clock in result {
      db.services.row(service_id) is some(saved)
        and db.registrations.row((service_id, clock.id)) is some(team)
        and promises.is_standing(db, service_id, saved.notice_days, team, now, clock.standing)
    }
  }

  service = services.shown(db, user, service_id, access.service(db, user, service_id))
  listed = capabilities.list(db, user, service_id)
  access.registrations(db, user, service_id)
    .filter(((id, _)) => access.speaks_for(db, user, id))
    .map(((id, saved)) => team_clock(db, user, service, listed, now, id, saved))
    .sorted_by(team => names.sort_key(team.name))
}

fn team_clocks(
  db: State,
  user: User,
  service: Service,
  listed: [Capability],
  now: Moment,
) -> List<TeamClock> {
  claim if succeeds {
    promises.are_clocks(db, service.id, service.details.notice_days, now, listed, result)
  }

  access.registrations(db, user, service.id)
    .map(((id, saved)) => team_clock(db, user, service, listed, now, id, saved))
    .sorted_by(team => (urgency(team.standing), names.sort_key(team.name)))
}

fn team_clock(
  db: State,
  user: User,
  service: Service,
  listed: [Capability],
  now: Moment,
  id: Str,
  saved: rows.Registration,
) -> TeamClock {
  proved require db.registrations.row((service.id, id)) == saved
  claim if succeeds {
    result.id == id
      and promises.is_clock(db, service.id, service.details.notice_days, now, listed, result)
  }

  standing = clocks.standing(db, service.id, service.details.notice_days, saved, now)
  TeamClock {
    id,
    name: access.team(db, user, id).name,
    is_mine: access.speaks_for(db, user, id),
    registration: registrations.shown(service.id, id, saved),
    registered_at: saved.registered_at,
    standing,
    held_until: clocks.held_until(db, (service.id, id), standing.deadline(), now),
    uses: names_of(listed.filter(it => saved.uses.has(it.id))),
    waiting_for: names_of(listed.filter(it => it.replacement is none and saved.uses.has(it.id))),
  }
}

fn names_of(listed: [Capability]) -> List<Text> { listed.map(it => Text(it.details.name)) }

// The nearest deadline sorts first, then the teams that have none, and then those that have moved.
pub fn urgency(standing: Standing) -> (Int, Int) {
  match standing {
    :expired(end) | :running(end) => (0, end.micros())
    :waiting => (1, 0)
    :moved(_) => (2, 0)
  }
}

// The one that holds the most teams comes first.
fn holdups(listed: [Capability], teams: [TeamClock]) -> List<Holdup> {
  claim every holdup in result { listed.has(holdup.capability) and lists_teams(holdup, teams) }
  claim every capability in listed {
    if capability.replacement is none and any team in teams { is_waiting_with(team, capability) } {
      any holdup in result { holdup.capability.id == capability.id }
    }
  }

  var found = List<Holdup>()
  for capability in listed {
    held = teams.filter(team => is_waiting_with(team, capability))
    if capability.replacement is not none or held.is_empty() { continue }
    found.push(Holdup {
      capability,
      holds: held.map(team => team.name),
      would_start: held.filter(team => team.waiting_for.size == 1).map(team => team.name),
    })
  }

  found.sorted_by(holdup => -holdup.holds.size)
}

fn is_waiting_with(team: TeamClock, capability: Capability) -> Bool {
  team.standing is :waiting and team.registration.uses.has(capability.id)
}

fn unregistered(db: State, user: User, service: Service) -> List<TeamName> {
  if service.shut_down_at is not none { return [] }
  access.own_teams(db, user)
    .filter(((id, _)) => id != service.owner_team_id and not db.registrations.has((service.id, id)))
    .map(((id, team)) => TeamName { id, name: team.name })
}
