// Who may do what. Queries and mutations get their rows from these functions, and don't test the
// user themselves. Whoever is signed in may read the tracker, so reading takes just a User.
import calls
import server/backend { User }
import server/private_rows { Private }
import server/store
import ./rows { Capability, Event, JoinRequest, Question, Registration, Service, Team }
import ./state { State }

// ## Teams

pub fn teams(db: State, _: User) -> List<(Text, Team)> { db.teams.all().to_list() }

pub fn speaks_for(db: State, user: User, team_id: Str) -> Bool { db.is_member(team_id, user.id) }

pub fn own_teams(db: State, user: User) -> List<(Text, Team)> {
  db.teams.all_with_key(it => it.member, user.id).to_list()
}

pub fn team(db: State, _: User, id: Str) -> Team {
  db.teams.get(id) else fail calls.not_found("There's no such team. It may have been disbanded.")
}

pub fn own_team(db: State, user: User, id: Str) -> Team {
  found = team(db, user, id)
  if not speaks_for(db, user, id) {
    fail calls.forbidden("Only that team's members can do this.")
  }

  found
}

// Returns none unless the user is in the team that was asked.
pub fn join_request(db: State, user: User, stored: Private<JoinRequest>) -> JoinRequest? {
  claim if result is not none { db.is_member(stored.owner, user.id) }

  if not speaks_for(db, user, stored.owner) { return none }
  copy try stored.read(private_rows.read_as(stored.owner))
}

// ## Services

pub fn services(db: State, _: User) -> List<(Text, Service)> { db.services.all().to_list() }

pub fn service(db: State, _: User, id: Str) -> Service {
  db.services.get(id)
    else fail calls.not_found("There's no such service. It may have been deleted.")
}

fn running_service(db: State, user: User, id: Str) -> Service {
  found = service(db, user, id)
  if found.shut_down_at is not none {
    fail calls.invalid("This service has already been shut down.")
  }

  found
}

pub fn may_edit(db: State, user: User, saved: Service) -> Bool {
  saved.shut_down_at is none and speaks_for(db, user, saved.owner_team_id)
}

pub fn own_service(db: State, user: User, id: Str) -> Service {
  found = running_service(db, user, id)
  if not may_edit(db, user, found) {
    fail calls.forbidden("Only the team that owns this service can do this.")
  }

  found
}

// Returns the lines with their ids, newest first.
pub fn history(db: State, user: User, service_id: Str, cursor: Str) -> store.Page<(Text, Event)> {
  _ = service(db, user, service_id)
  db.history.all()
    .under(service_id)
    .reversed()
    .page(cursor, 30, ((_, id), event) => some((id, event)))
}

// ## Capabilities

// Returns them with their ids, in the order that they were listed.
pub fn capabilities(db: State, user: User, service_id: Str) -> List<(Text, Capability)> {
  claim if succeeds {
    every j in 0..result.size {
      every i in 0..j { result[i].0 != result[j].0 }
    }
  }

  claim if succeeds {
    every (id, saved) in result { db.capabilities.row((service_id, id)) == saved }
  }

  claim if succeeds {
    every id: Text {
      if db.capabilities.row((service_id, id)) is not none {
        any found in result { found.0 == id }
      }
    }
  }

  _ = service(db, user, service_id)
  db.capabilities.all().under(service_id).to_list().map((((_, id), saved)) => (id, saved))
}

pub fn own_capability(db: State, user: User, service_id: Str, id: Str) -> Capability {
  _ = own_service(db, user, service_id)
  db.capabilities.get((service_id, id))
    else fail calls.not_found("That capability has been removed.")
}

// ## Registrations

// Returns them with their teams' ids.
pub fn registrations(db: State, user: User, service_id: Str) -> List<(Text, Registration)> {
  claim if succeeds { result.size == db.registrations.count_in(:under(service_id)) }
  claim if succeeds {
    every (id, team) in result { db.registrations.row((service_id, id)) == team }
  }

  claim if succeeds {
    every id: Text {
      if db.registrations.row((service_id, id)) is not none {
        any found in result { found.0 == id }
      }
    }
  }

  _ = service(db, user, service_id)
  db.registrations.all().under(service_id).to_list().map((((_, id), team)) => (id, team))
}

pub fn check_may_register(db: State, user: User, service_id: Str, team_id: Str) {
  _ = own_team(db, user, team_id)
  if running_service(db, user, service_id).owner_team_id == team_id {
    fail calls.invalid("A team doesn't register with its own service.")
  }
}

pub fn own_registration(db: State, user: User, service_id: Str, team_id: Str) -> Registration {
  check_may_register(db, user, service_id, team_id)
  db.registrations.get((service_id, team_id))
    else fail calls.not_found("Your team isn't registered with this service.")
}

// ## Questions

// Returns them with their teams' ids.
pub fn questions(db: State, user: User, service_id: Str) -> List<(Text, Question)> {
  claim if succeeds { result.size == db.questions.count_in(:under(service_id)) }
  claim if succeeds {
    every (id, saved) in result { db.questions.row((service_id, id)) == saved }
  }

  claim if succeeds {
    every id: Text {
      if db.questions.row((service_id, id)) is not none {
        any found in result { found.0 == id }
      }
    }
  }

  _ = service(db, user, service_id)
  db.questions.all().under(service_id).to_list().map((((_, id), saved)) => (id, saved))
}

// Returns their ids.
pub fn silent_teams(db: State, user: User, service_id: Str) -> List<Text> {
  questions(db, user, service_id).map(((id, _)) => id).filter(id => db.is_silent((service_id, id)))
}

pub fn own_question(db: State, user: User, service_id: Str, team_id: Str) -> Question {
  _ = own_team(db, user, team_id)
  _ = running_service(db, user, service_id)
  db.questions.get((service_id, team_id))
    else fail calls.not_found("Your team hasn't been asked about this service.")
}
