// No row refers to one that's gone. Each reference is tested from both ends, since it can be broken
// by saving the one row or by removing the other. `State.invariants` enforces these.
import ./state { State }

pub fn services_have_owners(before: State, after: State) -> Bool {
  after.services.all_new_values(before.services, it => it.owner_team_id, id => after.teams.has(id))
    and after.teams.all_changes(
      before.teams,
      (id, _, team) => team is not none or not owns_a_service(after, id),
    )
}

pub fn registrations_are_attached(before: State, after: State) -> Bool {
  after.registrations.all_changes(before.registrations, ((service_id, team_id), _, row) => {
    row is none or (after.services.has(service_id) and after.teams.has(team_id))
  })
    and after.services.all_changes(
      before.services,
      (id, _, service) => service is not none or after.registrations.count_under(id) == 0,
    )
    and after.teams.all_changes(
      before.teams,
      (id, _, team) => team is not none or not uses_a_service(after, id),
    )
}

pub fn questions_are_attached(before: State, after: State) -> Bool {
  after.questions.all_changes(before.questions, ((service_id, team_id), _, row) => {
    row is none or (after.services.has(service_id) and after.teams.has(team_id))
  })
    and after.services.all_changes(
      before.services,
      (id, _, service) => service is not none or after.questions.count_under(id) == 0,
    )
    and after.teams.all_changes(
      before.teams,
      (id, _, team) => team is not none or not was_asked(after, id),
    )
}

pub fn ticks_are_listed(before: State, after: State) -> Bool {
  after.registrations.all_changes(before.registrations, ((service_id, _), old_row, new_row) => {
    registration = new_row else return true
    old_row?.uses == registration.uses
      or registration.uses.all(id => after.capabilities.has((service_id, id)))
  })
    and after.capabilities.all_changes(before.capabilities, ((service_id, id), _, row) => {
      row is not none or not is_ticked(after, service_id, id)
    })
}

pub fn owns_a_service(db: State, team_id: Str) -> Bool {
  db.services.all().values().any(service => service.owner_team_id == team_id)
}

pub fn uses_a_service(db: State, team_id: Str) -> Bool {
  db.registrations.all().keys().any(((_, id)) => id == team_id)
}

pub fn was_asked(db: State, team_id: Str) -> Bool {
  db.questions.all().keys().any(((_, id)) => id == team_id)
}

pub fn is_ticked(db: State, service_id: Str, capability_id: Str) -> Bool {
  db.registrations.all().under(service_id).values().any(it => it.uses.has(capability_id))
}
