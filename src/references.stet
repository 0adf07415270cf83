// No row refers to one that's gone. Each reference takes two tests, since it can be broken by
// saving the one row or by removing the other. `State.invariants` enforces these.
import ./state { State }

pub fn services_have_owners(before: State, after: State) -> Bool {
  after.services.all_new_values(before.services, it => it.owner_team_id, id => after.teams.has(id))
    and after.teams.all_changes(
      before.teams,
      (id, _, team) => team is not none or not owns_a_service(after, id),
    )
}

pub fn owns_a_service(db: State, team_id: Str) -> Bool {
  db.services.all().values().any(service => service.owner_team_id == team_id)
}
