// Which teams no letter can reach. This isn't part of the board, since a query that takes `db`
// can't read the accounts.
import server/backend { Request, User }
import ./access
import ./rows { Team }
import ./state { database, State }

// Returns the ids of a service's remaining and silent teams whose members are all disabled.
export query out_of_reach(request: Request, user: User, service_id: Text) -> List<Text> {
  teams = database.read(request, db => teams_at_risk(db, user, service_id))
  accounts = database.members()
  teams
    .filter(((_, team)) => not team.member_ids.any(id => accounts.get(id)?.disabled == false))
    .map(((id, _)) => id)
}

// None remains after a shutdown, so a closed record doesn't change as people leave the company.
fn teams_at_risk(db: State, user: User, service_id: Str) -> List<(Text, Team)> {
  if access.service(db, user, service_id).shut_down_at is not none { return [] }
  remaining = access.registrations(db, user, service_id)
    .filter(((_, saved)) => saved.moved_at is none)
    .map(((id, _)) => id)
  (remaining + access.silent_teams(db, user, service_id)).map(id => (id, access.team(db, user, id)))
}
