// Who may do what. Queries and mutations get their rows from these functions, and don't test the
// user themselves. Whoever is signed in may read the tracker, so reading takes just a User.
import server/backend { User }
import ./rows { Team }
import ./state { State }

// ## Teams

pub fn teams(db: State, _: User) -> List<(Text, Team)> { db.teams.all().to_list() }

pub fn speaks_for(db: State, user: User, team_id: Str) -> Bool { db.is_member(team_id, user.id) }
