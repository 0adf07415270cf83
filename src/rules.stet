// What every change to the saved data has to keep true. `State.rules` names and enforces these.
import server/saved_state { Tx }
import ./state { State }

// If an outsider could add themselves to a team, they could then declare it moved.
pub fn members_run_teams(before: State, after: State, tx: Tx) -> Bool {
  after.teams.all_old_rows(before.teams, team => team.member_ids.has(tx.user_id))
}

pub fn people_ask_for_themselves(before: State, after: State, tx: Tx) -> Bool {
  after.join_requests.all_changes(before.join_requests, ((team_id, user_id), _, request) => {
    user_id == tx.user_id or (request is none and before.is_member(team_id, tx.user_id))
  })
}
