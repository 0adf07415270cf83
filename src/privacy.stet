// Proves that a team's roster tells an outsider nothing about who else has asked to join. Nothing
// calls this code.
import server/backend { User }
import server/private_rows { Private }
import ./membership { Roster }
import ./rows { JoinRequest }
import ./state { State }

// A refusal could give a secret away too.
type Outcome<E> = replied(Roster) | refused(E)

fn outcome<E>(ask: fn() -> Roster fails E) -> Outcome<E> {
  :replied(ask() catch refusal { return :refused(refusal) })
}

pub fn request_changes_no_roster(
  edit db: State,
  outsider: User,
  team_id: Text,
  asker_id: Text,
  email: Text,
) -> ProofOnly<Bool> fails nothing {
  // `rules.requests_go_to_their_team` keeps this true.
  proved require every id: Text {
    if db.join_requests.row((team_id, id)) is some(stored) { stored.owner == team_id }
  }

  claim result

  is_member = db.teams.get(team_id) is some(team) and team.member_ids.has(outsider.id)
  if is_member or asker_id == outsider.id { return proof_only(true) }

  before = outcome(() => membership.roster(outsider, db, team_id))
  db.join_requests.put((team_id, asker_id), Private(team_id, JoinRequest { email }))
  after = outcome(() => membership.roster(outsider, db, team_id))
  prove if before is :replied(roster) { roster.applicants.is_empty() }
  prove if after is :replied(roster) { roster.applicants.is_empty() }

  proof_only(identical(before, after))
}
