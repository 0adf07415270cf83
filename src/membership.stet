// Who is in a team. A newcomer asks to join, and any member answers.
import calls
import server/backend { Tx, User }
import server/private_rows { Private }
import ./access
import ./account
import ./rows { JoinRequest, Name, Team }
import ./state { State }

pub data Member { key id: Text, name: Text, is_me: Bool }
pub data Applicant { key id: Text, name: Text, email: Text }

// `applicants` is empty for anyone outside the team.
pub data Roster {
  name: Name,
  members: List<Member>,
  applicants: List<Applicant>,
  is_mine: Bool,
  have_asked: Bool,
}

export query roster(user: User, db: State, team_id: Text) -> Roster {
  team = access.team(db, user, team_id)
  Roster {
    name: team.name,
    members: team.member_ids.map(id => Member {
      id,
      name: account.name_of(db, id),
      is_me: id == user.id,
    }),
    applicants: applicants(db, user, team_id),
    is_mine: access.speaks_for(db, user, team_id),
    have_asked: db.join_requests.has((team_id, user.id)),
  }
}

pub fn applicants(db: State, user: User, team_id: Str) -> List<Applicant> {
  claim every it in result {
    db.join_requests.row((team_id, it.id)) is some(stored) and db.is_member(stored.owner, user.id)
  }

  db.join_requests.all().under(team_id).to_list().filter_map((((_, id), stored)) => {
    request = try access.join_request(db, user, stored)
    some(Applicant { id, name: account.name_of(db, id), email: request.email })
  })
}

export mutation ask_to_join(user: User, edit db: State, edit tx: Tx, team_id: Text) {
  if access.team(db, user, team_id).member_ids.has(user.id) {
    fail calls.invalid("You're already in this team.")
  }

  email = tx.members.get(user.id)?.name else panic("whoever is signed in has an account")
  db.join_requests.put((team_id, user.id), Private(team_id, JoinRequest { email }))
}

export mutation stop_asking(user: User, edit db: State, team_id: Text) {
  db.join_requests.remove((team_id, user.id))
}

export mutation let_in(user: User, edit db: State, team_id: Text, person_id: Text) {
  team = access.own_team(db, user, team_id)
  close_request(edit db, team_id, person_id)
  db.teams.put(team_id, Team { ..team, member_ids: team.member_ids + [person_id] })
}

export mutation decline(user: User, edit db: State, team_id: Text, person_id: Text) {
  _ = access.own_team(db, user, team_id)
  close_request(edit db, team_id, person_id)
}

fn close_request(edit db: State, team_id: Str, person_id: Str) {
  if not db.join_requests.has((team_id, person_id)) {
    fail calls.invalid("That request has already been answered or taken back.")
  }

  db.join_requests.remove((team_id, person_id))
}

// A member leaves by removing themselves.
export mutation remove(user: User, edit db: State, edit tx: Tx, team_id: Text, person_id: Text) {
  team = access.own_team(db, user, team_id)
  member_ids = team.member_ids.filter(id => id != person_id)
  if not member_ids.any(id => id == user.id or tx.members.get(id)?.disabled == false) {
    fail calls.invalid(
      "You're the team's last member who can sign in. Let someone else in before you leave."
    )
  }

  db.teams.put(team_id, Team { ..team, member_ids })
}
