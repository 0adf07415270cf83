// Teams, which own services and use them.
import calls { Edit }
import server/backend { Tx, User }
import ./access
import ./account
import ./names
import ./references
import ./rows { Name, Team }
import ./state { State }

pub data ListedTeam { key id: Text, name: Text, members: List<Text>, is_mine: Bool }

export query list(user: User, db: State) -> List<ListedTeam> {
  listed = access.teams(db, user).map(((id, team)) => ListedTeam {
    id,
    name: team.name,
    members: team.member_ids.map(member_id => account.name_of(db, member_id)),
    is_mine: access.speaks_for(db, user, id),
  })

  listed.sorted_by(team => names.sort_key(team.name))
}

export mutation create(user: User, edit db: State, edit tx: Tx, name: Name) -> Text {
  id = tx.new_id()
  check_name(db, id, name)
  db.teams.insert(id, Team { name, member_ids: [user.id] })
  id
}

export mutation rename(user: User, edit db: State, id: Text, change: Edit<Name>) -> Name {
  team = access.own_team(db, user, id)
  name = change.over(team.name)
  check_name(db, id, name)
  db.teams.put(id, Team { ..team, name })
  name
}

// This is for a team that was started by mistake.
export mutation disband(user: User, edit db: State, id: Text) {
  if access.own_team(db, user, id).member_ids.size > 1 {
    fail calls.invalid("The team has other members, so it can't be disbanded.")
  }

  if references.owns_a_service(db, id) {
    fail calls.invalid("The team owns a service, so it can't be disbanded.")
  }

  if references.uses_a_service(db, id) {
    fail calls.invalid("The team is registered with a service, so it can't be disbanded.")
  }

  if references.was_asked(db, id) {
    fail calls.invalid("The team has been asked about a service, so it can't be disbanded.")
  }

  for key in db.join_requests.all().under(id).keys() { db.join_requests.remove(key) }
  db.teams.remove(id)
}

fn check_name(db: State, id: Str, name: Str) {
  saved = db.teams.all().to_list()
  names.check_unused(id, name, saved.map(((key, team)) => (key, Text(team.name))))
}
