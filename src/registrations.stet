// A team says which of a service's capabilities it uses, and later that it has moved.
import calls { Seen }
import server/backend { Tx, User }
import ../share/board_rows { Registration }
import ../share/ticks
import ./access
import ./history
import ./rows
import ./state { State }

pub fn shown(service_id: Str, team_id: Str, saved: rows.Registration) -> Registration {
  Registration { service_id, team_id, uses: saved.uses, moved_at: saved.moved_at }
}

export mutation register(
  user: User,
  edit db: State,
  edit tx: Tx,
  service_id: Text,
  team_id: Text,
  uses: List<Text>,
) {
  access.check_may_register(db, user, service_id, team_id)
  if db.registrations.has((service_id, team_id)) {
    fail calls.invalid("Your team has already registered, so these ticks weren't saved.")
  }

  check_ticks(db, service_id, uses)
  db.registrations.insert((service_id, team_id), rows.Registration { uses, registered_at: tx.now })
  record_and_tell(edit db, edit tx, service_id, team_id, "uses {names_of(db, service_id, uses)}")
}

// This takes only what the person changed, so it can't undo what a teammate has saved meanwhile.
export mutation change_uses(
  user: User,
  edit db: State,
  edit tx: Tx,
  service_id: Text,
  team_id: Text,
  changes: ticks.Changes,
) {
  claim if succeeds {
    (old db).registrations.row((service_id, team_id)) is some(was)
      and db.registrations.row((service_id, team_id)) is some(now)
      and every id: Text { now.uses.has(id) == (changes.get(id) else was.uses.has(id)) }
  }

  saved = access.own_registration(db, user, service_id, team_id)
  check_not_moved(saved)
  if changes.all((id, is_ticked) => is_ticked == saved.uses.has(id)) { return }
  uses = ticks.apply(saved.uses, changes)
  check_ticks(db, service_id, uses)
  db.registrations.put((service_id, team_id), rows.Registration { ..saved, uses })
  record_and_tell(
    edit db,
    edit tx,
    service_id,
    team_id,
    "now uses {names_of(db, service_id, uses)}",
  )
}

fn check_ticks(db: State, service_id: Str, uses: [Text]) {
  if uses.is_empty() { fail calls.invalid("Tick at least one capability.") }
  if Set.of(uses).size < uses.size { fail calls.invalid("Tick each capability only once.") }
  if not uses.all(id => db.capabilities.has((service_id, id))) {
    fail calls.invalid("A capability that you ticked has been removed.")
  }
}

fn check_not_moved(saved: rows.Registration) {
  if saved.moved_at is not none {
    fail calls.invalid("Your team has already said that it has moved.")
  }
}

export mutation declare_moved(user: User, edit db: State, edit tx: Tx, seen: Seen<Registration>) {
  Registration { service_id, team_id, .. } = seen.value
  saved = unchanged(db, user, seen)
  check_not_moved(saved)
  db.registrations.put((service_id, team_id), rows.Registration { ..saved, moved_at: tx.now })
  record_and_tell(edit db, edit tx, service_id, team_id, "has moved")
}

// The team's deadline is what it would have been had it never said that it had moved.
export mutation take_back_move(user: User, edit db: State, edit tx: Tx, seen: Seen<Registration>) {
  Registration { service_id, team_id, .. } = seen.value
  saved = unchanged(db, user, seen)
  if saved.moved_at is none {
    fail calls.invalid("Your team hasn't said that it has moved.")
  }

  db.registrations.put((service_id, team_id), rows.Registration { ..saved, moved_at: none })
  record_and_tell(edit db, edit tx, service_id, team_id, "hasn't moved after all")
}

// This is for a team that turns out never to have used the service. If it was asked, that's a no.
export mutation unregister(user: User, edit db: State, edit tx: Tx, seen: Seen<Registration>) {
  Registration { service_id, team_id, .. } = seen.value
  _ = unchanged(db, user, seen)
  db.registrations.remove((service_id, team_id))
  if db.questions.get((service_id, team_id)) is some(question) {
    db.questions.put((service_id, team_id), rows.Question { ..question, said_no_at: tx.now })
  }

  record_and_tell(edit db, edit tx, service_id, team_id, "never used this service")
}

// Returns the saved row, if it's the user's to change and is still as they saw it.
fn unchanged(db: State, user: User, seen: Seen<Registration>) -> rows.Registration {
  Registration { service_id, team_id, .. } = seen.value
  saved = access.own_registration(db, user, service_id, team_id)
  seen.check_unchanged(shown(service_id, team_id, saved))
  saved
}

fn record_and_tell(edit db: State, edit tx: Tx, service_id: Str, team_id: Str, statement: Str) {
  team = db.teams.get(team_id) else panic("one of its members is making this change")
  history.record_and_tell(edit db, edit tx, service_id, "said that {team.name} {statement}")
}

fn names_of(db: State, service_id: Str, uses: [Text]) -> Text {
  ticked =
    uses.map(id => db.capabilities.get((service_id, id)) else panic("the ticks were checked"))
  ticked.map(it => Text(it.name)).join(", ")
}
