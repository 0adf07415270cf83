// What a service does, and what replaces each part of it.
import calls { Edit, Seen }
import time
import server/backend { Tx, User }
import ./access
import ./guides
import ./history
import ./letters
import ./names
import ./promises
import ./references
import ./rows { Description, Link, Name, most_capabilities }
import ./state { State }

// What an owner types about a capability, and about its replacement. Neither has the time of
// arrival, which only the server sets.
pub data Details { name: Name, description: Description = "", expected_on: time.Date? = none }
pub data Directions { name: Name, guide: Link? = none }

pub data Replacement { directions: Directions, arrived_at: Moment }
pub data Capability { key id: Text, service_id: Text, details: Details, replacement: Replacement? }

pub fn list(db: State, user: User, service_id: Str) -> List<Capability> {
  claim if succeeds { promises.are_capabilities(db, service_id, result) }

  access.capabilities(db, user, service_id).map(((id, saved)) => shown(service_id, id, saved))
}

fn shown(service_id: Str, id: Str, saved: rows.Capability) -> Capability {
  replacement = saved.replacement.map(it => Replacement {
    directions: directions_of(it),
    arrived_at: it.arrived_at,
  })

  Capability { id, service_id, details: details_of(saved), replacement }
}

fn details_of(saved: rows.Capability) -> Details {
  Details { name: saved.name, description: saved.description, expected_on: saved.expected_on }
}

fn directions_of(saved: rows.Replacement) -> Directions {
  Directions { name: saved.name, guide: saved.guide }
}

export mutation add(
  user: User,
  edit db: State,
  edit tx: Tx,
  service_id: Text,
  details: Details,
) -> Text {
  _ = access.own_service(db, user, service_id)
  if db.capabilities.count_under(service_id) >= most_capabilities {
    fail calls.invalid("A service can list up to {most_capabilities} capabilities.")
  }

  Details { name, description, expected_on } = details
  id = tx.new_id()
  check_name(db, user, service_id, id, name)
  db.capabilities.insert((service_id, id), rows.Capability { name, description, expected_on })
  history.record_and_tell(edit db, edit tx, service_id, "listed {name}")
  id
}

export mutation update(
  user: User,
  edit db: State,
  edit tx: Tx,
  service_id: Text,
  id: Text,
  change: Edit<Details>,
) -> Details {
  claim if succeeds and (old db).capabilities.row((service_id, id)) is some(was) {
    if result.name != was.name or result.description != was.description {
      letters.tell_of_revision(service_id: service_id, capability_id: id, known_as: was.name) called
    }
  }

  saved = access.own_capability(db, user, service_id, id)
  details = change.over(details_of(saved))
  Details { name, description, expected_on } = details
  check_name(db, user, service_id, id, name)
  db.capabilities.put((service_id, id), rows.Capability { ..saved, name, description, expected_on })
  if name != saved.name {
    history.record_and_tell(edit db, edit tx, service_id, "renamed {saved.name} to {name}")
  }

  if description != saved.description {
    history.record_and_tell(edit db, edit tx, service_id, "changed the description of {name}")
  }

  if expected_on != saved.expected_on {
    estimate: Text = if expected_on is some(date) { "{date}" } else { "none" }
    history.record_and_tell(
      edit db,
      edit tx,
      service_id,
      "changed the estimate for {name} to {estimate}",
    )
  }

  if name != saved.name or description != saved.description {
    letters.tell_of_revision(db, edit tx, service_id, id, saved.name)
  }

  details
}

fn check_name(db: State, user: User, service_id: Str, id: Str, name: Str) {
  saved = access.capabilities(db, user, service_id)
  names.check_unused(id, name, saved.map(((key, capability)) => (key, Text(capability.name))))
}

export mutation remove(user: User, edit db: State, edit tx: Tx, seen: Seen<Capability>) {
  Capability { service_id, id, .. } = seen.value
  saved = unchanged(db, user, seen)
  if references.is_ticked(db, service_id, id) {
    fail calls.invalid("A team has ticked this capability, so it can't be removed.")
  }

  if db.capabilities.count_under(service_id) == 1 { check_none_is_silent(db, user, service_id) }
  db.capabilities.remove((service_id, id))
  prove db.capabilities.count_in(:under(service_id)) > 0
    or every team_id: Text { not promises.is_silent(db, (service_id, team_id)) }
  history.record_and_tell(edit db, edit tx, service_id, "removed {saved.name}")
}

fn check_none_is_silent(db: State, user: User, service_id: Str) {
  claim if succeeds {
    every team_id: Text { not promises.is_silent(db, (service_id, team_id)) }
  }

  who: Text = match access.silent_teams(db, user, service_id) {
    [] => return
    [id] => "{access.team(db, user, id).name} has yet to answer, and needs"
    ids => "{ids.size.with_commas()} teams have yet to answer, and need"
  }

  fail calls.invalid("{who} something to tick. So the last capability can't be removed.")
}

// Returns the saved row, if it's the user's to change and is still as they saw it.
fn unchanged(db: State, user: User, seen: Seen<Capability>) -> rows.Capability {
  Capability { service_id, id, .. } = seen.value
  saved = access.own_capability(db, user, service_id, id)
  seen.check_unchanged(shown(service_id, id, saved))
  saved
}

// ## Replacements

export mutation record_replacement(
  user: User,
  edit db: State,
  edit tx: Tx,
  service_id: Text,
  id: Text,
  directions: Directions,
) {
  saved = access.own_capability(db, user, service_id, id)
  if saved.replacement is not none {
    fail calls.invalid("A replacement for this has already been recorded.")
  }

  guides.check_is_link(directions.guide)
  replacement = rows.Replacement {
    name: directions.name,
    guide: directions.guide,
    arrived_at: tx.now,
  }

  db.capabilities.put((service_id, id), rows.Capability { ..saved, replacement })
  history.record_and_tell(
    edit db,
    edit tx,
    service_id,
    "recorded that {directions.name} replaces {saved.name}",
  )
}

// Nobody can tell a typo from a swap, so a different name makes it a new replacement.
export mutation correct_replacement(
  user: User,
  edit db: State,
  edit tx: Tx,
  service_id: Text,
  id: Text,
  change: Edit<Directions>,
) -> Directions {
  claim if succeeds and (old db).capabilities.row((service_id, id)) is some(was) {
    if was.replacement is some(it)
        and names.are_alike(it.name, result.name)
        and result.guide != it.guide {
      letters.tell_of_revision(service_id: service_id, capability_id: id, known_as: was.name) called
    }
  }

  claim if succeeds and (old db).capabilities.row((service_id, id))?.replacement is some(it) {
    if result.name != it.name and not names.are_alike(it.name, result.name) {
      letters.tell_of_swap(service_id: service_id, capability_id: id) called
    }
  }

  saved = access.own_capability(db, user, service_id, id)
  recorded = replacement_of(saved)
  directions = change.over(directions_of(recorded))
  if directions == directions_of(recorded) { return directions }
  Directions { name, guide } = directions
  if guide != recorded.guide { guides.check_is_link(guide) }
  is_new = not names.are_alike(recorded.name, name)
  arrived_at = if is_new { tx.now } else { recorded.arrived_at }
  replacement = rows.Replacement { name, guide, arrived_at }
  db.capabilities.put((service_id, id), rows.Capability { ..saved, replacement })
  deed: Text = if is_new {
    "changed the replacement for {saved.name} from {recorded.name} to {name}"
  } else {
    "corrected the replacement for {saved.name} to {name}"
  }

  history.record_and_tell(edit db, edit tx, service_id, deed)
  if is_new {
    letters.tell_of_swap(db, edit tx, service_id, id)
  } else if guide != recorded.guide {
    letters.tell_of_revision(db, edit tx, service_id, id, saved.name)
  }

  directions
}

// This is for a replacement that wasn't ready after all. The teams that need it wait again.
export mutation withdraw_replacement(
  user: User,
  edit db: State,
  edit tx: Tx,
  seen: Seen<Capability>,
) {
  claim if succeeds {
    letters.tell_of_swap(service_id: seen.value.service_id, capability_id: seen.value.id) called
  }

  Capability { service_id, id, .. } = seen.value
  saved = unchanged(db, user, seen)
  withdrawn = replacement_of(saved)
  db.capabilities.put((service_id, id), rows.Capability { ..saved, replacement: none })
  history.record_and_tell(
    edit db,
    edit tx,
    service_id,
    "withdrew {withdrawn.name} as the replacement for {saved.name}",
  )
  letters.tell_of_swap(db, edit tx, service_id, id)
}

fn replacement_of(saved: rows.Capability) -> rows.Replacement {
  saved.replacement else fail calls.invalid("That replacement has already been withdrawn.")
}
