// The board works out its holdups from its other parts. These lemmas carry that back to the rows.
part of board

spec fn lists_teams(holdup: Holdup, teams: [TeamClock]) -> Bool {
  held = teams.filter(team => is_waiting_with(team, holdup.capability))
  holdup.capability.replacement is none
    and not held.is_empty()
    and holdup.holds == held.map(team => team.name)
    and holdup.would_start == held.filter(team => team.waiting_for.size == 1).map(team => team.name)
}

proof fn holdups_match_rows(
  db: State,
  id: Str,
  days: NoticeDays,
  now: Moment,
  listed: [Capability],
  teams: [TeamClock],
  found: [Holdup],
) {
  require promises.are_capabilities(db, id, listed)
  require every team in teams { promises.is_clock(db, id, days, now, listed, team) }
  require every holdup in found { listed.has(holdup.capability) and lists_teams(holdup, teams) }
  require every capability in listed {
    if capability.replacement is none and any team in teams { is_waiting_with(team, capability) } {
      any holdup in found { holdup.capability.id == capability.id }
    }
  }

  claim promises.are_holdups(db, id, teams, found)

  prove every holdup in found { promises.is_holdup(db, id, teams, holdup) } by {
    holdup_matches_rows(db, id, days, now, listed, teams, holdup)
  }
}

proof fn holdup_matches_rows(
  db: State,
  id: Str,
  days: NoticeDays,
  now: Moment,
  listed: [Capability],
  teams: [TeamClock],
  holdup: Holdup,
) {
  require promises.are_capabilities(db, id, listed)
  require every team in teams { promises.is_clock(db, id, days, now, listed, team) }
  require listed.has(holdup.capability) and lists_teams(holdup, teams)
  claim promises.is_holdup(db, id, teams, holdup)

  missing = holdup.capability
  filter_same(
    teams,
    team => is_waiting_with(team, missing),
    team => promises.is_held_by(db, id, team.id, missing.id),
  )
  held = teams.filter(team => is_waiting_with(team, missing))
  prove every team in held {
    (team.waiting_for.size == 1) == promises.is_held_only_by(db, id, team.id, missing.id)
  } by {
    waits_for_one(db, id, days, now, listed, team, missing)
  }

  filter_same(
    held,
    team => team.waiting_for.size == 1,
    team => promises.is_held_only_by(db, id, team.id, missing.id),
  )
}

proof fn waits_for_one(
  db: State,
  id: Str,
  days: NoticeDays,
  now: Moment,
  listed: [Capability],
  team: TeamClock,
  missing: Capability,
) {
  require promises.are_capabilities(db, id, listed)
  require promises.is_clock(db, id, days, now, listed, team)
  require listed.has(missing) and missing.replacement is none and is_waiting_with(team, missing)
  claim (team.waiting_for.size == 1) == promises.is_held_only_by(db, id, team.id, missing.id)

  uses = team.registration.uses
  at = listed.find(missing) else return

  // No capability is listed twice, so leaving this one out lowers the count by just one.
  count_differs_at(
    listed,
    at,
    it => uses.has(it.id) and it.replacement is none,
    it => uses.has(it.id) and it.replacement is none and it.id != missing.id,
  )
}
