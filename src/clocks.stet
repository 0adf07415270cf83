// Reads each team's clock from the saved rows. No deadline is ever saved, so none can go stale.
import ../share/notice { NoticeDays, Outlook, Standing }
import ./rows { Registration }
import ./state { State }

pub fn deadline(db: State, service_id: Str, days: NoticeDays, team: Registration) -> Moment? {
  arrivals = team.uses.map(id => db.capabilities.get((service_id, id))?.replacement?.arrived_at)
  notice.deadline(arrivals, days)
}

pub fn standing(
  db: State,
  service_id: Str,
  days: NoticeDays,
  team: Registration,
  now: Moment,
) -> Standing {
  notice.standing(deadline(db, service_id, days, team), team.moved_at, now)
}

pub fn outlook(db: State, service_id: Str, days: NoticeDays, now: Moment) -> Outlook {
  teams = db.registrations.all().under(service_id).values()
  notice.outlook(teams.map(team => standing(db, service_id, days, team, now)))
}
