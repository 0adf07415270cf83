// Reads each team's clock from the saved rows. No deadline is ever saved, so none can go stale.
import ../share/notice { NoticeDays, Outlook, Standing }
import ./promises
import ./rows { Registration, Service }
import ./state { State }

pub fn deadline(db: State, service_id: Str, days: NoticeDays, team: Registration) -> Moment? {
  // No team is given a deadline while something that it uses has no replacement.
  claim (result is none)
    == (any id in team.uses { db.capabilities.row((service_id, id))?.replacement is none })

  // Otherwise it has all of its days with every replacement, and no more than that with the last.
  claim if result is some(end) {
    every id in team.uses {
      db.capabilities.row((service_id, id))?.replacement is some(it)
        and it.arrived_at + 24h * days <= end
    }
  }

  claim if result is some(end) {
    any id in team.uses {
      db.capabilities.row((service_id, id))?.replacement is some(it)
        and it.arrived_at + 24h * days == end
    }
  }

  arrivals = team.uses.map(id => db.capabilities.get((service_id, id))?.replacement?.arrived_at)
  notice.deadline(arrivals, days)
}

pub fn standing(
  db: State,
  service_id: Str,
  days: NoticeDays,
  team: Registration,
  now: Moment,
) -> Standing {
  claim promises.is_standing(db, service_id, days, team, now, result)

  notice.standing(deadline(db, service_id, days, team), team.moved_at, now)
}

// An asked team holds the shutdown until its answer date, unless it has moved or said no.
pub fn hold(db: State, key: (Text, Text), days: NoticeDays) -> Moment? {
  claim result == promises.hold(db, key, days)

  question = try db.questions.get(key)
  lifted_at = if db.registrations.get(key) is some(team) {
    team.moved_at
  } else {
    question.said_no_at
  }

  if lifted_at is none { notice.answer_date(question.asked_at, days) } else { none }
}

// The second date that a team is given, while its hold outlasts `ends_at`, which is its first.
pub fn held_until(db: State, key: (Text, Text), ends_at: Moment?, now: Moment) -> Moment? {
  claim result
    == if ends_at is some(end)
        and db.services.row(key.0) is some(service)
        and promises.hold(db, key, service.notice_days) is some(date)
        and date > max(end, now) {
          some(date)
        } else {
          none
        }

  (end, days) = (try ends_at, (try db.services.get(key.0)).notice_days)
  notice.outlasting(hold(db, key, days), end, now)
}

// When the announcement's notice and every hold are over.
fn last_hold(db: State, service_id: Str, service: Service) -> Moment {
  claim service.announced_at + 24h * service.notice_days <= result
  claim every id: Text {
    if promises.hold(db, (service_id, id), service.notice_days) is some(end) { end <= result }
  }

  claim result == service.announced_at + 24h * service.notice_days
    or promises.is_a_hold(db, service_id, service.notice_days, result)

  days = service.notice_days
  announced = notice.announcement_end(service.announced_at, days)
  holds = db.questions.all().under(service_id).keys().filter_map(key => hold(db, key, days))
  max(announced, holds.max() else announced)
}

pub fn outlook(db: State, service_id: Str, service: Service, now: Moment) -> Outlook {
  // The rules would hold if every shutdown were refused, so this claims exactly when one isn't.
  claim (result is :any_time) == promises.may_shut_down(db, service_id, service, now)
  claim if result is :not_before(date) { promises.may_shut_down(db, service_id, service, date) }
  claim promises.is_outlook(db, service_id, service, now, result)

  days = service.notice_days
  teams = db.registrations.all().under(service_id).values()
  prove every id: Text {
    if db.registrations.row((service_id, id)) is some(team) { teams.has(team) }
  }

  of_teams = notice.outlook(teams.map(team => standing(db, service_id, days, team, now)))
  end = last_hold(db, service_id, service)

  // Another build may have shut it down sooner, and that stands.
  if end <= now or service.shut_down_at is not none { return of_teams }
  match of_teams {
    :no_date => :no_date
    :not_before(date) => :not_before(max(date, end))
    :any_time => :not_before(end)
  }
}

// The first moment, from `since` on, at which nobody is owed notice. It's none while a team waits.
pub fn clear_from(db: State, service_id: Str, service: Service, since: Moment) -> Moment? {
  claim if result is some(at) {
    since <= at and promises.may_shut_down(db, service_id, service, at)
  }

  claim if promises.may_shut_down(db, service_id, service, since) { result == since }

  match outlook(db, service_id, service, since) {
    :no_date => none
    :not_before(date) => date
    :any_time => since
  }
}
