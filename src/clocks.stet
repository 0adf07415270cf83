// Reads each team's clock from the saved rows. A deadline is worked out afresh, so none goes stale.
import ../share/notice { NoticeDays, Outlook, Standing }
import ./promises
import ./rows { Registration, Service }
import ./state { State }

pub fn deadline(db: State, service_id: Str, days: NoticeDays, team: Registration) -> Moment? {
  claim (result is none) == (any id in team.uses { promises.is_missing(db, service_id, id) })
  claim if result is some(end) { promises.is_deadline(db, service_id, days, team, end) }

  arrivals = team.uses.map(id => db.capabilities.get((service_id, id))?.replacement?.arrived_at)
  notice.deadline(arrivals, days)
}

pub fn standing(
  db: State,
  service_id: Str,
  days: NoticeDays,
  team: Registration,
  now: Moment,
) -> Standing {
  claim promises.is_standing(db, service_id, days, team, now, result)

  notice.standing(deadline(db, service_id, days, team), team.moved_at, now)
}

// An asked team holds the shutdown until its answer date, unless it has moved or said no.
pub fn hold(db: State, key: (Text, Text), days: NoticeDays) -> Moment? {
  claim result == promises.hold(db, key, days)

  question = try db.questions.get(key)
  lifted_at = if db.registrations.get(key) is some(team) {
    team.moved_at
  } else {
    question.said_no_at
  }

  if lifted_at is none { notice.answer_date(question.asked_at, days) } else { none }
}

// The second date that a team is given, while its hold outlasts `ends_at`, which is its first.
pub fn held_until(db: State, key: (Text, Text), ends_at: Moment?, now: Moment) -> Moment? {
  claim result
    == if ends_at is some(end)
        and db.services.row(key.0) is some(service)
        and promises.hold(db, key, service.notice_days) is some(date)
        and date > max(end, now) {
          some(date)
        } else {
          none
        }

  (end, days) = (try ends_at, (try db.services.get(key.0)).notice_days)
  notice.outlasting(hold(db, key, days), end, now)
}

// When the announcement's notice and every hold are over.
fn last_hold(db: State, service_id: Str, service: Service) -> Moment {
  claim service.announced_at + 24h * service.notice_days <= result
  claim every key: (Text, Text) {
    if key.0 == service_id and promises.hold(db, key, service.notice_days) is some(end) {
      end <= result
    }
  }

  claim result == service.announced_at + 24h * service.notice_days
    or promises.is_a_hold(db, service_id, service.notice_days, result)

  days = service.notice_days
  announced = notice.announcement_end(service.announced_at, days)
  holds = db.questions.all().under(service_id).keys().filter_map(key => hold(db, key, days))
  max(announced, holds.max() else announced)
}

pub fn outlook(db: State, service_id: Str, service: Service, now: Moment) -> Outlook {
  claim promises.is_outlook(db, service_id, service, now, result)

  // The rules would hold if every shutdown were refused.
  claim if promises.may_shut_down(db, service_id, service, now) { result is :any_time }

  days = service.notice_days
  teams = db.registrations.all().under(service_id).values()
  prove every key: (Text, Text) {
    if key.0 == service_id and db.registrations.row(key) is some(team) { teams.has(team) }
  }

  prove every team in teams {
    any key: (Text, Text) { key.0 == service_id and db.registrations.row(key) == team }
  }

  of_teams = notice.outlook(teams.map(team => standing(db, service_id, days, team, now)))
  end = last_hold(db, service_id, service)

  // Another build may have shut it down sooner, and that stands.
  if end <= now or service.shut_down_at is not none { return of_teams }
  match of_teams {
    :no_date => :no_date
    :not_before(date) => :not_before(max(date, end))
    :any_time => :not_before(end)
  }
}

// The first moment, from `since` on, at which nobody is owed notice. It's none while a team waits.
pub fn clear_from(db: State, service_id: Str, service: Service, since: Moment) -> Moment? {
  claim if result is some(at) {
    since <= at and promises.may_shut_down(db, service_id, service, at)
  }

  claim if promises.may_shut_down(db, service_id, service, since) { result == since }

  match outlook(db, service_id, service, since) {
    :no_date => none
    :not_before(date) => date
    :any_time => since
  }
}
