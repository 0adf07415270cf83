// Decides when a team is mailed, since notice is only fair if the team hears of it.
import server/saved_state { Tx }
import ../share/notice
import ./clocks
import ./reminders
import ./rows { Told }
import ./state { State }
import ./outbox { News, write_to }

// Whether a team was last told the deadline that it has. One that has gone has none.
pub fn is_told(db: State, key: (Text, Text)) -> Bool {
  service = db.services.get(key.0) else return true
  told = db.told.get(key)?.deadline
  team = db.registrations.get(key) else return told is none
  if team.moved_at is not none or service.shut_down_at is not none { return told is none }
  told == clocks.deadline(db, key.0, service.notice_days, team)
}

// Writes to each remaining team whose deadline isn't what it was last told, or that was cut off.
pub fn tell_teams(edit db: State, edit tx: Tx, service_id: Str) {
  claim identical(db, State { ..old db, told: db.told })
  claim every team_id: Text { is_told(db, (service_id, team_id)) }
  claim every other: (Text, Text) {
    if other.0 != service_id { db.told.row(other) == (old db).told.row(other) }
  }

  service = db.services.get(service_id) else return
  is_shut_down = service.shut_down_at is not none
  keys = db.told.all().under(service_id).keys()
  for done, key in keys {
    // Any row that has to go is still to come.
    invariant every id: Text {
      if db.told.row((service_id, id)) is not none
          and (is_shut_down or not is_remaining(old db, (service_id, id))) {
        keys[done..].has((service_id, id))
      }
    }

    if is_shut_down or not is_remaining(db, key) { db.told.remove(key) }
  }

  teams = db.registrations.all().under(service_id).to_list()
  for done, (key, team) in teams {
    invariant every id: Text {
      if is_shut_down or not is_remaining(old db, (service_id, id)) {
        db.told.row((service_id, id)) is none
      }
    }

    // Each remaining team so far has been told its deadline.
    invariant every i in 0..done {
      if not is_shut_down and teams[i].1.moved_at is none {
        db.told.row(teams[i].0)?.deadline
          == clocks.deadline(old db, service_id, service.notice_days, teams[i].1)
      }
    }

    if team.moved_at is not none { continue }
    deadline = clocks.deadline(db, service_id, service.notice_days, team)
    if is_shut_down {
      write_to(db, edit tx, key, News.of_clock())
    } else if deadline != db.told.get(key)?.deadline {
      tell(edit db, edit tx, key, deadline, News.of_clock())
    }
  }
}

pub fn tell_of_revision(
  db: State,
  edit tx: Tx,
  service_id: Str,
  capability_id: Text,
  known_as: Text,
) {
  claim tell_users(service_id: service_id, capability_id: capability_id) called

  tell_users(db, edit tx, service_id, capability_id, News.of_revision(capability_id, known_as))
}

pub fn tell_of_swap(db: State, edit tx: Tx, service_id: Str, capability_id: Text) {
  claim tell_users(service_id: service_id, capability_id: capability_id) called

  tell_users(db, edit tx, service_id, capability_id, News.of_swap(capability_id))
}

// Writes to each remaining team that ticked the capability, whether or not it has a deadline.
fn tell_users(db: State, edit tx: Tx, service_id: Str, capability_id: Text, news: News) {
  claim every (key, team) in db.registrations.all().under(service_id).to_list() {
    if team.moved_at is none and team.uses.has(capability_id) { write_to(key: key) called }
  }

  for (key, team) in db.registrations.all().under(service_id).to_list() {
    if team.moved_at is none and team.uses.has(capability_id) { write_to(db, edit tx, key, news) }
  }
}

// The one letter stands for each reminder that has come, as several may have while the server was
// down.
pub fn remind(edit db: State, edit tx: Tx, key: (Text, Text)) {
  some(Told { deadline, remind_at: some(due) }) = db.told.get(key) else panic("a reminder is due")
  news = News.of_reminder(
    of_deadline: reminders.has_come(deadline, due, tx.now),
    of_hold: held_until(db, key, deadline, due) is some(end)
      and reminders.has_come(end, due, tx.now),
  )

  tell(edit db, edit tx, key, deadline, news)
}

// An earlier build set no reminders for a hold, so a start sets those that are still ahead.
pub fn set_missing_reminders(edit db: State, now: Moment) {
  for (key, told) in db.told.all().to_list() {
    hold = held_until(db, key, told.deadline, now) else continue
    is_overdue = told.remind_at is some(due) and due <= now
    wanted = with_reminder(told.deadline, hold, now)
    if wanted != told and not is_overdue { db.told.put(key, wanted) }
  }
}

fn held_until(db: State, key: (Text, Text), deadline: Moment, now: Moment) -> Moment? {
  days = (try db.services.get(key.0)).notice_days
  notice.outlasting(clocks.hold(db, key, days), deadline, now)
}

fn is_remaining(db: State, key: (Text, Text)) -> Bool {
  db.registrations.get(key) is some(team) and team.moved_at is none
}

fn tell(edit db: State, edit tx: Tx, key: (Text, Text), deadline: Moment?, news: News) {
  claim identical(db, State { ..old db, told: db.told })
  claim db.told.differs_only_at((old db).told, key) and db.told.row(key)?.deadline == deadline
  claim write_to(key: key) called

  write_to(db, edit tx, key, news)
  end = deadline else return db.told.remove(key)
  db.told.put(key, with_reminder(end, held_until(db, key, end, tx.now), tx.now))
}

fn with_reminder(end: Moment, hold: Moment?, now: Moment) -> Told {
  Told { deadline: end, remind_at: reminders.next(end, hold, now) }
}

// ## Silent teams

// Whether an asked team was last told its answer date, if it's silent, and otherwise nothing.
pub fn is_chased(db: State, key: (Text, Text)) -> Bool {
  not db.questions.has(key) or db.chased.get(key)?.deadline == awaited_by(db, key)
}

// No answer is awaited after a shutdown.
fn awaited_by(db: State, key: (Text, Text)) -> Moment? {
  (service, question) = (try db.services.get(key.0), try db.questions.get(key))
  if service.shut_down_at is not none or not db.is_silent(key) { return none }
  notice.answer_date(question.asked_at, service.notice_days)
}

// Writes to each silent team whose answer date isn't what it was last told, or that was cut off.
pub fn chase_teams(edit db: State, edit tx: Tx, service_id: Str) {
  claim identical(db, State { ..old db, chased: db.chased })
  claim every team_id: Text { is_chased(db, (service_id, team_id)) }
  claim every other: (Text, Text) {
    if other.0 != service_id { db.chased.row(other) == (old db).chased.row(other) }
  }

  keys = db.questions.all().under(service_id).keys()
  for done, key in keys {
    invariant every i in 0..done { is_chased(db, keys[i]) }

    if not is_chased(db, key) { chase(edit db, edit tx, key) }
  }
}

// This is also the reminder.
pub fn chase(edit db: State, edit tx: Tx, key: (Text, Text)) {
  claim identical(db, State { ..old db, chased: db.chased })
  claim db.chased.differs_only_at((old db).chased, key) and is_chased(db, key)
  claim if db.is_silent(key) { write_to(key: key) called } else { write_to never called }

  if db.is_silent(key) { write_to(db, edit tx, key, News.of_question()) }

  end = awaited_by(db, key) else return db.chased.remove(key)
  db.chased.put(key, with_reminder(end, none, tx.now))
}
