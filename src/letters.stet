// Decides when a team is mailed, since notice is only fair if the team hears of it.
part proofs/letters

import server/saved_state { Tx }
import ../share/notice
import ./clocks
import ./outbox { News, write_to }
import ./promises
import ./reminders
import ./rows { Told }
import ./rules
import ./state { State }

// ## Dates

// A team is told its date whenever that changes, and is reminded before it comes. A remaining
// team's date is its deadline, and a silent team's is its answer date.
pub type DateKind = deadline | answer_date

fn is_written_to(db: State, key: (Text, Text), kind: DateKind) -> Bool {
  // `tell` and its claim both call this, so only this claim would notice a mistake in it.
  claim result == match kind {
    :deadline => db.registrations.row(key) is some(team) and team.moved_at is none
    :answer_date => promises.is_silent(db, key)
  }

  match kind {
    :deadline => db.registrations.get(key) is some(team) and team.moved_at is none
    :answer_date => db.is_silent(key)
  }
}

// No team has a date after a shutdown.
fn date_of(db: State, key: (Text, Text), kind: DateKind) -> Moment? {
  service = try db.services.get(key.0)
  if service.shut_down_at is not none { return none }
  match kind {
    :deadline if db.registrations.get(key) is some(team) and team.moved_at is none =>
      clocks.deadline(db, key.0, service.notice_days, team)
    :answer_date if db.is_silent(key) =>
      notice.answer_date((try db.questions.get(key)).asked_at, service.notice_days)
    else => none
  }
}

// Writes to each team whose date isn't what it was last told, or that was cut off.
pub fn tell_dates(edit db: State, edit tx: Tx, service_id: Str) {
  // These sum up the two calls' claims, without which the rules aren't proved of a shutdown.
  claim identical(db, State {
    ..old db,
    told_deadlines: db.told_deadlines,
    told_answer_dates: db.told_answer_dates,
  })

  claim every team_id: Text { rules.is_told_deadline(db, (service_id, team_id)) }
  claim every team_id: Text { rules.is_told_answer_date(db, (service_id, team_id)) }
  claim every other: (Text, Text) {
    if other.0 != service_id { is_told_the_same(db, old db, other) }
  }

  tell_teams(edit db, edit tx, service_id, :deadline)
  tell_teams(edit db, edit tx, service_id, :answer_date)
}

fn tell_teams(edit db: State, edit tx: Tx, service_id: Str, kind: DateKind) {
  claim differs_only_in_told(db, old db, kind)
  claim every team_id: Text { is_told(db, (service_id, team_id), kind) }
  claim every other: (Text, Text) {
    if other.0 != service_id { is_told_the_same(db, old db, other) }
  }

  is_shut_down = db.services.get(service_id)?.shut_down_at is not none
  keys = teams_to_check(db, service_id, kind)
  for done, key in keys {
    invariant differs_only_in_told(db, old db, kind)
    invariant every other: (Text, Text) {
      if keys[..done].has(other) {
        last_told(db, other, kind)?.date == date_of(old db, other, kind)
      } else {
        is_told_the_same(db, old db, other)
      }
    }

    date = date_of(db, key, kind)
    if is_shut_down or date != last_told(db, key, kind)?.date {
      news = if kind is :deadline { News.of_clock() } else { News.of_question() }
      tell(edit db, edit tx, key, kind, date, news)
    }
  }
}

// A team that has just unregistered still has a deadline to forget.
fn teams_to_check(db: State, service_id: Str, kind: DateKind) -> List<(Text, Text)> {
  match kind {
    :deadline => db.registrations.all().under(service_id).keys()
      + db.told_deadlines.all()
        .under(service_id)
        .keys()
        .filter(key => not db.registrations.has(key))
    :answer_date => db.questions.all().under(service_id).keys()
  }
}

// A team that has moved or answered gets no letter, and its date is just forgotten.
fn tell(edit db: State, edit tx: Tx, key: (Text, Text), kind: DateKind, date: Moment?, news: News) {
  claim differs_only_in_told(db, old db, kind) and last_told(db, key, kind)?.date == date
  claim every other: (Text, Text) { other == key or is_told_the_same(db, old db, other) }
  claim if is_written_to(db, key, kind) { write_to(key: key) called } else { write_to never called }

  if is_written_to(db, key, kind) { write_to(db, edit tx, key, news) }
  told = date.map(end => with_reminder(end, clocks.held_until(db, key, end, tx.now), tx.now))
  match (kind, told) {
    (:deadline, some(it)) => db.told_deadlines.put(key, it)
    (:deadline, none) => db.told_deadlines.remove(key)
    (:answer_date, some(it)) => db.told_answer_dates.put(key, it)
    (:answer_date, none) => db.told_answer_dates.remove(key)
  }
}

fn last_told(db: State, key: (Text, Text), kind: DateKind) -> Told? {
  match kind {
    :deadline => db.told_deadlines.get(key)
    :answer_date => db.told_answer_dates.get(key)
  }
}

// ## Reminders

// The one letter stands for each reminder that has come, as several may have while the server was
// down.
pub fn remind(edit db: State, edit tx: Tx, key: (Text, Text), kind: DateKind) {
  claim is_told(db, key, kind)

  some(Told { date, remind_at: some(due) }) =
    last_told(db, key, kind) else panic("a reminder is due")
  news = match kind {
    :deadline => News.of_reminder(
      of_deadline: reminders.has_come(date, due, tx.now),
      of_hold: clocks.held_until(db, key, date, due) is some(end)
        and reminders.has_come(end, due, tx.now),
    )
    :answer_date => News.of_question()
  }

  tell(edit db, edit tx, key, kind, date_of(db, key, kind), news)
}

// An earlier build set no reminders for a hold, so a start sets those that are still ahead.
pub fn set_missing_reminders(edit db: State, now: Moment) {
  for (key, told) in db.told_deadlines.all().to_list() {
    hold = clocks.held_until(db, key, told.date, now) else continue
    is_overdue = told.remind_at is some(due) and due <= now
    wanted = with_reminder(told.date, hold, now)
    if wanted != told and not is_overdue { db.told_deadlines.put(key, wanted) }
  }
}

fn with_reminder(date: Moment, hold: Moment?, now: Moment) -> Told {
  Told { date, remind_at: reminders.next(date, hold, now) }
}

// ## Changes to what a team ticked

pub fn tell_of_revision(
  db: State,
  edit tx: Tx,
  service_id: Str,
  capability_id: Text,
  known_as: Text,
) {
  claim tell_users(service_id: service_id, capability_id: capability_id) called

  tell_users(db, edit tx, service_id, capability_id, News.of_revision(capability_id, known_as))
}

pub fn tell_of_swap(db: State, edit tx: Tx, service_id: Str, capability_id: Text) {
  claim tell_users(service_id: service_id, capability_id: capability_id) called

  tell_users(db, edit tx, service_id, capability_id, News.of_swap(capability_id))
}

// Writes to each remaining team that ticked the capability, whether or not it has a deadline.
fn tell_users(db: State, edit tx: Tx, service_id: Str, capability_id: Text, news: News) {
  claim every (key, team) in db.registrations.all().under(service_id).to_list() {
    if team.moved_at is none and team.uses.has(capability_id) { write_to(key: key) called }
  }

  for (key, team) in db.registrations.all().under(service_id).to_list() {
    if team.moved_at is none and team.uses.has(capability_id) { write_to(db, edit tx, key, news) }
  }
}
