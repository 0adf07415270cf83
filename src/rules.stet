// What every change to the saved data has to keep true. `State.rules` names and enforces these,
// under the same headings.
import server/saved_state { Tx }
import ../share/notice { NoticeDays }
import ./clocks
import ./names
import ./rows { Question, Registration, Service, most_capabilities }
import ./state { State }

// ## People and teams

// If an outsider could add themselves to a team, they could then declare it moved.
pub fn members_run_teams(before: State, after: State, tx: Tx) -> Bool {
  after.teams.all_old_rows(before.teams, team => team.member_ids.has(tx.user_id))
}

// Nobody else can speak for a team or let anyone into it, so one that's abandoned stays so.
pub fn no_team_is_abandoned(before: State, after: State, tx: Tx) -> Bool {
  after.teams.all_changes(before.teams, (_, _, new_row) => {
    team = new_row else return true
    team.member_ids.any(id => id == tx.user_id or tx.members.get(id)?.disabled == false)
  })
}

// A request lets someone in just once, so nobody who has left can be put back with their old one.
pub fn people_choose_their_teams(before: State, after: State, tx: Tx) -> Bool {
  after.teams.all_changes(before.teams, (team_id, old_row, new_row) => {
    team = new_row else return true
    was = old_row else return team.member_ids.all(id => id == tx.user_id)
    team.member_ids.all(id => {
      was.member_ids.has(id)
        or (before.join_requests.has((team_id, id)) and not after.join_requests.has((team_id, id)))
    })
  })
}

// A request's owner decides who can read it.
pub fn requests_go_to_their_team(before: State, after: State) -> Bool {
  after.join_requests.all_changes(before.join_requests, ((team_id, _), _, new_row) => {
    request = new_row else return true
    request.owner == team_id
  })
}

pub fn people_ask_for_themselves(before: State, after: State, tx: Tx) -> Bool {
  after.join_requests.all_changes(before.join_requests, ((team_id, user_id), _, request) => {
    user_id == tx.user_id or (request is none and before.is_member(team_id, tx.user_id))
  })
}

// ## Services and their notice

pub fn owners_run_services(before: State, after: State, tx: Tx) -> Bool {
  after.services.all_old_rows(before.services, it => before.is_member(it.owner_team_id, tx.user_id))
    and after.services.all_new_values(
      before.services,
      it => it.owner_team_id,
      id => before.is_member(id, tx.user_id),
    )
    and after.capabilities.all_changes(before.capabilities, ((service_id, _), _, _) => {
      before.services.get(service_id) is some(it) and before.is_member(it.owner_team_id, tx.user_id)
    })
}

// A service that another build let past the limit can still have its capabilities edited.
pub fn capabilities_are_few(before: State, after: State) -> Bool {
  after.capabilities.all_changes(before.capabilities, ((service_id, _), old_row, _) => {
    old_row is not none or after.capabilities.count_under(service_id) <= most_capabilities
  })
}

pub fn notice_only_grows(before: State, after: State) -> Bool {
  after.services.all_changes(before.services, (_, old_row, new_row) => {
    (some(was), some(now)) = (old_row, new_row) else return true
    was.notice_days <= now.notice_days
  })
}

pub fn replacements_arrive_now(before: State, after: State, tx: Tx) -> Bool {
  after.capabilities.all_new_values(
    before.capabilities,
    capability => capability.replacement?.arrived_at,
    arrival => arrival is none or arrival == tx.now,
  )
}

// Notice counts from `arrived_at`, so a replacement must have had its name ever since.
pub fn replacements_keep_their_names(before: State, after: State, tx: Tx) -> Bool {
  after.capabilities.all_changes(before.capabilities, (_, old_row, new_row) => {
    now = new_row?.replacement else return true
    now.arrived_at == tx.now
      or (old_row?.replacement is some(was) and names.are_alike(was.name, now.name))
  })
}

// The page can only link to an address that `safe_href` accepts. An earlier build saved others, so
// the row's type can't say this.
pub fn new_guides_are_links(before: State, after: State) -> Bool {
  after.capabilities.all_new_values(
    before.capabilities,
    capability => capability.replacement?.guide,
    guide => guide is not some(address) or safe_href(address) is not none,
  )
}

// ## Ticks, questions and answers

pub fn teams_speak_for_themselves(before: State, after: State, tx: Tx) -> Bool {
  after.registrations.all_changes(
    before.registrations,
    ((_, team_id), _, _) => before.is_member(team_id, tx.user_id),
  )
}

// An answer date counts from `asked_at`, so that's never backdated, changed or removed.
pub fn owners_ask_once(before: State, after: State, tx: Tx) -> Bool {
  after.questions.all_changes(before.questions, ((service_id, team_id), old_row, new_row) => {
    question = new_row else return not after.services.has(service_id)
    if old_row is some(was) { return question.asked_at == was.asked_at }
    question.asked_at == tx.now
      and before.services.get(service_id) is some(service)
      and before.is_member(service.owner_team_id, tx.user_id)
      and team_id != service.owner_team_id
  })
}

// A silent team was mailed its answer date, so not even deleting the service ends its question
// sooner.
pub fn questions_run_their_time(before: State, after: State, tx: Tx) -> Bool {
  after.questions.all_changes(before.questions, (key, old_row, new_row) => {
    (some(question), none) = (old_row, new_row) else return true
    not before.is_silent(key)
      or (before.services.get(key.0) is some(it)
        and question.asked_at + 24h * it.notice_days <= tx.now)
  })
}

// The other way to answer is to register, which `teams_speak_for_themselves` covers. An asked team
// that unregisters has said no, so none that has answered is ever silent again.
pub fn teams_answer_for_themselves(before: State, after: State, tx: Tx) -> Bool {
  after.questions.all_changes(before.questions, ((_, team_id), old_row, new_row) => {
    question = new_row else return true
    question.said_no_at == old_row?.said_no_at
      or (question.said_no_at == tx.now and before.is_member(team_id, tx.user_id))
  })
    and after.registrations.all_changes(before.registrations, (key, old_row, new_row) => {
      question = after.questions.get(key) else return true
      old_row is none or new_row is not none or question.said_no_at == tx.now
    })
}

// With nothing listed, a team that does use the service could only answer no.
pub fn silent_teams_can_tick(before: State, after: State) -> Bool {
  after.questions.all_changes(before.questions, ((service_id, _), old_row, _) => {
    old_row is not none or after.capabilities.count_under(service_id) > 0
  })
    and after.capabilities.all_changes(before.capabilities, ((service_id, _), _, new_row) => {
      new_row is not none
        or after.capabilities.count_under(service_id) > 0
        or after.questions.all().under(service_id).keys().all(key => not after.is_silent(key))
    })
}

// ## Shutting down

// These are written without clocks.stet and notice.stet, so that a mistake in those can't pass
// them.

// Tests each service that this change shuts down, with its id and the shutdown's time.
fn all_new_shutdowns(
  before: State,
  after: State,
  is_allowed: fn(Str, Service, Moment) -> Bool,
) -> Bool {
  after.services.all_changes(before.services, (id, old_row, new_row) => {
    service = new_row else return true
    at = service.shut_down_at else return true
    old_row?.shut_down_at is not none or is_allowed(id, service, at)
  })
}

pub fn shutdowns_are_fair(before: State, after: State, tx: Tx) -> Bool {
  all_new_shutdowns(before, after, (id, service, at) => {
    teams = after.registrations.all().under(id).values()
    at <= tx.now and teams.all(team => may_cut_off(after, id, service.notice_days, team, at))
  })
}

pub fn may_cut_off(
  db: State,
  service_id: Str,
  days: NoticeDays,
  team: Registration,
  now: Moment,
) -> Bool {
  team.moved_at is not none or team.uses.all(id => {
    db.capabilities.get((service_id, id))?.replacement is some(it)
      and it.arrived_at + 24h * days <= now
  })
}

pub fn shutdowns_wait_for_answers(before: State, after: State) -> Bool {
  all_new_shutdowns(before, after, (id, service, at) => {
    asked = after.questions.all().under(id).to_list()
    asked.all(((key, question)) => may_cut_off_asked(after, key, question, service.notice_days, at))
  })
}

pub fn may_cut_off_asked(
  db: State,
  key: (Text, Text),
  question: Question,
  days: NoticeDays,
  at: Moment,
) -> Bool {
  registration = db.registrations.get(key)
  question.asked_at + 24h * days <= at
    or registration?.moved_at is not none
    or (registration is none and question.said_no_at is not none)
}

// A team that has yet to register is owed the promised days too.
pub fn announcements_give_notice(before: State, after: State, tx: Tx) -> Bool {
  after.services.all_new_values(before.services, it => it.announced_at, at => at == tx.now)
    and after.services.all_changes(before.services, (_, _, new_row) => {
      service = new_row else return true
      at = service.shut_down_at else return true
      service.announced_at + 24h * service.notice_days <= at
    })
}

// The rules above read today's rows. Each change to those is in the history, so this makes them the
// rows of the shutdown's time too. Otherwise a team that moved on Sunday would count on Saturday.
pub fn shutdowns_come_last(before: State, after: State, tx: Tx) -> Bool {
  all_new_shutdowns(before, after, (id, _, at) => {
    if at == tx.now { return true }
    before.history.all().under(id).values().all(event => event.at <= at)
      and rows_are_unchanged(before, after, id, may_reorder_ticks: false)
  })
}

pub fn shutdowns_are_final(before: State, after: State) -> Bool {
  after.services.all_old_rows(before.services, service => service.shut_down_at is none)
    and after.capabilities.all_changes(
      before.capabilities,
      ((id, _), _, _) => not is_shut_down(before, id),
    )
    and after.registrations.all_changes(
      before.registrations,
      ((id, _), _, _) => not is_shut_down(before, id),
    )
    and after.questions.all_changes(
      before.questions,
      ((id, _), _, _) => not is_shut_down(before, id),
    )
    and after.history.all_changes(before.history, ((id, _), _, _) => not is_shut_down(before, id))
}

fn is_shut_down(db: State, service_id: Str) -> Bool {
  db.services.get(service_id)?.shut_down_at is not none
}

// ## The history

// A line is only added, by the person that it names, and only goes along with its service.
pub fn history_is_honest(before: State, after: State, tx: Tx) -> Bool {
  after.history.all_changes(before.history, ((service_id, _), old_row, new_row) => {
    event = new_row else return not after.services.has(service_id)
    old_row is none and event.at == tx.now and event.actor_id == tx.user_id
  })
}

// Only a service's own description can be changed without a line in the history.
pub fn changes_are_recorded(before: State, after: State) -> Bool {
  after.services.all_changes(before.services, (id, old_row, new_row) => {
    is_recorded(before, after, id)
      or (old_row is some(was)
        and new_row is some(now)
        and now == Service { ..was, description: now.description })
  })
    and after.capabilities.all_changes(before.capabilities, ((id, _), old_row, new_row) => {
      is_recorded(before, after, id) or old_row == new_row
    })
    and after.registrations.all_changes(
      before.registrations,
      ((id, _), _, _) => is_recorded(before, after, id),
    )
    and after.questions.all_changes(
      before.questions,
      ((id, _), _, _) => is_recorded(before, after, id),
    )
}

// A service that's deleted takes its history with it.
fn is_recorded(before: State, after: State, service_id: Str) -> Bool {
  after.history.count_under(service_id) > before.history.count_under(service_id)
    or not after.services.has(service_id)
}

// No shutdown can be dated before a line, so a save that changes nothing mustn't add one.
pub fn only_changes_are_recorded(before: State, after: State) -> Bool {
  after.history.all_changes(
    before.history,
    ((id, _), _, event) => event is none or not is_as_it_was(before, after, id),
  )
}

// The count settles it at once when many teams are asked, each with a line.
fn is_as_it_was(before: State, after: State, id: Str) -> Bool {
  after.services.get(id) == before.services.get(id)
    and after.questions.count_under(id) == before.questions.count_under(id)
    and rows_are_unchanged(before, after, id, may_reorder_ticks: true)
}

// Whether a change leaves a service's capabilities, questions and registrations alone.
fn rows_are_unchanged(before: State, after: State, id: Str, may_reorder_ticks: Bool) -> Bool {
  after.capabilities.all_changes(before.capabilities, (key, _, _) => key.0 != id)
    and after.questions.all_changes(before.questions, (key, _, _) => key.0 != id)
    and after.registrations.all_changes(before.registrations, (key, old_row, new_row) => {
      if key.0 != id { return true }
      may_reorder_ticks
        and old_row is some(was)
        and new_row is some(now)
        and says_the_same(was, now)
    })
}

// The order of a team's ticks means nothing.
fn says_the_same(was: Registration, now: Registration) -> Bool {
  was.moved_at == now.moved_at
    and was.uses.all(id => now.uses.has(id))
    and now.uses.all(id => was.uses.has(id))
}

// ## Mail

// Whatever can move a team's deadline leaves that team told of the one that it now has. Its
// reminders hang on that row, so nothing else may remove it or change its deadline.
pub fn deadlines_are_told(before: State, after: State) -> Bool {
  after.registrations.all_changes(before.registrations, (key, _, _) => is_told_deadline(after, key))
    and after.told_deadlines.all_changes(before.told_deadlines, (key, was, now) => {
      was?.date == now?.date or is_told_deadline(after, key)
    })
    and after.capabilities.all_changes(before.capabilities, ((id, _), was, now) => {
      was?.replacement?.arrived_at == now?.replacement?.arrived_at or are_all_told(after, id)
    })
    and after.services.all_changes(before.services, (id, was, now) => {
      moves_no_date(was, now) or are_all_told(after, id)
    })
}

fn moves_no_date(was: Service?, now: Service?) -> Bool {
  was?.notice_days == now?.notice_days and was?.shut_down_at == now?.shut_down_at
}

fn are_all_told(db: State, service_id: Str) -> Bool {
  db.registrations.all().under(service_id).keys().all(key => is_told_deadline(db, key))
}

// Whether a team was last told the deadline that it has. One that has gone has none.
pub fn is_told_deadline(db: State, key: (Text, Text)) -> Bool {
  service = db.services.get(key.0) else return true
  told = db.told_deadlines.get(key)?.date
  team = db.registrations.get(key) else return told is none
  if team.moved_at is not none or service.shut_down_at is not none { return told is none }
  told == clocks.deadline(db, key.0, service.notice_days, team)
}

// The same goes for a silent team's answer date. A team that has answered has none to be told.
pub fn answer_dates_are_told(before: State, after: State) -> Bool {
  after.questions.all_changes(before.questions, (key, _, _) => is_told_answer_date(after, key))
    and after.registrations.all_changes(
      before.registrations,
      (key, _, _) => is_told_answer_date(after, key),
    )
    and after.told_answer_dates.all_changes(before.told_answer_dates, (key, was, now) => {
      was?.date == now?.date or is_told_answer_date(after, key)
    })
    and after.services.all_changes(before.services, (id, was, now) => {
      moves_no_date(was, now)
        or after.questions.all().under(id).keys().all(key => is_told_answer_date(after, key))
    })
}

// Whether an asked team was last told its answer date, if it's silent, and otherwise nothing.
pub fn is_told_answer_date(db: State, key: (Text, Text)) -> Bool {
  question = db.questions.get(key) else return true
  told = db.told_answer_dates.get(key)?.date
  service = db.services.get(key.0) else return told is none
  if not db.is_silent(key) or service.shut_down_at is not none { return told is none }
  told == question.asked_at + 24h * service.notice_days
}
