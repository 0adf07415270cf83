// What SPEC.md says that the app shows, in terms of the saved rows. Claims hold clocks.stet and
// board.stet to this, so it calls neither of them, nor notice.stet.
import ../share/board_rows { Question, TeamClock }
import ../share/notice { NoticeDays, Outlook, Standing }
import ./board { Board, Holdup }
import ./capabilities { Capability }
import ./overview { Progress }
import ./rows { Registration, Service }
import ./rules
import ./state { State }

pub spec fn is_missing(db: State, service_id: Str, capability_id: Str) -> Bool {
  db.capabilities.row((service_id, capability_id))?.replacement is none
}

// The team has all of its days with every replacement, and no more than that with the last.
pub spec fn is_deadline(
  db: State,
  service_id: Str,
  days: NoticeDays,
  team: Registration,
  end: Moment,
) -> Bool {
  (every id in team.uses {
    db.capabilities.row((service_id, id))?.replacement is some(it)
      and it.arrived_at + 24h * days <= end
  })
    and (any id in team.uses {
      db.capabilities.row((service_id, id))?.replacement is some(it)
        and it.arrived_at + 24h * days == end
    })
}

pub spec fn is_standing(
  db: State,
  service_id: Str,
  days: NoticeDays,
  team: Registration,
  now: Moment,
  standing: Standing,
) -> Bool {
  match standing {
    :moved(at) => team.moved_at == at
    :waiting => team.moved_at is none and any id in team.uses { is_missing(db, service_id, id) }
    :running(end) =>
      team.moved_at is none and now < end and is_deadline(db, service_id, days, team, end)
    :expired(end) =>
      team.moved_at is none and end <= now and is_deadline(db, service_id, days, team, end)
  }
}

spec fn is_announcement_over(service: Service, at: Moment) -> Bool {
  service.shut_down_at is not none or service.announced_at + 24h * service.notice_days <= at
}

pub spec fn is_silent(db: State, key: (Text, Text)) -> Bool {
  db.questions.row(key) is some(it) and it.said_no_at is none and db.registrations.row(key) is none
}

// An asked team holds the shutdown for the promised days, except while it stands as moved or as
// having said no.
pub spec fn hold(db: State, key: (Text, Text), days: NoticeDays) -> Moment? {
  question = db.questions.row(key) else return none
  has_moved = db.registrations.row(key)?.moved_at is not none
  has_said_no = db.registrations.row(key) is none and question.said_no_at is not none
  if has_moved or has_said_no { none } else { some(question.asked_at + 24h * days) }
}

spec fn are_holds_over(db: State, service_id: Str, service: Service, at: Moment) -> Bool {
  service.shut_down_at is not none or every key: (Text, Text) {
    if key.0 == service_id and hold(db, key, service.notice_days) is some(end) { end <= at }
  }
}

pub spec fn is_a_hold(db: State, service_id: Str, days: NoticeDays, end: Moment) -> Bool {
  any id: Text { hold(db, (service_id, id), days) == end }
}

// The earliest shutdown is the end of a team's notice, a hold or the announcement's notice, and all
// are over by then.
pub spec fn is_outlook(
  db: State,
  service_id: Str,
  service: Service,
  now: Moment,
  outlook: Outlook,
) -> Bool {
  days = service.notice_days
  match outlook {
    :no_date => any_team_is(db, service_id, days, now, :waiting)
    :not_before(date) => may_shut_down(db, service_id, service, date)
      and (any_team_is(db, service_id, days, now, :running(date))
        or (now < date and is_a_hold(db, service_id, days, date))
        or (date == service.announced_at + 24h * days and not is_announcement_over(service, now)))
    :any_time => may_shut_down(db, service_id, service, now)
  }
}

spec fn any_team_is(
  db: State,
  service_id: Str,
  days: NoticeDays,
  now: Moment,
  standing: Standing,
) -> Bool {
  any team in db.registrations.all().under(service_id).values() {
    is_standing(db, service_id, days, team, now, standing)
  }
}

// Nobody is owed notice at that time.
pub spec fn may_shut_down(db: State, service_id: Str, service: Service, at: Moment) -> Bool {
  is_announcement_over(service, at)
    and are_holds_over(db, service_id, service, at)
    and every key: (Text, Text) {
      if key.0 == service_id and db.registrations.row(key) is some(team) {
        rules.may_cut_off(db, service_id, service.notice_days, team, at)
      }
    }
}

pub spec fn is_unchanged_since(db: State, service_id: Str, at: Moment) -> Bool {
  every event in db.history.all().under(service_id).values() { event.at <= at }
}

// The team is shown under its own name, with its own ticks and its own standing. Its buttons send
// `registration` back, so that has to name the same team.
pub spec fn is_clock(
  db: State,
  service_id: Str,
  days: NoticeDays,
  now: Moment,
  listed: [Capability],
  clock: TeamClock,
) -> Bool {
  team = db.registrations.row((service_id, clock.id)) else return false
  missing = listed.filter(it => clock.registration.uses.has(it.id) and it.replacement is none)
  db.teams.row(clock.id) is some(named)
    and clock.name == named.name
    and clock.registration.service_id == service_id
    and clock.registration.team_id == clock.id
    and clock.registration.uses == team.uses
    and is_standing(db, service_id, days, team, now, clock.standing)
    and clock.waiting_for == missing.map(it => Text(it.details.name))
}

// Every registered team is there once.
pub spec fn are_clocks(
  db: State,
  service_id: Str,
  days: NoticeDays,
  now: Moment,
  listed: [Capability],
  clocks: [TeamClock],
) -> Bool {
  clocks.size == db.registrations.count_in(:under(service_id))
    and (every id: Text {
      if db.registrations.row((service_id, id)) is not none {
        any clock in clocks { clock.id == id }
      }
    })
    and (every clock in clocks { is_clock(db, service_id, days, now, listed, clock) })
}

// The team is shown under its own name, with its own dates and its own answer.
pub spec fn is_question(db: State, service_id: Str, days: NoticeDays, shown: Question) -> Bool {
  saved = db.questions.row((service_id, shown.id)) else return false
  team = db.registrations.row((service_id, shown.id))
  db.teams.row(shown.id) is some(named)
    and shown.name == named.name
    and shown.asked_at == saved.asked_at
    and shown.answer_date == saved.asked_at + 24h * days
    and match shown.answer {
      :silent => is_silent(db, (service_id, shown.id))
      :registered(at) => team?.registered_at == at and team?.moved_at is none
      :moved(at) => team?.moved_at == at
      :said_no(at) => team is none and saved.said_no_at == at
    }
}

// Every asked team is there once.
pub spec fn are_questions(
  db: State,
  service_id: Str,
  days: NoticeDays,
  listed: [Question],
) -> Bool {
  listed.size == db.questions.count_in(:under(service_id))
    and (every id: Text {
      if db.questions.row((service_id, id)) is not none {
        any it in listed { it.id == id }
      }
    })
    and (every it in listed { is_question(db, service_id, days, it) })
}

// Each of the service's capabilities is there once, with the time that its replacement arrived.
pub spec fn are_capabilities(db: State, service_id: Str, listed: [Capability]) -> Bool {
  (every id: Text {
    if db.capabilities.row((service_id, id)) is not none {
      any it in listed { it.id == id }
    }
  })
    and (every j in 0..listed.size {
      every i in 0..j { listed[i].id != listed[j].id }
    })
    and (every it in listed {
      db.capabilities.row((service_id, it.id)) is some(saved)
        and it.details.name == saved.name
        and it.replacement?.arrived_at == saved.replacement?.arrived_at
    })
}

// The team has yet to move, and uses this capability, which has no replacement.
pub spec fn is_held_by(db: State, service_id: Str, team_id: Str, capability_id: Str) -> Bool {
  db.registrations.row((service_id, team_id)) is some(team)
    and team.moved_at is none
    and team.uses.has(capability_id)
    and db.capabilities.row((service_id, capability_id)) is some(it)
    and it.replacement is none
}

pub spec fn is_held_only_by(db: State, service_id: Str, team_id: Str, capability_id: Str) -> Bool {
  every id: Text {
    is_held_by(db, service_id, team_id, id) == (id == capability_id)
  }
}

pub spec fn is_holdup(db: State, service_id: Str, clocks: [TeamClock], holdup: Holdup) -> Bool {
  id = holdup.capability.id
  held = clocks.filter(team => is_held_by(db, service_id, team.id, id))
  not held.is_empty()
    and holdup.holds == held.map(team => team.name)
    and holdup.would_start
      == held.filter(team => is_held_only_by(db, service_id, team.id, id)).map(team => team.name)
}

// Whatever holds a clock still is listed, and nothing else is.
pub spec fn are_holdups(
  db: State,
  service_id: Str,
  clocks: [TeamClock],
  holdups: [Holdup],
) -> Bool {
  (every holdup in holdups { is_holdup(db, service_id, clocks, holdup) })
    and (every team in clocks {
      every id: Text {
        if is_held_by(db, service_id, team.id, id) {
          any holdup in holdups { holdup.capability.id == id }
        }
      }
    })
}

pub spec fn is_board(db: State, service_id: Str, today: Moment, shown: Board) -> Bool {
  service = db.services.row(service_id) else return false
  shown.now == (service.shut_down_at else today)
    and shown.service.details.notice_days == service.notice_days
    and are_clocks(db, service_id, service.notice_days, shown.now, shown.capabilities, shown.teams)
    and are_questions(db, service_id, service.notice_days, shown.questions)
    and is_outlook(db, service_id, service, shown.now, shown.outlook)
    and are_capabilities(db, service_id, shown.capabilities)
    and are_holdups(db, service_id, shown.teams, shown.holdups)
    and every holdup in shown.holdups { shown.capabilities.has(holdup.capability) }
}

pub spec fn is_progress(db: State, today: Moment, shown: Progress) -> Bool {
  service = db.services.row(shown.id) else return false
  shown.name == service.name
    and shown.notice_days == service.notice_days
    and is_outlook(db, shown.id, service, service.shut_down_at else today, shown.outlook)
}
