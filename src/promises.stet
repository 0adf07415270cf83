// What SPEC.md says that the app shows, in terms of the saved rows. Claims hold clocks.stet and
// board.stet to this, so it calls neither of them, nor notice.stet.
import ../share/notice { NoticeDays, Outlook, Standing }
import ./board { Board, TeamClock }
import ./rows { Registration }
import ./rules
import ./state { State }

pub spec fn is_missing(db: State, service_id: Str, capability_id: Str) -> Bool {
  db.capabilities.row((service_id, capability_id))?.replacement is none
}

// The team has all of its days with every replacement, and no more than that with the last.
spec fn is_deadline(
  db: State,
  service_id: Str,
  days: NoticeDays,
  team: Registration,
  end: Moment,
) -> Bool {
  (every id in team.uses {
    db.capabilities.row((service_id, id))?.replacement is some(it)
      and it.arrived_at + 24h * days <= end
  })
    and (any id in team.uses {
      db.capabilities.row((service_id, id))?.replacement is some(it)
        and it.arrived_at + 24h * days == end
    })
}

pub spec fn is_standing(
  db: State,
  service_id: Str,
  days: NoticeDays,
  team: Registration,
  now: Moment,
  standing: Standing,
) -> Bool {
  match standing {
    :moved(at) => team.moved_at == at
    :waiting => team.moved_at is none and any id in team.uses { is_missing(db, service_id, id) }
    :running(end) =>
      team.moved_at is none and now < end and is_deadline(db, service_id, days, team, end)
    :expired(end) =>
      team.moved_at is none and end <= now and is_deadline(db, service_id, days, team, end)
  }
}

// The earliest shutdown is a team's deadline, and by then every team may be cut off.
pub spec fn is_outlook(
  db: State,
  service_id: Str,
  days: NoticeDays,
  now: Moment,
  outlook: Outlook,
) -> Bool {
  teams = db.registrations.all().under(service_id).values()
  match outlook {
    :no_date => any team in teams { is_standing(db, service_id, days, team, now, :waiting) }
    :not_before(date) => (any team in teams {
      is_standing(db, service_id, days, team, now, :running(date))
    }) and (every team in teams { rules.may_cut_off(db, service_id, days, team, date) })
    :any_time => every team in teams { rules.may_cut_off(db, service_id, days, team, now) }
  }
}

// Every registered team is listed, under its own name and with its own standing.
pub spec fn are_clocks(
  db: State,
  service_id: Str,
  days: NoticeDays,
  now: Moment,
  clocks: [TeamClock],
) -> Bool {
  clocks.size == db.registrations.count_under(service_id)
    and (every id: Text {
      if db.registrations.row((service_id, id)) is not none {
        any clock in clocks { clock.id == id }
      }
    })
    and (every clock in clocks {
      db.registrations.row((service_id, clock.id)) is some(team)
        and db.teams.row(clock.id) is some(named)
        and clock.name == named.name
        and clock.registration.uses == team.uses
        and is_standing(db, service_id, days, team, now, clock.standing)
    })
}

pub spec fn is_board(db: State, service_id: Str, today: Moment, shown: Board) -> Bool {
  service = db.services.row(service_id) else return false
  shown.now == (service.shut_down_at else today)
    and shown.service.details.notice_days == service.notice_days
    and are_clocks(db, service_id, service.notice_days, shown.now, shown.teams)
    and is_outlook(db, service_id, service.notice_days, shown.now, shown.outlook)
}
