// The services that are being retired, and the notice that each one promises.
import calls { Edit, Seen }
import server/backend { Tx, User }
import ../share/in_the_way
import ../share/notice { NoticeDays, in_days, in_utc }
import ./access
import ./capabilities { Capability }
import ./history
import ./names
import ./promises
import ./questions
import ./rows { Description, Name }
import ./state { State }

// What an owner types.
pub data Details { name: Name, description: Description = "", notice_days: NoticeDays = 90 }

pub data Service {
  id: Text,
  details: Details,
  owner: Text,
  owner_team_id: Text,
  announced_at: Moment,
  shut_down_at: Moment?,
  may_edit: Bool,
}

pub fn shown(db: State, user: User, id: Str, saved: rows.Service) -> Service {
  Service {
    id,
    details: details_of(saved),
    owner: access.team(db, user, saved.owner_team_id).name,
    owner_team_id: saved.owner_team_id,
    announced_at: saved.announced_at,
    shut_down_at: saved.shut_down_at,
    may_edit: access.may_edit(db, user, saved),
  }
}

fn details_of(saved: rows.Service) -> Details {
  Details { name: saved.name, description: saved.description, notice_days: saved.notice_days }
}

export mutation announce(
  user: User,
  edit db: State,
  edit tx: Tx,
  owner_team_id: Text,
  details: Details,
) -> Text {
  _ = access.own_team(db, user, owner_team_id)
  Details { name, description, notice_days } = details
  id = tx.new_id()
  check_name(db, id, name)
  db.services.insert(id, rows.Service {
    owner_team_id,
    name,
    description,
    notice_days,
    announced_at: tx.now,
  })

  history.record_and_tell(
    edit db,
    edit tx,
    id,
    "announced {name}, with {in_days(notice_days)} of notice",
  )
  id
}

export mutation update(
  user: User,
  edit db: State,
  edit tx: Tx,
  id: Text,
  change: Edit<Details>,
) -> Details {
  saved = access.own_service(db, user, id)
  details = change.over(details_of(saved))
  Details { name, description, notice_days } = details
  check_name(db, id, name)
  if notice_days < saved.notice_days {
    fail calls.invalid(
      "Teams were promised {in_days(saved.notice_days)}, and that can't be shortened.",
      field: "notice_days",
    )
  }

  db.services.put(id, rows.Service { ..saved, name, description, notice_days })
  if name != saved.name {
    history.record_and_tell(edit db, edit tx, id, "renamed {saved.name} to {name}")
  }

  if notice_days > saved.notice_days {
    history.record_and_tell(
      edit db,
      edit tx,
      id,
      "lengthened the notice from {saved.notice_days} to {notice_days} days",
    )
  }

  details
}

// All that an owner has entered about a service. `asked` has the ids of teams, in order.
pub data Announcement {
  id: Text,
  details: Details,
  capabilities: List<Capability>,
  asked: List<Text>,
}

// This is for a service that was announced by mistake.
export mutation delete(user: User, edit db: State, edit tx: Tx, seen: Seen<Announcement>) {
  id = seen.value.id
  details = details_of(access.own_service(db, user, id))
  if db.registrations.count_under(id) > 0 {
    fail calls.invalid("A team has registered with this service, so it can't be deleted.")
  }

  seen.check_unchanged(Announcement {
    id,
    details,
    capabilities: capabilities.list(db, user, id),
    asked: access.questions(db, user, id).map(((team_id, _)) => team_id),
  })

  check_no_answer_is_awaited(db, user, id, details.notice_days, tx.now)
  db.services.remove(id)
  _ = db.capabilities.remove_range(:under(id))
  _ = db.questions.remove_range(:under(id))
  _ = db.told_answer_dates.remove_range(:under(id))
  _ = db.history.remove_range(:under(id))
}

fn check_no_answer_is_awaited(db: State, user: User, id: Str, days: NoticeDays, now: Moment) {
  claim if succeeds {
    every team_id: Text {
      if promises.is_silent(db, (id, team_id)) and db.questions.row((id, team_id)) is some(it) {
        it.asked_at + 24h * days <= now
      }
    }
  }

  awaited = questions.list(db, user, id, days).filter(it => in_the_way.is_awaited(it, now))
  if awaited.max_by(it => it.answer_date) is some(last) {
    fail calls.invalid(
      "{last.name} has until {in_utc(last.answer_date)} to answer, so this service can't be deleted yet."
    )
  }
}

fn check_name(db: State, id: Str, name: Str) {
  saved = db.services.all().to_list()
  names.check_unused(id, name, saved.map(((key, service)) => (key, Text(service.name))))
}
