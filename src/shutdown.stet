// Shutting a service down, once no team is owed any more notice.
import calls { Seen }
import server/backend { Tx, User }
import ../share/in_the_way { CutOff }
import ../share/notice { days_left, in_days, in_utc }
import ./access
import ./account
import ./board { Board }
import ./clocks
import ./history
import ./promises
import ./rows { Service }
import ./state { State }

// `named` has the teams that the owner was told would be cut off. So a team that has registered
// since can't be cut off unseen, or as if it had never answered, even if its notice has run out.
export mutation shut_down(
  user: User,
  edit db: State,
  edit tx: Tx,
  id: Text,
  named: Seen<CutOff>,
  switched_off_at: Moment?,
) {
  claim if succeeds {
    db.services.row(id)?.shut_down_at is some(at)
      and if switched_off_at is some(given) {
        given <= at and at.round_down(1m) <= given
      } else {
        at == tx.now
      }
  }

  claim if succeeds {
    every team_id: Text {
      named.value.remaining.has(team_id)
        == (db.registrations.row((id, team_id)) is some(team) and team.moved_at is none)
    }
  }

  claim if succeeds {
    every team_id: Text {
      named.value.silent.has(team_id) == promises.is_silent(db, (id, team_id))
    }
  }

  service = access.own_service(db, user, id)
  shown = board.board(db, user, id, tx.now)
  if clocks.outlook(db, id, service, tx.now) is not :any_time {
    fail calls.invalid(not_yet(objections(shown)))
  }

  proof none_is_owed_notice(db, id, service, tx.now, shown)
  at = shutdown_time(db, id, service, shown, switched_off_at)
  named.check_unchanged(
    in_the_way.cut_off(shown.teams, shown.questions, shown.now).ids(),
    message: "The teams that would be cut off have changed. Look at them again before you shut down.",
  )
  prove every team in shown.teams {
    team.standing is :moved(_) or named.value.remaining.has(team.id)
  }

  db.services.put(id, Service { ..service, shut_down_at: at })
  history.record_and_tell(edit db, edit tx, id, deed(service.name, switched_off_at))
}

fn deed(service: Str, switched_off_at: Moment?) -> Text {
  at = switched_off_at else return "shut down {service}"
  "shut down {service}, which was switched off on {in_utc(at)}"
}

// Once the way is clear, every remaining or silent team is out of time.
proof fn none_is_owed_notice(db: State, id: Str, service: Service, now: Moment, shown: Board) {
  require promises.is_outlook(db, id, service, now, :any_time)
  require promises.are_clocks(db, id, service.notice_days, now, shown.capabilities, shown.teams)
  require promises.are_questions(db, id, service.notice_days, shown.questions)
  require service.shut_down_at is none
  claim every team in shown.teams { team.standing is :expired(_) | :moved(_) }
  claim every it in shown.questions { not in_the_way.is_awaited(it, now) }
}

const most_named = 3

fn not_yet(reasons: [Text]) -> Text {
  named = min(reasons.size, most_named)
  var text: Text = "It can't be shut down yet. {reasons[..named].join(" ")}"
  if reasons.size > named {
    text += " {(reasons.size - named).with_noun("more team is", "more teams are")} owed notice."
  }

  text
}

fn objections(shown: Board) -> List<Text> {
  announcement_end =
    notice.announcement_end(shown.service.announced_at, shown.service.details.notice_days)
  if shown.outlook == :not_before(announcement_end) {
    reason: Text = "The notice from its announcement runs until {in_utc(announcement_end)}."
    return [reason] + holds(shown)
  }

  holds(shown) + shown.teams.filter_map(team => match team.standing {
    :waiting => some("{team.name} is waiting for a replacement.")
    :running(end) if team.held_until is none =>
      some("{team.name} has {in_days(days_left(end, shown.now))} of notice left.")
    else => none
  })
}

// The longest comes first, since only a few are named.
fn holds(shown: Board) -> List<Text> {
  silent = shown.questions
    .filter(it => in_the_way.is_awaited(it, shown.now))
    .map(it => (it.name, it.answer_date))
  registered = shown.teams.filter_map(team => some((team.name, try team.held_until)))
  (silent + registered)
    .sorted_by(((_, end)) => -end.micros())
    .map(((name, end)) => Text("{name} was asked, and holds it until {in_utc(end)}."))
}

// ## A time that the owner gives

// Returns the first instant of the given minute at which the service could have been shut down.
// Deadlines have seconds that nobody is shown, so a deadline's own minute mustn't be refused.
fn shutdown_time(
  db: State,
  id: Str,
  service: Service,
  shown: Board,
  switched_off_at: Moment?,
) -> Moment {
  proved require promises.may_shut_down(db, id, service, shown.now)
  claim if succeeds { promises.may_shut_down(db, id, service, result) }
  claim if switched_off_at is none { succeeds and result == shown.now }
  claim if succeeds and switched_off_at is some(given) {
    result.round_down(1m) <= given <= result <= shown.now
      and promises.is_unchanged_since(db, id, result)
  }

  // The rules would hold if every time were refused.
  claim if switched_off_at is some(given)
      and given <= shown.now
      and promises.may_shut_down(db, id, service, given)
      and promises.is_unchanged_since(db, id, given) {
    succeeds and result == given
  }

  given = switched_off_at else return shown.now
  if given > shown.now { fail wrong_time("That time is in the future.") }

  // The rows say what teams have been owed since the last change, but not what they were before it.
  last = db.history.all().under(id).values().max_by(event => event.at)
  since = max(given, last?.at else given)
  at = clocks.clear_from(db, id, service, since) else panic("the caller found no team waiting")
  if at.round_down(1m) <= given and at <= shown.now { return at }
  reason: Text = if last is some(event) and event.at == at {
    "Nothing changes after a shutdown, and on {in_utc(at)} {account.name_of(db, event.actor_id)} {event.deed}."
  } else {
    owed_until(shown, at)
  }

  fail wrong_time("That time is too early. {reason}")
}

fn wrong_time(reason: Str) -> calls.CallError { calls.invalid(reason, field: "switched_off_at") }

fn owed_until(shown: Board, end: Moment) -> Text {
  if shown.teams.first_where(team => team.standing == :expired(end)) is some(team) {
    return "{team.name} had notice until {in_utc(end)}."
  }

  holding = shown.questions.filter(it => it.answer is :silent | :registered(_))
  if holding.first_where(it => it.answer_date == end) is some(asked) {
    return "{asked.name} was asked, and held it until {in_utc(end)}."
  }

  "The notice from its announcement ran until {in_utc(end)}."
}
