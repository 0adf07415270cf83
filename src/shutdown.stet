// Shutting a service down, once no team is owed any more notice.
import calls { Seen }
import server/backend { Tx, User }
import ../share/notice { days_left, in_days, in_utc }
import ./access
import ./board { Board }
import ./clocks
import ./history
import ./promises
import ./rows { Service }
import ./state { State }

// The ids of the teams whose notice is over, and of those that never answered.
pub data CutOff { remaining: List<Text>, silent: List<Text> }

// `named` has the teams that the owner was told would be cut off. So a team that has registered
// since can't be cut off unseen, or as if it had never answered, even if its notice has run out.
export mutation shut_down(user: User, edit db: State, edit tx: Tx, id: Text, named: Seen<CutOff>) {
  claim if succeeds {
    every team_id: Text {
      named.value.remaining.has(team_id)
        == (db.registrations.row((id, team_id)) is some(team) and team.moved_at is none)
    }
  }

  claim if succeeds {
    every team_id: Text {
      named.value.silent.has(team_id) == promises.is_silent(db, (id, team_id))
    }
  }

  service = access.own_service(db, user, id)
  shown = board.board(db, user, id, tx.now)
  if clocks.outlook(db, id, service, tx.now) is not :any_time {
    fail calls.invalid(not_yet(objections(shown)))
  }

  proof none_is_owed_notice(db, id, service, tx.now, shown)
  named.check_unchanged(
    CutOff {
      remaining: shown.teams.filter(team => team.standing is :expired(_)).map(team => team.id),
      silent: shown.questions.filter(it => it.answer is :silent).map(it => it.id),
    },
    message: "The teams that would be cut off have changed. Look at them again before you shut down.",
  )
  prove every team in shown.teams {
    team.standing is :moved(_) or named.value.remaining.has(team.id)
  }

  db.services.put(id, Service { ..service, shut_down_at: tx.now })
  history.record(edit db, edit tx, id, "shut down {service.name}")
}

// Once the way is clear, the teams whose notice has ended are all those that remain.
proof fn none_is_owed_notice(db: State, id: Str, service: Service, now: Moment, shown: Board) {
  require promises.is_outlook(db, id, service, now, :any_time)
  require promises.are_clocks(db, id, service.notice_days, now, shown.capabilities, shown.teams)
  claim every team in shown.teams { team.standing is :expired(_) | :moved(_) }
}

const most_named = 3

fn not_yet(reasons: [Text]) -> Text {
  named = min(reasons.size, most_named)
  var text: Text = "It can't be shut down yet. {reasons[..named].join(" ")}"
  if reasons.size > named {
    text += " {(reasons.size - named).with_noun("more team is", "more teams are")} owed notice."
  }

  text
}

fn objections(shown: Board) -> List<Text> {
  announcement_end =
    notice.announcement_end(shown.service.announced_at, shown.service.details.notice_days)
  if shown.outlook == :not_before(announcement_end) {
    reason: Text = "The notice from its announcement runs until {in_utc(announcement_end)}."
    return [reason] + holds(shown)
  }

  holds(shown) + shown.teams.filter_map(team => match team.standing {
    :waiting => some("{team.name} is waiting for a replacement.")
    :running(end) if team.held_until is none =>
      some("{team.name} has {in_days(days_left(end, shown.now))} of notice left.")
    else => none
  })
}

// The longest comes first, since only a few are named.
fn holds(shown: Board) -> List<Text> {
  silent = shown.questions
    .filter(it => it.answer is :silent and shown.now < it.answer_date)
    .map(it => (it.name, it.answer_date))
  registered = shown.teams.filter_map(team => some((team.name, try team.held_until)))
  (silent + registered)
    .sorted_by(((_, end)) => -end.micros())
    .map(((name, end)) => Text("{name} was asked, and holds it until {in_utc(end)}."))
}
