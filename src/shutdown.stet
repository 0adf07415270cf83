// Shutting a service down, once no team is owed any more notice.
part proofs/shutdown

import calls { Seen }
import server/backend { Tx, User }
import ../share/in_the_way { CutOff }
import ../share/notice { in_utc }
import ./access
import ./board { Board }
import ./clocks
import ./history
import ./promises
import ./rows { Service }
import ./rules
import ./shutdown_refusals
import ./state { State }

// `named` has the teams that the owner was told would be cut off. So a team that has registered
// since can't be cut off unseen, or as if it had never answered, even if its notice has run out.
export mutation shut_down(
  user: User,
  edit db: State,
  edit tx: Tx,
  id: Text,
  named: Seen<CutOff>,
  switched_off_at: Moment?,
) {
  claim if succeeds {
    db.services.row(id)?.shut_down_at is some(at)
      and if switched_off_at is some(given) {
        given <= at and at.round_down(1m) <= given
      } else {
        at == tx.now
      }
  }

  claim if succeeds {
    every team_id: Text {
      named.value.remaining.has(team_id)
        == (db.registrations.row((id, team_id)) is some(team) and team.moved_at is none)
    }
  }

  claim if succeeds {
    every team_id: Text {
      named.value.silent.has(team_id) == promises.is_silent(db, (id, team_id))
    }
  }

  service = access.own_service(db, user, id)
  shown = board.board(db, user, id, tx.now)
  if clocks.outlook(db, id, service, tx.now) is not :any_time {
    fail shutdown_refusals.not_yet(shown)
  }

  proof none_is_owed_notice(db, id, service, tx.now, shown)
  at = shutdown_time(db, id, service, shown, switched_off_at)
  named.check_unchanged(
    in_the_way.cut_off(shown.teams, shown.questions, shown.now).ids(),
    message: shutdown_refusals.teams_have_changed,
  )
  prove every team in shown.teams {
    team.standing is :moved(_) or named.value.remaining.has(team.id)
  }

  proof rules_allow(db, id, service, at)
  db.services.put(id, Service { ..service, shut_down_at: at })
  history.record_and_tell(edit db, edit tx, id, deed(service.name, switched_off_at))
}

fn deed(service: Str, switched_off_at: Moment?) -> Text {
  at = switched_off_at else return "shut down {service}"
  "shut down {service}, which was switched off on {in_utc(at)}"
}

// Returns the first instant of the given minute at which the service could have been shut down.
// Deadlines have seconds that nobody is shown, so a deadline's own minute mustn't be refused.
fn shutdown_time(
  db: State,
  id: Str,
  service: Service,
  shown: Board,
  switched_off_at: Moment?,
) -> Moment {
  proved require promises.may_shut_down(db, id, service, shown.now)
  claim if succeeds { promises.may_shut_down(db, id, service, result) }
  claim if switched_off_at is none { succeeds and result == shown.now }
  claim if succeeds and switched_off_at is some(given) {
    result.round_down(1m) <= given <= result <= shown.now
      and promises.is_unchanged_since(db, id, result)
  }

  // The rules would hold if every time were refused.
  claim if switched_off_at is some(given)
      and given <= shown.now
      and promises.may_shut_down(db, id, service, given)
      and promises.is_unchanged_since(db, id, given) {
    succeeds and result == given
  }

  given = switched_off_at else return shown.now
  if given > shown.now { fail shutdown_refusals.in_the_future() }

  // The rows say what teams have been owed since the last change, but not what they were before it.
  last = db.history.all().under(id).values().max_by(event => event.at)
  since = max(given, last?.at else given)
  at = clocks.clear_from(db, id, service, since) else panic("the caller found no team waiting")
  if at.round_down(1m) <= given and at <= shown.now { return at }
  fail shutdown_refusals.too_early(db, shown, at, last)
}
