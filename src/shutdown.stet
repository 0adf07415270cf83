// Shutting a service down, once no team is owed any more notice.
import calls { Seen }
import server/backend { Tx, User }
import ../share/notice { days_left, in_days }
import ./access
import ./board { Board }
import ./clocks
import ./history
import ./rows { Service }
import ./rules
import ./state { State }

// `remaining` has the ids of the teams that the owner was told would be cut off. So a team that
// has registered since can't be cut off unseen, even if its notice has already run out.
export mutation shut_down(
  user: User,
  edit db: State,
  edit tx: Tx,
  id: Text,
  remaining: Seen<List<Text>>,
) {
  claim if succeeds {
    every team_id: Text {
      remaining.value.has(team_id)
        == (db.registrations.row((id, team_id)) is some(team) and team.moved_at is none)
    }
  }

  service = access.own_service(db, user, id)
  shown = board.board(db, user, id, tx.now)
  if clocks.outlook(db, id, service.notice_days, tx.now) is not :any_time {
    fail calls.invalid(not_yet(objections(shown)))
  }

  // The way is clear, so the teams whose notice has ended are all those that remain.
  prove every it in shown.teams {
    db.registrations.row((id, it.id)) is some(team)
      and rules.may_cut_off(db, id, service.notice_days, team, tx.now)
  }

  prove every team in shown.teams { team.standing is :expired(_) | :moved(_) }
  remaining.check_unchanged(
    shown.teams.filter(team => team.standing is :expired(_)).map(team => team.id),
    message: "The teams that would be cut off have changed. Look at them again before you shut down.",
  )
  prove every team in shown.teams { team.standing is :moved(_) or remaining.value.has(team.id) }
  db.services.put(id, Service { ..service, shut_down_at: tx.now })
  history.record(edit db, edit tx, id, "shut down {service.name}")
}

const most_named = 3

fn not_yet(reasons: [Text]) -> Text {
  named = min(reasons.size, most_named)
  var text: Text = "It can't be shut down yet. {reasons[..named].join(" ")}"
  if reasons.size > named {
    text += " {(reasons.size - named).with_noun("more team is", "more teams are")} owed notice."
  }

  text
}

fn objections(shown: Board) -> List<Text> {
  shown.teams.filter_map(team => match team.standing {
    :waiting => some("{team.name} is waiting for a replacement.")
    :running(end) => some("{team.name} has {in_days(days_left(end, shown.now))} of notice left.")
    else => none
  })
}
