// What an owner is told when shutdown.stet refuses them.
import calls { CallError }
import ../share/in_the_way
import ../share/notice { days_left, in_days, in_utc }
import ./account
import ./board { Board }
import ./rows { Event }
import ./state { State }

pub const teams_have_changed =
  "The teams that would be cut off have changed. Look at them again before you shut down."

// ## While someone is owed notice

const most_named = 3

pub fn not_yet(shown: Board) -> CallError {
  reasons = objections(shown)
  named = min(reasons.size, most_named)
  var text: Text = "It can't be shut down yet. {reasons[..named].join(" ")}"
  if reasons.size > named {
    text += " {(reasons.size - named).with_noun("more team is", "more teams are")} owed notice."
  }

  calls.invalid(text)
}

fn objections(shown: Board) -> List<Text> {
  announcement_end =
    notice.announcement_end(shown.service.announced_at, shown.service.details.notice_days)
  if shown.outlook == :not_before(announcement_end) {
    reason: Text = "The notice from its announcement runs until {in_utc(announcement_end)}."
    return [reason] + holds(shown)
  }

  holds(shown) + shown.teams.filter_map(team => match team.standing {
    :waiting => some("{team.name} is waiting for a replacement.")
    :running(end) if team.held_until is none =>
      some("{team.name} has {in_days(days_left(end, shown.now))} of notice left.")
    else => none
  })
}

// The longest comes first, since only a few are named.
fn holds(shown: Board) -> List<Text> {
  silent = shown.questions
    .filter(it => in_the_way.is_awaited(it, shown.now))
    .map(it => (it.name, it.answer_date))
  registered = shown.teams.filter_map(team => some((team.name, try team.held_until)))
  (silent + registered)
    .sorted_by(((_, end)) => -end.micros())
    .map(((name, end)) => Text("{name} was asked, and holds it until {in_utc(end)}."))
}

// ## A time that the owner gives

pub fn in_the_future() -> CallError { wrong_time("That time is in the future.") }

// `earliest` is the first time that would do, and `last` is the history's latest line.
pub fn too_early(db: State, shown: Board, earliest: Moment, last: Event?) -> CallError {
  reason: Text = if last is some(event) and event.at == earliest {
    "Nothing changes after a shutdown, and on {in_utc(earliest)} {account.name_of(db, event.actor_id)} {event.deed}."
  } else {
    owed_until(shown, earliest)
  }

  wrong_time("That time is too early. {reason}")
}

fn wrong_time(reason: Str) -> CallError { calls.invalid(reason, field: "switched_off_at") }

fn owed_until(shown: Board, end: Moment) -> Text {
  if shown.teams.first_where(team => team.standing == :expired(end)) is some(team) {
    return "{team.name} had notice until {in_utc(end)}."
  }

  holding = shown.questions.filter(it => it.answer is :silent | :registered(_))
  if holding.first_where(it => it.answer_date == end) is some(asked) {
    return "{asked.name} was asked, and held it until {in_utc(end)}."
  }

  "The notice from its announcement ran until {in_utc(end)}."
}
