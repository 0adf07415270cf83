// How notice is counted. The server decides by these functions, and the page uses them to show a
// team its deadline before it saves.
import time

pub type NoticeDays = Int where 1 <= it <= 730, "Choose from 1 to 730 days."

pub const day = 24h

// `arrivals` has an item for each capability that a team uses: when its replacement arrived, or
// none if it's still missing.
pub fn deadline(arrivals: [Moment?], days: NoticeDays) -> Moment? {
  claim (result is none) == (arrivals.is_empty() or any arrival in arrivals { arrival is none })

  // The team has all of its days with every replacement, and no more than that with the last.
  claim if result is some(end) {
    every arrival in arrivals { arrival is some(at) and at + 24h * days <= end }
  }

  claim if result is some(end) {
    any arrival in arrivals { arrival is some(at) and at + 24h * days == end }
  }

  var latest: Moment? = none
  for arrival in arrivals {
    end = (try arrival) + day * days
    latest = max(latest else end, end)
  }

  latest
}

// Where a team stands. `running` and `expired` have its deadline, and `moved` has when it said so.
pub type Standing = waiting | running(Moment) | expired(Moment) | moved(Moment)

pub fn standing(ends_at: Moment?, moved_at: Moment?, now: Moment) -> Standing {
  if moved_at is some(at) { return :moved(at) }
  end = ends_at else return :waiting
  if now < end { :running(end) } else { :expired(end) }
}

pub fn Standing.deadline(self) -> Moment? {
  claim every end: Moment {
    (result == end) == (self == :running(end) or self == :expired(end))
  }

  if self is :running(end) | :expired(end) { end } else { none }
}

// When a service may be shut down. There's no date while any team is waiting.
pub type Outlook = no_date | not_before(Moment) | any_time

pub fn outlook(standings: [Standing]) -> Outlook {
  claim (result is :no_date) == (any team in standings { team is :waiting })
  claim (result is :any_time) == (every team in standings { team is :expired(_) | :moved(_) })
  claim if result is :not_before(date) {
    standings.has(:running(date)) and every team in standings {
      if team is :running(end) { end <= date }
    }
  }

  var latest: Moment? = none
  for team in standings {
    if team is :waiting { return :no_date }
    if team is :running(end) { latest = max(latest else end, end) }
  }

  if latest is some(date) { :not_before(date) } else { :any_time }
}

// A team that has yet to register is owed the promised days from the announcement.
pub fn announcement_end(announced_at: Moment, days: NoticeDays) -> Moment {
  announced_at + day * days
}

// A team that's asked whether it uses a service has the promised days to answer.
pub fn answer_date(asked_at: Moment, days: NoticeDays) -> Moment { asked_at + day * days }

// Returns the end of a team's hold on the shutdown, while that's ahead and later than its deadline.
pub fn outlasting(hold: Moment?, ends_at: Moment, now: Moment) -> Moment? {
  end = try hold
  if end > ends_at and end > now { end } else { none }
}

// A day that has begun still counts, so a clock that has just started shows the full promise.
pub fn days_left(end: Moment, now: Moment) -> Int { max(0, (end - now).ms().ceil_div(day.ms())) }

pub fn in_days(count: Int) -> Text { count.with_noun("day", "days") }

// The server doesn't know its readers' time zones.
pub fn in_utc(at: Moment) -> Text {
  minutes = (at - at.round_down(24h)) / 1m
  "{time.date(at)} at {(minutes / 60).zero_pad(2)}:{(minutes % 60).zero_pad(2)} UTC"
}
