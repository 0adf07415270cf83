// When a team is reminded of a date, which is its deadline, its answer date or the end of its hold.
import ../share/notice { day }

// Dates are given to the minute, so reminders that are closer than this share a letter.
const together = 1m

fn times(end: Moment) -> List<Moment> { [end - day * 7, end - day] }

// Of two that fall together this gives the later, since a day that has begun counts as a day left.
pub fn next(end: Moment, hold: Moment?, now: Moment) -> Moment? {
  claim if result is some(at) {
    now < at and any date in [some(end), hold] { date == at + 24h * 7 or date == at + 24h }
  }

  // None that's ahead is lost, or a minute late.
  claim every date in [end, hold else end] {
    every due in [date - 24h * 7, date - 24h] {
      if now < due { result is some(at) and at < due + 1m }
    }
  }

  ahead = (times(end) + times(hold else end)).filter(at => at > now)
  first = try ahead.min()
  ahead.filter(at => at < first + together).max()
}

// Whether a reminder of `end` fell with the one that was set for `due`, or has come since.
pub fn has_come(end: Moment, due: Moment, now: Moment) -> Bool {
  times(end).any(at => due - together < at <= now)
}
