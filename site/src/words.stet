// How counts and dates are worded, so that every screen agrees.
import locale
import ../../share/board_rows { Answer }
import ../../share/notice { Standing }

pub fn days_until(end: Moment, now: Moment) -> Text { notice.in_days(notice.days_left(end, now)) }

pub fn date(at: Moment) -> Text { locale.moment_date(at) }

// A deadline is an instant, so its time of day matters.
pub fn deadline(at: Moment) -> Text { locale.date_time(at) }

// This follows a sentence about a team's deadline, and is empty unless its hold outlasts that.
pub fn hold(service: Str, held_until: Moment?) -> Text {
  end = held_until else return ""
  " Since your team was asked, {service} won't be shut down before {deadline(end)}."
}

pub fn standing(of_team: Standing, now: Moment) -> Text {
  match of_team {
    :waiting => "No deadline"
    :running(end) => "{days_until(end, now)} left"
    :expired(_) => "Notice ended"
    :moved(_) => "Moved"
  }
}

pub table answer(of_team: Answer, is_overdue: Bool) -> Str {
  :silent        | false => "No answer yet"
  :silent        | true  => "Never answered"
  :registered(_) | _     => "Uses it"
  :moved(_)      | _     => "Moved"
  :said_no(_)    | _     => "Doesn't use it"
}
