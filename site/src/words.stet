// How counts and dates are worded, so that every screen agrees.
import locale

pub fn days(count: Int) -> Text { count.with_noun("day", "days") }

pub fn date(at: Moment) -> Text { locale.moment_date(at) }
