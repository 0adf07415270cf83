// The terms of the claims about telling a team its date.
part of letters

spec fn is_told(db: State, key: (Text, Text), kind: DateKind) -> Bool {
  match kind {
    :deadline => rules.is_told_deadline(db, key)
    :answer_date => rules.is_told_answer_date(db, key)
  }
}

spec fn is_told_the_same(db: State, was: State, key: (Text, Text)) -> Bool {
  db.told_deadlines.row(key) == was.told_deadlines.row(key)
    and db.told_answer_dates.row(key) == was.told_answer_dates.row(key)
}

spec fn differs_only_in_told(db: State, was: State, kind: DateKind) -> Bool {
  match kind {
    :deadline => identical(db, State { ..was, told_deadlines: db.told_deadlines })
    :answer_date => identical(db, State { ..was, told_answer_dates: db.told_answer_dates })
  }
}
