// A shutdown is allowed by the clocks, and names its teams from the board. This lemma links the
// two.
part of shutdown

// Once the way is clear, every remaining or silent team is out of time.
proof fn none_is_owed_notice(db: State, id: Str, service: Service, now: Moment, shown: Board) {
  require promises.is_outlook(db, id, service, now, :any_time)
  require promises.are_clocks(db, id, service.notice_days, now, shown.capabilities, shown.teams)
  require promises.are_questions(db, id, service.notice_days, shown.questions)
  require service.shut_down_at is none
  claim every team in shown.teams { team.standing is :expired(_) | :moved(_) }
  claim every it in shown.questions { not in_the_way.is_awaited(it, now) }
}

// The promise is about each row, and the rules walk the tables.
proof fn rules_allow(db: State, id: Str, service: Service, at: Moment) {
  require service.shut_down_at is none and promises.may_shut_down(db, id, service, at)
  claim every team in db.registrations.all().under(id).values() {
    rules.may_cut_off(db, id, service.notice_days, team, at)
  }

  claim every (key, question) in db.questions.all().under(id).to_list() {
    rules.may_cut_off_asked(db, key, question, service.notice_days, at)
  }
}
