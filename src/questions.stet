// An owner asks teams whether they use a service. Each answers by registering, or by saying no.
import calls
import server/backend { Tx, User }
import ../share/board_rows { Answer, Question }
import ../share/notice { NoticeDays }
import ./access
import ./history
import ./names
import ./promises
import ./rows
import ./state { State }

// The silent teams come first, with the nearest date at the top.
pub fn list(db: State, user: User, service_id: Str, days: NoticeDays) -> List<Question> {
  claim if succeeds { promises.are_questions(db, service_id, days, result) }

  access.questions(db, user, service_id)
    .map(((id, saved)) => shown(db, user, service_id, days, id, saved))
    .sorted_by(it => (it.answer is not :silent, it.answer_date, names.sort_key(it.name)))
}

// These are the questions that the user's own teams have yet to answer.
pub fn awaiting(db: State, user: User, service_id: Str, days: NoticeDays) -> List<Question> {
  access.questions(db, user, service_id)
    .filter(((id, _)) => access.speaks_for(db, user, id) and db.is_silent((service_id, id)))
    .map(((id, saved)) => shown(db, user, service_id, days, id, saved))
}

fn shown(
  db: State,
  user: User,
  service_id: Str,
  days: NoticeDays,
  id: Str,
  saved: rows.Question,
) -> Question {
  proved require db.questions.row((service_id, id)) == saved
  claim if succeeds {
    result.id == id and promises.is_question(db, service_id, days, result)
  }

  Question {
    id,
    name: access.team(db, user, id).name,
    is_mine: access.speaks_for(db, user, id),
    asked_at: saved.asked_at,
    answer_date: notice.answer_date(saved.asked_at, days),
    answer: answer_of(saved, db.registrations.get((service_id, id))),
  }
}

fn answer_of(saved: rows.Question, registration: rows.Registration?) -> Answer {
  if registration is some(team) {
    return if team.moved_at is some(at) { :moved(at) } else { :registered(team.registered_at) }
  }

  if saved.said_no_at is some(at) { :said_no(at) } else { :silent }
}

export mutation ask(
  user: User,
  edit db: State,
  edit tx: Tx,
  service_id: Text,
  team_ids: List<Text>,
) {
  service = access.own_service(db, user, service_id)
  if db.capabilities.count_under(service_id) == 0 {
    fail calls.invalid("List a capability first, so that teams have something to tick.")
  }

  if team_ids.has(service.owner_team_id) {
    fail calls.invalid("A team can't be asked about its own service.")
  }

  var deeds = List<Text>()
  for id in team_ids {
    invariant not deeds.is_empty() or identical(db.questions, (old db).questions)
    invariant db.questions.count_in(:under(service_id))
      == (old db).questions.count_in(:under(service_id)) + deeds.size
    invariant every key: (Text, Text) {
      if key.0 != service_id { db.questions.row(key) == (old db).questions.row(key) }
    }

    team = access.team(db, user, id)
    if db.questions.has((service_id, id)) or db.registrations.has((service_id, id)) { continue }
    db.questions.insert((service_id, id), rows.Question { asked_at: tx.now })
    deeds.push("asked {team.name} whether it uses this service")
  }

  history.record_each_and_tell(edit db, edit tx, service_id, deeds)
}

export mutation say_no(user: User, edit db: State, edit tx: Tx, service_id: Text, team_id: Text) {
  saved = access.own_question(db, user, service_id, team_id)
  if db.registrations.has((service_id, team_id)) {
    fail calls.invalid("Your team has already registered with this service.")
  }

  if saved.said_no_at is not none {
    fail calls.invalid("Your team has already said that it doesn't use this.")
  }

  db.questions.put((service_id, team_id), rows.Question { ..saved, said_no_at: tx.now })
  name = access.team(db, user, team_id).name
  history.record_and_tell(edit db, edit tx, service_id, "said that {name} doesn't use this service")
}
