// Who did what to a service, and when. It settles any argument about when a clock started.
import server/backend { Tx, User }
import ./access
import ./account
import ./letters
import ./rows { Event }
import ./state { State }

pub data Line { key id: Text, at: Moment, actor: Text, deed: Text }

// `next` is the cursor for the older lines, if there are any.
pub data HistoryPage { lines: List<Line>, next: Text? }

export query page(user: User, db: State, service_id: Text, cursor: Text) -> HistoryPage {
  found = access.history(db, user, service_id, cursor)
  lines = found.items.map(((id, event)) => Line {
    id,
    at: event.at,
    actor: account.name_of(db, event.actor_id),
    deed: event.deed,
  })

  HistoryPage { lines, next: found.next }
}

// Adds a line, and mails each team whose date has changed. Whatever can move a deadline or an
// answer date is recorded, so no change can forget to tell them.
pub fn record_and_tell(edit db: State, edit tx: Tx, service_id: Str, deed: Str) {
  add_line(edit db, edit tx, service_id, deed)
  letters.tell_dates(edit db, edit tx, service_id)
}

// Telling the teams reads every clock, so this does that just once.
pub fn record_each_and_tell(edit db: State, edit tx: Tx, service_id: Str, deeds: [Text]) {
  claim identical(db, State {
    ..old db,
    history: db.history,
    told_deadlines: db.told_deadlines,
    told_answer_dates: db.told_answer_dates,
  })

  claim every key: (Text, Text) {
    if deeds.is_empty() or key.0 != service_id { db.history.row(key) == (old db).history.row(key) }
  }

  for done, deed in deeds {
    invariant db.history.count_in(:under(service_id))
      == (old db).history.count_in(:under(service_id)) + done

    add_line(edit db, edit tx, service_id, deed)
  }

  letters.tell_dates(edit db, edit tx, service_id)
}

fn add_line(edit db: State, edit tx: Tx, service_id: Str, deed: Str) {
  db.history.insert((service_id, tx.new_id()), Event { at: tx.now, actor_id: tx.user_id, deed })
}
