// These tests break each rule on purpose. The mutations never do, so nothing else would notice if
// a rule were weakened or removed.
import server/private_rows { Private }
import server/saved_state
import ./history
import ./roles { Role }
import ./rows {
  Capability, Event, JoinRequest, Link, Question, Registration, Replacement, Service, Team, Told,
}

const start = Moment.epoch()

fn mailer() -> Service {
  Service {
    owner_team_id: "platform",
    name: "Mailer",
    description: "",
    notice_days: 10,
    announced_at: start,
  }
}

fn replaced_at(arrived_at: Moment) -> Capability {
  Capability { name: "Send", replacement: Replacement { name: "Courier", arrived_at } }
}

fn using(id: Str) -> Registration { Registration { uses: [Text(id)], registered_at: start } }

// Olga is Platform, which owns Mailer, and Ann is Billing, whose ten days of notice have just
// begun.
fn sample() -> State {
  var db = State {}
  db.teams.put("platform", Team { name: "Platform", member_ids: ["olga"] })
  db.teams.put("billing", Team { name: "Billing", member_ids: ["ann"] })
  db.services.put("mailer", mailer())
  db.capabilities.put(("mailer", "send"), replaced_at(start))
  db.registrations.put(("mailer", "billing"), using("send"))
  db.told_deadlines.put(("mailer", "billing"), Told { date: start + 240h, remind_at: none })
  db
}

// Takes away Billing's registration, so that no team uses Mailer.
fn without_billing(take db: State) -> State {
  db.registrations.remove(("mailer", "billing"))
  db.told_deadlines.remove(("mailer", "billing"))
  db
}

// Returns the name of the rule that stops `user_id` from making this edit, or "" if none does.
// `recorded_in` is the service in whose history the edit is recorded, as a mutation's would be.
fn broken_rule(
  user_id: Str,
  role: Role = :member,
  now: Moment = start,
  before: State = sample(),
  recorded_in: Str? = none,
  make_edit: fn(edit State),
) -> Text {
  var after = copy before, tx = saved_state.fake_tx(user_id, now, role.rank())
  make_edit(edit after)
  if recorded_in is some(id) {
    history.record_and_tell(edit after, edit tx, id, "made an edit")
  }

  saved_state.run_rules(before, after, edit tx)
  if tx.broken_rule is some(rule) { "{rule.text()}" } else { "" }
}

// ## People and teams

test "only staff can set someone else's name" {
  expect broken_rule("ann", db => db.names.put("ann", "Ann")) == ""
  expect broken_rule("bo", role: :staff, db => db.names.put("ann", "Ann")) == ""
  expect broken_rule("bo", db => db.names.put("ann", "Ann"))
    == "only staff can set someone else's name"
}

// Olga has asked to join Billing.
fn with_join_request() -> State {
  var db = sample()
  db.join_requests.put(("billing", "olga"), Private("billing", JoinRequest {
    email: "olga@example.com",
  }))

  db
}

fn set_members(edit db: State, team_id: Str, member_ids: List<Text>) {
  db.teams.put(team_id, Team { name: "Billing", member_ids })
}

fn let_olga_in(edit db: State) {
  set_members(edit db, "billing", ["ann", "olga"])
  db.join_requests.remove(("billing", "olga"))
}

test "only its members change a team" {
  rule = "only its members change a team"
  expect broken_rule("ann", before: with_join_request(), let_olga_in) == ""
  expect broken_rule("olga", role: :admin, before: with_join_request(), let_olga_in) == rule
  expect broken_rule("olga", db => db.teams.remove("billing")) == rule
}

test "a team is left with someone who can sign in" {
  var pair = sample()
  set_members(edit pair, "billing", ["ann", "gone"])
  expect broken_rule("ann", before: pair, db => set_members(edit db, "billing", ["ann"])) == ""
  expect broken_rule("ann", before: pair, db => set_members(edit db, "billing", ["gone"]))
    == "a team is left with someone who can sign in"
}

test "nobody is put in a team without asking" {
  rule = "nobody is put in a team without asking"
  expect broken_rule("ann", let_olga_in) == rule
  expect broken_rule("ann", db => set_members(edit db, "new", ["ann"])) == ""
  expect broken_rule("ann", before: with_join_request(), db => set_members(edit db, "new", [
    "ann", "olga",
  ])) == rule

  // This leaves the request open, to be used again.
  expect broken_rule("ann", before: with_join_request(), db => set_members(edit db, "billing", [
    "ann", "olga",
  ])) == rule
}

test "a request belongs to the team that was asked" {
  request = Private("platform", JoinRequest { email: "bo@example.com" })
  expect broken_rule("bo", db => db.join_requests.put(("billing", "bo"), request))
    == "a request belongs to the team that was asked"
}

test "only the team or whoever asked can close a request" {
  (user_id, rule) = each(("ann", ""), ("olga", ""), ("bo", "nobody asks to join for someone else"))
  expect broken_rule(
    user_id,
    before: with_join_request(),
    db => db.join_requests.remove(("billing", "olga")),
  ) == rule
}

test "nobody asks to join for someone else" {
  request = Private("billing", JoinRequest { email: "bo@example.com" })
  expect broken_rule("bo", db => db.join_requests.put(("billing", "bo"), request)) == ""
  expect broken_rule("ann", db => db.join_requests.put(("billing", "bo"), request))
    == "nobody asks to join for someone else"
}

// ## Services and their notice

test "only its owner changes a service" {
  rule = "only its owner changes a service"
  expect broken_rule("olga", recorded_in: "other", db => db.services.put("other", mailer())) == ""
  expect broken_rule("ann", db => db.services.put("other", mailer())) == rule
  expect broken_rule("ann", db => db.capabilities.put(("mailer", "send"), Capability {
    name: "Send",
  })) == rule

  taken_over = Service { ..mailer(), owner_team_id: "billing" }
  expect broken_rule("ann", role: :admin, db => db.services.put("mailer", taken_over)) == rule
}

test "a service's capabilities are limited, though one that has too many can be edited" {
  (count, rule) = each(
    (199, ""),
    (200, "a service's capabilities are limited"),
    (201, "a service's capabilities are limited"),
  )
  var full = sample()
  for n in 1..count {
    full.capabilities.put(("mailer", "{n}"), Capability { name: "Old" })
  }

  for (id, expected) in [("new", rule), ("1", "")] {
    expect broken_rule(
      "olga",
      before: full,
      recorded_in: "mailer",
      db => db.capabilities.put(("mailer", id), Capability { name: "New" }),
    ) == expected
  }
}

test "notice is never shortened" {
  expect broken_rule("olga", recorded_in: "mailer", db => db.services.put("mailer", Service {
    ..mailer(),
    notice_days: 11,
  })) == ""

  expect broken_rule("olga", db => db.services.put("mailer", Service {
    ..mailer(),
    notice_days: 9,
  })) == "notice is never shortened"
}

test "a replacement is never backdated" {
  (now, id) = (start + 48h, each("send", "other"))
  expect broken_rule(
    "olga",
    now: now,
    recorded_in: "mailer",
    db => db.capabilities.put(("mailer", id), replaced_at(now)),
  ) == ""
  expect broken_rule(
    "olga",
    now: now,
    db => db.capabilities.put(("mailer", id), replaced_at(now - 1s)),
  ) == "a replacement is never backdated"
}

test "a replacement with a new name arrives anew" {
  now = start + 48h
  (name, arrived_at, rule) = each(
    ("Postbox", start, "a replacement with a new name arrives anew"),
    ("Postbox", now, ""),
    (" COURIER", start, ""),
  )
  renamed = Capability { name: "Send", replacement: Replacement { name, arrived_at } }
  expect broken_rule(
    "olga",
    now: now,
    recorded_in: "mailer",
    db => db.capabilities.put(("mailer", "send"), renamed),
  ) == rule
}

fn guided_by(guide: Link) -> Capability {
  Capability {
    name: "Send",
    replacement: Replacement { name: "Courier", guide, arrived_at: start },
  }
}

test "a guide's new address is a link, though one that an earlier build saved may stay" {
  (rule, saved) = ("a guide's new address is a link", "https://acme@git.example.com/courier")
  (guide, expected): (Link, Str) =
    each((saved, ""), ("https://wiki.example.com/courier", ""), ("https://wiki,example.com", rule))
  var earlier = sample()
  earlier.capabilities.put(("mailer", "send"), guided_by(saved))
  expect broken_rule(
    "olga",
    before: earlier,
    recorded_in: "mailer",
    db => db.capabilities.put(("mailer", "send"), Capability { ..guided_by(guide), name: "Post" }),
  ) == expected
}

// ## Ticks, questions and answers

test "only a team says what it uses, or that it has moved" {
  rule = "only a team says what it uses, or that it has moved"
  moved = Registration { ..using("send"), moved_at: start }
  expect broken_rule(
    "ann",
    recorded_in: "mailer",
    db => db.registrations.put(("mailer", "billing"), moved),
  ) == ""
  expect broken_rule(
    each("olga", ""),
    role: :admin,
    db => db.registrations.put(("mailer", "billing"), moved),
  ) == rule
  expect broken_rule("olga", db => db.registrations.remove(("mailer", "billing"))) == rule
}

// Search, which is Bo, has been asked about Mailer.
fn with_silent_team() -> State {
  var db = sample()
  db.teams.put("search", Team { name: "Search", member_ids: ["bo"] })
  db.questions.put(("mailer", "search"), Question { asked_at: start })
  db.told_answer_dates.put(("mailer", "search"), Told { date: start + 240h, remind_at: none })
  db
}

test "only its owner asks about a service, and the question stands" {
  (rule, now) = ("only its owner asks about a service, and the question stands", start + 48h)
  (user_id, team_id, asked_at, expected) = each(
    ("olga", "billing", now, ""),
    ("ann", "billing", now, rule),
    ("olga", "platform", now, rule),
    ("olga", "billing", now - 1ms, rule),
    ("olga", "search", now, rule),
  )
  expect broken_rule(
    user_id,
    role: :admin,
    now: now,
    before: with_silent_team(),
    recorded_in: "mailer",
    db => db.questions.put(("mailer", team_id), Question { asked_at }),
  ) == expected
  expect broken_rule(
    user_id,
    before: with_silent_team(),
    db => db.questions.remove(("mailer", "search")),
  ) == rule
}

test "a silent team's question stands until its answer date" {
  (rule, end) = ("a silent team's question stands until its answer date", start + 240h)
  (now, said_no_at, expected): (Moment, Moment?, Str) =
    each((end - 1ms, none, rule), (end, none, ""), (start, start, ""))
  var unused = without_billing(with_silent_team())
  unused.questions.put(("mailer", "search"), Question { asked_at: start, said_no_at })
  expect broken_rule("olga", now: now, before: unused, db => {
    db.services.remove("mailer")
    db.questions.remove(("mailer", "search"))
  }) == expected
}

test "only a team answers for itself" {
  (rule, no) = ("only a team answers for itself", Question { asked_at: start, said_no_at: start })
  (user_id, expected) = each(("bo", ""), ("olga", rule), ("ann", rule))
  expect broken_rule(
    user_id,
    role: :admin,
    before: with_silent_team(),
    recorded_in: "mailer",
    db => db.questions.put(("mailer", "search"), no),
  ) == expected
  expect broken_rule("olga", db => db.questions.put(("mailer", "billing"), no)) == rule

  var registered = with_silent_team()
  registered.registrations.put(("mailer", "search"), using("send"))
  expect broken_rule("bo", before: registered, db => db.registrations.remove(("mailer", "search")))
    == rule
}

test "a silent team has something to tick" {
  rule = "a silent team has something to tick"
  var unused = without_billing(with_silent_team())
  var answered = copy unused, longer = copy unused, empty = copy unused
  answered.questions.put(("mailer", "search"), Question { asked_at: start, said_no_at: start })
  longer.capabilities.put(("mailer", "more"), Capability { name: "More" })
  for (before, expected) in [(unused, rule), (answered, ""), (longer, "")] {
    expect broken_rule(
      "olga",
      before: before,
      recorded_in: "mailer",
      db => db.capabilities.remove(("mailer", "send")),
    ) == expected
  }

  empty.capabilities.remove(("mailer", "send"))
  expect broken_rule(
    "olga",
    before: empty,
    recorded_in: "mailer",
    db => db.questions.put(("mailer", "billing"), Question { asked_at: start }),
  ) == rule
}

// ## Shutting down

fn shut_down(edit db: State, at: Moment) {
  db.services.put("mailer", Service { ..mailer(), shut_down_at: at })
}

test "no team is cut off before its notice is over" {
  (rule, end) = ("no team is cut off before its notice is over", start + 240h)
  expect broken_rule("olga", now: end, recorded_in: "mailer", db => shut_down(edit db, end)) == ""
  expect broken_rule("olga", now: end - 1ms, db => shut_down(edit db, each(end - 1ms, end))) == rule

  var waiting = sample()
  waiting.capabilities.put(("mailer", "send"), Capability { name: "Send" })
  expect broken_rule("olga", now: end, before: waiting, db => shut_down(edit db, end)) == rule
}

test "no asked team is cut off before its answer date" {
  (rule, end) = ("no asked team is cut off before its answer date", start + 288h)
  moved = Registration { ..using("send"), moved_at: start }
  (registration, said_no_at, expected): (Registration?, Moment?, Str) = each(
    (none, none, rule),
    (using("send"), none, rule),
    (using("send"), start, rule),
    (moved, none, ""),
    (none, start, ""),
  )
  var db = with_silent_team()
  db.questions.put(("mailer", "search"), Question { asked_at: start + 48h, said_no_at })
  if registration is some(it) { db.registrations.put(("mailer", "search"), it) }
  for now in [end - 1ms, end] {
    expect broken_rule(
      "olga",
      now: now,
      before: db,
      recorded_in: "mailer",
      after => shut_down(edit after, now),
    ) == if now < end { expected } else { "" }
  }
}

test "a service runs for the promised days after it's announced" {
  (rule, end) = ("a service runs for the promised days after it's announced", start + 240h)
  var unused = without_billing(sample())
  for (now, expected) in [(start, rule), (end - 1ms, rule), (end, "")] {
    expect broken_rule(
      "olga",
      now: now,
      before: unused,
      recorded_in: "mailer",
      db => shut_down(edit db, now),
    ) == expected
  }

  backdated = Service { ..mailer(), announced_at: start - 240h }
  expect broken_rule("olga", db => db.services.put(each("mailer", "other"), backdated)) == rule
}

// Returns the rule that stops Olga from recording, on the 20th day, a shutdown at that time.
fn broken_by_dating(before: State, at: Moment) -> Text {
  broken_rule(
    "olga",
    now: start + 480h,
    before: before,
    recorded_in: "mailer",
    db => shut_down(edit db, at),
  )
}

test "a shutdown is judged at its own time, which is never in the future" {
  var held = with_silent_team()
  held.questions.put(("mailer", "search"), Question { asked_at: start + 48h })
  for (db, earliest, rule) in [
    (sample(), start + 240h, "no team is cut off before its notice is over"),
    (held, start + 288h, "no asked team is cut off before its answer date"),
    (
      without_billing(sample()),
      start + 240h,
      "a service runs for the promised days after it's announced",
    ),
  ] {
    expect broken_by_dating(db, earliest - 1ms) == rule
    expect broken_by_dating(db, earliest) == ""
    expect broken_by_dating(db, start + 480h + 1ms)
      == "no team is cut off before its notice is over"
  }
}

test "a shutdown isn't dated before another change" {
  (rule, at) = ("a shutdown isn't dated before another change", start + 300h)
  var changed = with_silent_team()
  changed.history.put(("mailer", "1"), Event { at, actor_id: "olga", deed: "listed Send" })
  expect broken_by_dating(changed, at) == "" and broken_by_dating(changed, at - 1ms) == rule

  // Olga is in every team, and makes the other change along with the shutdown.
  for team_id in ["billing", "search"] { set_members(edit changed, team_id, ["olga"]) }
  (now, other_change) = (start + 480h, each(0..3))
  expect broken_rule("olga", now: now, before: changed, recorded_in: "mailer", db => {
    shut_down(edit db, at)
    match other_change {
      0 => db.registrations.remove(("mailer", "billing"))
      1 => db.questions.put(("mailer", "search"), Question { asked_at: start, said_no_at: now })
      else => db.capabilities.put(("mailer", "more"), Capability { name: "More" })
    }
  }) == rule
}

test "a shutdown is final" {
  rule = "a shutdown is final"
  var closed = sample()
  shut_down(edit closed, start + 240h)
  expect broken_rule("olga", before: closed, db => db.services.put("mailer", mailer())) == rule
  expect broken_by_dating(closed, start + 300h) == rule
  expect broken_rule(
    "olga",
    before: closed,
    db => db.capabilities.put(("mailer", "more"), Capability { name: "More" }),
  ) == rule
  expect broken_rule("ann", before: closed, db => db.registrations.remove(("mailer", "billing")))
    == rule
  expect broken_rule(
    "olga",
    before: closed,
    db => db.questions.put(("mailer", "billing"), Question { asked_at: start }),
  ) == rule
  expect broken_rule("olga", before: closed, db => note_quietly(edit db, "olga")) == rule
}

// ## The history

test "history is never rewritten" {
  (rule, event) =
    ("history is never rewritten", Event { at: start, actor_id: "olga", deed: "listed Send" })
  expect broken_rule("olga", db => {
    db.capabilities.put(("mailer", "more"), Capability { name: "More" })
    db.history.put(("mailer", "1"), event)
  }) == ""

  expect broken_rule("ann", db => db.history.put(("mailer", "1"), event)) == rule
  expect broken_rule("olga", now: start + 1s, db => db.history.put(("mailer", "1"), event)) == rule

  var written = sample()
  written.history.put(("mailer", "1"), Event { ..event, deed: "listed Bounces" })
  expect broken_rule("olga", before: written, db => db.history.put(("mailer", "1"), event)) == rule
  expect broken_rule("olga", before: written, db => db.history.remove(("mailer", "1"))) == rule
}

test "each change is in the history, unless it's only to a service's description" {
  rule = "each change is in the history"
  send: (Text, Text) = ("mailer", "send")
  billing: (Text, Text) = ("mailer", "billing")
  moved = Registration { ..using("send"), moved_at: start }
  expect broken_rule("ann", db => db.registrations.put(billing, moved)) == rule
  expect broken_rule("ann", recorded_in: "other", db => db.registrations.remove(billing)) == rule
  expect broken_rule("olga", db => db.capabilities.put(send, Capability { name: "Send" })) == rule
  expect broken_rule("olga", db => db.services.put("other", mailer())) == rule
  expect broken_rule("olga", db => db.questions.put(billing, Question { asked_at: start })) == rule

  reworded = Service { ..mailer(), description: "It sends mail." }
  lengthened = Service { ..reworded, notice_days: 11 }
  expect broken_rule("olga", db => db.services.put("mailer", reworded)) == ""
  expect broken_rule("olga", db => db.services.put("mailer", lengthened)) == rule

  explained = Capability { ..replaced_at(start), description: "It sends one mail." }
  expect broken_rule("olga", db => db.capabilities.put(send, explained)) == rule
}

test "only a change is in the history, and the order of ticks isn't one" {
  rule = "only a change is in the history"
  expect broken_rule("olga", recorded_in: "mailer", db => db.services.put("mailer", mailer()))
    == rule

  var both = sample()
  both.capabilities.put(("mailer", "more"), replaced_at(start))
  both.registrations.put(("mailer", "billing"), Registration {
    ..using("send"),
    uses: ["send", "more"],
  })

  (uses, expected): (List<Text>, Str) =
    each((["send", "more"], rule), (["more", "send"], rule), (["more"], ""))
  expect broken_rule(
    "ann",
    before: both,
    recorded_in: "mailer",
    db => db.registrations.put(("mailer", "billing"), Registration { ..using("send"), uses }),
  ) == expected
}

// ## Mail

// Adds a line to Mailer's history, and tells nobody.
fn note_quietly(edit db: State, actor_id: Str) {
  db.history.put(("mailer", "1"), Event { at: start, actor_id, deed: "made an edit" })
}

test "a team is told when its deadline changes" {
  rule = "a team is told when its deadline changes"
  expect broken_rule("olga", db => {
    db.services.put("mailer", Service { ..mailer(), notice_days: 11 })
    note_quietly(edit db, "olga")
  }) == rule

  expect broken_rule("olga", db => {
    db.capabilities.put(("mailer", "send"), Capability { name: "Send" })
    note_quietly(edit db, "olga")
  }) == rule

  expect broken_rule("ann", db => {
    db.registrations.remove(("mailer", "billing"))
    note_quietly(edit db, "ann")
  }) == rule

  expect broken_rule("", db => db.told_deadlines.remove(("mailer", "billing"))) == rule
}

test "a silent team is told its answer date" {
  rule = "a silent team is told its answer date"
  search: (Text, Text) = ("mailer", "search")
  var unused = without_billing(with_silent_team())
  expect broken_rule("olga", before: unused, db => {
    db.questions.put(("mailer", "billing"), Question { asked_at: start })
    note_quietly(edit db, "olga")
  }) == rule

  expect broken_rule("olga", before: unused, db => {
    db.services.put("mailer", Service { ..mailer(), notice_days: 11 })
    note_quietly(edit db, "olga")
  }) == rule

  expect broken_rule("bo", before: unused, db => {
    db.registrations.put(search, Registration { ..using("send"), moved_at: start })
    note_quietly(edit db, "bo")
  }) == rule

  expect broken_rule("", before: unused, db => db.told_answer_dates.remove(search)) == rule
}

// ## References

test "a service has an owner" {
  expect broken_rule("olga", db => db.teams.remove("platform")) == "a service has an owner"
}

test "a registration has a team and a service" {
  rule = "a registration has a team and a service"
  expect broken_rule("olga", db => db.services.remove("mailer")) == rule
  expect broken_rule("ann", db => db.teams.remove("billing")) == rule
  expect broken_rule("ann", db => db.registrations.put(("other", "billing"), using("send"))) == rule
}

test "a question has a team and a service" {
  (rule, question) = ("a question has a team and a service", Question { asked_at: start })
  var unused = without_billing(with_silent_team())
  unused.told_answer_dates.remove(("mailer", "search"))
  expect broken_rule("olga", before: unused, db => db.services.remove("mailer")) == rule
  expect broken_rule("bo", before: unused, db => db.teams.remove("search")) == rule
  expect broken_rule("olga", db => {
    db.questions.put(("mailer", "gone"), question)
    db.told_answer_dates.put(("mailer", "gone"), Told { date: start + 240h, remind_at: none })
    note_quietly(edit db, "olga")
  }) == rule
}

test "a ticked capability is listed" {
  rule = "a ticked capability is listed"
  expect broken_rule(
    "olga",
    recorded_in: "mailer",
    db => db.capabilities.remove(("mailer", "send")),
  ) == rule
  expect broken_rule(
    "ann",
    recorded_in: "mailer",
    db => db.registrations.put(("mailer", "billing"), using("other")),
  ) == rule
}
