// What a letter says, which is worked out from the rows as it's sent.
import ../share/notice { days_left, in_days, in_utc }
import ./clocks
import ./outbox { Letter, News, Revision }
import ./rows { Registration, Service, Team }
import ./state { State }

pub data Wording { subject: Text, body: Text }

// Returns none if there's no longer anything to tell this person.
pub fn word(db: State, letter: Letter, now: Moment) -> Wording? {
  Letter { user_id, service_id, team_id, news } = letter
  if not db.is_member(team_id, user_id) { return none }
  (service, team) = (try db.services.get(service_id), try db.teams.get(team_id))
  key = (service_id, team_id)
  if news.is_of_question and db.is_silent(key) { return word_question(db, key, service, team, now) }

  registration = try db.registrations.get(key)
  if registration.moved_at is not none { return none }
  deadline = clocks.deadline(db, service_id, service.notice_days, registration)
  held_until = clocks.held_until(db, key, deadline, now)
  clock = Situation { service, team: team.name, deadline, held_until, now }
  changes = changes_to_ticks(db, service_id, registration, news)
  if news.is_of_clock or news.is_of_hold {
    word_clock(clock, news, changes)
  } else {
    word_changes(clock, changes)
  }
}

fn shutdown_subject(service: Service) -> Text { "{service.name} has been shut down" }

fn switched_off(at: Moment) -> Text { "It was switched off on {in_utc(at)}." }

// ## A silent team

fn word_question(
  db: State,
  key: (Text, Text),
  service: Service,
  team: Team,
  now: Moment,
) -> Wording {
  question = db.questions.get(key) else panic("a silent team was asked")
  owner = db.teams.get(service.owner_team_id) else panic("a service has an owner")
  end = notice.answer_date(question.asked_at, service.notice_days)
  asking = "{owner.name} is retiring {service.name}, and has asked whether you use it."
  if service.shut_down_at is some(at) {
    Wording {
      subject: shutdown_subject(service),
      body: "{switched_off(at)} {team.name} never answered whether it uses it. Its time to answer ran out on {in_utc(end)}.",
    }
  } else if now < end {
    Wording {
      subject: "{team.name} has {in_days(days_left(end, now))} to say whether it uses {service.name}",
      body: "{asking} Please answer by {in_utc(end)}: tick what you use, or say that you don't use it.",
    }
  } else {
    Wording {
      subject: "{team.name} hasn't said whether it uses {service.name}",
      body: "{asking} Your answer was due by {in_utc(end)}, so the service could be shut down without it.",
    }
  }
}

// ## A remaining team's clock

// `team` is its name. It has no deadline while it's waiting.
data Situation { service: Service, team: Text, deadline: Moment?, held_until: Moment?, now: Moment }

// A hold's reminder has the subject to itself, unless there's news of the deadline too.
fn word_clock(clock: Situation, news: News, changes: Changes) -> Wording {
  (subject, opening): (Text, Text) = match clock.hold_left() {
    some(left) if news.is_of_hold and news.is_of_clock =>
      (clock.subject(), "{clock.dates()} {left}.")
    some(left) if news.is_of_hold => (left, clock.dates())
    else => (clock.subject(), clock.dates())
  }

  Wording { subject, body: ([opening] + changes.paragraphs).join("\n\n") }
}

fn Situation.subject(self) -> Text {
  end = @deadline else return "{@team} no longer has a deadline for {@service.name}"
  if @now < end {
    "{@team} has {in_days(days_left(end, @now))} to move off {@service.name}"
  } else if @service.shut_down_at is not none {
    shutdown_subject(@service)
  } else {
    "{@team} has no notice left for {@service.name}"
  }
}

fn Situation.dates(self) -> Text {
  end = @deadline
    else return "Something that you use has no replacement. You'll get your full notice once it has one."
  hold: Text = if @held_until is some(date) {
    " Since your team was asked, {@service.name} won't be shut down before {in_utc(date)}."
  } else {
    ""
  }

  if @now < end {
    "Everything that you use has a replacement. Please move by {in_utc(end)}.{hold}"
  } else if @service.shut_down_at is some(at) {
    "{switched_off(at)} Notice for {@team} ran out on {in_utc(end)}."
  } else if @held_until is not none {
    "Your notice ran out on {in_utc(end)}.{hold}"
  } else {
    "It ran out on {in_utc(end)}, so the service could be shut down at any time."
  }
}

fn Situation.hold_left(self) -> Text? {
  end = try @held_until
  "{@team} has {in_days(days_left(end, @now))} left of its hold on {@service.name}"
}

// ## Changes to what it ticked

data Changes { paragraphs: List<Text>, has_swap: Bool }

// This leaves out what the team has since unticked.
fn changes_to_ticks(db: State, service_id: Str, team: Registration, news: News) -> Changes {
  swaps = news.swaps.filter(id => team.uses.has(id))
  revisions = news.revisions.filter(it => team.uses.has(it.capability_id))
  var paragraphs = List<Text>()
  if not swaps.is_empty() { paragraphs.push(word_swaps(db, service_id, swaps)) }
  if not revisions.is_empty() { paragraphs.push(word_revisions(db, service_id, revisions)) }
  Changes { paragraphs, has_swap: not swaps.is_empty() }
}

fn word_changes(clock: Situation, changes: Changes) -> Wording? {
  if changes.paragraphs.is_empty() { return none }
  closing: List<Text> = if changes.has_swap {
    [clock.dates()]
  } else if clock.held_until is not none {
    ["That moves no deadline.", clock.dates()]
  } else {
    ["That moves no deadline."]
  }

  Wording {
    subject: "Something that {clock.team} uses has changed in {clock.service.name}",
    body: (changes.paragraphs + closing).join("\n\n"),
  }
}

fn word_swaps(db: State, service_id: Str, capability_ids: [Text]) -> Text {
  var text: Text = "The replacement has changed for:"
  for id in capability_ids {
    capability = db.capabilities.get((service_id, id)) else panic("a ticked capability is listed")
    text += if capability.replacement is some(it) {
      "\n- {capability.name}, now replaced by {it.name}"
    } else {
      "\n- {capability.name}, whose replacement was withdrawn"
    }
  }

  text
}

fn word_revisions(db: State, service_id: Str, revisions: [Revision]) -> Text {
  var text: Text = "The name, the description or the replacement's link has changed for:"
  for it in revisions {
    capability = db.capabilities.get((service_id, it.capability_id))
      else panic("a ticked capability is listed")
    text += "\n- {it.known_as}"
    if capability.name != it.known_as { text += ", now called {capability.name}" }
  }

  text
}
