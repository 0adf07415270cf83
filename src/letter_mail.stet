// Words the letters that are in the outbox, and sends them.
import error
import logging
import smtp
import server/jobs { Job, Queue }
import server/mail
import ../share/notice { Standing, day, days_left, in_days, in_utc }
import ./clocks
import ./mail_settings { Mailer }
import ./outbox { Letter, Outbox, Revision }
import ./rows { Service, Team }
import ./state { database, State }

// Runs until the server stops.
pub fn send_letters() {
  (mailer, site_url) = {
    (mail_settings.mailer(), mail_settings.site_url())
  } catch e {
    logging.warn("teams won't be mailed their deadlines: {e}")
    return
  }

  // With a time limit here, the queue would give up at once on a letter that the relay refuses.
  options = jobs.Options { give_up: :not_ever }
  Outbox {}.run_calls(database, :one_peer, job => send(mailer, site_url, job), options: options)
}

// A team's notice runs whether or not it has heard, so keep trying for as long as any can last.
const longest_wait = day * 730

// If this fails, it's called again later.
fn send(mailer: Mailer, site_url: Href, job: Job<Letter>) {
  if Clock.now() - job.added_at > longest_wait {
    fail jobs.give_up(error.other("the letter couldn't be sent for two years"))
  }

  letter = job.value
  member = database.members().get(letter.user_id) else return
  if member.disabled { return }
  address = smtp.Address.parse_international(member.name)
    else fail jobs.give_up(error.other("the member's address isn't valid"))
  Wording { subject, body } = word(database.state(), letter, Clock.now()) else return
  link: Href = "{site_url}/services/{letter.service_id}"
  message = smtp.Mail {
    sender: smtp.Mailbox { name: "Fair Notice", address: mailer.sender },
    to: [smtp.Mailbox { name: "", address }],
    subject,
    text: "{subject}.\n\n{body}\n\n{link}\n",
  }

  with mail.Transport = mailer.relay { jobs.require_sent(mail.try_send("", message)) }
}

data Wording { subject: Text, body: Text }

// Returns none if there's no longer anything to tell this person.
fn word(db: State, letter: Letter, now: Moment) -> Wording? {
  Letter { user_id, service_id, team_id, news } = letter
  if not db.is_member(team_id, user_id) { return none }
  (service, team) = (try db.services.get(service_id), try db.teams.get(team_id))
  key = (service_id, team_id)
  if news.is_of_question and db.is_silent(key) { return word_question(db, key, service, team, now) }
  registration = try db.registrations.get(key)
  standing = clocks.standing(db, service_id, service.notice_days, registration, now)
  held_until = clocks.held_until(db, key, standing.deadline(), now)
  of_clock = try word_clock(service, team, standing, held_until, now)
  revisions = news.revisions.filter(it => registration.uses.has(it.capability_id))
  swaps = news.swaps.filter(id => registration.uses.has(id))
  var changes = List<Text>()
  if not swaps.is_empty() { changes.push(word_swaps(db, service_id, swaps)) }
  if not revisions.is_empty() { changes.push(word_revisions(db, service_id, revisions)) }
  if news.is_of_clock or news.is_of_hold {
    var wording = of_clock
    if news.is_of_hold and held_until is some(end) {
      left: Text =
        "{team.name} has {in_days(days_left(end, now))} left of its hold on {service.name}"
      if news.is_of_clock { wording.body += " {left}." } else { wording.subject = left }
    }

    return Wording { ..wording, body: ([wording.body] + changes).join("\n\n") }
  }

  if changes.is_empty() { return none }
  if swaps.is_empty() { changes.push("That moves no deadline.") }
  if not swaps.is_empty() or held_until is not none { changes.push(of_clock.body) }
  Wording {
    subject: "Something that {team.name} uses has changed in {service.name}",
    body: changes.join("\n\n"),
  }
}

fn word_question(
  db: State,
  key: (Text, Text),
  service: Service,
  team: Team,
  now: Moment,
) -> Wording {
  question = db.questions.get(key) else panic("a silent team was asked")
  owner = db.teams.get(service.owner_team_id) else panic("a service has an owner")
  end = notice.answer_date(question.asked_at, service.notice_days)
  asking = "{owner.name} is retiring {service.name}, and has asked whether you use it."
  if service.shut_down_at is some(at) {
    word_shutdown(
      service,
      at,
      "{team.name} never answered whether it uses it. Its time to answer ran out on {in_utc(end)}.",
    )
  } else if now < end {
    Wording {
      subject: "{team.name} has {in_days(days_left(end, now))} to say whether it uses {service.name}",
      body: "{asking} Please answer by {in_utc(end)}: tick what you use, or say that you don't use it.",
    }
  } else {
    Wording {
      subject: "{team.name} hasn't said whether it uses {service.name}",
      body: "{asking} Your answer was due by {in_utc(end)}, so the service could be shut down without it.",
    }
  }
}

fn word_shutdown(service: Service, at: Moment, of_team: Str) -> Wording {
  Wording {
    subject: "{service.name} has been shut down",
    body: "It was switched off on {in_utc(at)}. {of_team}",
  }
}

fn word_swaps(db: State, service_id: Str, capability_ids: [Text]) -> Text {
  var text: Text = "The replacement has changed for:"
  for id in capability_ids {
    capability = db.capabilities.get((service_id, id)) else panic("a ticked capability is listed")
    text += if capability.replacement is some(it) {
      "\n- {capability.name}, now replaced by {it.name}"
    } else {
      "\n- {capability.name}, whose replacement was withdrawn"
    }
  }

  text
}

fn word_revisions(db: State, service_id: Str, revisions: [Revision]) -> Text {
  var text: Text = "The name, the description or the replacement's link has changed for:"
  for it in revisions {
    capability = db.capabilities.get((service_id, it.capability_id))
      else panic("a ticked capability is listed")
    text += "\n- {it.known_as}"
    if capability.name != it.known_as { text += ", now called {capability.name}" }
  }

  text
}

fn word_clock(
  service: Service,
  team: Team,
  standing: Standing,
  held_until: Moment?,
  now: Moment,
) -> Wording? {
  hold: Text = if held_until is some(date) {
    " Since your team was asked, {service.name} won't be shut down before {in_utc(date)}."
  } else {
    ""
  }

  match standing {
    :moved(_) => none
    :waiting => Wording {
      subject: "{team.name} no longer has a deadline for {service.name}",
      body: "Something that you use has no replacement. You'll get your full notice once it has one.",
    }
    :running(end) => Wording {
      subject: "{team.name} has {in_days(days_left(end, now))} to move off {service.name}",
      body: "Everything that you use has a replacement. Please move by {in_utc(end)}.{hold}",
    }
    :expired(end) if service.shut_down_at is some(at) =>
      word_shutdown(service, at, "Notice for {team.name} ran out on {in_utc(end)}.")
    :expired(end) => Wording {
      subject: "{team.name} has no notice left for {service.name}",
      body: if held_until is none {
        "It ran out on {in_utc(end)}, so the service could be shut down at any time."
      } else {
        "Your notice ran out on {in_utc(end)}.{hold}"
      },
    }
  }
}
