import tasks
import test_tabs { css }
import time
import server/scenarios { checkpoint, day, kill, start, wait }
import ./account { signed_in }
import ./main { play }
import ./scenes { Retiring, announced, lead, refusal, teammate, unasked, with_postbox }
import ./teams
import ./registrations

fn answers(mailer: Retiring) -> List<Text> {
  mailer.board().questions.map(it => match it.answer {
    :silent => "{it.name} has until {time.date(it.answer_date)}"
    :registered(at) => "{it.name} registered {time.date(at)}"
    :moved(at) => "{it.name} moved {time.date(at)}"
    :said_no(at) => "{it.name} said no {time.date(at)}"
  })
}

test "a team is asked once, and one that's registered isn't asked" with scenarios {
  play(() => {
    scenes.FourTeams { mailer, billing, search, growth, support } = unasked()
    mailer.register(growth, ["Send"])
    mailer.ask([search, billing, growth, search])
    wait(day)
    mailer.ask([billing, support])
    mailer.ask([])
    kill()
    start([])
    expect answers(mailer) == [
      "Billing has until 2027-03-15",
      "Search has until 2027-03-15",
      "Support has until 2027-03-16",
    ]
    expect mailer.history()[..4] == [
      "asked Support whether it uses this service",
      "asked Billing whether it uses this service",
      "asked Search whether it uses this service",
      "said that Growth uses Send",
    ]
  })
}

test "a team can register after saying no, and has said no again if it unregisters" with scenarios {
  play(() => {
    scenes.FourTeams { mailer, billing, search, .. } = unasked()
    mailer.ask([billing, search])
    mailer.say_no(billing)
    expect answers(mailer) == ["Search has until 2027-03-15", "Billing said no 2027-03-05"]
    expect mailer.history()[0] == "said that Billing doesn't use this service"
    expect mailer.say_no(billing) fails e and e.message.contains("already said")

    wait(day)
    mailer.ask([billing])
    mailer.register(billing, ["Send"])
    expect answers(mailer)[1] == "Billing registered 2027-03-06"
    expect mailer.say_no(billing) fails e and e.message.contains("already registered")
    wait(day)
    mailer.unregister(billing)
    expect answers(mailer)[1] == "Billing said no 2027-03-07"
  })
}

test "only the owner asks, only the team answers, and a refusal leaves no trace" with scenarios {
  play(() => {
    scenes.FourTeams { mailer, billing, search, growth, .. } = unasked()
    olga = copy mailer.owner.client
    mailer.ask([billing])
    growth.client.send(Server.teams.disband(growth.team_id))
    (lines, since) = (mailer.history(), checkpoint())
    for outsider in [copy olga, signed_in("admin"), copy search.client] {
      expect refusal(outsider, Server.questions.say_no(mailer.id, billing.team_id))
        == "Only that team's members can do this."
    }

    expect refusal(billing.client, Server.questions.ask(mailer.id, [search.team_id]))
      == "Only the team that owns this service can do this."
    expect mailer.ask([search, mailer.owner]) fails e and e.message.contains("its own service")
    expect mailer.ask([search, growth]) fails e and e.message.contains("no such team")
    expect mailer.say_no(search) fails e and e.message.contains("hasn't been asked")
    wait(1m)
    expect answers(mailer) == ["Billing has until 2027-03-15"] and mailer.history() == lines
    expect since.outgoing_calls("MAIL bo@example.com").is_empty()
  })
}

test "no team is asked until the service lists a capability" with scenarios {
  play(() => {
    (mailer, ann) = (announced(), lead("ann", "Billing"))
    expect mailer.ask([ann]) fails e and e.message.starts_with("List a capability first")
  })
}

test "an asked team can't be disbanded until the service is deleted" with scenarios {
  play(() => {
    scenes.FourTeams { mailer, billing, search, .. } = unasked()
    mailer.ask([billing, search])
    mailer.say_no(search)
    for team in [billing, search] {
      expect refusal(team.client, Server.teams.disband(team.team_id))
        == "The team has been asked about a service, so it can't be disbanded."
    }

    wait(day * 10)
    expect scenarios.stored_rows("chased").size == 1  // the saved name of `told_answer_dates`
    mailer.owner.client.send(mailer.deleting())
    expect scenarios.stored_rows("questions").is_empty()
      and scenarios.stored_rows("chased").is_empty()
    for team in [billing, search] { team.client.send(Server.teams.disband(team.team_id)) }
  })
}

test "if one teammate registers as another says no, the team is registered" with scenarios {
  play(() => {
    scenes.FourTeams { mailer, billing, .. } = unasked()
    mailer.ask([billing])
    uses = [mailer.capability("Send").id]
    both = [
      teammate(billing, "ed").client.new_call(Server.questions.say_no(mailer.id, billing.team_id)),
      billing.client.new_call(Server.registrations.register(mailer.id, billing.team_id, uses)),
    ]
    simulate(only: [], () => {
      _ = tasks.map_index(2, i => both[i].send())
      expect answers(mailer) == ["Billing registered 2027-03-05"]
    })
  })
}

// ## Through the page

test "an owner searches for teams and asks them, and everyone sees who is silent"
    with scenarios, test_tabs {
  play(() => {
    scenes.FourTeams { mailer, billing, search, support, .. } = unasked()
    tab = mailer.open_as(mailer.owner)
    tab.click("Ask teams")
    expect tab.is_visible("Pick all 4")
    expect tab.is_disabled("Ask 0 teams") and tab.has_text(css("dialog"), "until Mar 15, 2027")
    for typed in ["bill", "SEAR", "grow"] {
      tab.type("Teams to ask", typed)
      tab.click(css("[role=option]"))
    }

    tab.type("Teams to ask", "nobody")
    tab.press_in("Teams to ask", "enter")
    expect mailer.board().questions.is_empty()
    tab.click("Ask 3 teams")
    expect tab.texts(css("#silent dd")) == ["3", "Of 3 asked"]
    expect tab.texts(css("#earliest dd"))[0] == "Mar 15, 2027"
    expect tab.texts(css("#progress dd"))[0] == "0 of 0"
    tab.visit("/")
    expect tab.texts(css(".moved > *, .silent, .earliest")) == ["0 of 0", "3", "Mar 15, 2027"]
    tab.close()

    wait(day)
    mailer.ask([billing, support])
    mailer.register(billing, ["Send"])
    mailer.say_no(search)
    other = mailer.open_as(lead("ed", "Mobile"))
    expect not other.is_visible("Ask teams")
    expect other.texts(css("#silent dd")) == ["2", "Of 4 asked"]
    expect other.texts(css("#earliest dd"))[0] == "Mar 16, 2027"
    other.click("Asked")
    expect other.texts(css("#questions a")) == ["Growth", "Support", "Billing", "Search"]
    expect other.texts(css("#questions .badge"))
      == ["No answer yet", "No answer yet", "Uses it", "Doesn't use it"]
    expect other.texts(css(".asked"))
      == ["Mar 5, 2027", "Mar 6, 2027", "Mar 5, 2027", "Mar 5, 2027"]
    expect other.texts(css(".answer-date > :first-child"))
      == ["Mar 15, 2027", "Mar 16, 2027", "Registered Mar 6, 2027", "Said no Mar 6, 2027"]
    other.visit("/")
    expect other.texts(css(".moved > *, .silent, .earliest")) == ["0 of 1", "2", "Mar 16, 2027"]
  })
}

test "an owner asks all the teams that are left, and none is named above the deadlines"
    with scenarios, test_tabs {
  set_time_limit(2m)
  play(() => {
    scenes.FourTeams { mailer, billing, search, .. } = unasked()
    for number in 0..60 {
      _ = billing.client.send(Server.teams.create("Team {number}"))
    }

    mailer.register(billing, ["Send"])
    mailer.ask([search])
    tab = mailer.open_as(mailer.owner)
    for target in ["Ask teams", "Pick all 62", "Ask 62 teams"] { tab.click(target) }
    expect tab.texts(css("#silent dd")) == ["63", "Of 63 asked"]
    expect tab.texts(css("#clocks a")) == ["Billing"] and not tab.screen().contains("Team 0")
    tab.click("Ask teams")
    expect tab.is_visible("Every other team has been asked, or has registered.")
  })
}

test "a picked team that's disbanded drops out of the request" with scenarios, test_tabs {
  play(() => {
    scenes.FourTeams { mailer, growth, .. } = unasked()
    tab = mailer.open_as(mailer.owner)
    for target in ["Ask teams", "Pick all 4"] { tab.click(target) }
    growth.client.send(Server.teams.disband(growth.team_id))
    wait(15s)
    tab.click("Ask 3 teams")
    expect mailer.board().questions.map(it => it.name) == ["Billing", "Search", "Support"]
  })
}

test "the screen still shows who never answered, after the shutdown" with scenarios, test_tabs {
  play(() => {
    scenes.FourTeams { mailer, growth, .. } = unasked()
    mailer.ask([growth])
    wait(day * 10)
    mailer.owner.client.send(mailer.shutting_down(silent: [growth]))
    tab = mailer.open_as(growth)
    tab.click("Asked")
    expect tab.texts(css("#questions a, #questions .badge")) == ["Growth", "Never answered"]
    expect tab.count(css(".my-clock")) == 0
  })
}

test "a silent team sees the question on either screen, and gives either answer there"
    with scenarios, test_tabs {
  (is_on_overview, says_no) = (each(true, false), each(true, false))
  play(() => {
    scenes.FourTeams { mailer, billing, search, growth, .. } = unasked()
    mailer.ask([billing, search])
    expect growth.client.open_tab("/").count(css("#my-questions")) == 0
    mate = teammate(billing, "ed")
    tab = if is_on_overview { mate.client.open_tab("/") } else { mailer.open_as(mate) }
    card = css(if is_on_overview { "#my-questions li" } else { ".my-clock" })
    expect tab.count(card) == 1 and tab.has_text(card, "Does Billing use")
    expect tab.has_text(card, "Platform asked on Mar 5, 2027. Please answer by Mar 15, 2027")
    if says_no {
      for target in ["We don't use this", "We don't use it"] { tab.click(target) }
      expect answers(mailer)[1] == "Billing said no 2027-03-05"
    } else {
      for target in ["Tick what we use", "Send", "Register"] { tab.click(target) }
      expect answers(mailer)[1] == "Billing registered 2027-03-05"
      expect tab.screen().contains("Move by Mar 11, 2027")
      expect tab.screen().contains("Mailer won't be shut down before Mar 15, 2027")
    }

    expect not tab.screen().contains("Please answer") and tab.count(css("dialog")) == 0
  })
}

test "a held team is shown both dates, until the hold is over" with scenarios, test_tabs {
  play(() => {
    (mailer, payroll) = (with_postbox(), lead("ann", "Payroll"))
    wait(day * 11)
    mailer.ask([payroll])
    mailer.say_no(payroll)
    wait(day)
    tab = mailer.open_as(payroll)
    expect tab.is_visible("Payroll has said that it doesn't use this")
    for target in ["Tick what we use", "Send"] { tab.click(target) }
    hold = "Mailer won't be shut down before Mar 22, 2027"
    expect tab.has_text(css("dialog"), "ran out on Mar 11, 2027")
      and tab.has_text(css("dialog"), hold)
    expect not tab.has_text(css("dialog"), "any time")
    tab.click("Register")
    expect tab.has_text(css(".my-clock"), "Your notice ran out on Mar 11, 2027")
    expect tab.has_text(css(".my-clock"), hold)
    expect tab.has_text(css(".deadline"), "Holds the shutdown until Mar 22, 2027")
    tab.close()

    wait(day * 9)
    later = mailer.open_as(payroll)
    expect not later.screen().contains(hold) and later.texts(css("#earliest dd"))[0] == "Any time"
  })
}

test "a silent team can still answer after its date" with scenarios, test_tabs {
  play(() => {
    scenes.FourTeams { mailer, billing, .. } = unasked()
    mailer.ask([billing])
    wait(day * 11)
    tab = billing.client.open_tab("/")
    expect tab.has_text(css("#my-questions"), "Platform asked for an answer by Mar 15, 2027")
    for target in ["We don't use this", "We don't use it"] { tab.click(target) }
    expect answers(mailer) == ["Billing said no 2027-03-16"]
  })
}
