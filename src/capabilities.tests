import tasks
import test_tabs { css }
import server/scenarios { day, wait }
import ./main { play }
import ./questions
import ./scenes { announced, lead, listed, midway, refusal, small_service, teammate }

test "a replacement keeps its date when it's respelled, or recorded a second time" with scenarios {
  name: Name = each("NEW send", " New \u{a0}Send ", "New Se\u{200b}nd")
  play(() => {
    mailer = listed()
    mailer.replace("Send")
    (olga, id) = (copy mailer.owner.client, mailer.capability("Send").id)
    first = mailer.capability("Send").replacement else never
    wait(48h)
    directions = Directions { name }
    expect refusal(olga, Server.capabilities.record_replacement(mailer.id, id, directions))
      == "A replacement for this has already been recorded."
    mailer.correct("Send", directions)
    expect mailer.capability("Send").replacement
      == Replacement { directions, arrived_at: first.arrived_at }
  })
}

test "a page that's behind can't withdraw a newer replacement" with scenarios {
  play(() => {
    mailer = listed()
    mailer.replace("Send")
    withdraw = Server.capabilities.withdraw_replacement(Seen.of(mailer.capability("Send")))
    mailer.owner.client.send(withdraw)
    wait(1h)
    mailer.replace("Send")
    expect mailer.owner.client.send(withdraw) fails e and e.code == "changed_elsewhere"
  })
}

test "only the owner lists capabilities and records replacements" with scenarios {
  play(() => {
    (mailer, ann) = (listed(), lead("ann", "Billing").client)
    mailer.replace("Send")
    (send, bounces) = (mailer.capability("Send"), mailer.capability("Bounces"))
    (details, directions) = (Details { name: "Mine" }, Directions { name: "New Send" })
    refused = "Only the team that owns this service can do this."
    expect refusal(ann, Server.capabilities.add(mailer.id, details)) == refused
    expect refusal(
      ann,
      Server.capabilities.update(mailer.id, send.id, Edit.of(send.details, details)),
    ) == refused
    expect refusal(ann, Server.capabilities.remove(Seen.of(send))) == refused
    expect refusal(ann, Server.capabilities.record_replacement(mailer.id, bounces.id, directions))
      == refused
    expect refusal(ann, Server.capabilities.withdraw_replacement(Seen.of(send))) == refused
    correction = Edit.of(directions, Directions { name: "Mine" })
    expect refusal(ann, Server.capabilities.correct_replacement(mailer.id, send.id, correction))
      == refused
  })
}

test "a replacement is recorded once, even if the server crashes or its disk fails" with scenarios {
  set_time_limit(2m)
  play(() => {
    mailer = listed()
    olga = mailer.owner.client.with_header("idempotency-key", "first-replacement")
    recording = Server.capabilities.record_replacement(
      mailer.id,
      mailer.capability("Send").id,
      Directions { name: "Courier" },
    )
    _ = simulate(() => olga.post_call(recording))
    olga.send(recording)
    lines = mailer.owner.client.send(Server.history.page(mailer.id, "")).lines
    expect lines.count(line => line.deed == "recorded that Courier replaces Send") == 1
    expect mailer.capability("Send").replacement is not none
  })
}

test "a service can list 200 capabilities, and is told why it can't list more" with scenarios {
  set_time_limit(2m)
  play(() => {
    mailer = announced()
    for number in 1..=201 {
      expect refusal(mailer.owner.client, Server.capabilities.add(mailer.id, Details {
        name: "{number}",
      })) == if number <= 200 { "" } else { "A service can list up to 200 capabilities." }
    }
  })
}

test "the last capability stays until every team has answered, however late they are"
    with scenarios {
  play(() => {
    (olga, ann, cy) = (lead("olga", "Platform"), lead("ann", "Billing"), lead("cy", "Growth"))
    reader = small_service(olga, "Reader")
    reader.ask([ann, cy])
    wait(day * 4)
    remove = Server.capabilities.remove(Seen.of(reader.capability("Read")))
    expect refusal(olga.client, remove)
      == "2 teams have yet to answer, and need something to tick. So the last capability can't be removed."
    reader.say_no(cy)
    expect refusal(olga.client, remove).starts_with("Billing has yet to answer")
    expect refusal(olga.client, reader.deleting()) == ""
  })
}

test "when one owner asks as another removes the last capability, just one of them succeeds"
    with scenarios {
  play(() => {
    (olga, cy) = (lead("olga", "Platform"), lead("cy", "Growth"))
    reader = small_service(olga, "Reader")
    both = [
      teammate(olga, "pat").client.new_call(Server.questions.ask(reader.id, [cy.team_id])),
      olga.client.new_call(Server.capabilities.remove(Seen.of(reader.capability("Read")))),
    ]
    simulate(only: [], () => {
      replies = tasks.map_index(2, i => both[i].send())
      expect replies.map(reply => reply.status()).sorted() == [200, 400]
      expect reader.board().questions.size == reader.board().capabilities.size
    })
  })
}

// ## Through the page

test "an owner is told that the last capability stays while a team is silent"
    with scenarios, test_tabs {
  play(() => {
    (olga, growth) = (lead("olga", "Platform"), lead("cy", "Growth"))
    reader = small_service(olga, "Reader")
    reader.list(["Write"])
    reader.ask([growth])
    tab = reader.open_as(olga)
    tab.click("Capabilities")
    for name in ["Write", "Read"] {
      for target in ["More for {name}", "Remove the capability", "Remove"] { tab.click(target) }
      expect tab.texts(css("#capabilities strong")) == ["Read"]
    }

    expect tab.is_visible(
      "Growth has yet to answer, and needs something to tick. So the last capability can't be removed."
    )
    reader.say_no(growth)
    for target in ["More for Read", "Remove the capability", "Remove"] { tab.click(target) }
    expect tab.count(css("#capabilities li")) == 0
  })
}

test "an owner lists a capability, gives an estimate that passes, and removes it"
    with scenarios, test_tabs {
  play(() => {
    mailer = announced()
    tab = mailer.open_as(mailer.owner)
    tab.click("Capabilities")
    for name in ["Send", "send"] {
      tab.type("New capability", name)
      tab.click("Add capability")
    }

    expect tab.is_visible("That name is already in use.")
    for (date, badge) in [
      ("2027-03-01", "Expected Mar 1, 2027"),
      ("2027-02-28", "Was expected Feb 28, 2027"),
    ] {
      tab.click("More for Send")
      tab.click("Edit details or estimate")
      tab.type("Replacement expected (optional)", date)
      tab.click("Save")
      expect tab.texts(css("#capabilities .estimate")) == [badge]
    }

    tab.click("More for Send")
    tab.click("Remove the capability")
    tab.click("Remove")
    expect tab.count(css("#capabilities li")) == 0
  })
}

test "an owner records a replacement, corrects it and withdraws it" with scenarios, test_tabs {
  play(() => {
    mailer = midway().mailer
    tab = mailer.open_as(mailer.owner)
    expect tab.texts(css("#holdups small"))
      == ["Holds 1 clock, and is the last one missing for 1.", "Waiting only for this: Growth"]
    tab.click(css("#holdups button"))
    expect tab.is_visible("This starts 10 days of notice for Growth, from now.")
    tab.type("What to use instead", "Curier")
    tab.type("Migration guide (optional)", "javascript:alert(1)")
    tab.click("Record as ready")
    expect tab.is_visible("Enter an address that begins with https:// or http://.")
    tab.type("Migration guide (optional)", "https://wiki.example/courier")
    tab.click("Record as ready")
    expect tab.count(css("#holdups")) == 0

    tab.click("Capabilities")
    tab.click("More for Bounces")
    tab.click("Correct the replacement")
    tab.type("What to use instead", "Courier")
    expect tab.has_text(
      css("dialog"),
      "A new name restarts the clocks of the teams that use Bounces",
    )
    tab.click("Save")
    expect tab.attribute("Courier", "href") == "https://wiki.example/courier"

    tab.click("More for Bounces")
    expect not tab.is_visible("Remove the capability")
    tab.click("Withdraw the replacement")
    tab.click("Withdraw")
    expect tab.texts(css("#holdups strong")) == ["Bounces"]
    tab.click("History")
    expect tab.texts(css(".deed"))[..2] == [
      "olga withdrew Courier as the replacement for Bounces",
      "olga changed the replacement for Bounces from Curier to Courier",
    ]
  })
}

test "others see each capability's users and replacement, with no buttons"
    with scenarios, test_tabs {
  play(() => {
    scene = midway()
    tab = scene.mailer.open_as(scene.billing)
    tab.click("Capabilities")
    expect tab.texts(css("#capabilities .users"))
      == ["Used by Billing, Search, and Growth", "Used by Search", "Used by Growth"]
    expect tab.texts(css(".replaced-by small"))
      == ["Ready since Mar 1, 2027", "Ready since Mar 4, 2027"]
    expect tab.count(css("#capabilities button, #holdups button")) == 0
  })
}
