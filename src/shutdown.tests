import tasks
import test_tabs { css }
import server/scenarios { checkpoint, day, wait }
import ./account { signed_in }
import ./capabilities { Directions }
import ./inbox { letters_to }
import ./main { play }
import ./registrations
import ./scenes {
  lead, listed, midway, on_postbox, refusal, teammate, unasked, with_postbox, with_stencil,
}
import ./questions

test "a shutdown is refused until the last notice is over, and says who is in the way"
    with scenarios {
  play(() => {
    scene = midway()
    (mailer, olga) = (copy scene.mailer, copy scene.mailer.owner.client)
    shut_down = mailer.shutting_down([scene.billing, scene.search, scene.growth])
    expect refusal(olga, shut_down).contains("Billing has 6 days of notice left. Search has 9 days")
    wait(day * 12)
    expect refusal(olga, shut_down)
      == "It can't be shut down yet. Growth is waiting for a replacement."
    mailer.replace("Bounces")
    wait(day * 10 - 1s)
    expect refusal(olga, shut_down) == "It can't be shut down yet. Growth has 1 day of notice left."
    wait(1s)
    expect refusal(signed_in("admin"), shut_down)
      == "Only the team that owns this service can do this."
    expect refusal(olga, shut_down) == ""
  })
}

test "when a team registers as the owner shuts down, just one of them succeeds" with scenarios {
  play(() => {
    (mailer, ann) = (listed(), lead("ann", "Billing"))
    wait(day * 10, jumps: 2)
    registering =
      Server.registrations.register(mailer.id, ann.team_id, [mailer.capability("Send").id])
    both = [ann.client.new_call(registering), mailer.owner.client.new_call(mailer.shutting_down())]
    simulate(only: [], () => {
      replies = tasks.map_index(2, i => both[i].send())
      expect replies.count(reply => reply.status() == 200) == 1
      expect mailer.board().teams.is_empty() == (mailer.board().service.shut_down_at is not none)
    })
  })
}

test "nothing changes after a shutdown" with scenarios {
  play(() => {
    (mailer, ann) = (listed(), lead("ann", "Billing"))
    mailer.register(ann, ["Send"])
    mailer.declare_moved(ann)
    olga = copy mailer.owner.client
    wait(day * 10)
    olga.send(mailer.shutting_down())
    refusals = [
      refusal(ann.client, Server.registrations.take_back_move(mailer.seen_by(ann))),
      refusal(olga, Server.capabilities.remove(Seen.of(mailer.capability("Bounces")))),
      refusal(olga, mailer.deleting()),
      refusal(olga, mailer.shutting_down()),
    ]
    expect refusals.all(message => message == "This service has already been shut down.")
    closed = mailer.board()
    wait(day)
    expect mailer.board() == closed
  })
}

// ## Through the page

test "an owner sees who is owed notice, and later who will be cut off" with scenarios, test_tabs {
  play(() => {
    scene = midway()
    mailer = copy scene.mailer
    wait(day * 7)
    early = mailer.open_as(mailer.owner)
    early.click("Shut down")
    expect early.texts(css("dialog strong")) == ["Search", "Growth"]
      and early.is_disabled("Shut down for good")
    early.close()

    mailer.replace("Bounces")
    wait(day * 10)
    tab = mailer.open_as(mailer.owner)
    tab.click("Shut down")
    expect tab.texts(css("dialog strong")) == ["Billing", "Search", "Growth"]
    tab.click("Shut down for good")
    expect tab.texts(css("#earliest > *"))
      == ["Shut down", "Mar 22, 2027", "At 9:00 AM", "This record is closed"]
    tab.click("History")
    expect tab.texts(css(".deed"))[0] == "olga shut down Mailer"
    expect not tab.is_visible("Manage the service")
    expect not mailer.open_as(scene.billing).is_visible("We've moved")
  })
}

test "a team that registers after the owner opened the page stops the shutdown"
    with scenarios, test_tabs {
  play(() => {
    (mailer, ann) = (listed(), lead("ann", "Billing"))
    mailer.replace("Send")
    wait(day * 11)
    mailer.replace("Templates")
    (used, told) = each(
      ("Bounces", "Billing is waiting for a replacement."),
      ("Templates", "Billing has 10 days of notice left."),
      ("Send", "The teams that would be cut off have changed."),
    )

    // The page would follow the registration. So the owner clicks first, and Ann overtakes them.
    tab = mailer.open_as(mailer.owner)
    tab.click("Shut down")
    tab.set_network(:late_request(2s))
    tab.click("Shut down for good")
    mailer.register(ann, [used])
    wait(10s)
    expect tab.has_text(css("dialog"), told) and mailer.board().service.shut_down_at is none
  })
}

test "a replacement that's swapped as the owner shuts down gives its teams their notice again"
    with scenarios, test_tabs {
  play(() => {
    scenes.FourTeams { mailer, growth, .. } = on_postbox()
    as_pat = scenes.Retiring { id: mailer.id, owner: teammate(mailer.owner, "pat") }
    mailer.declare_moved(growth)
    wait(day * 9)

    (tab, since) = (mailer.open_as(mailer.owner), checkpoint())
    tab.click("Shut down")
    tab.set_network(:late_request(2s))
    tab.click("Shut down for good")
    as_pat.correct("Send", Directions { name: "Courier" })
    wait(20s)
    expect mailer.board().service.shut_down_at is none
    expect tab.has_text(css("dialog"), "Billing has 10 days of notice left.")
    expect tab.texts(css("#clocks a"))[..2] == ["Search", "Billing"]
    expect tab.texts(css(".deadline > span")) == ["Mar 13, 2027", "Mar 24, 2027"]
    expect tab.texts(css("#earliest dd"))[0] == "Mar 24, 2027"
    expect since.outgoing_calls("MAIL").size == 1
    expect letters_to("ann", since) is [letter] and letter.contains("2027-03-24")
  })
}

// ## Notice from the announcement

test "a service that no team has registered with runs for the promised days"
    with scenarios, test_tabs {
  play(() => {
    mailer = listed()
    olga = copy mailer.owner.client
    wait(day * 10 - 1m)
    expect refusal(olga, mailer.shutting_down())
      == "It can't be shut down yet. The notice from its announcement runs until 2027-03-11 at 09:00 UTC."

    tab = olga.open_tab("/")
    expect tab.texts(css("#services .badge, .earliest")) == ["No teams yet", "Mar 11, 2027"]
    tab.click("Mailer")
    expect tab.texts(css("#earliest dd")) == ["Mar 11, 2027", "10 days from the announcement"]
    tab.click("Shut down")
    expect tab.has_text(
      css("dialog"),
      "Not yet. The notice from its announcement runs until Mar 11, 2027",
    )
    expect tab.is_disabled("Shut down for good")

    wait(2m)
    tab.click("Shut down for good")
    expect tab.texts(css("#earliest > *"))[..2] == ["Shut down", "Mar 11, 2027"]
  })
}

test "the announcement holds a service that every team has left, and longer notice moves that"
    with scenarios, test_tabs {
  play(() => {
    (mailer, ann) = (listed(), lead("ann", "Billing"))
    wait(day)
    mailer.register(ann, ["Send"])
    mailer.replace("Send")
    tab = mailer.open_as(mailer.owner)
    expect tab.texts(css("#earliest dd"))
      == ["Mar 12, 2027", "In 10 days, or Mar 11, 2027 if all move"]

    mailer.declare_moved(ann)
    tab.reload()
    expect tab.texts(css("#earliest dd")) == ["Mar 11, 2027", "10 days from the announcement"]
    mailer.lengthen(15)
    tab.reload()
    expect tab.texts(css("#earliest dd")) == ["Mar 16, 2027", "15 days from the announcement"]
    expect refusal(mailer.owner.client, mailer.shutting_down()).contains("until 2027-03-16")
    tab.visit("/")
    expect tab.texts(css("#services .badge, .earliest")) == ["Counting down", "Mar 16, 2027"]
  })
}

test "a service that another build shut down sooner stays as it was" {
  (start, olga) = (Moment.epoch(), backend.fake_user("olga"))
  var db = State {}
  db.teams.put("platform", rows.Team { name: "Platform", member_ids: ["olga"] })
  db.services.put("mailer", Service {
    owner_team_id: "platform",
    name: "Mailer",
    description: "",
    notice_days: 10,
    announced_at: start,
    shut_down_at: start + 1m,
  })

  shown = board.board(db, olga, "mailer", start + day)
  expect shown.service.shut_down_at == start + 1m and shown.outlook is :any_time
}

// ## Teams that were asked

test "registering doesn't lift a hold, and moving or saying no does" with scenarios {
  play(() => {
    scenes.FourTeams { mailer, billing, search, .. } = unasked()
    mailer.ask([billing, search])
    wait(day)
    mailer.say_no(search)
    mailer.register(billing, ["Send"])
    expect mailer.deadlines() == ["Billing 2027-03-11"] and mailer.earliest() == "2027-03-15"
    expect mailer.board().questions.all(it => it.answer is not :silent)
    expect refusal(mailer.owner.client, mailer.shutting_down([billing]))
      == "It can't be shut down yet. Billing was asked, and holds it until 2027-03-15 at 09:00 UTC."

    wait(day)
    mailer.declare_moved(billing)
    expect mailer.earliest() == "2027-03-11"
    mailer.register(search, ["Send"])
    expect mailer.deadlines() == ["Search 2027-03-11"] and mailer.earliest() == "2027-03-15"
  })
}

test "a team that's asked as the owner shuts down holds it for the promised days"
    with scenarios, test_tabs {
  play(() => {
    (mailer, payroll) = (with_postbox(), lead("ann", "Payroll"))
    as_pat = scenes.Retiring { id: mailer.id, owner: teammate(mailer.owner, "pat") }
    wait(day * 11)
    tab = mailer.open_as(mailer.owner)
    tab.click("Shut down")
    tab.set_network(:late_request(2s))
    tab.click("Shut down for good")
    as_pat.ask([payroll])
    wait(10s)
    expect tab.has_text(
      css("dialog"),
      "Payroll was asked, and holds it until 2027-03-22 at 09:00 UTC.",
    )
    expect tab.texts(css("dialog strong, dialog .badge")) == ["Payroll", "No answer yet"]
    expect tab.has_text(css("dialog .hold"), "Holds the shutdown until Mar 22, 2027")
    expect tab.texts(css("#earliest dd"))
      == ["Mar 22, 2027", "In 10 days, unless teams move or say no"]
    tab.close()

    wait(day)
    mailer.register(payroll, ["Send"])
    later = mailer.open_as(mailer.owner)
    later.click("Shut down")
    expect later.texts(css("dialog strong")) == ["Payroll"]
      and later.is_disabled("Shut down for good")
    expect later.has_text(css("dialog .hold"), "Holds the shutdown until Mar 22, 2027")
    later.close()

    wait(day * 9 - 1m)
    expect refusal(mailer.owner.client, mailer.shutting_down([payroll]))
      .contains("until 2027-03-22")
    wait(1m)
    expect refusal(mailer.owner.client, mailer.shutting_down([payroll])) == ""
  })
}

test "a silent team is cut off only by a shutdown that names it" with scenarios, test_tabs {
  play(() => {
    scenes.FourTeams { mailer, billing, search, growth, .. } = unasked()
    mailer.register(billing, ["Send"])
    mailer.ask([growth])
    wait(day * 10)
    expect refusal(mailer.owner.client, mailer.shutting_down([billing])).contains("have changed")
    tab = mailer.open_as(mailer.owner)
    tab.click("Shut down")
    expect tab.texts(css("dialog strong, dialog .badge"))
      == ["Billing", "Notice ended", "Growth", "Never answered"]
    expect tab.has_text(css("dialog"), "This would cut off 2 teams, of which 1 never answered.")
    tab.click("Shut down for good")
    expect tab.is_visible("This record is closed")

    closed = "This service has already been shut down."
    expect mailer.say_no(growth) fails e and e.message == closed
    expect mailer.register(growth, ["Send"]) fails e and e.message == closed
    expect mailer.ask([search]) fails e and e.message == closed
  })
}

test "a team that answers late isn't cut off as if it never had" with scenarios {
  play(() => {
    scenes.FourTeams { mailer, growth, .. } = unasked()
    mailer.ask([growth])
    wait(day * 10)
    if each(true, false) { mailer.register(growth, ["Send"]) } else { mailer.say_no(growth) }
    expect refusal(mailer.owner.client, mailer.shutting_down(silent: [growth]))
      .contains("have changed")
  })
}

test "a refusal names the longest hold, however many teams are in the way" with scenarios {
  play(() => {
    scenes.FourTeams { mailer, billing, search, growth, support } = unasked()
    mailer.register(billing, ["Send"])
    mailer.ask([search, growth])
    wait(day)
    mailer.ask([support])
    told = refusal(mailer.owner.client, mailer.shutting_down())
    expect told.contains("yet. Support was asked, and holds it until 2027-03-16")
    expect told.ends_with("1 more team is owed notice.")
  })
}

test "the dialog lists every team that's in the way, and a refusal gives the holds first"
    with scenarios, test_tabs {
  play(() => {
    (mailer, search, growth) = (with_stencil(), lead("bo", "Search"), lead("cy", "Growth"))
    mailer.register(lead("ann", "Billing"), ["Bounces"])
    wait(day * 2)
    mailer.ask([search])
    wait(day * 2)
    mailer.ask([growth])
    mailer.register(growth, ["Send"])
    mailer.register(lead("di", "Support"), ["Send"])
    mailer.register(lead("ed", "Payroll"), ["Templates"])
    wait(day)
    tab = mailer.open_as(mailer.owner)
    tab.click("Shut down")
    expect tab.texts(css("dialog strong")) == ["Growth", "Support", "Payroll", "Billing", "Search"]
    expect refusal(mailer.owner.client, mailer.shutting_down())
      == [
        "It can't be shut down yet.",
        "Growth was asked, and holds it until 2027-03-15 at 09:00 UTC.",
        "Search was asked, and holds it until 2027-03-13 at 09:00 UTC.",
        "Support has 5 days of notice left.",
        "2 more teams are owed notice.",
      ].join(" ")
  })
}

test "when one owner asks as another shuts down, just one of them succeeds" with scenarios {
  play(() => {
    (mailer, ann) = (with_postbox(), lead("ann", "Billing"))
    pat = teammate(mailer.owner, "pat").client
    wait(day * 10, jumps: 2)
    both = [
      pat.new_call(Server.questions.ask(mailer.id, [ann.team_id])),
      mailer.owner.client.new_call(mailer.shutting_down()),
    ]
    simulate(only: [], () => {
      replies = tasks.map_index(2, i => both[i].send())
      expect replies.count(reply => reply.status() == 200) == 1
      expect mailer.board().questions.is_empty()
        == (mailer.board().service.shut_down_at is not none)
    })
  })
}
