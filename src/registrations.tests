import tasks
import test_tabs { css }
import server/scenarios { day, wait }
import ./account { joined, signed_in }
import ./capabilities
import ./main { play }
import ./membership
import ./scenes { changes_between, lead, listed, midway, refusal, teammate }
import ./teams

test "neither the owner, an admin nor a former member can speak for a team" with scenarios {
  play(() => {
    (mailer, ann) = (listed(), lead("ann", "Billing"))
    former = teammate(ann, "bo").client
    members = ann.client.send(Server.membership.roster(ann.team_id)).members
    ann.client.send(Server.membership.remove(ann.team_id, members[1].id))
    billing = mailer.register(ann, ["Send"])
    change = changes_between([], billing.uses)
    for outsider in [copy mailer.owner.client, signed_in("admin"), former] {
      refusals = [
        refusal(outsider, Server.registrations.register(mailer.id, ann.team_id, billing.uses)),
        refusal(outsider, Server.registrations.change_uses(mailer.id, ann.team_id, change)),
        refusal(outsider, Server.registrations.declare_moved(Seen.of(billing))),
        refusal(outsider, Server.registrations.take_back_move(Seen.of(billing))),
        refusal(outsider, Server.registrations.unregister(Seen.of(billing))),
      ]
      expect refusals.all(message => message == "Only that team's members can do this.")
    }

    ann.client.send(Server.registrations.declare_moved(Seen.of(billing)))
  })
}

test "a team has to tick capabilities that are listed, once each" with scenarios {
  play(() => {
    (mailer, ann) = (listed(), lead("ann", "Billing"))
    send = mailer.capability("Send").id
    expect refusal(ann.client, Server.registrations.register(mailer.id, ann.team_id, []))
      == "Tick at least one capability."
    expect refusal(ann.client, Server.registrations.register(mailer.id, ann.team_id, [send, send]))
      == "Tick each capability only once."
    expect refusal(ann.client, Server.registrations.register(mailer.id, ann.team_id, [
      send,
      "gone",
    ])) == "A capability that you ticked has been removed."

    uses = mailer.register(ann, ["Send"]).uses
    for (changes, told) in [
      (changes_between(uses, []), "Tick at least one capability."),
      (changes_between([], ["gone"]), "A capability that you ticked has been removed."),
      (changes_between([], [mailer.capability("Bounces").id, send]), ""),
    ] {
      expect refusal(ann.client, Server.registrations.change_uses(mailer.id, ann.team_id, changes))
        == told
    }

    expect mailer.seen_by(ann).value.uses == [send, mailer.capability("Bounces").id]
  })
}

test "of two teammates who register at once, the second is told" with scenarios {
  play(() => {
    (mailer, ann) = (listed(), lead("ann", "Billing"))
    both = [teammate(ann, "bo").client, copy ann.client]
    ids = [mailer.capability("Send").id, mailer.capability("Bounces").id]
    replies = tasks.map_index(
      2,
      i => both[i].post_call(Server.registrations.register(mailer.id, ann.team_id, [ids[i]])),
    )
    expect replies.count(reply => reply.contains("already registered")) == 1
  })
}

test "a page that's behind can't undo or overrule a teammate's ticks" with scenarios {
  play(() => {
    (mailer, ann) = (listed(), lead("ann", "Billing"))
    stale = mailer.register(ann, ["Send"])
    mailer.change_uses(teammate(ann, "bo"), ["Send", "Bounces"])
    ann.client.send(Server.registrations.change_uses(mailer.id, ann.team_id, Map()))
    expect mailer.board().teams[0].uses == ["Send", "Bounces"]
    replies = [
      ann.client.post_call(Server.registrations.declare_moved(Seen.of(stale))),
      ann.client.post_call(Server.registrations.unregister(Seen.of(stale))),
    ]
    expect replies.all(reply => reply.text_at("code") == "changed_elsewhere")
  })
}

test "nothing that a registration rests on can be removed" with scenarios {
  play(() => {
    (mailer, ann) = (listed(), lead("ann", "Billing"))
    mailer.register(ann, ["Send"])
    expect refusal(
      mailer.owner.client,
      Server.capabilities.remove(Seen.of(mailer.capability("Send"))),
    ) == "A team has ticked this capability, so it can't be removed."
    expect refusal(mailer.owner.client, mailer.deleting())
      == "A team has registered with this service, so it can't be deleted."
    expect refusal(ann.client, Server.teams.disband(ann.team_id))
      == "The team is registered with a service, so it can't be disbanded."
  })
}

test "a team doesn't register with its own service" with scenarios {
  play(() => {
    mailer = listed()
    expect mailer.register(mailer.owner, ["Send"]) fails e and e.message.contains("its own service")
  })
}

// ## Through the page

test "a team sees its deadline as it ticks, and after each change" with scenarios, test_tabs {
  play(() => {
    tab = midway().mailer.open_as(lead("ed", "Mobile"))
    tab.click("Tick what we use")
    tab.click("Register")
    expect tab.is_visible("Tick at least one capability.")
    tab.click("Send")
    expect tab.has_text(css("dialog"), "You'll have 6 days left, until Mar 11, 2027")
    tab.click("Templates")
    expect tab.has_text(css("dialog"), "You'll have 9 days left, until Mar 14, 2027")
    tab.click("Register")
    expect tab.texts(css(".my-clock h2")) == ["Mobile: 9 days left"]
    expect tab.has_text(css(".my-clock"), "Move by Mar 14, 2027")

    tab.click("More for Mobile")
    tab.click("Change what we use")
    tab.click("Bounces")
    expect tab.has_text(css("dialog"), "You'll have no deadline")
    tab.click("Save")
    expect tab.texts(css(".my-clock h2")) == ["Mobile: no deadline"]
    expect tab.is_visible("Your clock starts when there's a replacement for Bounces.")

    tab.click("More for Mobile")
    tab.click("We never used this")
    tab.click("Take us off")
    expect tab.texts(css(".my-clock h2")) == ["Does Mobile use this?"]
  })
}

test "a late team is warned that notice has already run out" with scenarios, test_tabs {
  play(() => {
    mailer = midway().mailer
    wait(day * 7)
    tab = mailer.open_as(lead("ed", "Mobile"))
    tab.click("Tick what we use")
    tab.click("Send")
    expect tab.has_text(css("dialog"), "Notice for these ran out on Mar 11, 2027")
    tab.click("Register")
    expect tab.texts(css(".my-clock h2")) == ["Mobile: notice ended"]
    expect tab.has_text(css(".my-clock"), "Your notice ran out on Mar 11, 2027")
  })
}

test "an open preview follows the promise, and shows the deadline that's then saved"
    with scenarios, test_tabs {
  play(() => {
    scenes.FourTeams { mailer, growth, .. } = midway()
    wait(day * 7)
    tab = mailer.open_as(growth)
    for target in ["More for Growth", "Change what we use", "Bounces"] { tab.click(target) }
    expect tab.has_text(css("dialog"), "Notice for these ran out on Mar 11, 2027")
    mailer.lengthen(45)
    wait(15s)
    expect tab.has_text(css("dialog"), "You'll have 34 days left, until Apr 15, 2027")
    tab.click("Save")
    expect tab.has_text(css(".my-clock"), "Move by Apr 15, 2027")
  })
}

test "a team that takes back its move has its old deadline" with scenarios, test_tabs {
  play(() => {
    scene = midway()
    tab = scene.mailer.open_as(scene.billing)
    tab.click("We've moved")
    tab.click("Yes, we've moved")
    expect tab.texts(css(".my-clock h2")) == ["Billing: moved"]
    tab.click("We haven't after all")
    expect tab.texts(css(".my-clock h2")) == ["Billing: 6 days left"]
  })
}

test "a team registers despite a removed capability and a bad network" with scenarios, test_tabs {
  play(() => {
    mailer = listed()
    tab = mailer.open_as(lead("ann", "Billing"))
    for target in ["Tick what we use", "Send", "Bounces"] { tab.click(target) }
    mailer.remove("Bounces")
    wait(15s)
    tab.set_network(each(:lost_request(1), :lost_reply(1), :repeat(5s)))
    tab.click("Register")
    wait(45s)
    expect mailer.board().teams.map(team => team.uses.join(" ")) == ["Send"]
    expect tab.is_visible("Billing: no deadline")
      and not tab.screen().contains("already registered")
  })
}

test "someone who is ticking as a teammate registers keeps their ticks, and is told"
    with scenarios, test_tabs {
  play(() => {
    (mailer, ann) = (listed(), lead("ann", "Billing"))
    (bo, tab) = (teammate(ann, "bo"), mailer.open_as(ann))
    for target in ["Tick what we use", "Bounces"] { tab.click(target) }
    mailer.register(bo, ["Send"])
    wait(15s)
    expect tab.is_visible("What does Billing use?") and tab.is_checked("Bounces")
    tab.click("Register")
    expect tab.is_visible("Your team has already registered, so these ticks weren't saved.")
  })
}

test "only someone with no team is sent to find one" with scenarios, test_tabs {
  play(() => {
    mailer = listed()
    expect joined("ed").open_tab("/services/{mailer.id}").is_visible("Find your team")
    expect not mailer.open_as(mailer.owner).is_visible("Find your team")
  })
}
