import tasks
import server/scenarios
import ./account { signed_in }
import ./capabilities
import ./main { play }
import ./membership
import ./scenes { lead, listed, refusal, teammate }
import ./services
import ./teams

test "neither the owner, an admin nor a former member can speak for a team" with scenarios {
  play(() => {
    (mailer, ann) = (listed(), lead("ann", "Billing"))
    former = teammate(ann, "bo").client
    members = ann.client.send(Server.membership.roster(ann.team_id)).members
    ann.client.send(Server.membership.remove(ann.team_id, members[1].id))
    billing = mailer.register(ann, ["Send"])
    change = Edit.of(billing.uses, billing.uses)
    for outsider in [copy mailer.owner.client, signed_in("admin"), former] {
      refusals = [
        refusal(outsider, Server.registrations.register(mailer.id, ann.team_id, billing.uses)),
        refusal(outsider, Server.registrations.change_uses(mailer.id, ann.team_id, change)),
        refusal(outsider, Server.registrations.declare_moved(Seen.of(billing))),
        refusal(outsider, Server.registrations.take_back_move(Seen.of(billing))),
        refusal(outsider, Server.registrations.unregister(Seen.of(billing))),
      ]
      expect refusals.all(message => message == "Only that team's members can do this.")
    }

    ann.client.send(Server.registrations.declare_moved(Seen.of(billing)))
  })
}

test "a team has to tick capabilities that are listed, once each" with scenarios {
  play(() => {
    (mailer, ann) = (listed(), lead("ann", "Billing"))
    send = mailer.capability("Send").id
    expect refusal(ann.client, Server.registrations.register(mailer.id, ann.team_id, []))
      == "Tick at least one capability."
    expect refusal(ann.client, Server.registrations.register(mailer.id, ann.team_id, [send, send]))
      == "Tick each capability only once."
    expect refusal(ann.client, Server.registrations.register(mailer.id, ann.team_id, [
      send,
      "gone",
    ])) == "A capability that you ticked has been removed."
  })
}

test "of two teammates who register at once, the second is told" with scenarios {
  play(() => {
    (mailer, ann) = (listed(), lead("ann", "Billing"))
    both = [teammate(ann, "bo").client, copy ann.client]
    ids = [mailer.capability("Send").id, mailer.capability("Bounces").id]
    replies = tasks.map_index(
      2,
      i => both[i].post_call(Server.registrations.register(mailer.id, ann.team_id, [ids[i]])),
    )
    expect replies.count(reply => reply.contains("already registered")) == 1
  })
}

test "nothing that a registration rests on can be removed" with scenarios {
  play(() => {
    (mailer, ann) = (listed(), lead("ann", "Billing"))
    mailer.register(ann, ["Send"])
    expect refusal(
      mailer.owner.client,
      Server.capabilities.remove(Seen.of(mailer.capability("Send"))),
    ) == "A team has ticked this capability, so it can't be removed."
    expect refusal(mailer.owner.client, Server.services.delete(mailer.id))
      == "A team has registered with this service, so it can't be deleted."
    expect refusal(ann.client, Server.teams.disband(ann.team_id))
      == "The team is registered with a service, so it can't be disbanded."
  })
}

test "a team doesn't register with its own service" with scenarios {
  play(() => {
    mailer = listed()
    expect mailer.register(mailer.owner, ["Send"]) fails e and e.message.contains("its own service")
  })
}
