import server/scenarios { wait }
import ./main { play }
import ./scenes { lead, listed, refusal }

test "a replacement keeps its date when it's corrected, or recorded a second time" with scenarios {
  play(() => {
    mailer = listed()
    mailer.replace("Send")
    (olga, id) = (copy mailer.owner.client, mailer.capability("Send").id)
    first = mailer.capability("Send").replacement else never
    wait(48h)
    directions = Directions { name: "Courier" }
    expect refusal(olga, Server.capabilities.record_replacement(mailer.id, id, directions))
      == "A replacement for this has already been recorded."
    _ = olga.send(
      Server.capabilities.correct_replacement(mailer.id, id, Edit.of(first.directions, directions))
    )
    expect mailer.capability("Send").replacement
      == Replacement { directions, arrived_at: first.arrived_at }
  })
}

test "a page that's behind can't withdraw a newer replacement" with scenarios {
  play(() => {
    mailer = listed()
    mailer.replace("Send")
    withdraw = Server.capabilities.withdraw_replacement(Seen.of(mailer.capability("Send")))
    mailer.owner.client.send(withdraw)
    wait(1h)
    mailer.replace("Send")
    expect mailer.owner.client.send(withdraw) fails e and e.code == "changed_elsewhere"
  })
}

test "only the owner lists capabilities and records replacements" with scenarios {
  play(() => {
    (mailer, ann) = (listed(), lead("ann", "Billing").client)
    mailer.replace("Send")
    (send, bounces) = (mailer.capability("Send"), mailer.capability("Bounces"))
    (details, directions) = (Details { name: "Mine" }, Directions { name: "New Send" })
    refused = "Only the team that owns this service can do this."
    expect refusal(ann, Server.capabilities.add(mailer.id, details)) == refused
    expect refusal(
      ann,
      Server.capabilities.update(mailer.id, send.id, Edit.of(send.details, details)),
    ) == refused
    expect refusal(ann, Server.capabilities.remove(Seen.of(send))) == refused
    expect refusal(ann, Server.capabilities.record_replacement(mailer.id, bounces.id, directions))
      == refused
    expect refusal(ann, Server.capabilities.withdraw_replacement(Seen.of(send))) == refused
    correction = Edit.of(directions, Directions { name: "Mine" })
    expect refusal(ann, Server.capabilities.correct_replacement(mailer.id, send.id, correction))
      == refused
  })
}
