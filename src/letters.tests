import calls { Edit, Seen }
import server/scenarios { Checkpoint, checkpoint, kill, last_as_reply, start, wait }
import ./capabilities
import ./main { play }
import ./registrations
import ./scenes { lead, listed, midway, teammate }
import ./services

// Returns the first line of each mail that they've been sent.
fn mail_to(name: Str, since: Checkpoint) -> List<Text> {
  wait(20s)
  since.outgoing_calls("MAIL {name}@example.com")
    .map(mail => Text(last_as_reply([mail]).body.lines()[0]))
}

test "each member hears when the clock starts, is reminded twice, and hears of the shutdown"
    with scenarios {
  play(() => {
    (mailer, ann) = (listed(), lead("ann", "Billing"))
    _ = teammate(ann, "bo")
    since = checkpoint()
    mailer.register(ann, ["Send", "Bounces"])
    mailer.replace("Send")
    expect mail_to("ann", since).is_empty()
    mailer.replace("Bounces")
    wait(1m)
    expect last_as_reply(since.outgoing_calls("MAIL ann@example.com"))
      .contains("2027-03-11 at 09:00 UTC")
    kill()
    start([])
    wait(day * 10)
    mailer.owner.client.send(mailer.shutting_down([ann]))
    for name in ["ann", "bo"] {
      expect mail_to(name, since) == [
        "Billing has 10 days to move off Mailer.",
        "Billing has 7 days to move off Mailer.",
        "Billing has 1 day to move off Mailer.",
        "Mailer has been shut down.",
      ]
    }
  })
}

test "a team hears when its notice is lengthened, and when its clock stops" with scenarios {
  play(() => {
    (mailer, ann, since) = (listed(), lead("ann", "Billing"), checkpoint())
    (olga, details) = (copy mailer.owner.client, mailer.board().service.details)
    mailer.replace("Send")
    mailer.register(ann, ["Send"])
    wait(1m)
    _ = olga.send(Server.services.update(mailer.id, Edit.of(details, services.Details {
      ..details,
      notice_days: 15,
    })))

    wait(1m)
    olga.send(Server.capabilities.withdraw_replacement(Seen.of(mailer.capability("Send"))))
    wait(day * 20)
    expect mail_to("ann", since) == [
      "Billing has 10 days to move off Mailer.",
      "Billing has 15 days to move off Mailer.",
      "Billing no longer has a deadline for Mailer.",
    ]
  })
}

test "a team hears when its own word changes its deadline, and no other team does" with scenarios {
  play(() => {
    scenes.Midway { mailer, billing, .. } = midway()
    since = checkpoint()
    for name in ["Templates", "Bounces", "Send"] {
      mailer.change_uses(billing, [name])
      wait(1m)
    }

    billing.client.send(Server.registrations.declare_moved(mailer.seen_by(billing)))
    wait(day)
    billing.client.send(Server.registrations.take_back_move(mailer.seen_by(billing)))
    expect mail_to("ann", since) == [
      "Billing has 9 days to move off Mailer.",
      "Billing no longer has a deadline for Mailer.",
      "Billing has 6 days to move off Mailer.",
      "Billing has 5 days to move off Mailer.",
    ]
    expect since.outgoing_calls("MAIL").size == 4
  })
}

test "a team that has moved or unregistered hears no more" with scenarios {
  play(() => {
    (mailer, ann, since) = (listed(), lead("ann", "Billing"), checkpoint())
    mailer.replace("Send")
    seen = Seen.of(mailer.register(ann, ["Send"]))
    wait(1m)
    ann.client.send(
      each(Server.registrations.declare_moved(seen), Server.registrations.unregister(seen))
    )
    wait(day * 12)
    mailer.owner.client.send(mailer.shutting_down())
    expect mail_to("ann", since).size == 1
  })
}
