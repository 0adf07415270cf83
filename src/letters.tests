// Which changes a team is mailed about, and what it's told.
import time
import server/scenarios { checkpoint, day, set_peer, wait }
import ./capabilities { Details, Directions }
import ./inbox { letters_to, subjects_to }
import ./main { play }
import ./scenes { lead, listed, midway, on_postbox, teammate, unasked, with_postbox }
import ./teams

// ## Deadlines

test "a team hears when its notice is lengthened, and when its clock stops" with scenarios {
  play(() => {
    (mailer, ann, since) = (listed(), lead("ann", "Billing"), checkpoint())
    mailer.replace("Send")
    mailer.register(ann, ["Send"])
    wait(1m)
    mailer.lengthen(15)
    wait(1m)
    mailer.withdraw("Send")
    wait(day * 20)
    expect subjects_to("ann", since) == [
      "Billing has 10 days to move off Mailer.",
      "Billing has 15 days to move off Mailer.",
      "Billing no longer has a deadline for Mailer.",
    ]
  })
}

test "a team hears when its own word changes its deadline, and no other team does" with scenarios {
  play(() => {
    scenes.FourTeams { mailer, billing, .. } = midway()
    since = checkpoint()
    for name in ["Templates", "Bounces", "Send"] {
      mailer.change_uses(billing, [name])
      wait(1m)
    }

    mailer.declare_moved(billing)
    wait(day)
    mailer.take_back_move(billing)
    expect subjects_to("ann", since) == [
      "Billing has 9 days to move off Mailer.",
      "Billing no longer has a deadline for Mailer.",
      "Billing has 6 days to move off Mailer.",
      "Billing has 5 days to move off Mailer.",
    ]
    expect since.outgoing_calls("MAIL").size == 4
  })
}

test "a team that has moved or unregistered hears no more" with scenarios {
  play(() => {
    (mailer, ann, since) = (listed(), lead("ann", "Billing"), checkpoint())
    mailer.replace("Send")
    mailer.register(ann, ["Send"])
    wait(1m)
    if each(true, false) { mailer.declare_moved(ann) } else { mailer.unregister(ann) }
    wait(day * 12)
    mailer.owner.client.send(mailer.shutting_down())
    expect subjects_to("ann", since).size == 1
  })
}

test "a change of case or an estimate moves no deadline, and so sends no mail" with scenarios {
  play(() => {
    mailer = midway().mailer
    (standings, since) = (mailer.board().teams.map(team => team.standing), checkpoint())
    mailer.correct("Send", Directions { name: "NEW SEND" })
    for it in mailer.board().capabilities {
      estimated = Details { ..it.details, expected_on: time.Date.parse("2027-03-02") }
      mailer.update(it.details.name, estimated)
    }

    wait(1m)
    expect mailer.board().teams.map(team => team.standing) == standings
    expect since.outgoing_calls("MAIL").is_empty()
  })
}

// ## Changes that move no deadline

test "a new link is mailed to each remaining team that ticked the capability" with scenarios {
  play(() => {
    scenes.FourTeams { mailer, billing, .. } = on_postbox()
    _ = teammate(billing, "ed")
    (standings, since) = (mailer.board().teams.map(team => team.standing), checkpoint())
    mailer.correct("Send", Directions { name: "PostBox" })
    wait(1m)
    expect since.outgoing_calls("MAIL").is_empty()

    mailer.correct("Send", Directions { name: "PostBox", guide: "https://wiki.example/postbox" })
    for name in ["ann", "ed", "cy"] {
      expect letters_to(name, since) is [letter]
        and letter.contains("- Send\n")
        and letter.contains("That moves no deadline.")
        and not letter.contains("no longer")
    }

    expect since.outgoing_calls("MAIL").size == 3
    expect mailer.board().teams.map(team => team.standing) == standings
  })
}

test "a new description is recorded and mailed, and an estimate is only recorded" with scenarios {
  play(() => {
    mailer = on_postbox().mailer
    (standings, since) = (mailer.board().teams.map(team => team.standing), checkpoint())
    earlier = mailer.history()
    for _ in 0..2 {
      mailer.update("Send", Details { name: "Send", description: "One at a time" })
      expect subjects_to("ann", since) == ["Something that Billing uses has changed in Mailer."]
      expect subjects_to("cy", since) == ["Something that Growth uses has changed in Mailer."]
    }

    mailer.update("Bounces", Details {
      name: "Bounces",
      expected_on: time.Date.parse("2027-04-02"),
    })

    wait(1m)
    expect since.outgoing_calls("MAIL").size == 2
    expect mailer.board().teams.map(team => team.standing) == standings
    expect mailer.history()[..2]
      == ["changed the estimate for Bounces to 2027-04-02", "changed the description of Send"]
    expect mailer.history()[2..] == earlier
  })
}

// ## A replacement with a new name

test "a new name for a replacement is mailed to each team that ticked it, waiting or not"
    with scenarios {
  play(() => {
    (mailer, ann, cy) = (with_postbox(), lead("ann", "Billing"), lead("cy", "Growth"))
    _ = (teammate(ann, "bo"), teammate(cy, "di"))
    mailer.register(ann, ["Send"])
    mailer.register(cy, ["Send", "Bounces"])
    mailer.register(lead("ed", "Search"), ["Bounces"])
    wait(day * 4)
    since = checkpoint()
    mailer.correct("Send", Directions { name: "Courier" })
    for name in ["ann", "bo", "cy", "di"] {
      expect letters_to(name, since) is [letter]
        and letter.contains("- Send, now replaced by Courier\n")
        and letter.contains("2027-03-15") == (name is "ann" | "bo")
        and not letter.contains("no longer")
    }

    expect since.outgoing_calls("MAIL").size == 4
  })
}

test "a delayed letter gives the replacement that there is when it's sent" with scenarios {
  (is_withdrawn, line) = each(
    (false, "for:\n- Send, now replaced by Pigeon\n\n"),
    (true, "for:\n- Send, whose replacement was withdrawn\n\n"),
  )
  play(() => {
    scenes.FourTeams { mailer, billing, .. } = on_postbox()
    since = checkpoint()
    set_peer("smtp", :down)
    for name in ["Courier", "Pigeon"] { mailer.correct("Send", Directions { name }) }
    mailer.update("Bounces", Details { name: "Returns" })
    mailer.change_uses(billing, ["Templates"])
    if is_withdrawn { mailer.withdraw("Send") }
    set_peer("smtp", :ok)
    wait(15m)
    expect letters_to("cy", since) is [letter]
      and letter.contains(line)
      and letter.contains("- Bounces, now called Returns")
      and not letter.contains("no longer")
    expect letters_to("ann", since) is [unticked] and not unticked.contains("Send")
  })
}

// ## A replacement that's withdrawn

test "a withdrawal is mailed to each remaining team that ticked the capability, waiting or not"
    with scenarios {
  play(() => {
    scenes.FourTeams { mailer, billing, search, growth, support } = unasked()
    _ = (teammate(billing, "ed"), teammate(growth, "flo"))
    mailer.register(billing, ["Send"])
    mailer.register(growth, ["Send", "Bounces"])
    mailer.register(search, ["Send"])
    mailer.declare_moved(search)
    mailer.register(support, ["Bounces"])
    wait(1m)
    since = checkpoint()
    mailer.withdraw("Send")
    for name in ["ann", "ed", "cy", "flo"] {
      expect letters_to(name, since) is [letter]
        and letter.contains("- Send, whose replacement was withdrawn\n")
        and letter.contains("no longer has a deadline") == (name is "ann" | "ed")
    }

    expect since.outgoing_calls("MAIL").size == 4
    mailer.replace("Send")
    expect subjects_to("ann", since)[1..] == ["Billing has 10 days to move off Mailer."]
    expect since.outgoing_calls("MAIL").size == 6
  })
}

test "a delayed letter about a withdrawal gives the replacement that has been recorded since"
    with scenarios {
  play(() => {
    (mailer, since) = (on_postbox().mailer, checkpoint())
    set_peer("smtp", :down)
    mailer.withdraw("Send")
    mailer.replace_with("Send", Directions { name: "Courier" })
    set_peer("smtp", :ok)
    wait(15m)
    for name in ["ann", "cy"] {
      expect letters_to(name, since) is [letter]
        and letter.contains("- Send, now replaced by Courier\n")
        and not letter.contains("no longer")
    }
  })
}

// ## Teams that were asked

test "each member of an asked team gets one letter, with the service, its owner and the date"
    with scenarios {
  play(() => {
    scenes.FourTeams { mailer, billing, search, growth, support } = unasked()
    _ = teammate(billing, "ed")
    since = checkpoint()
    mailer.ask([billing, search, growth])
    wait(day)
    mailer.ask([billing, support])
    for name in ["ann", "ed", "bo", "cy", "di"] {
      expect letters_to(name, since) is [letter]
        and letter.contains("Platform is retiring Mailer")
        and letter.contains(
          if name == "di" { "by 2027-03-16 at 09:00" } else { "by 2027-03-15 at 09:00" }
        )
    }
  })
}

test "a silent team hears when its date moves, and no more once it has answered" with scenarios {
  play(() => {
    scenes.FourTeams { mailer, search, growth, .. } = unasked()
    mailer.ask([search, growth])
    wait(day)
    mailer.say_no(search)
    since = checkpoint()
    mailer.lengthen(15)
    expect letters_to("cy", since) is [letter] and letter.contains("by 2027-03-20")
    mailer.register(growth, ["Bounces"])
    wait(day * 15)
    expect since.outgoing_calls("MAIL").size == 1 and mailer.earliest() == "no date"
  })
}

test "while a hold outlasts a team's deadline, each of its letters gives both dates"
    with scenarios {
  play(() => {
    (mailer, payroll) = (with_postbox(), lead("ann", "Payroll"))
    wait(day * 11)
    mailer.ask([payroll])
    wait(day)
    since = checkpoint()
    mailer.register(payroll, ["Send"])
    wait(1m)
    mailer.update("Send", Details { name: "Send", description: "One at a time" })
    sent = letters_to("ann", since)
    expect sent.size == 2
    for letter in sent {
      expect letter.contains("notice ran out on 2027-03-11")
        and letter.contains("Mailer won't be shut down before 2027-03-22")
        and not letter.contains("any time")
    }
  })
}

test "a delayed letter doesn't ask a team that has answered" with scenarios {
  play(() => {
    scenes.FourTeams { mailer, billing, search, growth, .. } = unasked()
    _ = teammate(billing, "ed")
    since = checkpoint()
    set_peer("smtp", :down)
    mailer.ask([billing, search, growth])
    mailer.say_no(search)
    mailer.register(billing, ["Send"])
    mailer.register(growth, ["Bounces"])
    wait(1h)
    set_peer("smtp", :ok)
    wait(15m)
    for name in ["ann", "ed"] {
      expect letters_to(name, since) is [letter]
        and letter.contains("move by 2027-03-11")
        and letter.contains("before 2027-03-15")
        and not letter.contains("answer")
    }

    expect since.outgoing_calls("MAIL").size == 2
    mailer.unregister(billing)
    mailer.unregister(growth)
    expect mailer.earliest() == "2027-03-11"
    expect mailer.board().questions.all(it => it.answer is :said_no(_))
    disband = Server.teams.disband(growth.team_id)
    expect growth.client.send(disband) fails e and e.message.contains("has been asked")
    mailer.owner.client.send(mailer.deleting())
    growth.client.send(disband)
  })
}

test "a question that's delayed past its date arrives once, and not after a deletion"
    with scenarios {
  is_deleted = each(false, true)
  play(() => {
    scenes.FourTeams { mailer, billing, .. } = unasked()
    since = checkpoint()
    set_peer("smtp", :down)
    mailer.ask([billing])
    mailer.lengthen(11)
    wait(day * 11)
    if is_deleted { mailer.owner.client.send(mailer.deleting()) }
    set_peer("smtp", :ok)
    wait(15m)
    sent = letters_to("ann", since)
    expect sent.size == Int(not is_deleted)
    expect sent.all(
      it => it.contains("Platform is retiring Mailer") and it.contains("was due by 2027-03-16")
    )
  })
}
