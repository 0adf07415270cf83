import calls { Seen }
import server/scenarios { anonymous, day, kill, start, wait }
import ./main { play }
import ./scenes { lead, listed, midway }

fn summary(shown: Board) -> List<Text> {
  shown.teams.map(team => match team.standing {
    :waiting => "{team.name} waits for {team.waiting_for.join(", ")}"
    :running(end) => "{team.name} until {time.date(end)}"
    :expired(end) => "{team.name} ended {time.date(end)}"
    :moved(_) => "{team.name} moved"
  })
}

test "each clock starts with the team's last replacement, and survives a restart" with scenarios {
  play(() => {
    mailer = midway().mailer
    kill()
    start([])
    expect summary(mailer.board()) == [
      "Billing until 2027-03-11",
      "Search until 2027-03-14",
      "Growth waits for Bounces",
      "Support moved",
    ]
    expect mailer.board().outlook is :no_date

    wait(day * 7)
    mailer.replace("Bounces")
    expect summary(mailer.board()) == [
      "Billing ended 2027-03-11",
      "Search until 2027-03-14",
      "Growth until 2027-03-22",
      "Support moved",
    ]
    expect mailer.board().outlook is :not_before(date) and "{time.date(date)}" == "2027-03-22"
    expect anonymous().send(Server.board.one(mailer.id)) fails e and e.kind is :signed_out
  })
}

test "withdrawing a replacement stops even a clock that ran out, and it restarts in full"
    with scenarios {
  play(() => {
    mailer = midway().mailer
    wait(day * 7)
    mailer.owner.client.send(
      Server.capabilities.withdraw_replacement(Seen.of(mailer.capability("Send")))
    )
    expect summary(mailer.board())[0] == "Billing waits for Send"
    mailer.replace("Send")
    expect summary(mailer.board())[0] == "Billing until 2027-03-22"
  })
}

test "holdups are ranked, and say which clocks each would start" with scenarios {
  play(() => {
    mailer = listed()
    mailer.register(lead("ann", "Billing"), ["Send", "Bounces"])
    mailer.register(lead("bo", "Search"), ["Bounces"])
    found = mailer.board().holdups
      .map(it => "{it.capability.details.name}: {it.holds.join(" ")} / {it.would_start.join(" ")}")
    expect found == ["Bounces: Billing Search / Search", "Send: Billing / "]
  })
}
