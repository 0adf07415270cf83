import calls { Edit }
import test_tabs { css }
import server/scenarios
import ./capabilities { Details, Directions }
import ./main { play }
import ./registrations
import ./scenes { announced, midway }

test "the history says who did what and when, newest first" with scenarios, test_tabs {
  play(() => {
    scene = midway()
    tab = scene.mailer.open_as(scene.growth)
    tab.click("History")
    expect tab.texts(css(".deed")) == [
      "di said that Support has moved",
      "ann said that Billing uses Send",
      "olga recorded that New Templates replaces Templates",
      "olga recorded that New Send replaces Send",
      "di said that Support uses Bounces",
      "bo said that Search uses Templates, Send",
      "cy said that Growth uses Send, Bounces",
      "olga listed Bounces",
      "olga listed Templates",
      "olga listed Send",
      "olga announced Mailer, with 10 days of notice",
    ]
    expect tab.texts(css("#history small"))[2].starts_with("Mar 4, 2027")
  })
}

test "older lines begin where the newer ones end" with scenarios, test_tabs {
  play(() => {
    mailer = announced()
    for number in 1..=31 {
      _ = mailer.owner.client.send(Server.capabilities.add(mailer.id, Details { name: "{number}" }))
    }

    tab = mailer.open_as(mailer.owner)
    tab.click("History")
    expect tab.texts(css(".deed")).last() == "olga listed 2"
    tab.click("Older")
    expect tab.texts(css(".deed"))[0] == "olga listed 1" and not tab.is_visible("Older")
  })
}

test "saving a form as it was adds no line" with scenarios {
  play(() => {
    scenes.Midway { mailer, billing, .. } = midway()
    (olga, id) = (copy mailer.owner.client, mailer.capability("Send").id)
    before = olga.send(Server.history.page(mailer.id, ""))
    same = Directions { name: "New Send" }
    _ = olga.send(Server.capabilities.correct_replacement(mailer.id, id, Edit.of(same, same)))
    uses: List<Text> = [id]
    _ = billing.client.send(
      Server.registrations.change_uses(mailer.id, billing.team_id, Edit.of(uses, uses))
    )
    expect olga.send(Server.history.page(mailer.id, "")) == before
  })
}
