import calls { Edit }
import test_tabs { css }
import time
import server/scenarios
import ./capabilities { Details, Directions }
import ./main { play }
import ./registrations
import ./scenes { Retiring, announced, lead, listed, midway }
import ./services

test "the history says who did what and when, newest first" with scenarios, test_tabs {
  play(() => {
    scene = midway()
    tab = scene.mailer.open_as(scene.growth)
    tab.click("History")
    expect tab.texts(css(".deed")) == [
      "di said that Support has moved",
      "ann said that Billing uses Send",
      "olga recorded that New Templates replaces Templates",
      "olga recorded that New Send replaces Send",
      "di said that Support uses Bounces",
      "bo said that Search uses Templates, Send",
      "cy said that Growth uses Send, Bounces",
      "olga listed Bounces",
      "olga listed Templates",
      "olga listed Send",
      "olga announced Mailer, with 10 days of notice",
    ]
    expect tab.texts(css("#history small"))[2].starts_with("Mar 4, 2027")
  })
}

// Returns the last `count` lines, oldest first.
fn latest(mailer: Retiring, count: Size) -> List<Text> {
  lines = mailer.owner.client.send(Server.history.page(mailer.id, "")).lines
  lines[..count].reversed().map(line => "{line.actor} {line.deed}")
}

test "each thing that a team says has its line" with scenarios {
  play(() => {
    (mailer, ann) = (listed(), lead("ann", "Billing"))
    mailer.register(ann, ["Send"])
    mailer.change_uses(ann, ["Bounces", "Templates"])
    mailer.declare_moved(ann)
    mailer.take_back_move(ann)
    mailer.unregister(ann)
    expect latest(mailer, 5) == [
      "ann said that Billing uses Send",
      "ann said that Billing now uses Bounces, Templates",
      "ann said that Billing has moved",
      "ann said that Billing hasn't moved after all",
      "ann said that Billing never used this service",
    ]
  })
}

test "a form that changes two things adds a line for each" with scenarios {
  play(() => {
    mailer = listed()
    olga = copy mailer.owner.client
    lengthened = services.Details { name: "Postbox", notice_days: 15 }
    _ = olga.send(
      Server.services.update(mailer.id, Edit.of(mailer.board().service.details, lengthened))
    )
    mailer.update("Send", Details { name: "Post", expected_on: time.Date.parse("2027-04-02") })
    mailer.remove("Post")
    expect latest(mailer, 5) == [
      "olga renamed Mailer to Postbox",
      "olga lengthened the notice from 10 to 15 days",
      "olga renamed Send to Post",
      "olga changed the estimate for Post to 2027-04-02",
      "olga removed Post",
    ]
  })
}

test "older lines begin where the newer ones end" with scenarios, test_tabs {
  play(() => {
    mailer = announced()
    for number in 1..=31 { mailer.list(["{number}"]) }
    tab = mailer.open_as(mailer.owner)
    tab.click("History")
    expect tab.texts(css(".deed")).last() == "olga listed 2"
    tab.click("Older")
    expect tab.texts(css(".deed"))[0] == "olga listed 1" and not tab.is_visible("Older")
  })
}

test "saving a form as it was adds no line" with scenarios {
  play(() => {
    scenes.FourTeams { mailer, billing, .. } = midway()
    (olga, id) = (copy mailer.owner.client, mailer.capability("Send").id)
    before = olga.send(Server.history.page(mailer.id, ""))
    mailer.correct("Send", Directions { name: "New Send" })
    for changes in [Map<Text, Bool>(), scenes.changes_between([], [id])] {
      billing.client.send(Server.registrations.change_uses(mailer.id, billing.team_id, changes))
    }

    expect olga.send(Server.history.page(mailer.id, "")) == before
  })
}
