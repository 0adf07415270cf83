import test_tabs { css }
import server/scenarios { day, wait }
import ./capabilities
import ./main { play }
import ./scenes { announced, lead, refusal, teammate, with_stencil }
import ./teams
import ./board

test "an owner announces a service, with at least a day of notice" with scenarios, test_tabs {
  play(() => {
    tab = lead("olga", "Platform").client.open_tab("/")
    tab.click("Retire a service")
    tab.type("Service name", "Mailer")
    tab.type("Days of notice", "0")
    tab.click("Announce")
    expect tab.is_visible("Choose from 1 to 730 days.")
    tab.type("Days of notice", "45")
    tab.click("Announce")
    expect tab.texts(css("h1")) == ["Mailer"] and tab.texts(css("#promise")) == ["45 days"]
    expect tab.is_visible("Owned by Platform · Announced Mar 1, 2027")
  })
}

test "notice can be lengthened, but not shortened" with scenarios, test_tabs {
  play(() => {
    mailer = announced()
    tab = mailer.open_as(mailer.owner)
    tab.click("Manage the service")
    tab.click("Edit details or notice")
    tab.type("Days of notice", "9")
    tab.click("Save")
    expect tab.is_visible("Teams were promised 10 days, and that can't be shortened.")
    tab.type("Days of notice", "11")
    tab.click("Save")
    expect tab.texts(css("#promise")) == ["11 days"]
  })
}

test "a team can disband only once it has deleted its service" with scenarios, test_tabs {
  play(() => {
    mailer = announced()
    disband = Server.teams.disband(mailer.owner.team_id)
    expect refusal(mailer.owner.client, disband)
      == "The team owns a service, so it can't be disbanded."
    tab = mailer.open_as(mailer.owner)
    tab.click("Manage the service")
    tab.click("Delete the service")
    tab.click("Delete")
    expect tab.address() == "/" and refusal(mailer.owner.client, disband) == ""
  })
}

test "a service isn't deleted along with capabilities that the owner hasn't seen"
    with scenarios, test_tabs {
  play(() => {
    mailer = announced()
    (bo, tab) = (teammate(mailer.owner, "bo").client, mailer.open_as(mailer.owner))
    for target in ["Manage the service", "Delete the service"] { tab.click(target) }
    _ = bo.send(Server.capabilities.add(mailer.id, capabilities.Details { name: "Send" }))
    tab.click("Delete")
    expect refusal(bo, Server.board.one(mailer.id)) == ""

    for target in ["Manage the service", "Delete the service", "Delete"] { tab.click(target) }
    expect tab.address() == "/"
  })
}

fn still_asking(team: Str, date: Str) -> Text {
  "{team} has until {date} at 09:00 UTC to answer, so this service can't be deleted yet."
}

test "a service isn't deleted while a silent team has time left to answer"
    with scenarios, test_tabs {
  is_lengthened = each(false, true)
  play(() => {
    (mailer, growth, search) = (with_stencil(), lead("cy", "Growth"), lead("bo", "Search"))
    olga = copy mailer.owner.client
    mailer.ask([growth])
    wait(day * 2)
    mailer.ask([search])
    wait(day)
    tab = mailer.open_as(mailer.owner)
    for target in ["Manage the service", "Delete the service", "Delete"] { tab.click(target) }
    expect tab.is_visible(still_asking("Search", "2027-03-13"))
    tab.close()

    mailer.say_no(search)
    expect refusal(olga, mailer.deleting()) == still_asking("Growth", "2027-03-11")
    wait(day * 8)
    if is_lengthened { mailer.lengthen(15) }
    expect refusal(olga, mailer.deleting())
      == if is_lengthened { still_asking("Growth", "2027-03-16") } else { "" }
  })
}

test "nobody else can change a service, or announce one for its team" with scenarios, test_tabs {
  play(() => {
    (mailer, ann) = (announced(), lead("ann", "Billing"))
    expect not mailer.open_as(ann).is_visible("Manage the service")
    details = ann.client.send(Server.board.one(mailer.id)).service.details
    refused = "Only the team that owns this service can do this."
    expect refusal(ann.client, Server.services.update(mailer.id, Edit.of(details, details)))
      == refused
    expect refusal(ann.client, mailer.deleting()) == refused
    expect refusal(ann.client, Server.services.announce(mailer.owner.team_id, details))
      == "Only that team's members can do this."
    expect refusal(ann.client, Server.services.announce(ann.team_id, details))
      == "That name is already in use."
  })
}
