import test_tabs { css, open_tab }
import server/scenarios
import ./account { join_by_form, joined }
import ./main { play }
import ./membership
import ./scenes { lead }

test "a newcomer starts a team, but not under a name that's in use" with scenarios, test_tabs {
  play(() => {
    _ = joined("bo").send(Server.teams.create("Search"))
    tab = open_tab("/teams")
    join_by_form(tab, "ann")
    tab.click("Start a team")
    tab.type("Team name", " search")
    tab.click("Start team")
    expect tab.is_visible("That name is already in use.")
    tab.type("Team name", "Billing")
    tab.click("Start team")
    expect tab.texts(css("#my-teams strong")) == ["Billing"]
    expect tab.texts(css("#other-teams strong")) == ["Search"]
    expect tab.texts(css("#other-teams small")) == ["bo"]
  })
}

test "a team is renamed, and then disbanded" with scenarios, test_tabs {
  play(() => {
    ann = lead("ann", "billing")
    tab = ann.client.open_tab("/teams/{ann.team_id}")
    tab.click("Rename")
    tab.type("Team name", "Billing")
    tab.click("Save")
    expect tab.texts(css("h1")) == ["Billing"]
    tab.click("Disband")
    tab.click("Disband team")
    expect tab.address() == "/teams" and tab.count(css("#my-teams li")) == 0
  })
}

test "a disbanded team's requests go with it, and another team's stay" with scenarios {
  play(() => {
    (ann, bo, cy) = (lead("ann", "Billing"), lead("bo", "Search"), joined("cy"))
    cy.send(Server.membership.ask_to_join(ann.team_id))
    cy.send(Server.membership.ask_to_join(bo.team_id))
    ann.client.send(Server.teams.disband(ann.team_id))
    expect scenarios.stored_rows("join_requests").size == 1
    expect cy.send(Server.membership.roster(bo.team_id)).have_asked
  })
}
