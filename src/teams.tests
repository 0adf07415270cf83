import test_tabs { css, open_tab }
import server/scenarios
import ./account { join_by_form, joined }
import ./main { play }

test "a newcomer starts a team, but not under a name that's in use" with scenarios, test_tabs {
  play(() => {
    _ = joined("bo").send(Server.teams.create("Search"))
    tab = open_tab("/teams")
    join_by_form(tab, "ann")
    tab.click("Start a team")
    tab.type("Team name", " search")
    tab.click("Start team")
    expect tab.is_visible("That name is already in use.")
    tab.type("Team name", "Billing")
    tab.click("Start team")
    expect tab.texts(css("#my-teams strong")) == ["Billing"]
    expect tab.texts(css("#other-teams strong")) == ["Search"]
    expect tab.texts(css("#other-teams small")) == ["bo"]
  })
}
