import test_tabs { css }
import server/scenarios { checkpoint, day, wait }
import ./account { signed_in }
import ./capabilities { Details }
import ./main { play }
import ./membership
import ./people
import ./scenes { Lead, lead, listed, on_postbox, teammate, unasked }

const mark = "Nobody in this team can be reached"

fn set_disabled(team: Lead, name: Str, is_disabled: Bool) {
  admin = signed_in("admin")
  members = admin.send(Server.membership.roster(team.team_id)).members
  member = members.first_where(it => it.name == name) else panic("they aren't in the team")
  admin.send(Server.people.set_disabled(member.id, is_disabled))
}

test "a team is marked while its only member is disabled, and its clock runs on"
    with scenarios, test_tabs {
  play(() => {
    scenes.FourTeams { mailer, billing, search, .. } = on_postbox()
    _ = teammate(search, "ed")
    set_disabled(search, "bo", true)
    set_disabled(billing, "ann", true)
    tab = mailer.open_as(mailer.owner)
    expect tab.texts(css("#clocks a, #clocks .out-of-reach"))
      == ["Billing", mark, "Search", "Growth", "Support"]
    expect tab.texts(css(".deadline > span"))[0] == "Mar 13, 2027"
    tab.click("Shut down")
    expect tab.texts(css("dialog strong, dialog .out-of-reach"))
      == ["Billing", mark, "Search", "Growth"]

    set_disabled(billing, "ann", false)
    wait(5s)
    expect not tab.screen().contains(mark) and tab.count(css(".out-of-reach")) == 0
  })
}

test "an owner is told who can't be reached, and may still cut them off" with scenarios, test_tabs {
  play(() => {
    scenes.FourTeams { mailer, billing, growth, .. } = on_postbox()
    mailer.declare_moved(growth)
    wait(day * 9)
    tab = mailer.open_as(mailer.owner)
    tab.click("Shut down")
    set_disabled(billing, "ann", true)
    wait(5s)
    expect tab.texts(css("dialog strong, dialog .out-of-reach")) == ["Billing", mark, "Search"]
    tab.click("Shut down for good")
    expect tab.is_visible("This record is closed") and not tab.is_visible(mark)
  })
}

test "a silent team is marked too, and one that said no isn't" with scenarios, test_tabs {
  play(() => {
    scenes.FourTeams { mailer, billing, search, growth, .. } = unasked()
    mailer.ask([billing, search, growth])
    mailer.say_no(search)
    set_disabled(search, "bo", true)
    set_disabled(growth, "cy", true)
    tab = mailer.open_as(mailer.owner)
    tab.click("Asked")
    expect tab.texts(css("#questions a, #questions .out-of-reach"))
      == ["Billing", "Growth", mark, "Search"]
    tab.click("Shut down")
    expect tab.texts(css("dialog strong, dialog .out-of-reach")) == ["Billing", "Growth", mark]

    set_disabled(growth, "cy", false)
    wait(5s)
    expect tab.count(css(".out-of-reach")) == 0
  })
}

type Stage = on_notice | waiting | moved
data Plight { stage: Stage, is_lead_disabled: Bool, is_mate_disabled: Bool }
type Plights = List<Plight> where 2 <= it.size <= 4

test "a remaining team is marked exactly when a letter reaches none of its members" (
  plights: Plights,
) with scenarios, test_tabs {
  set_time_limit(2m)
  play(() => {
    mailer = listed()
    mailer.replace("Send")
    for i, plight in plights {
      team = lead("lead{i}", "Team {i}")
      _ = teammate(team, "mate{i}")
      mailer.register(team, ["Send"])
      if plight.stage is :waiting { mailer.change_uses(team, ["Send", "Bounces"]) }
      if plight.stage is :moved { mailer.declare_moved(team) }
      if plight.is_lead_disabled { set_disabled(team, "lead{i}", true) }
      if plight.is_mate_disabled { set_disabled(team, "mate{i}", true) }
    }

    wait(1m)
    since = checkpoint()
    mailer.update("Send", Details { name: "Send", description: "Every team ticked this." })
    wait(1m)
    rows = mailer.open_as(mailer.owner).texts(css("#clocks tbody tr"))
    for i, plight in plights {
      has_heard = ["lead", "mate"].any(
        name => not since.outgoing_calls("MAIL {name}{i}@example.com").is_empty()
      )
      row = rows.first_where(it => it.contains("Team {i}")) else never
      expect row.contains(mark) == (plight.stage is not :moved and not has_heard)
    }
  })
}
