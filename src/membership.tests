import calls { Edit }
import tasks
import test_tabs { css }
import server/scenarios { becomes_true }
import ./account { joined, signed_in }
import ./main { play }
import ./people
import ./scenes { lead, refusal, teammate }
import ./teams

test "a newcomer asks to join, is let in, and later leaves" with scenarios, test_tabs {
  play(() => {
    ann = lead("ann", "Billing")
    newcomer = joined("bo").open_tab("/teams")
    newcomer.click("Billing")
    newcomer.click("Ask to join")
    expect newcomer.texts(css("#members strong")) == ["ann"]

    member = ann.client.open_tab("/teams/{ann.team_id}")
    expect member.texts(css("#applicants small")) == ["bo@example.com"]
    member.click("Let bo in")
    expect becomes_true(15s, () => newcomer.texts(css("#members strong")) == ["ann", "bo"])

    newcomer.reload()
    newcomer.click("Leave the team")
    newcomer.click(css("dialog button", text: "Leave"))
    expect newcomer.texts(css("#members strong")) == ["ann"]
  })
}

test "no outsider can change a team, not even an admin" with scenarios {
  play(() => {
    (ann, admin) = (lead("ann", "Billing"), signed_in("admin"))
    id = ann.team_id
    admin.send(Server.membership.ask_to_join(id))
    team = ann.client.send(Server.membership.roster(id))
    refused = "Only that team's members can do this."
    expect refusal(admin, Server.membership.let_in(id, team.applicants[0].id)) == refused
    expect refusal(admin, Server.membership.decline(id, team.applicants[0].id)) == refused
    expect refusal(admin, Server.membership.remove(id, team.members[0].id)) == refused
    expect refusal(admin, Server.teams.rename(id, Edit.of("Billing", "Mine"))) == refused
    expect refusal(admin, Server.teams.disband(id)) == refused
    expect admin.send(Server.membership.roster(id)).applicants.is_empty()
  })
}

test "a request that was declined or taken back can't be accepted" with scenarios {
  play(() => {
    (ann, bo) = (lead("ann", "Billing"), joined("bo"))
    bo.send(Server.membership.ask_to_join(ann.team_id))
    bo_id = copy ann.client.send(Server.membership.roster(ann.team_id)).applicants[0].id
    if each(true, false) {
      ann.client.send(Server.membership.decline(ann.team_id, bo_id))
    } else {
      bo.send(Server.membership.stop_asking(ann.team_id))
    }

    expect refusal(ann.client, Server.membership.let_in(ann.team_id, bo_id))
      == "That request has already been answered or taken back."
  })
}

test "when the last two members leave at once, one has to stay" with scenarios {
  play(() => {
    ann = lead("ann", "Billing")
    (id, both) = (copy ann.team_id, [teammate(ann, "bo").client, copy ann.client])
    expect refusal(ann.client, Server.teams.disband(id)).contains("other members")
    members = ann.client.send(Server.membership.roster(id)).members.reversed()
    replies =
      tasks.map_index(2, i => both[i].post_call(Server.membership.remove(id, members[i].id)))
    expect replies.count(reply => reply.contains("last member")) == 1
    expect ann.client.send(Server.membership.roster(id)).members.size == 1
  })
}

test "the last member who can sign in can't leave" with scenarios {
  play(() => {
    ann = lead("ann", "Billing")
    _ = teammate(ann, "bo")
    members = ann.client.send(Server.membership.roster(ann.team_id)).members
    signed_in("admin").send(Server.people.set_disabled(members[1].id, true))
    expect refusal(ann.client, Server.membership.remove(ann.team_id, members[0].id))
      == "You're the team's last member who can sign in. Let someone else in before you leave."
  })
}
