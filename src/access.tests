import calls { Edit }
import server/access_test { Customer }
import server/scenarios { TestClient, anonymous, day, wait }
import server/two_worlds
import ./account { joined, signed_in }
import ./capabilities { Directions }
import ./main { play }
import ./people { invited }
import ./registrations
import ./scenes { Lead, Retiring, lead, listed, small_service }
import ./services
import ./teams
import ./membership
import ./overview
import ./board
import ./history
import ./reach
import ./questions

// This fails if a user can see or change what's another's, or use what's only for staff. It finds
// each export by itself. What's meant for everyone who is signed in is listed here.
test "each route keeps users apart" with scenarios {
  set_time_limit(5m)
  access_test.run(play, set_up_users, [
    :shared("/_calls/account/join"),
    :shared("/_calls/reset/*"),
    :shared("/_calls/teams/list"),
    :shared("/_calls/membership/roster /_calls/membership/ask_to_join"),
    :shared("/_calls/board/one /_calls/history/page /_calls/overview/mine"),
    :shared("/_calls/reach/out_of_reach"),
    :shared_input("/_calls/registrations/register", "service_id"),
    :shared_input("/_calls/registrations/register", "uses"),
    :shared_input("/_calls/questions/ask", "team_ids"),

    // A name is free text, and refers to no row. If the test tried other people's values in these,
    // it would use up names that have to be unique, and its later requests would all be refused.
    :shared_input(
      "/_calls/capabilities/add /_calls/services/announce /_calls/services/update",
      "name",
    ),
    :shared_input("/_calls/teams/rename", "now"),
  ])
}

// The test above lets a `:shared` route send anything. This one plays a scene twice, changing only
// a secret, and fails if any route then sends an outsider something different.
test "only staff can tell what a member's email address is" with scenarios {
  set_time_limit(5m)
  two_worlds.run(play, worlds => {
    (admin, (bo, _)) = (signed_in("admin"), invited("bo"))
    _ = worlds.secretly_either(
      owner: admin,
      outsiders: [bo, anonymous()],
      () => admin.post_call(Server.people.invite("Ann", "ann@example.com", :member)),
      () => admin.post_call(Server.people.invite("Ann", "amy@example.com", :member)),
    )

    // Bo tries the routes that take a person, with one of the two addresses.
    team_id = bo.send(Server.teams.create("Search"))
    _ = bo.post_call(Server.membership.let_in(team_id, "ann@example.com"))
    _ = bo.post_call(Server.membership.decline(team_id, "ann@example.com"))
    cache = small_service(Lead { client: copy bo, team_id }, "Cache")
    _ = bo.post_call(Server.questions.ask(cache.id, ["ann@example.com"]))
  })
}

test "only a team can tell who has asked to join it" with scenarios {
  set_time_limit(5m)
  two_worlds.run(play, worlds => {
    (mailer, ann) = (listed(), lead("ann", "Billing"))
    ((bo, bo_id), (cy, _)) = (invited("bo"), invited("cy", :admin))
    mailer.register(ann, ["Send"])
    _ = worlds.secretly(
      owner: ann.client,
      outsiders: [cy, anonymous()],
      () => bo.post_call(Server.membership.ask_to_join(ann.team_id)),
    )

    // An admin knows Bo's id, and could learn something from how these are refused.
    _ = cy.post_call(Server.membership.let_in(ann.team_id, bo_id))
    _ = cy.post_call(Server.membership.decline(ann.team_id, bo_id))
    _ = cy.post_call(Server.people.withdraw(bo_id))
    cy.send(Server.membership.ask_to_join(ann.team_id))
  })
}

test "a visitor can read nothing, even what's shared among those who are signed in" with scenarios {
  play(() => {
    (mailer, visitor) = (listed(), anonymous())
    replies = [
      visitor.post_call(Server.overview.mine()),
      visitor.post_call(Server.board.one(mailer.id)),
      visitor.post_call(Server.history.page(mailer.id, "")),
      visitor.post_call(Server.reach.out_of_reach(mailer.id)),
      visitor.post_call(Server.teams.list()),
      visitor.post_call(Server.membership.roster(mailer.owner.team_id)),
    ]
    expect replies.all(reply => reply.status() == 401)
  })
}

// List what a lower role may use after `except`, so that a route that's added later is refused too.
const only_for_admins = """
  /_calls/people/* except /_calls/people/list /_calls/people/invite /_calls/people/withdraw
  /_calls/people/set_disabled
  """

// This is called for each of two users, on one server. If the test can't make an export work, it
// prints a line to add here, and a release waits for that.
fn set_up_users(name: Str) -> Customer {
  (user, signed_out, admin) = (joined(name), joined("old-{name}"), signed_in("admin"))
  expect signed_out.post("/_calls/sign_out", "").status() == 204
  ((clerk, _), (leaver, leaver_id)) =
    (invited("clerk-{name}", :staff), invited("left-{name}", :staff))
  use_everything(name, user)
  Customer {
    people: [user],
    staff: [copy admin, copy clerk],  // They may see every user's data.
    staff_only: ["/_calls/people/*"],
    refused: [(signed_out, "/_calls/account/my_name"), (clerk, only_for_admins)],
    leavers: [(leaver, admin.new_call(Server.people.set_disabled(leaver_id, true)))],
  }
}

// The test learns from these calls what a working request looks like.
fn use_everything(name: Str, user: TestClient) {
  owner = Lead { client: user, team_id: user.send(Server.teams.create("{name} owners")) }
  customer = Lead { client: user, team_id: user.send(Server.teams.create(name)) }
  run_a_team(name, customer)

  details = services.Details { name }
  service = Retiring { id: user.send(Server.services.announce(owner.team_id, details)), owner }
  _ = user.send(Server.services.update(service.id, Edit.of(details, details)))
  list_a_capability(name, service)
  service.ask([customer])
  service.say_no(customer)
  register_and_move(name, service, customer)

  mistake =
    user.send(Server.services.announce(owner.team_id, services.Details { name: "Wrong {name}" }))
  user.send(Retiring { id: mistake, owner }.deleting())

  unused = user.send(Server.services.announce(owner.team_id, services.Details {
    name: "Old {name}",
    notice_days: 1,
  }))

  wait(day, jumps: 1)
  user.send(Retiring { id: unused, owner }.shutting_down())
}

fn run_a_team(name: Str, team: Lead) {
  Lead { client, team_id } = team
  _ = client.send(Server.teams.rename(team_id, Edit.of(Text(name), Text(name))))
  for number in 1..=3 {
    joined("{name}-{number}").send(Server.membership.ask_to_join(team_id))
  }

  asking = client.send(Server.membership.roster(team_id)).applicants
  client.send(Server.membership.decline(team_id, asking[0].id))
  client.send(Server.membership.let_in(team_id, asking[1].id))
}

fn list_a_capability(name: Str, service: Retiring) {
  service.list([name])
  service.remove(name)
  service.list([name])
  service.update(name, capabilities.Details { name })
  service.replace(name)
  service.correct(name, Directions { name: "New {name}" })
  service.withdraw(name)
}

fn register_and_move(name: Str, service: Retiring, team: Lead) {
  service.register(team, [name])
  service.unregister(team)
  service.list(["More {name}"])
  changes = scenes.changes_between([], service.register(team, [name, "More {name}"]).uses)
  team.client.send(Server.registrations.change_uses(service.id, team.team_id, changes))
  service.declare_moved(team)
  service.take_back_move(team)
}
