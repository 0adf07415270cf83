// What the scenes share.
import calls { ExportCall }
import test_tabs { BrowserTab }
import server/scenarios { TestClient }
import ./account { joined }
import ./capabilities { Capability, Directions }
import ./membership
import ./registrations { Registration }
import ./services
import ./teams

// Someone who is signed in, and the team that they started.
pub data Lead { client: TestClient, team_id: Text }

pub fn lead(name: Str, team: Str) -> Lead {
  client = joined(name)
  Lead { team_id: client.send(Server.teams.create(team)), client }
}

pub fn teammate(of: Lead, name: Str) -> Lead {
  client = joined(name)
  client.send(Server.membership.ask_to_join(of.team_id))
  asking = of.client.send(Server.membership.roster(of.team_id)).applicants
  of.client.send(Server.membership.let_in(of.team_id, asking[0].id))
  Lead { client, team_id: of.team_id }
}

// A service that's being retired, and someone who owns it.
pub data Retiring { id: Text, owner: Lead }

// Olga, of Platform, announces Mailer with ten days of notice. A session lasts for thirty.
pub fn announced() -> Retiring {
  owner = lead("olga", "Platform")
  details = services.Details { name: "Mailer", notice_days: 10 }
  Retiring { id: owner.client.send(Server.services.announce(owner.team_id, details)), owner }
}

// The same, with three capabilities and no replacements.
pub fn listed() -> Retiring {
  mailer = announced()
  for name in ["Send", "Templates", "Bounces"] {
    _ = mailer.owner.client.send(Server.capabilities.add(mailer.id, capabilities.Details { name }))
  }

  mailer
}

pub fn Retiring.capability(self, name: Str) -> Capability {
  all = @owner.client.send(Server.capabilities.list(@id))
  all.first_where(it => it.details.name == name) else panic("it isn't listed")
}

pub fn Retiring.replace(self, name: Str) {
  directions = Directions { name: "New {name}" }
  @owner.client.send(Server.capabilities.record_replacement(@id, @capability(name).id, directions))
}

pub fn Retiring.register(self, person: Lead, names: [Str]) -> ignorable Registration {
  uses = names.map(name => @capability(name).id)
  person.client.send(Server.registrations.register(@id, person.team_id, uses))
  Registration { service_id: @id, team_id: person.team_id, uses, moved_at: none }
}

pub fn Retiring.open_as(self, person: Lead) -> BrowserTab {
  person.client.open_tab("/services/{@id}")
}

// Returns what the person is told, or "" if the call went through.
pub fn refusal<T: Owned>(client: TestClient, call: ExportCall<T>) -> Text {
  _ = client.send(call) catch error { return Text(error.message) }
  ""
}
