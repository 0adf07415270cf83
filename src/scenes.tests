// What the scenes share.
import calls { Edit, ExportCall, Seen }
import test_tabs { BrowserTab }
import time
import server/scenarios { TestClient, day, wait }
import ../share/board_rows { Registration }
import ../share/in_the_way { CutOff }
import ../share/notice { NoticeDays }
import ./account { joined }
import ./board { Board }
import ./capabilities { Capability, Directions }
import ./membership
import ./questions
import ./registrations
import ./services
import ./shutdown
import ./teams
import ./history

// Returns what the person is told, or "" if the call went through.
pub fn refusal<T: Owned>(client: TestClient, call: ExportCall<T>) -> Text {
  _ = client.send(call) catch error { return Text(error.message) }
  ""
}

// ## People

// Someone who is signed in, and the team that they started.
pub data Lead { client: TestClient, team_id: Text }

pub fn lead(name: Str, team: Str) -> Lead {
  client = joined(name)
  Lead { team_id: client.send(Server.teams.create(team)), client }
}

pub fn teammate(of: Lead, name: Str) -> Lead {
  client = joined(name)
  client.send(Server.membership.ask_to_join(of.team_id))
  asking = of.client.send(Server.membership.roster(of.team_id)).applicants
  of.client.send(Server.membership.let_in(of.team_id, asking[0].id))
  Lead { client, team_id: of.team_id }
}

// ## Services

// A service that's being retired, and someone who owns it.
pub data Retiring { id: Text, owner: Lead }

// Olga, of Platform, announces Mailer. The usual notice is short, since a session lasts for 30
// days.
pub fn announced(notice_days: NoticeDays = 10) -> Retiring {
  owner = lead("olga", "Platform")
  details = services.Details { name: "Mailer", notice_days }
  Retiring { id: owner.client.send(Server.services.announce(owner.team_id, details)), owner }
}

// The same, with three capabilities and no replacements.
pub fn listed(notice_days: NoticeDays = 10) -> Retiring {
  mailer = announced(notice_days: notice_days)
  mailer.list(["Send", "Templates", "Bounces"])
  mailer
}

// Mailer lists Send and Bounces, and Postbox has just replaced Send.
pub fn with_postbox() -> Retiring {
  mailer = announced()
  mailer.list(["Send", "Bounces"])
  mailer.replace_with("Send", Directions { name: "Postbox" })
  mailer
}

// Mailer also lists Templates, which Stencil has just replaced, and Queue.
pub fn with_stencil() -> Retiring {
  mailer = with_postbox()
  mailer.list(["Templates", "Queue"])
  mailer.replace_with("Templates", Directions { name: "Stencil" })
  mailer
}

// It gives three days of notice, and its one capability is Read.
pub fn small_service(owner: Lead, name: Str) -> Retiring {
  id = owner.client.send(Server.services.announce(owner.team_id, services.Details {
    name,
    notice_days: 3,
  }))

  service = Retiring { id, owner }
  service.list(["Read"])
  service
}

// ## What people see and do

pub fn Retiring.board(self) -> Board { @owner.client.send(Server.board.one(@id)) }

pub fn Retiring.earliest(self) -> Text {
  match @board().outlook {
    :no_date => "no date"
    :not_before(date) => "{time.date(date)}"
    :any_time => "any time"
  }
}

pub fn Retiring.deadlines(self) -> List<Text> {
  @board().teams.filter_map(team => match team.standing {
    :running(end) | :expired(end) => some("{team.name} {time.date(end)}")
    else => none
  })
}

pub fn Retiring.capability(self, name: Str) -> Capability {
  @board().capabilities.first_where(it => it.details.name == name) else panic("it isn't listed")
}

pub fn Retiring.lengthen(self, notice_days: NoticeDays) {
  details = @board().service.details
  change = Edit.of(details, services.Details { ..details, notice_days })
  _ = @owner.client.send(Server.services.update(@id, change))
}

pub fn Retiring.rename(self, name: Str) {
  details = @board().service.details
  change = Edit.of(details, services.Details { ..details, name })
  _ = @owner.client.send(Server.services.update(@id, change))
}

pub fn Retiring.list(self, names: [Str]) {
  for name in names {
    _ = @owner.client.send(Server.capabilities.add(@id, capabilities.Details { name }))
  }
}

pub fn Retiring.remove(self, name: Str) {
  @owner.client.send(Server.capabilities.remove(Seen.of(@capability(name))))
}

pub fn Retiring.replace(self, name: Str) { @replace_with(name, Directions { name: "New {name}" }) }

pub fn Retiring.replace_with(self, name: Str, directions: Directions) {
  @owner.client.send(Server.capabilities.record_replacement(@id, @capability(name).id, directions))
}

pub fn Retiring.correct(self, name: Str, directions: Directions) {
  shown = @capability(name)
  change = Edit.of(shown.replacement?.directions else panic("it isn't replaced"), directions)
  _ = @owner.client.send(Server.capabilities.correct_replacement(@id, shown.id, change))
}

pub fn Retiring.update(self, name: Str, details: capabilities.Details) {
  shown = @capability(name)
  _ = @owner.client.send(Server.capabilities.update(@id, shown.id, Edit.of(shown.details, details)))
}

pub fn Retiring.history(self) -> List<Text> {
  @owner.client.send(Server.history.page(@id, "")).lines.map(line => line.deed)
}

pub fn Retiring.withdraw(self, name: Str) {
  @owner.client.send(Server.capabilities.withdraw_replacement(Seen.of(@capability(name))))
}

pub fn Retiring.register(self, person: Lead, names: [Str]) -> ignorable Registration {
  uses = names.map(name => @capability(name).id)
  person.client.send(Server.registrations.register(@id, person.team_id, uses))
  Registration { service_id: @id, team_id: person.team_id, uses, moved_at: none }
}

// Their team's registration, as a page that's up to date would send it.
pub fn Retiring.seen_by(self, person: Lead) -> Seen<Registration> {
  teams = @board().teams
  team = teams.first_where(it => it.id == person.team_id) else panic("it isn't registered")
  Seen.of(team.registration)
}

pub fn Retiring.change_uses(self, person: Lead, names: [Str]) {
  changes = changes_between(@seen_by(person).value.uses, names.map(name => @capability(name).id))
  person.client.send(Server.registrations.change_uses(@id, person.team_id, changes))
}

// What the dialog sends once its ticks have been changed from the first list to the second.
pub fn changes_between(was: [Text], now: [Text]) -> Map<Text, Bool> {
  changed = now.filter(id => not was.has(id)) + was.filter(id => not now.has(id))
  Map.of(changed, id => (copy id, now.has(id)))
}

pub fn Retiring.declare_moved(self, person: Lead) {
  person.client.send(Server.registrations.declare_moved(@seen_by(person)))
}

pub fn Retiring.take_back_move(self, person: Lead) {
  person.client.send(Server.registrations.take_back_move(@seen_by(person)))
}

pub fn Retiring.unregister(self, person: Lead) {
  person.client.send(Server.registrations.unregister(@seen_by(person)))
}

pub fn Retiring.ask(self, asked: [Lead]) {
  @owner.client.send(Server.questions.ask(@id, asked.map(it => it.team_id)))
}

pub fn Retiring.say_no(self, person: Lead) {
  person.client.send(Server.questions.say_no(@id, person.team_id))
}

// The call that the owner's page would make, if it showed these teams as being cut off.
pub fn Retiring.shutting_down(
  self,
  cut_off: [Lead] = [],
  silent: [Lead] = [],
  at: Moment? = none,
) -> ExportCall<()> {
  named = CutOff { remaining: cut_off.map(it => it.team_id), silent: silent.map(it => it.team_id) }

  Server.shutdown.shut_down(@id, Seen.of(named), at)
}

pub fn Retiring.deleting(self) -> ExportCall<()> {
  shown = @board()
  Server.services.delete(Seen.of(services.Announcement {
    id: @id,
    details: shown.service.details,
    capabilities: shown.capabilities,
    asked: shown.questions.map(it => it.id).sorted(),
  }))
}

pub fn Retiring.open_as(self, person: Lead) -> BrowserTab {
  person.client.open_tab("/services/{@id}")
}

// ## Mailer and four teams

pub data FourTeams { mailer: Retiring, billing: Lead, search: Lead, growth: Lead, support: Lead }

fn with_four_teams(mailer: Retiring) -> FourTeams {
  (billing, search) = (lead("ann", "Billing"), lead("bo", "Search"))
  (growth, support) = (lead("cy", "Growth"), lead("di", "Support"))
  FourTeams { mailer, billing, search, growth, support }
}

// It's March 5. Send was replaced on the 1st and Templates on the 4th, and Bounces hasn't been.
// So Billing has until the 11th, and Search until the 14th. Growth is waiting, and Support has
// moved.
pub fn midway() -> FourTeams {
  scene = with_four_teams(listed())
  FourTeams { mailer, billing, search, growth, support } = scene
  mailer.register(growth, ["Send", "Bounces"])
  mailer.register(search, ["Templates", "Send"])
  mailer.register(support, ["Bounces"])
  mailer.replace("Send")
  wait(day * 3)
  mailer.replace("Templates")
  mailer.register(billing, ["Send"])
  mailer.declare_moved(support)
  wait(day)
  scene
}

// It's March 5. On the 3rd, Postbox replaced Send and Stencil replaced Templates. So Billing, which
// uses Send, and Search, which uses Templates, have until the 13th. Growth uses Send and waits for
// Bounces. Support used Send, and has moved.
pub fn on_postbox() -> FourTeams {
  scene = with_four_teams(listed())
  FourTeams { mailer, billing, search, growth, support } = scene
  mailer.register(billing, ["Send"])
  mailer.register(search, ["Templates"])
  mailer.register(growth, ["Send", "Bounces"])
  mailer.register(support, ["Send"])
  mailer.declare_moved(support)
  wait(day * 2)
  mailer.replace_with("Send", Directions { name: "Postbox" })
  mailer.replace_with("Templates", Directions { name: "Stencil" })
  wait(day * 2)
  scene
}

// It's March 5, and no team has registered or been asked. Postbox replaced Send on the 1st.
pub fn unasked() -> FourTeams {
  scene = with_four_teams(with_postbox())
  wait(day * 4)
  scene
}
