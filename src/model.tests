// Plays generated actions on the real server and on a plain model of SPEC.md and NOTES.md. The
// proofs would pass a server that refused too much, or saved something other than it was asked to.
import calls { Edit, Seen }
import server/scenarios { checkpoint, day, kill, start, wait }
import ../share/board_rows { Registration }
import ./capabilities { Directions }
import ./history
import ./main { play }
import ./overview
import ./questions
import ./registrations
import ./scenes { Lead, Retiring, lead, listed }
import ./services

type Team = billing | growth | search
type Part = send | templates | bounces
type Correction = name | spacing | link
type Detail = name | description
type NightsAgo = Int where 0 <= it <= 2  // 0 is tonight, which is still to come.

type Action =
  | register(Team, Part, Part)
  | change_uses(Team, Part, Part)
  | declare_moved(Team)
  | take_back_move(Team)
  | unregister(Team)
  | ask(Team)
  | say_no(Team)
  | replace(Part)
  | correct(Part, Correction)
  | withdraw(Part)
  | reword(Part, Detail)
  | lengthen
  | shut_down
  | shut_down_at(NightsAgo)

type Step = act(Action) | next_day | restart

// There are few enough that the history fits on a page, and no session ends.
type Steps = List<Step> where 12 <= it.size <= 20

fn ticks(first: Part, second: Part) -> List<Part> {
  Part.all.filter(it => it == first or it == second)
}

// ## The model, which counts whole days from the announcement

data Word { uses: List<Part>, has_moved: Bool = false }

// When a replacement or a question came. `turn` tells apart two that came on the same day, since
// their deadlines are seconds apart.
data Arrival { day: Int, turn: Int }

data Model {
  today: Int = 0,
  days: Int = 2,
  turns: Int = 0,  // how many times the owner has recorded, corrected, reworded or asked something
  arrivals: Map<Part, Arrival> = Map(),
  words: Map<Team, Word> = Map(),
  asked: Map<Team, Arrival> = Map(),
  answered: Set<Team> = Set(),  // the asked teams that have ever registered or said no
  clear_nights: Int = 0,  // since the last change, the nights when it could have been shut down
  is_shut_down: Bool = false,
}

// Returns whether the action is allowed.
fn Model.act(edit self, action: Action) -> Bool {
  if @is_shut_down { return false }
  before = copy self
  match action {
    :register(team, a, b) if not @words.has(team) => {
      @words[team] = Word { uses: ticks(a, b) }
      if @asked.has(team) { _ = @answered.add(team) }
    }
    :change_uses(team, a, b) if @remains(team) => @words[team] = Word { uses: ticks(a, b) }
    :declare_moved(team) if @remains(team) => @words[team] = Word {
      uses: @uses(team),
      has_moved: true,
    }
    :take_back_move(team) if @words.has(team) and not @remains(team) => @words[team] = Word {
      uses: @uses(team),
    }
    :unregister(team) if @words.has(team) => _ = @words.swap_remove(team)
    :ask(team) => if not @asked.has(team) and not @words.has(team) {
      @turns += 1
      @asked[team] = Arrival { day: @today, turn: @turns }
    }
    :say_no(team) if @is_silent(team) => _ = @answered.add(team)
    :replace(part) if not @arrivals.has(part) => @arrive(part)
    :correct(part, :name) if @arrivals.has(part) => @arrive(part)
    :correct(part, _) if @arrivals.has(part) => @turns += 1
    :withdraw(part) if @arrivals.has(part) => _ = @arrivals.swap_remove(part)
    :reword(_, _) => @turns += 1
    :lengthen => @days += 1
    :shut_down if @earliest_shutdown() == @today => @is_shut_down = true
    :shut_down_at(nights) if 1 <= nights <= @clear_nights => {
      @is_shut_down = true
      @today -= nights
    }
    else => return false
  }

  if self != before { @clear_nights = 0 }
  true
}

fn Model.pass_night(edit self) {
  if @is_shut_down { return }
  if @earliest_shutdown() == @today { @clear_nights += 1 }
  @today += 1
}

fn Model.arrive(edit self, part: Part) {
  @turns += 1
  @arrivals[part] = Arrival { day: @today, turn: @turns }
}

fn Model.uses(self, team: Team) -> List<Part> { @words.get(team)?.uses else [] }

fn Model.remains(self, team: Team) -> Bool { @words.get(team)?.has_moved == false }

fn Model.missing(self, team: Team) -> List<Part> {
  @uses(team).filter(part => not @arrivals.has(part))
}

fn Model.start(self, team: Team) -> Arrival? {
  if not @remains(team) or not @missing(team).is_empty() { return none }
  copy @uses(team).filter_map(part => copy @arrivals.get(part)).max_by(it => it.turn)
}

fn Model.deadline(self, team: Team) -> Int? { (try @start(team)).day + @days }

fn Model.is_silent(self, team: Team) -> Bool { @asked.has(team) and not @answered.has(team) }

fn Model.hold(self, team: Team) -> Int? {
  if @is_silent(team) or @remains(team) { (try @asked.get(team)).day + @days } else { none }
}

fn Model.held_until(self, team: Team) -> Int? {
  end = try @hold(team)
  if @today < end and (try @start(team)).turn < (try @asked.get(team)).turn { end } else { none }
}

fn Model.earliest_shutdown(self) -> Int? {
  var earliest = max(@today, @days)
  for team in Team.all {
    if @remains(team) { earliest = max(earliest, try @deadline(team)) }
    if @hold(team) is some(end) { earliest = max(earliest, end) }
  }

  earliest
}

fn Model.is_mailed(self, before: Model, step: Step, team: Team) -> Bool {
  if @is_silent(team) {
    return @hold(team) != before.hold(team)
      or @is_shut_down != before.is_shut_down
      or (@today != before.today and @hold(team) is some(date) and date - @today is 1 | 7)
  }

  is_reminded = @today != before.today
    and [@deadline(team), @held_until(team)].any(
      date => date is some(end) and end - @today is 1 | 7
    )
  is_news = @start(team) != before.start(team)
    or @deadline(team) != before.deadline(team)
    or @is_shut_down != before.is_shut_down
  is_revised = self != before
    and step is :act(:correct(part, :name | :link) | :reword(part, _) | :withdraw(part))
    and @uses(team).has(part)
  @remains(team) and (is_reminded or is_news or is_revised)
}

// ## The server

data Company { mailer: Retiring, leads: List<Lead> }

fn Company.capability(self, part: Part) -> capabilities.Capability {
  @mailer.board().capabilities[Int(part)]
}

fn Company.ids(self, parts: [Part]) -> List<Text> { parts.map(part => @capability(part).id) }

// A team that isn't registered sends a made-up one.
fn Company.registration(self, team: Team) -> Registration {
  team_id = @leads[Int(team)].team_id
  @mailer.board().teams.first_where(it => it.id == team_id)?.registration
    else Registration { service_id: @mailer.id, team_id, uses: [], moved_at: none }
}

// Returns the reply's status.
fn Company.act(self, action: Action, model: Model) -> Int {
  (id, olga) = (copy @mailer.id, copy @mailer.owner.client)
  reply = match action {
    :register(team, a, b) => {
      Lead { client, team_id } = @leads[Int(team)]
      client.post_call(Server.registrations.register(id, team_id, @ids(ticks(a, b))))
    }
    :change_uses(team, a, b) => {
      Lead { client, team_id } = @leads[Int(team)]
      changes = scenes.changes_between(@registration(team).uses, @ids(ticks(a, b)))
      client.post_call(Server.registrations.change_uses(id, team_id, changes))
    }
    :declare_moved(team) | :take_back_move(team) | :unregister(team) => {
      seen = Seen.of(@registration(team))
      @leads[Int(team)].client.post_call(match action {
        :declare_moved(_) => Server.registrations.declare_moved(seen)
        :take_back_move(_) => Server.registrations.take_back_move(seen)
        else => Server.registrations.unregister(seen)
      })
    }
    :ask(team) => olga.post_call(Server.questions.ask(id, [@leads[Int(team)].team_id]))
    :say_no(team) => {
      Lead { client, team_id } = @leads[Int(team)]
      client.post_call(Server.questions.say_no(id, team_id))
    }
    :replace(part) => {
      directions = Directions { name: "Courier" }
      olga.post_call(Server.capabilities.record_replacement(id, @capability(part).id, directions))
    }
    :correct(part, correction) => {
      shown = @capability(part)
      was = shown.replacement?.directions else Directions { name: "Courier" }
      corrected = match correction {
        :name => Directions { ..was, name: "{was.name}2" }
        :spacing => Directions { ..was, name: " {was.name}" }
        :link => Directions { ..was, guide: "{was.guide else "https://wiki.example"}/next" }
      }

      olga.post_call(Server.capabilities.correct_replacement(id, shown.id, Edit.of(was, corrected)))
    }
    :withdraw(part) =>
      olga.post_call(Server.capabilities.withdraw_replacement(Seen.of(@capability(part))))
    :reword(part, detail) => {
      shown = @capability(part)
      was = shown.details
      reworded = match detail {
        :name => capabilities.Details { ..was, name: "{was.name}2" }
        :description => capabilities.Details { ..was, description: "{was.description} More." }
      }

      olga.post_call(Server.capabilities.update(id, shown.id, Edit.of(was, reworded)))
    }
    :lengthen => {
      was = @mailer.board().service.details
      longer = services.Details { ..was, notice_days: was.notice_days + 1 }
      olga.post_call(Server.services.update(id, Edit.of(was, longer)))
    }
    :shut_down | :shut_down_at(_) => {
      // The dialog lists each kind in the order that their time ran out.
      cut_off = Team.all
        .filter(team => model.remains(team))
        .sorted_by(team => model.start(team)?.turn else 0)
        .map(team => @leads[Int(team)])
      silent =
        model.asked.keys().filter(team => model.is_silent(team)).map(team => @leads[Int(team)])
      first_night = @mailer.board().service.announced_at + 13h
      at: Moment? = if action is :shut_down_at(nights) {
        first_night + day * (model.today - nights)
      } else {
        none
      }

      olga.post_call(@mailer.shutting_down(cut_off, silent: silent, at: at))
    }
  }

  reply.status()
}

fn Company.expect_to_show(self, model: Model) {
  board = @mailer.board()
  began = board.service.announced_at
  earliest: Int? = match board.outlook {
    :no_date => none
    :not_before(date) => (date - began) / day
    :any_time => (board.now - began) / day
  }

  expect earliest == model.earliest_shutdown()
  expect board.teams.size == model.words.size
  for team in Team.all {
    shown = board.teams.first_where(it => it.name == team.name)
    deadline = if shown?.standing is some(:running(end) | :expired(end)) {
      some((end - began) / day)
    } else {
      none
    }

    expect deadline == model.deadline(team)
    expect (shown?.waiting_for else [])
      == model.missing(team).map(part => Text(board.capabilities[Int(part)].details.name))

    expect shown?.held_until.map(end => (end - began) / day) == model.held_until(team)
    question = board.questions.first_where(it => it.name == team.name)
    expect question.map(it => (it.answer_date - began) / day)
      == model.asked.get(team).map(it => it.day + model.days)
    expect (question?.answer is some(:silent)) == model.is_silent(team)
    expect (question?.answer is some(:said_no(_)))
      == (model.answered.has(team) and not model.words.has(team))

    mine = @leads[Int(team)].client.send(Server.overview.mine())
    expect mine.questions.size == Int(model.is_silent(team) and not model.is_shut_down)
    expect mine.services[0].silent_count == Team.all.count(it => model.is_silent(it))
    clocks = mine.clocks
    expect clocks.size == Int(model.remains(team) and not model.is_shut_down)
    expect clocks.all(it => it.clock.standing == shown?.standing)
  }

  for part in Part.all {
    holdups = board.holdups.filter(it => it.capability == board.capabilities[Int(part)])
    held = Team.all.filter(team => model.remains(team) and model.missing(team).has(part))
    expect holdups.flat_map(it => it.holds) == held.map(team => Text(team.name))
  }
}

// So that most runs have a clock to change, one is running and the other is held when they begin.
const opening: List<Step> = [
  :act(:register(:billing, :send, :send)),
  :act(:register(:search, :send, :templates)),
  :act(:replace(:send)),
  :next_day,
]

fn compare(steps: [Step]) {
  var model = Model {}
  company = Company {
    mailer: listed(notice_days: 2),
    leads: Team.all.map(team => lead(team.name, team.name)),
  }

  history_page = Server.history.page(company.mailer.id, "")
  for step in opening + steps {
    (before, since) = (copy model, checkpoint())
    lines_before = company.leads[0].client.send(history_page).lines.size
    match step {
      :act(action) => {
        status = company.act(action, before)
        if model.act(action) { expect status == 200 } else { expect status is 400 | 404 }
      }
      :next_day => {
        wait(day, jumps: 2)
        model.pass_night()
      }
      :restart => {
        kill()
        start([])
      }
    }

    wait(3s)
    company.expect_to_show(model)
    new_lines = company.leads[0].client.send(history_page).lines.size - lines_before
    expect new_lines == Int(step is :act(_) and model != before)
    for team in Team.all {
      expect since.outgoing_calls("MAIL {team.name}@example.com").size
        == Int(model.is_mailed(before, step, team))
    }
  }
}

test "the server allows, shows, records and mails what a plain model does" (steps: Steps)
    with scenarios {
  set_time_limit(2m)
  asking: List<Step> = if each(true, false) { [:act(:ask(:growth))] } else { [] }
  play(() => compare(asking + steps))
}

// Generated steps seldom get as far as a shutdown.
test "the server follows the model through each action, and past a shutdown" with scenarios {
  play(() => compare([
    :act(:declare_moved(:search)),
    :act(:shut_down),
    :act(:change_uses(:search, :send, :send)),
    :act(:declare_moved(:search)),
    :act(:take_back_move(:search)),
    :act(:take_back_move(:search)),
    :act(:change_uses(:search, :templates, :bounces)),
    :act(:replace(:templates)),
    :act(:correct(:templates, :name)),
    :act(:correct(:bounces, :name)),
    :act(:correct(:bounces, :link)),
    :act(:correct(:templates, :link)),
    :act(:reword(:bounces, :name)),
    :act(:reword(:send, :description)),
    :act(:withdraw(:templates)),
    :act(:replace(:templates)),
    :act(:replace(:bounces)),
    :act(:correct(:templates, :spacing)),
    :act(:correct(:templates, :name)),
    :act(:withdraw(:templates)),
    :act(:withdraw(:templates)),
    :act(:unregister(:search)),
    :next_day,
    :act(:lengthen),
    :act(:shut_down),
    :next_day,
    :act(:shut_down),
    :restart,
    :act(:register(:search, :bounces, :bounces)),
    :next_day,
  ]))
}

test "the server follows the model while only the announcement holds the service" with scenarios {
  play(() => compare([
    :act(:declare_moved(:billing)),
    :act(:unregister(:search)),
    :act(:shut_down),
    :next_day,
    :act(:lengthen),
    :act(:shut_down),
    :next_day,
    :act(:shut_down),
  ]))
}

test "the server follows the model through each answer, and cuts off a silent team" with scenarios {
  play(() => compare([
    :act(:say_no(:growth)),
    :act(:ask(:billing)),
    :act(:unregister(:search)),
    :act(:ask(:search)),
    :act(:ask(:growth)),
    :act(:ask(:growth)),
    :act(:say_no(:search)),
    :act(:say_no(:search)),
    :act(:register(:search, :send, :send)),
    :act(:say_no(:search)),
    :next_day,
    :act(:shut_down),
    :act(:lengthen),
    :act(:declare_moved(:search)),
    :act(:take_back_move(:search)),
    :act(:unregister(:search)),
    :restart,
    :next_day,
    :act(:shut_down),
    :next_day,
    :act(:shut_down),
    :act(:say_no(:growth)),
    :act(:ask(:search)),
  ]))
}

test "the server follows the model through shutdowns that are recorded late" with scenarios {
  play(() => compare([
    :act(:ask(:growth)),
    :next_day,
    :next_day,
    :act(:declare_moved(:search)),
    :act(:shut_down_at(1)),
    :next_day,
    :act(:shut_down_at(0)),
    :act(:shut_down_at(2)),
    :act(:reword(:send, :name)),
    :act(:shut_down_at(1)),
    :next_day,
    :restart,
    :next_day,
    :act(:ask(:growth)),
    :act(:shut_down_at(2)),
    :act(:shut_down_at(1)),
    :next_day,
  ]))
}
