// Where each of the user's own teams stands with a service, and what it can do next.
import calls
import icons { Icon }
import locale
import widgets/dialog
import widgets/menus
import ../../share/board_rows { Question, TeamClock }
import ../../src/board { Board, TeamName }
import ../../src/registrations
import ./my_questions { AnswerButtons, QuestionMark, request }
import ./standing { StandingMark, tone }
import ./tick_forms { ChangeUsesDialog, RegisterDialog }
import ./words

pub view MyClocks(board: Board) {
  live has_team =
    board.service.may_edit or not board.unregistered.is_empty() or board.teams.any(it => it.is_mine)

  // This is kept here so that the ticks aren't lost if a teammate registers first.
  var registering: TeamName? = none

  if not @has_team { <FindTeam/> }
  for team in board.teams if team.is_mine { <MyClock board={board} team={team}/> }
  for team in board.unregistered {
    question = board.questions.first_where(it => it.id == team.id)
    if question is some(asked) and asked.answer is :silent {
      <OpenQuestion board={board} question={asked} on.tick={@registering = team}/>
    } else if not board.capabilities.is_empty() {
      <Invitation team={team} has_said_no={question is not none} on.accept={@registering = team}/>
    }
  }
  if @registering is some(team) {
    <RegisterDialog board={board} team={team} on.close={@registering = none}/>
  }
}

// A newcomer often arrives by a link from the service's owner.
view FindTeam() {
  <div class="my-clock">
    <span class="mark"><Icon name={icons.users}/></span>
    <div class="words">
      <h2>"Does your team use this?"</h2>
      <p>"Join your team or start it, and then come back to tick what it uses."</p>
    </div>
    <a class="button primary" href="/teams">"Find your team"</a>
  </div>
}

view Invitation(team: TeamName, has_said_no: Bool, on.accept) {
  <div class="my-clock">
    <span class="mark"><Icon name={icons.list_checks}/></span>
    <div class="words">
      if has_said_no {
        <h2>"{team.name} has said that it doesn't use this"</h2>
        <p>"If that turns out to be wrong, you can still register."</p>
      } else {
        <h2>"Does {team.name} use this?"</h2>
        <p>"Until you say so, it could be shut down while you still rely on it."</p>
      }
    </div>
    <button class.primary={not has_said_no} on.click={on.accept()}>"Tick what we use"</button>
  </div>
}

view OpenQuestion(board: Board, question: Question, on.tick) {
  <div class="my-clock held">
    <QuestionMark/>
    <div class="words">
      <h2>"Does {question.name} use this?"</h2>
      <p>{request(board.service.owner, question, board.now)}</p>
    </div>
    <AnswerButtons
      service_id={board.service.id}
      service={board.service.details.name}
      question={question}
      on.tick={on.tick()}
    />
  </div>
}

view MyClock(board: Board, team: TeamClock) {
  <div class="my-clock {tone(team.standing)}">
    <StandingMark standing={team.standing}/>
    <div class="words">
      <h2>"{team.name}: {words.standing(team.standing, board.now).lower_ascii()}"</h2>
      <p>{explanation(board.service.details.name, team)}</p>
    </div>
    <ClockButtons board={board} team={team}/>
  </div>
}

pub fn explanation(service: Str, team: TeamClock) -> Text {
  hold = words.hold(service, team.held_until)
  match team.standing {
    :waiting => "Your clock starts when there's a replacement for {locale.list(team.waiting_for)}."
    :running(end) => "Everything you use has a replacement. Move by {words.deadline(end)}.{hold}"
    :expired(end) => "Your notice ran out on {words.deadline(end)}.{hold}"
    :moved(at) => "Your team said that it had moved on {words.date(at)}."
  }
}

view ClockButtons(board: Board, team: TeamClock) {
  live decision = calls.deciding_on(team.registration)
  live warning: Text = "{board.service.details.name} can then be shut down without waiting for you."
  var is_ticking = false

  action declare_moved() {
    skip if running

    if await dialog.confirm(
      "Has {team.name} moved?",
      detail: @warning,
      accept: "Yes, we've moved",
    ) {
      await Server.registrations.declare_moved(@decision.seen)
    }
  }

  action unregister() {
    skip if running

    if await dialog.confirm(
      "Take {team.name} off the list?",
      detail: @warning,
      accept: "Take us off",
      is_destructive: true,
    ) {
      await Server.registrations.unregister(@decision.seen)
    }
  }

  <div class="row">
    if team.standing is :moved(_) {
      <button on.click={await Server.registrations.take_back_move(@decision.seen)}>
        "We haven't after all"
      </button>
    } else {
      <button class.primary={team.standing is not :waiting} on.click={declare_moved()}>
        "We've moved"
      </button>
      <menus.Menu class="icon" aria-label="More for {team.name}">
        view label() { <Icon name={icons.ellipsis}/> }
        <menus.MenuItem on.click={@is_ticking = true}>"Change what we use"</menus.MenuItem>
        <menus.MenuItem on.click={unregister()}>"We never used this"</menus.MenuItem>
      </menus.Menu>
    }
  </div>
  if @is_ticking {
    <ChangeUsesDialog board={board} team={team} on.close={@is_ticking = false}/>
  }
}
