// The owner's last step. It says what is in the way, or else who would be cut off.
import calls
import icons { Icon }
import ../../share/in_the_way { Teams }
import ../../src/board { Board }
import ../../src/shutdown
import ./forms { Field, FormDialog }
import ./standing { AnswerBadge, Hold, OutOfReach, StandingBadge }
import ./words

// `out_of_reach` has the ids of teams.
pub view ShutdownButton(board: Board, out_of_reach: [Text]) {
  live has_teams = not board.teams.is_empty() or board.questions.any(it => it.answer is :silent)
  var is_open = false

  <button class.danger={board.outlook is :any_time and @has_teams} on.click={@is_open = true}>
    <Icon name={icons.power}/>"Shut down"
  </button>
  if @is_open {
    <ShutdownDialog board={board} out_of_reach={out_of_reach} on.close={@is_open = false}/>
  }
}

// The decision begins when this opens, since that's when the owner is shown the teams.
view ShutdownDialog(board: Board, out_of_reach: [Text], on.close) {
  live owed = in_the_way.owed_notice(board.teams, board.questions, board.now)
  live cut_off = in_the_way.cut_off(board.teams, board.questions, board.now)
  live decision = calls.deciding_on(@cut_off.ids())

  <FormDialog title="Shut down {board.service.details.name}?" on.close={on.close()}>
    <form on.submit={await Server.shutdown.shut_down(board.service.id, @decision.seen, form)}>
      if @owed.size() > 0 {
        <p class="alert warning">"Not yet. These teams are still owed notice."</p>
        <TeamList teams={@owed} out_of_reach={out_of_reach} now={board.now}/>
      } else if board.outlook is :not_before(date) {
        <p class="alert warning">
          "Not yet. The notice from its announcement runs until {words.deadline(date)}, so that every team has time to register."
        </p>
      } else if @cut_off.size() > 0 {
        <p class="alert danger">
          if @cut_off.silent.is_empty() {
            "These teams have no notice left, but haven't said that they've moved. A shutdown can't be undone."
          } else {
            "This would cut off {@cut_off.size().with_noun("team", "teams")}, of which {@cut_off.silent.size} never answered. A shutdown can't be undone."
          }
        </p>
        <TeamList teams={@cut_off} out_of_reach={out_of_reach} now={board.now}/>
      } else if board.teams.is_empty() {
        <p>
          "No team has registered, so make sure that they've heard. A shutdown can't be undone."
        </p>
      } else {
        <p>"Every team has moved. A shutdown can't be undone."</p>
      }
      <Field
        label="When it was switched off (optional)"
        hint="Use your own time zone, or leave this blank if it was just now. It can't be changed afterwards."
        name="switched_off_at"
        type="datetime-local"
        disabled={board.outlook is not :any_time}
      />
      <footer>
        // If the field began with the focus, a stray Enter would shut the service down.
        <button type="button" autofocus on.click={on.close()}>"Cancel"</button>
        <button class="danger" disabled={board.outlook is not :any_time}>
          "Shut down for good"
        </button>
      </footer>
    </form>
  </FormDialog>
}

view TeamList(teams: Teams, out_of_reach: [Text], now: Moment) {
  <ul class="list named">
    for team in teams.remaining {
      <li>
        <div>
          <strong>{team.name}</strong><small>"Registered {words.date(team.registered_at)}"</small>
          if team.held_until is some(end) { <Hold end={end}/> }
          if out_of_reach.has(team.id) { <OutOfReach/> }
        </div>
        <StandingBadge standing={team.standing} now={now}/>
      </li>
    }
    for question in teams.silent {
      <li>
        <div>
          <strong>{question.name}</strong><small>"Asked {words.date(question.asked_at)}"</small>
          if in_the_way.is_awaited(question, now) { <Hold end={question.answer_date}/> }
          if out_of_reach.has(question.id) { <OutOfReach/> }
        </div>
        <AnswerBadge question={question} now={now}/>
      </li>
    }
  </ul>
}
